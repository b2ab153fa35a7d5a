#!/bin/sh
# Tests the output and exit codes of the built program, with real files and pipes.
set -eu
. "$(dirname "$0")/helpers.sh"

printf 'id,total\n1,5\n2,6\n' > old.csv
printf 'id,total\n2,6\n1,7\n' > new.csv
expect_same old.csv new.csv --ignore total
expect_different old.csv new.csv

# A named pipe gives the same report as a file.
mv report expected
mkfifo pipe
cat new.csv > pipe &
expect_different old.csv pipe
diff expected report

# Prints records.csv, and changes growing.csv once the program has opened it. The first part is more
# than a pipe holds and less than a block, so the program is still waiting for its first block.
print_and_append() {
  head -c 200000 records.csv
  echo 0 >> growing.csv
  tail -c +200001 records.csv
}

# A file that changes gets no verdict, whether it's named or redirected.
seq 100000 > records.csv
cp records.csv growing.csv
print_and_append | expect_trouble growing.csv -
expect_text error changed

cp records.csv growing.csv
print_and_append > pipe &
expect_trouble - pipe < growing.csv
expect_text error changed
wait

# One pipe can't be both files, since each would get only some of its bytes.
seq 2 | expect_trouble - /dev/stdin --no-header
expect_text error 'same pipe'

# Gives the program one input under every two of its names. A pipe is refused before it's read, so
# it needs no records, and a file is the same as itself.
max_seconds=10
for kind in pipe old.csv; do
  rm -f link
  ln -s "$kind" link
  for first in "$kind" link /dev/stdin /dev/fd/3 -; do
    for second in "$kind" link /dev/stdin /dev/fd/3 -; do
      [ "$first$second" != -- ] || continue
      if [ "$kind" = pipe ]; then
        expect_trouble "$first" "$second" 3<> pipe < pipe
        expect_text error 'same pipe'
      else
        expect_same "$first" "$second" 3< old.csv < old.csv
      fi
    done
  done
done

# Two pipes aren't one, and nor is a device that gives every reader the same.
cat old.csv > pipe &
cat old.csv | expect_same pipe -
expect_trouble /dev/null - --no-header < /dev/null
expect_text error empty

# Two exports that failed don't pass as the same.
true > pipe &
true | expect_trouble pipe - --no-header
expect_text error empty

expect_trouble old.csv missing
expect_text error 'no such file or folder'

expect_exit 0 --help
expect_text report usage
expect_text report '--shorten N'
