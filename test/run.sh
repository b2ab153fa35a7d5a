#!/bin/sh
# Tests the output and exit codes of the built program, $PROGRAM. It runs in an empty folder.
set -eu

# Runs a command, saves what it prints in the files out and err, and checks its exit code.
expect_exit() {
  expected_code=$1
  shift
  code=0
  "$@" > out 2> err || code=$?
  if [ "$code" != "$expected_code" ]; then
    echo "$*: expected exit code $expected_code, but got $code: $(cat err)"
    exit 1
  fi
}

expect_text() {
  grep -qF -- "$2" "$1" || { echo "expected '$2' in $1, but got: $(cat "$1")"; exit 1; }
}

printf 'id,total\n1,5\n2,6\n' > old.csv
printf 'id,total\n2,6\n1,7\n' > new.csv
expect_exit 0 "$PROGRAM" old.csv new.csv --ignore total
expect_exit 1 "$PROGRAM" old.csv new.csv

# A named pipe gives the same report as a file.
mv out expected
mkfifo pipe
cat new.csv > pipe &
expect_exit 1 "$PROGRAM" old.csv pipe
diff expected out

# Prints records.csv, and changes growing.csv once the program has opened it. The first part is more
# than a pipe holds and less than a block, so the program is still waiting for its first block.
print_and_append() {
  head -c 200000 records.csv
  echo 0 >> growing.csv
  tail -c +200001 records.csv
}

# A file that changes gets no verdict, whether it's named or redirected.
seq 100000 > records.csv
cp records.csv growing.csv
print_and_append | expect_exit 2 "$PROGRAM" growing.csv -
expect_text err changed

cp records.csv growing.csv
print_and_append > pipe &
expect_exit 2 "$PROGRAM" - pipe < growing.csv
expect_text err changed
wait

# One pipe can't be both files, since each would get only some of its bytes.
seq 2 | expect_exit 2 "$PROGRAM" - /dev/stdin --no-header
expect_text err 'same pipe'

# Gives the program one input under every two of its names. A pipe is refused before it's read, so
# it needs no records, and a file is the same as itself.
for kind in pipe old.csv; do
  rm -f link
  ln -s "$kind" link
  for first in "$kind" link /dev/stdin /dev/fd/3 -; do
    for second in "$kind" link /dev/stdin /dev/fd/3 -; do
      [ "$first$second" != -- ] || continue
      if [ "$kind" = pipe ]; then
        expect_exit 2 timeout 10 "$PROGRAM" "$first" "$second" 3<> pipe < pipe
        expect_text err 'same pipe'
      else
        expect_exit 0 "$PROGRAM" "$first" "$second" 3< old.csv < old.csv
      fi
    done
  done
done

# Two pipes aren't one, and nor is a device that gives every reader the same.
cat old.csv > pipe &
cat old.csv | expect_exit 0 "$PROGRAM" pipe -
expect_exit 2 "$PROGRAM" /dev/null - --no-header < /dev/null
expect_text err empty

# Two exports that failed don't pass as the same.
true > pipe &
true | expect_exit 2 "$PROGRAM" pipe - --no-header
expect_text err empty

expect_exit 2 "$PROGRAM" old.csv missing
expect_text err 'no such file or folder'

expect_exit 0 "$PROGRAM" --help
expect_text out usage
expect_text out '--shorten N'
