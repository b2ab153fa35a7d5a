#!/bin/sh
# Has one program feed both of the built program's inputs, through pipes.
set -eu
. "$(dirname "$0")/helpers.sh"
max_seconds=60

mkfifo p q

for cores in 1 2 16; do
  export STET_CORES="$cores"
  trying="STET_CORES=$cores"
  seq 100000 | tee p | expect_same p -

  seq 3 | tee p q > /dev/null &
  expect_same p q

  (seq 100000 > q; seq 100000 > p) &
  expect_same p q
  wait
done

# However the pipes are opened and filled, the report is the one that files give.
feed() { awk -v seed="$1" -v old="$2" -v new="$3" -f "$tests/feed.awk"; }

for seed in $(seq 16); do
  export STET_CORES=$((1 << seed % 4))
  trying="the seed $seed"
  feed "$seed" old.csv new.csv
  migdiff old.csv new.csv --ignore memo
  mv report expected
  feed "$seed" p q &
  expect_exit "$code" p q --ignore memo
  diff expected report || fail "the reports differ"
  wait
done

# Damage is refused with the message that a file gets, even if the other pipe is silent for good
# and the damaged one never ends. Either of them may have sent many blocks by then.
export STET_CORES=2
for flaw in '1,2' '"1' '1"'; do
  for rows in 0 1000000; do
    { echo id; seq "$rows"; } > sound.csv
    { echo id; seq $((rows + 100000)); echo "$flaw"; seq 400000; } > damaged.csv
    trying="$flaw after $rows rows"
    expect_trouble sound.csv - --max-record 1 < damaged.csv
    mv error expected
    for inputs in 'p -' '- p'; do
      exec 3<> p
      cat sound.csv > p 3>&- &
      { cat damaged.csv; yes; } 3>&- | expect_trouble $inputs --max-record 1
      exec 3>&-
      cmp -s expected error || fail "$inputs: got $(cat error)"
      wait
    done
  done
done
