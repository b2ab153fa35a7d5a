#!/bin/sh
# Has one program feed both of the built program's inputs, through pipes.
set -eu

mkfifo p q

# A hang ends with the exit code 124.
migdiff() { timeout 60 "$PROGRAM" "$@"; }

expect_same() {
  migdiff "$@" > report && grep -q 'The records are the same' report ||
    { echo "$* with STET_CORES=$STET_CORES: got exit code $? and: $(cat report)"; exit 1; }
}

for cores in 1 2 16; do
  export STET_CORES="$cores"
  seq 100000 | tee p | expect_same p -

  seq 3 | tee p q > /dev/null &
  expect_same p q

  (seq 100000 > q; seq 100000 > p) &
  expect_same p q
  wait
done

# However the pipes are opened and filled, the report is the one that files give.
feed() { awk -v seed="$1" -v old="$2" -v new="$3" -f "$(dirname "$0")/feed.awk"; }

for seed in $(seq 16); do
  export STET_CORES=$((1 << seed % 4))
  feed "$seed" old.csv new.csv
  migdiff old.csv new.csv --ignore memo > expected || echo "exit code $?" >> expected
  feed "$seed" p q &
  migdiff p q --ignore memo > report || echo "exit code $?" >> report
  diff expected report || { echo "that's with the seed $seed"; exit 1; }
  wait
done

# Damage is refused with the message that a file gets, even if the other pipe is silent for good
# and the damaged one never ends. Either of them may have sent many blocks by then.
export STET_CORES=2
for flaw in '1,2' '"1' '1"'; do
  for rows in 0 1000000; do
    { echo id; seq "$rows"; } > sound.csv
    { echo id; seq $((rows + 100000)); echo "$flaw"; seq 400000; } > damaged.csv
    "$PROGRAM" sound.csv - --max-record 1 < damaged.csv 2> expected || true
    for inputs in 'p -' '- p'; do
      exec 3<> p
      cat sound.csv > p 3>&- &
      code=0
      { cat damaged.csv; yes; } 3>&- | migdiff $inputs --max-record 1 > report 2> error || code=$?
      exec 3>&-
      [ "$code" = 2 ] && [ ! -s report ] && cmp -s expected error ||
        { echo "$flaw after $rows rows in $inputs: got exit code $code and: $(cat error)"; exit 1; }
      wait
    done
  done
done
