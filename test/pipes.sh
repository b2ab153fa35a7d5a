#!/bin/sh
# Has one program feed both of the built program's inputs, through pipes.
set -eu

mkfifo p q

# A hang ends with the exit code 124.
migdiff() { timeout 60 "$PROGRAM" "$@"; }

expect_same() {
  migdiff "$@" > report && grep -q 'The records are the same' report ||
    { echo "$* with STET_CORES=$STET_CORES: got exit code $? and: $(cat report)"; exit 1; }
}

for cores in 1 2 16; do
  export STET_CORES="$cores"
  seq 100000 | tee p | expect_same p -

  seq 3 | tee p q > /dev/null &
  expect_same p q

  (seq 100000 > q; seq 100000 > p) &
  expect_same p q
  wait
done
