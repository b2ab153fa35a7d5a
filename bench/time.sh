#!/bin/sh
# Usage: bench/time.sh PROGRAM FOLDER [RUNS]
# Times the four runs of a migration on the files from bench/make.sh. For each, it prints the median
# time, that run's peak memory and a checksum of the report, which tuning mustn't change.
set -eu
program=$1
folder=$2
runs=${3:-5}

for name in first_try tax few in_order; do
  flags="--ignore exported --ignore-case status --number amount --number tax"
  [ "$name" != first_try ] || flags=
  for _ in $(seq "$runs"); do
    /usr/bin/time -q -f '%e s %M KB' "$program" "$folder/old.csv" "$folder/$name.csv" $flags \
      2>&1 > "$folder/$name.report" || true
  done | sort -n | sed -n "$(((runs + 1) / 2))s/^/$name /p" | tr '\n' ' '
  cksum < "$folder/$name.report"
done
