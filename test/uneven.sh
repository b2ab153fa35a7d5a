#!/bin/sh
# Files in which everything cancels take under 0.5 GB, however uneven their records are.
set -eu
. "$(dirname "$0")/helpers.sh"
skip_unless_memory_can_be_measured
most_kb=488000

# Writes in.csv. Takes its number of rows, how often one has a long value, and that value's size.
write_rows() {
  shape="$*"
  awk -v rows="$1" -v every="$2" -v size="$3" 'BEGIN {
    for (long = "x"; length(long) < size;) long = long long
    long = substr(long, 1, size)
    print "id,value"
    for (id = 1; id <= rows; id++) printf "%d,%s\n", id, id % every ? "ok" : long
  }' > in.csv
}

expect_small() {
  for cores in 4 16; do
    export STET_CORES="$cores"
    trying="$shape with STET_CORES=$cores"
    expect_same in.csv in.csv
    expect_peak_within "$most_kb"
  done
}

write_rows 20000000 1000000 8388608
expect_small

# Long records don't pile up while they wait for a slow pipe.
write_rows 40 1 16777000
export STET_CORES=16
trying='beside a slow pipe'
{ head -c 20000000 in.csv; sleep 2; tail -c +20000001 in.csv; } | expect_same in.csv -
expect_peak_within "$most_kb"

# Each size of record comes alone, close together and far apart.
for size in 130000 1000000 8388608 16777000; do
  for every in 1 2000 100000; do
    write_rows $((every * (300000000 / (size + 10 * every)))) "$every" "$size"
    expect_small
  done
done

# All of a block's records go to one shard, and each shard has its turn.
shape='runs of copies'
awk 'BEGIN { for (row = 0; row < 12000000; row++) print int(row / 50000) }' > in.csv
expect_small

# These take the most memory for their size in the file.
shape='rows of two bytes'
{ echo id,value; yes , | head -n 20000000; } > in.csv
expect_small
