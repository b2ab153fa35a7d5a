#!/bin/sh
# Files in which everything cancels take under 0.5 GB, however uneven their records are.
set -eu

if ! /usr/bin/time -f %M true 2> /dev/null; then
  echo "measuring peak memory needs GNU time" > "$SKIP_FILE"
  exit 0
fi

# Writes in.csv. Takes its number of rows, how often one has a long value, and that value's size.
write_rows() {
  shape="$*"
  awk -v rows="$1" -v every="$2" -v size="$3" 'BEGIN {
    for (long = "x"; length(long) < size;) long = long long
    long = substr(long, 1, size)
    print "id,value"
    for (id = 1; id <= rows; id++) printf "%d,%s\n", id, id % every ? "ok" : long
  }' > in.csv
}

expect_small() {
  for cores in 4 16; do
    STET_CORES=$cores /usr/bin/time -o peak -f %M "$PROGRAM" in.csv in.csv > report
    grep -q 'The records are the same' report
    echo "$shape with STET_CORES=$cores: $(cat peak) KB"
    [ "$(cat peak)" -le 488000 ] || { echo "that's over 0.5 GB"; exit 1; }
  done
}

write_rows 20000000 1000000 8388608
expect_small

# Long records don't pile up while they wait for a slow pipe.
write_rows 40 1 16777000
{ head -c 20000000 in.csv; sleep 2; tail -c +20000001 in.csv; } |
  STET_CORES=16 /usr/bin/time -o peak -f %M "$PROGRAM" in.csv - > report
[ "$(cat peak)" -le 488000 ] || { echo "beside a slow pipe: $(cat peak) KB"; exit 1; }

# Each size of record comes alone, close together and far apart.
for size in 130000 1000000 8388608 16777000; do
  for every in 1 2000 100000; do
    write_rows $((every * (300000000 / (size + 10 * every)))) "$every" "$size"
    expect_small
  done
done

# All of a block's records go to one shard, and each shard has its turn.
shape='runs of copies'
awk 'BEGIN { for (row = 0; row < 12000000; row++) print int(row / 50000) }' > in.csv
expect_small

# These take the most memory for their size in the file.
shape='rows of two bytes'
{ echo id,value; yes , | head -n 20000000; } > in.csv
expect_small
