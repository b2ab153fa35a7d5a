#!/bin/sh
# Memory has to follow the records that are still unmatched, and not the size of the files. So ten
# times as many records that all cancel may raise the built program's peak only by a few buffers.
set -eu
. "$(dirname "$0")/helpers.sh"
skip_unless_memory_can_be_measured

# Each of these compares the file that's named with itself, in its own way.
as_files() { expect_same "$1" "$1"; }
from_a_pipe() { cat "$1" | expect_same "$1" -; }
double_spaced() { sed G "$1" | expect_same "$1" -; }
normalized() { expect_same "$1" "$1" --trim '*' --ignore-case '*' --round '*=1'; }
beside_a_halting_pipe() { halting < "$1" | expect_same "$1" -; }
from_one_writer() { tee pipe < "$1" | expect_same pipe -; }
from_a_slow_and_a_fast_pipe() { cat "$1" > pipe & sed '' "$1" | expect_same pipe -; }

# Copies its input, and falls silent for a while after the first few blocks.
halting() { head -c 1000000; sleep 1; cat; }

mkfifo pipe

awk -v rows=2000000 -v stride=1 -v faults=0 -f "$tests/invoices.awk" > large.csv
head -n 200001 large.csv > small.csv

# Takes a number of cores, by how many kilobytes the peak may grow, and any more ways to try.
expect_flat() {
  export STET_CORES="$1"
  for way in as_files from_a_pipe double_spaced normalized beside_a_halting_pipe ${3:-}; do
    trying="$way with STET_CORES=$1"
    "$way" small.csv
    small=$(cat peak)
    "$way" large.csv
    expect_peak_within $((small + $2))
  done
}

# On one core the peak hardly varies, so keeping two bytes for each pair of records would show. On
# several, it depends on how many blocks happen to wait, but the large file has 150 MB. Two pipes
# always take several.
expect_flat 1 2000
expect_flat 4 32000 'from_one_writer from_a_slow_and_a_fast_pipe'

# The memory that it takes to refuse a record follows the limit on its size, and not the size of
# the file. This takes the most kilobytes to allow, and then the program's arguments.
expect_cheap_refusal() {
  most_kb=$1
  shift
  trying="refusing $damage in $*"
  expect_trouble "$@"
  expect_peak_within "$most_kb"
}

sed 's/,"/,/; s/, Inc."//' large.csv > plain.csv  # It has no quotes.

# Each of these damages plain.csv in its own way.
unclosed_in_header() { sed '1s/^/"/'; }
unclosed_on_line_2() { sed '2s/,/,"/'; }
unclosed_later() { sed '100000s/,/,"/'; }
unclosed_among_empty_values() { sed '2s/,/,"/; 3,$s/USD$/""/'; }
stray_quote() { sed '2s/,/"/'; }
commas_for_line_endings() { tr '\n' ,; }
returns_for_line_endings() { tr '\n' '\r'; }
zeros_after_header() { head -n 1; head -c 150000000 /dev/zero; }

for damage in unclosed_in_header unclosed_on_line_2 unclosed_later unclosed_among_empty_values \
  stray_quote commas_for_line_endings returns_for_line_endings zeros_after_header; do
  "$damage" < plain.csv > damaged.csv
  expect_cheap_refusal 100000 damaged.csv plain.csv
  cat damaged.csv | expect_cheap_refusal 100000 plain.csv -
  cat damaged.csv | expect_cheap_refusal 40000 plain.csv - --max-record 1
done
