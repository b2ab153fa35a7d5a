#!/bin/sh
# Plants differences in up to four fields of a million records, or of $NARROW_ROWS that have 12
# fields, and expects each set of fields to get just the near matches that were planted in it.
set -eu
. "$(dirname "$0")/helpers.sh"
narrow_rows=${NARROW_ROWS:-1000000}

# Takes the number of rows and of fields, and the faults.
write_files() {
  script="$tests/records.awk"
  awk -v rows="$1" -v width="$2" -v stride=1 -f "$script" > old.csv
  awk -v rows="$1" -v width="$2" -v stride=1236067 -v faults="$3" -f "$script" > new.csv
  awk '{ count[$0]++ } END { for (set in count) print set, count[set] }' planted | sort > expected
}

expect_planted() {
  expect_different old.csv new.csv --max-fields 4 "$@"
  sed -n '/ alone$/,/^$/p' report | sed '1d; $d' | tr -d , | tr -s ' ' | sed 's/ [0-9]*$//' |
    sort | diff expected -
  grep -q '^unexplained  *0  *0$' report
}

for shape in "$narrow_rows 12" "1000000 60"; do
  write_files $shape some
  expect_planted --anchor f1
  expect_planted

  mv report report_on_all_cores
  (export STET_CORES=1; expect_planted)
  cmp report report_on_all_cores
done

write_files "$narrow_rows" 12 all
expect_planted --anchor f1
expect_planted

# When every record differs, the later rounds may take about as much memory again.
if can_measure_memory; then
  trying='four fields against one'
  expect_different old.csv new.csv
  one_field=$(cat peak)
  expect_different old.csv new.csv --max-fields 4
  expect_peak_within $((2 * one_field))
fi
