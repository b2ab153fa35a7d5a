#!/bin/sh
# Compares two million invoices with planted faults, on all cores, in the same order and in another.
set -eu
. "$(dirname "$0")/helpers.sh"

invoices() {
  awk -v rows=2000000 -v stride="$1" -v faults="$2" -f "$tests/invoices.awk"
}

cat > expected <<'END'
                    old        new
records       2,000,000  1,980,000
matched       1,880,000  1,880,000
near matches     80,000     80,000
unexplained      40,000     20,000

field  near matches   alone
tax          60,000  60,000
plan         20,000  20,000

END

invoices 1 0 > old.csv
for stride in 1 1236067; do
  invoices "$stride" 100 > new.csv
  expect_different old.csv new.csv
  head -n 10 report | diff expected -

  mv report report_on_all_cores
  (export STET_CORES=1; expect_different old.csv new.csv)
  diff report report_on_all_cores
done

# A flaw in the very last row gets no verdict, though everything before it cancels.
for flaw in '1,2' '"cut off' 'a stray " quote'; do
  trying=$flaw
  { cat old.csv; echo "$flaw"; } | expect_trouble old.csv -
  expect_text error 'line 2000002:'
done

# Every tax is a cent off, so nothing cancels and one field explains it all.
trying=
invoices 1236067 3 > new.csv
expect_different old.csv new.csv
sed -n '3,5p; 8p' report | tr -s ' ' > counts
diff - counts <<'END'
matched 0 0
near matches 2,000,000 2,000,000
unexplained 0 0
tax 2,000,000 2,000,000
END

# Now the currency differs too, except in the first record, whose partner has to be found.
sed '3,$s/USD$/usd/' new.csv > changed.csv
mv changed.csv new.csv
expect_different old.csv new.csv
sed -n '3,5p; 8p; 11p' report | tr -s ' ' > counts
diff - counts <<'END'
matched 0 0
near matches 1 1
unexplained 1,999,999 1,999,999
tax 1 1
 old line 1236068, new line 2: "195.39" -> "195.40"
END
