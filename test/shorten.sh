#!/bin/sh
# Tries --shorten on the longest values, and on many examples that all start alike.
set -eu
. "$(dirname "$0")/helpers.sh"

compare() { expect_different old.csv new.csv "$@"; }

expect_end() { tail -n "$(wc -l < expected)" report | cmp expected -; }

# With a comma and two more bytes, this makes a record of the default limit.
memo() { head -c $((16777216 - 3)) /dev/zero | tr '\0' x; }

{ echo tax,memo; echo "1,$(memo)a"; } > old.csv
{ echo tax,memo; echo "2,$(memo)a"; } > new.csv
compare --shorten 3
printf '%s\n' '  old line 2, new line 2: "1" -> "2"' '    memo="xxx"...' > expected
expect_end

# Only their last characters tell these apart, so they're shown whole.
{ echo tax,memo; echo "1,$(memo)b"; } > new.csv
compare
mv report expected
compare --shorten 3
cmp expected report

# Takes the tax. Each memo has its own number, after a start that they all share.
invoices() {
  echo tax,memo
  seq 100000 299999 | sed "s/.*/$1,Renewal & of the annual support contract/"
}

invoices 1 > old.csv
invoices 2 > new.csv
compare --shorten 3 -n 200000
seq 100000 299999 | awk '{
  printf "  old line %d, new line %d: \"1\" -> \"2\"\n", NR + 1, NR + 1
  printf "    memo=\"Renewal %d\"...\n", $1
}' > expected
expect_end
