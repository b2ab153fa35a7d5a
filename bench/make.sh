#!/bin/sh
# Usage: bench/make.sh FOLDER [ROWS]
# Writes the billing exports that bench/time.sh compares. With 10 million rows, they take 5.5 GB.
set -eu
folder=$1
rows=${2:-10000000}

# Takes the file's name, a command that puts its records in order, and billing.awk's settings.
write() {
  name=$1
  order=$2
  shift 2
  {
    echo account,customer,issued,due,plan,region,currency,quantity,amount,tax,status,exported
    awk -v rows="$rows" "$@" -f "$(dirname "$0")/billing.awk" | $order
  } > "$folder/$name.csv"
}

write old cat
write first_try shuf -v is_new=1 &
write tax shuf -v is_new=1 -v faults=tax &
write few shuf -v is_new=1 -v faults=few &
write in_order cat -v is_new=1 -v faults=few
wait
