#!/bin/sh
# Tries records of just the largest size, and of one byte more, on the built program.
set -eu
. "$(dirname "$0")/helpers.sh"
max_seconds=60

# Prints a record of that many bytes, in two fields, without a line ending.
record() {
  printf 'id,'
  head -c $(($1 - 3)) /dev/zero | tr '\0' x
}

# Takes the record's size, its place and the line ending. With a first record, it's the header.
write_file() {
  case $2 in
    first) record "$1"; printf "$3%s$3" 1,a ;;
    after_mark) printf '\357\273\277'; record "$1"; printf "$3" ;;
    middle) printf "%s$3" id,text 1,a; record "$1"; printf "$3%s$3" 2,b ;;
    last) printf "%s$3" id,text 1,a; record "$1"; printf "$3" ;;
    last_unended) printf "%s$3" id,text 1,a; record "$1" ;;
  esac > in.csv
}

# Each of these compares in.csv with itself. It takes a check such as `expect_same`, and then any
# options. A pipe is the old side, which is read first.
as_file() { check=$1; shift; name=in.csv; "$check" in.csv in.csv "$@"; }
as_pipe() { check=$1; shift; name=-; cat in.csv | "$check" - in.csv "$@"; }

expect_compared() { "$way" expect_same "$@"; }

# Takes the record's line and the limit, and then any options.
expect_refused() {
  message="line $1: the record that starts here is longer than $2 MiB, so a quote may be unclosed"
  shift 2
  "$way" expect_trouble "$@"
  [ "$(cat error)" = "migdiff: $name: $message (to allow longer records, use --max-record)" ] ||
    fail "$*: got $(cat error)"
}

for way in as_file as_pipe; do
  for ending in '\n' '\r\n'; do
    for place in first after_mark middle last last_unended; do
      trying="$way, $place, $ending"
      case $place in first | after_mark) line=1 ;; *) line=3 ;; esac

      write_file 1048576 "$place" "$ending"
      expect_compared --max-record 1
      expect_compared --max-record 1 --no-header
      expect_compared --max-record 2

      write_file 1048577 "$place" "$ending"
      expect_refused "$line" 1 --max-record 1
      expect_refused "$line" 1 --max-record 1 --no-header --no-quotes --ignore 2
      expect_compared --max-record 2
    done

    trying="$way, the default limit, $ending"
    write_file 16777216 middle "$ending"
    expect_compared
    write_file 16777217 middle "$ending"
    expect_refused 3 16
  done
done

# The rest of the record isn't read, so it needn't ever end.
endless() { name=-; { printf 'id,text\n1,"'; yes; } | "$1" - in.csv; }
way=endless trying="an endless record"
expect_refused 2 16
