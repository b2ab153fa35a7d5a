# How the scripts here run the built program, $PROGRAM. Each starts in an empty folder, and reads
# this with `.`. It may set `trying` to say which of its cases is under way, and lower `max_seconds`.
tests=$(dirname "$0")
trying=
max_seconds=120

# This is put before the program's command, and is empty if there's no GNU time.
measure='/usr/bin/time -q -o peak -f %M'
$measure true 2> /dev/null || measure=

can_measure_memory() { [ -n "$measure" ]; }

skip_unless_memory_can_be_measured() {
  can_measure_memory || { echo "measuring peak memory needs GNU time" > "$SKIP_FILE"; exit 0; }
}

fail() {
  echo "${trying:+$trying: }$*" >&2
  exit 1
}

# Runs the program, and sets `code` to its exit code, which is 124 after a hang. What it prints goes
# to the files report and error, and its peak memory in kilobytes to the file peak.
migdiff() {
  code=0
  $measure timeout "$max_seconds" "$PROGRAM" "$@" > report 2> error || code=$?
}

# Takes an exit code, and then the program's arguments.
expect_exit() {
  expected_code=$1
  shift
  migdiff "$@"
  [ "$code" = "$expected_code" ] ||
    fail "$*: expected exit code $expected_code, but got $code: $(cat error)"
}

expect_same() {
  expect_exit 0 "$@"
  expect_text report 'The records are the same'
}

expect_different() { expect_exit 1 "$@"; }

expect_trouble() {
  expect_exit 2 "$@"
  [ ! -s report ] || fail "$*: there's a report in spite of the trouble"
}

# Takes a file, and some text that it has to have.
expect_text() { grep -qF -- "$2" "$1" || fail "expected '$2' in $1, but got: $(cat "$1")"; }

# Takes the most kilobytes that the last run may have used.
expect_peak_within() {
  echo "$trying: $(cat peak) KB"
  [ "$(cat peak)" -le "$1" ] || fail "the peak memory is over $1 KB"
}
