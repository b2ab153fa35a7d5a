#!/bin/sh
# Usage: PROGRAM=$PWD/tmp/migdiff slow/several_fields.sh
# Runs test/several_fields.sh with 10 million records, which takes a few minutes.
set -eu
tests=$(cd "$(dirname "$0")/../test" && pwd)
folder=$(mktemp -d)
trap 'rm -r "$folder"' EXIT
cd "$folder"
NARROW_ROWS=10000000 sh "$tests/several_fields.sh"
