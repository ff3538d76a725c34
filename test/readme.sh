#!/bin/sh
# Runs README.md's example through the built program, and then gives it nowhere to write.
set -eu
project=$(cd "$(dirname "$0")/.." && pwd)
scratch=$(mktemp -d)
trap 'rm -rf "$scratch"' EXIT
cd "$scratch"

example() {
  "$PROGRAM" "$project/example/readings.csv" --baseline 2019 --plausible 20 33 --window 14 \
    --threshold watch=1 --threshold warning=2 --threshold alert=4
}

example > report
sed -n '/^    Heat stress on/,/^[^ ]/p' "$project/README.md" | sed '$d' | sed '$d; s/^    //' | diff - report

if [ -w /dev/full ]; then
  status=0
  example > /dev/full 2> errors || status=$?
  [ "$status" -eq 3 ]
  grep -q '^reef-heat: the report is incomplete' errors
fi
