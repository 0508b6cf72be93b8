#!/bin/sh
# Tests the output and exit codes of the built program, $PROGRAM.
set -eu

example=$(cd "$(dirname "$0")/.." && pwd)/examples/detector.json
scratch=$(mktemp -d)
trap 'rm -rf "$scratch"' EXIT
cd "$scratch"

# Runs a command, saves what it prints in the files out and err, and checks its exit code.
expect_exit() {
  expected_code=$1
  shift
  code=0
  "$@" > out 2> err || code=$?
  if [ "$code" != "$expected_code" ]; then
    echo "$*: expected exit code $expected_code, but got $code: $(cat err)"
    exit 1
  fi
}

expect_text() {
  grep -qF -- "$2" "$1" || { echo "expected '$2' in $1, but got: $(cat "$1")"; exit 1; }
}

expect_exit 0 "$PROGRAM" "$example" --on 2027-01-06 --json
expect_text out '"unfunded": 65000'
expect_text out '"unassessed": []'

expect_exit 0 "$PROGRAM" "$example" --on 2027-01-06
diff "${example%.json}.txt" out

echo '{}' > empty.json
expect_exit 1 "$PROGRAM" empty.json --on 2027-01-06
expect_text err budget

expect_exit 2 "$PROGRAM" missing --on 2027-01-06
expect_text err 'no such file or folder'

# Output that's lost has its own exit code. Not every system has a device that's always full.
if [ -c /dev/full ]; then
  expect_exit 3 sh -c '"$@" > /dev/full' sh "$PROGRAM" "$example" --on 2027-01-06
  expect_text err 'the output is incomplete'
fi
