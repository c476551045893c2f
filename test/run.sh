#!/bin/sh
# Tests the output and exit codes of the built program, $PROGRAM. It runs in an empty folder.
set -eu

# Runs a command, saves what it prints in the files out and err, and checks its exit code.
expect_exit() {
  expected_code=$1
  shift
  code=0
  "$@" > out 2> err || code=$?
  if [ "$code" != "$expected_code" ]; then
    echo "$*: expected exit code $expected_code, but got $code: $(cat err)"
    exit 1
  fi
}

expect_text() {
  grep -qF -- "$2" "$1" || { echo "expected '$2' in $1, but got: $(cat "$1")"; exit 1; }
}

expect_exit 0 "$PROGRAM" init office
expect_exit 0 "$PROGRAM" add office 'Chicken satay' 8.50 peanut
expect_exit 0 "$PROGRAM" menu office
expect_text out 'Chicken satay  8.50  contains peanut'

expect_exit 0 "$PROGRAM" ship office till
expect_exit 0 "$PROGRAM" warn office 'chicken satay' sesame
expect_exit 0 "$PROGRAM" promote till
expect_exit 0 "$PROGRAM" price till 'Chicken satay' 9
expect_exit 1 "$PROGRAM" ship office till
expect_exit 0 "$PROGRAM" ship till office
expect_text out 'Chicken satay: warning added: sesame'
expect_exit 0 "$PROGRAM" menu office
expect_text out 'Chicken satay  9.00  contains peanut'
expect_text out '! Chicken satay may contain sesame'

expect_exit 1 "$PROGRAM" menu missing
expect_text err 'missing has no menu'

expect_exit 0 "$PROGRAM" --help
expect_text out usage
