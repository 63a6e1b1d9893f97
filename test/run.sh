#!/bin/sh
# Plays the built program, $PROGRAM.
set -eu

expect_text() {
  grep -qF -- "$1" out || { echo "expected '$1', but got: $(cat out)"; exit 1; }
}

printf 'a1 s\na1 s\n' | "$PROGRAM" > out
expect_text "out of swipes"

# The largest number, and a line far longer than any command.
{ head -c 10000000 /dev/zero | tr '\0' x; printf '\nlook\n'; } | "$PROGRAM" 9223372036854775807 > out
expect_text "Type a square and a direction"
expect_text "in 4 swipes"
