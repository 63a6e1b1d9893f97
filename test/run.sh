#!/bin/sh
# Plays the built program, $PROGRAM.
set -eu

expect_text() {
  grep -qF -- "$1" out || { echo "expected '$1', but got: $(cat out)"; exit 1; }
}

printf 'a1 s\na1 s\n' | "$PROGRAM" > out
expect_text "out of swipes"

# A folder can't be read as input.
status=0
"$PROGRAM" < . > /dev/null 2> out || status=$?
[ "$status" = 2 ] || { echo "unreadable input exited with $status"; exit 1; }
expect_text "standard input"

# Every write to /dev/full fails, as on a full disk.
status=0
"$PROGRAM" < /dev/null > /dev/full 2> out || status=$?
[ "$status" = 101 ] || { echo "output that couldn't be written exited with $status"; exit 1; }
expect_text "standard output"

# The largest number, and a line far longer than any command.
{ head -c 10000000 /dev/zero | tr '\0' x; printf '\nlook\n'; } | "$PROGRAM" 9223372036854775807 > out
expect_text "Type a square and a direction"
expect_text "in 4 swipes"

printf 'next\n' | "$PROGRAM" --tangle 9223372036854775807 > out
expect_text "This is the last tangle."

# Following the hints wins a thicket and a tangle of each size.
for args in 2 5 8 "--tangle 1" "--tangle 4" "--tangle 6"; do
  : > moves
  for _ in 1 2 3 4; do
    { cat moves; echo hint; } | "$PROGRAM" $args > out
    sed -n 's/^Try \(.*\)\.$/\1/p' out >> moves
  done

  "$PROGRAM" $args < moves > out
  expect_text "You win!"
done

# In a large thicket, harder takes a wide search, whether or not it finds a way to one more leaf.
printf 'o4 ne\ng1 n\nh7 n\nd4 nw\nharder\nhint\n' | "$PROGRAM" --tangle 6 > out
expect_text "Go again, for 27 leaves this time."
expect_text "Try "

printf 't3 n\nl3 ne\nt7 n\nf5 ne\nharder\n' | "$PROGRAM" 6 > out
expect_text "I can't see a way to land more leaves than that."

# Where the wide search fails, harder falls back on one changed swipe, or on an earlier win.
printf 'h8 se\nu2 n\nt8 ne\na6 se\nharder\n' | "$PROGRAM" 9 > out
expect_text "Go again, for 30 leaves this time."

printf 'h8 se\nd8 sw\nr5 e\nn7 n\nrestart\nr5 e\nd3 n\nd7 n\nj4 ne\nharder\n' |
  "$PROGRAM" --tangle 13 > out
expect_text "Go again, for 38 leaves this time."
