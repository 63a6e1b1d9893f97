#!/bin/sh
# Checks that each of tangles 1 to 50 appears within ten seconds. It takes about a minute, so the
# gate doesn't run it: stet build && PROGRAM=tmp/main sh slow/tangles.sh
set -eu

for number in $(seq 1 50); do
  timeout 10 "$PROGRAM" --tangle "$number" < /dev/null | grep -qx "Tangle $number" ||
    { echo "tangle $number didn't appear within ten seconds"; exit 1; }
done
