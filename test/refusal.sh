#!/bin/sh
# On a fan of like sidings, refusing a graded deck takes at most three times as long as dealing one.
set -eu
. "$(dirname "$0")/helpers.sh"

fan_layout 4 3 3 3 3 3 3 3 3 > fan.txt

deck=$(seconds_for fan.txt --cars 4 --graded)
test "$(cat code)" -eq 0

refusal=$(seconds_for fan.txt --cars 4 --graded --min-moves 19)
test "$(cat code)" -eq 1
test ! -s listed
grep -q -e '--min-moves' noted

echo "deck: $deck s, refusal: $refusal s"
awk "BEGIN { exit !(0 < $refusal && $refusal <= 3 * $deck) }"
