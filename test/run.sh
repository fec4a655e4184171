#!/bin/sh
# Runs the built program, $PROGRAM, on the classic Inglenook with all eight of its cars.
set -eu
. "$(dirname "$0")/helpers.sh"

inglenook_layout > layout.txt

"$PROGRAM" layout.txt --cars 8 --cards 2 > listed
printf 'card-01: par 24, with 23 reversals\ncard-02: par 24, with 23 reversals\n' | diff - listed
test "$(ls cards | wc -l)" -eq 4

# Each of the 24 pictures has the engine and all eight cars.
test "$(grep -c 'href="#tracks"' cards/card-01-back.svg)" -eq 24
test "$(grep -c 'href="#engine"' cards/card-01-back.svg)" -eq 24
for car in A B C D E F G H; do
  test "$(grep -c ">$car</text></g>" cards/card-01-back.svg)" -eq 24
done

# The same command makes the same cards.
"$PROGRAM" layout.txt --seed 5 --out first > /dev/null
"$PROGRAM" layout.txt --seed 5 --out second > /dev/null
diff -r first second
