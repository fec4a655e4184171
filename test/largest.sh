#!/bin/sh
# Makes the most cards, with the most cars, on the most tracks with the most room.
set -eu
. "$(dirname "$0")/helpers.sh"

largest_layout > layout.txt

"$PROGRAM" layout.txt --cars 26 --cards 99 > listed 2> noted
test "$(wc -l < listed)" -eq 99
test "$(ls cards | wc -l)" -eq 198
grep -q 'every par is exact' noted
test "$(grep -c 'is too small to read easily' noted)" -eq 198

# Fifteen like tracks can trade places in a trillion ways, and one car has only one puzzle on them.
fan_layout 20 $(yes 20 | head -n 15) > fan.txt

code=0
"$PROGRAM" fan.txt --cars 1 --graded 2> noted || code=$?
test "$code" -eq 1
grep -q 'found only 1 puzzle' noted

# With billions of starts and no puzzle in any, it still gives up.
code=0
"$PROGRAM" layout.txt --cars 26 --max-moves 1 2> noted || code=$?
test "$code" -eq 1
grep -q 'found 0 puzzles, but not every start was tried' noted
