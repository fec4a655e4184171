#!/bin/sh
# On large fans, refusing a graded deck takes at most three times as long as dealing one. This takes
# minutes, so the gate leaves it out. After `stet build`, run it with PROGRAM=$PWD/tmp/main.
set -eu
. "$(dirname "$0")/../test/helpers.sh"

folder=$(mktemp -d)
trap 'rm -rf "$folder"' EXIT
cd "$folder"

check_fan() {
  rooms=$1 cars=$2 min_moves=$3 message=$4
  fan_layout 4 $rooms > fan.txt

  deck=$(seconds_for fan.txt --graded --cars "$cars")
  test "$(cat code)" -eq 0

  refusal=$(seconds_for fan.txt --graded --cars "$cars" --min-moves "$min_moves")
  echo "deck: $deck s, refusal: $refusal s, $(cat noted)"
  test "$(cat code)" -eq 1
  grep -q -e "$message" noted
  awk "BEGIN { exit !(0 < $refusal && $refusal <= 3 * $deck) }"
}

check_fan "3 3 3 3 3 3 3 3" 5 21 "--cards is too high: found only 1 puzzle"
check_fan "3 3 3 3 3 3" 8 17 "--max-positions ended the search, which had found 0 puzzles ("

# No two of these sidings are alike, so it's the ten million positions that end the search.
check_fan "2 3 4 5 6 7" 8 23 "--max-positions ended the search.*not every start was tried"
