#!/bin/sh
# On a fan of like sidings, refusing a graded deck takes at most three times as long as dealing one.
set -eu

{
  echo "siding Lead 4 west of J"
  for n in $(seq 8); do echo "siding S$n 3 east of J"; done
  echo "engine Lead"
} > fan.txt

# Prints a run's seconds on the processor, which other work on the machine hardly changes.
seconds_for() {
  (set +e; "$PROGRAM" fan.txt --cars 4 --graded "$@" > listed 2> noted; echo $? > code; times > used)
  awk -F '[ms ]' 'NR == 2 { print 60 * $1 + $2 + 60 * $4 + $5 }' used
}

deck=$(seconds_for)
test "$(cat code)" -eq 0

refusal=$(seconds_for --min-moves 19)
test "$(cat code)" -eq 1
test ! -s listed
grep -q -e '--min-moves' noted

echo "deck: $deck s, refusal: $refusal s"
awk "BEGIN { exit !(0 < $refusal && $refusal <= 3 * $deck) }"
