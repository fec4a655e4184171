#!/bin/sh
# With eight cars on the Inglenook, a graded deck takes at most twice as long as a plain one.
set -eu

cat > layout.txt <<'END'
siding Headshunt 4 west of Throat
siding Goods 5 east of Throat
siding Coal 3 east of Throat
siding Cattle 3 east of Throat
engine Headshunt
END

# Prints a run's seconds on the processor, which other work on the machine hardly changes.
seconds_for() {
  ("$PROGRAM" layout.txt --cars 8 "$@" > listed && times > used)
  awk -F '[ms ]' 'NR == 2 { print 60 * $1 + $2 + 60 * $4 + $5 }' used
}

plain=$(seconds_for)
graded=$(seconds_for --graded)
echo "plain: $plain s, graded: $graded s"
awk "BEGIN { exit !(0 < $graded && $graded <= 2 * $plain) }"
test "$(cut -d ' ' -f 4 listed | tr -d '\n')" = 4,8,12,16,20,24,
