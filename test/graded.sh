#!/bin/sh
# With eight cars on the Inglenook, a graded deck takes at most twice as long as a plain one.
set -eu
. "$(dirname "$0")/helpers.sh"

inglenook_layout > layout.txt

plain=$(seconds_for layout.txt --cars 8)
test "$(cat code)" -eq 0

graded=$(seconds_for layout.txt --cars 8 --graded)
test "$(cat code)" -eq 0

echo "plain: $plain s, graded: $graded s"
awk "BEGIN { exit !(0 < $graded && $graded <= 2 * $plain) }"
test "$(cut -d ' ' -f 4 listed | tr -d '\n')" = 4,8,12,16,20,24,
