#!/bin/sh
# The whole deck is saved even if nobody reads the list of cards, as after `| head -1`.
set -eu

printf 'siding A 3 west of P\nsiding B 3 east of P\nsiding C 3 east of P\nengine A\n' > layout.txt

# This leaves 4 as a pipe whose reader has gone.
mkfifo pipe
exec 3<> pipe 4> pipe 3<&-

code=0
"$PROGRAM" layout.txt --cars 3 --cards 6 >&4 || code=$?
test "$code" -eq 141
test "$(ls cards | wc -l)" -eq 12
