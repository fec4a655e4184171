#!/bin/sh
# The whole deck is saved even if nobody reads the list of cards, as after `| head -1`.
set -eu

printf 'siding A 3 west of P\nsiding B 3 east of P\nsiding C 3 east of P\nengine A\n' > layout.txt

# This leaves 4 as a pipe whose reader has gone.
mkfifo pipe
exec 3<> pipe 4> pipe 3<&-

code=0
"$PROGRAM" layout.txt --cars 3 --cards 6 >&4 || code=$?
test "$code" -eq 141
test "$(ls cards | wc -l)" -eq 12

# The warnings don't depend on anyone reading the list, nor the list on anyone reading the warnings.
printf 'siding A 20 west of P\ntrack B 20 from P to Q\nsiding C 20 east of Q\nengine A\n' > long.txt

code=0
"$PROGRAM" long.txt --cars 1 --cards 2 >&4 2> warned || code=$?
test "$code" -eq 141
test "$(grep -c 'is too small to read easily' warned)" -eq 4

"$PROGRAM" long.txt --cars 1 --cards 2 > listed 2>&4
test "$(wc -l < listed)" -eq 2
