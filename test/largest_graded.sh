#!/bin/sh
# Makes the most graded cards, with the most cars, on the most tracks with the most room.
set -eu
. "$(dirname "$0")/helpers.sh"

largest_layout > layout.txt

# There are seven pairs of like tracks to tell twins by.
"$PROGRAM" layout.txt --cars 26 --cards 99 --graded > listed 2> noted
test "$(wc -l < listed)" -eq 99
test "$(ls cards | wc -l)" -eq 199
test "$(grep -c 'is too small to read easily' noted)" -eq 198
sort -c -s -n -k 4 listed

# A color for every car changes neither the list, the warnings nor the score sheet.
{
  cat layout.txt
  for car in A B C D E F G H I J K L M N O P Q R S T U V W X Y Z; do echo "car $car #4A2C1B"; done
} > painted.txt

"$PROGRAM" painted.txt --cars 26 --cards 99 --graded --out painted > listed-too 2> noted-too
cmp listed listed-too
cmp noted noted-too
cmp cards/card-scores.svg painted/card-scores.svg
test "$(grep -c 'fill="#4a2c1b"' painted/card-99-front.svg)" -eq 52
