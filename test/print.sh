#!/bin/sh
# Chromium prints each side of a Letter card on one sheet. Without a window, its paper is US Letter.
set -eu

if ! command -v chromium > /dev/null; then
  echo "there's no chromium to print with" > "$SKIP_FILE"
  exit 0
fi

# Chromium's sandbox can't start in a container, and it only opens the cards that were just made.
print_side() {
  rm -f side.pdf
  timeout 60 chromium --headless --no-sandbox --disable-background-networking \
    --user-data-dir=profile --print-to-pdf=side.pdf "$1" > chromium.log 2>&1
}

letter_sheets() { grep -ac '/MediaBox \[0 0 612 792\]' side.pdf; }

printf 'siding A 3 west of P\nsiding B 3 east of P\nsiding C 3 east of P\nengine A\n' > layout.txt
"$PROGRAM" layout.txt --cards 1 --paper letter --out letter > /dev/null
for side in front back; do
  print_side "letter/card-01-$side.svg"
  test "$(letter_sheets)" -eq 1
done

# The longest score sheet takes one sheet too.
{ cat layout.txt; echo "siding D 2 east of P"; } > larger.txt
"$PROGRAM" larger.txt --cards 99 --graded --paper letter --out graded > /dev/null
print_side graded/card-scores.svg
test "$(letter_sheets)" -eq 1

# An A4 card doesn't fit, which shows that a second sheet would be counted.
"$PROGRAM" layout.txt --cards 1 --out a4 > /dev/null
print_side a4/card-01-front.svg
test "$(letter_sheets)" -eq 2
