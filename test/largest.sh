#!/bin/sh
# Runs the built program on the largest solids that fit on the largest paper.
set -e

# Takes the number of tabs to expect, and then the solid.
check() {
  tabs=$1
  shift
  "$PROGRAM" "$@" --paper a0 --seed 1
  stem="$1-$2-$3-$4-a0-seed1"
  test "$(sed -n "/id='tabs'/,/<\/g>/p" "$stem-sheet.svg" | grep -c '<polygon')" = "$tabs"

  # Every letter is on the key exactly twice.
  sed -n 's/.*>\([A-Z][A-Z]*\)<\/text>.*/\1/p' "$stem-key.svg" > letters
  test "$(sort letters | uniq -c | awk '{ print $1 }' | sort -u)" = 2
}

check 7 box 131 131 131
check 7 box 1 1 445
check 5 prism 3 130 334
check 99 prism 50 3 150

# One more cell each way is refused, and nothing is saved.
code=0
"$PROGRAM" box 132 132 132 --paper a0 --out refused || code=$?
test "$code" = 2
test ! -e refused

# A class on the largest solid. slow/largest_class.sh has all 40 children.
printf 'Ada\nBen\n' > owls.txt
"$PROGRAM" box 131 131 131 --paper a0 --seed 1 --class owls.txt
for pages in sheets keys; do
  test "$(grep -c '^</svg>' "box-131-131-131-a0-seed1-owls-$pages.html")" = 2
done

# The same, with the largest seed kept.
printf 'Ada\nBen: seed 18446744073709551615\n' > wrens.txt
"$PROGRAM" box 131 131 131 --paper a0 --seed 1 --class wrens.txt > answer.txt
grep -q '^1. Ada: seed 1,' answer.txt
grep -q '^2. Ben: seed 18446744073709551615,' answer.txt

# One of the most crowded keys. Its warning goes to standard error, and not among the answers.
"$PROGRAM" prism 48 2 20 --paper letter --seed 554467 > answer.txt 2> warning.txt
grep -q 'seed 554467 has small letters' warning.txt
test "$(wc -l < answer.txt)" = 3
