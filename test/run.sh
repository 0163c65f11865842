#!/bin/sh
# Runs the built program, $PROGRAM, at the largest size and in every grade.
set -eu

for grade in easy medium hard; do
  "$PROGRAM" --size 8 --grade $grade --seed 1 --key --svg puzzle.svg --key-svg key.svg > first
  grep -q "^KEY (size 8, $grade, seed 1)" first
  grep -q "^Order of attack" first
  grep -q "</svg>" puzzle.svg
  grep -q "Order of attack" key.svg
  rm puzzle.svg key.svg
done

"$PROGRAM" --size 8 --grade hard --seed 1 --key > second
cmp first second

code=0
"$PROGRAM" --svg page.svg --key-svg ./page.svg > out 2> err || code=$?
test $code = 2
test ! -s out
test ! -e page.svg

# Nor may the key replace the puzzle through a link, even to a file that isn't there yet.
ln -s page.svg link.svg
for names in "--svg page.svg --key-svg link.svg" "--svg link.svg --key-svg page.svg"; do
  code=0
  "$PROGRAM" --size 3 --seed 5 $names > out 2> err || code=$?
  test $code = 2
  test ! -s out
  grep -q "<title>Cross-Number</title>" page.svg
  rm page.svg
done

# Nor may it replace the printed puzzle.
code=0
"$PROGRAM" --size 3 --seed 5 --key-svg printout > printout 2> err || code=$?
test $code = 2
test ! -s printout

# A fresh seed is the only way to the key, so a puzzle whose seed was lost isn't handed out.
if [ -w /dev/full ]; then
  code=0
  "$PROGRAM" --size 3 > out 2> /dev/full || code=$?
  test $code = 1
  test ! -s out
fi
