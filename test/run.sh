#!/bin/sh
# Runs the built program, $PROGRAM, at the largest size and in every grade.
set -eu

for grade in easy medium hard; do
  "$PROGRAM" --size 8 --grade $grade --seed 1 --key > first
  grep -q "^KEY (size 8, $grade, seed 1)" first
  grep -q "^Order of attack" first
done

"$PROGRAM" --size 8 --grade hard --seed 1 --key > second
cmp first second

code=0
"$PROGRAM" --size 9 > out 2> err || code=$?
test $code = 2
test ! -s out
