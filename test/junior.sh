#!/bin/sh
# Runs --junior on the built program, at the largest size.
set -eu

# The key's grid, with its digits.
filled() { sed -n '/^KEY/,$p' "$1" | grep '^|'; }

for grade in medium hard; do
  "$PROGRAM" -n 8 -g $grade -s 1 -k > senior
  grep -Eq 'triangular|Fibonacci' senior
  "$PROGRAM" -n 8 -g $grade -s 1 -k --junior --svg page.svg --key-svg key.svg > junior
  test "$(cat junior page.svg key.svg | grep -Eic 'triangular|Fibonacci')" = 0
  test "$(filled junior)" = "$(filled senior)"

  heading="size 8, seed 1, junior sheet: "
  grep -q "^KEY (size 8, $grade, seed 1, junior sheet: " junior
  test "$(grep -ic ">$grade, $heading" key.svg)" = "$(grep -c '>Sheet [0-9]* of' key.svg)"

  # The seniors' file gives the same junior puzzle, which also comes back unchanged from a file.
  sed -E 's/[a-z]+, seed 1, junior sheet: ([a-z]+)/\1, from a file/' junior > expected
  "$PROGRAM" --from senior -k --junior | cmp - expected
  "$PROGRAM" --from junior -k | cmp - expected
done

code=0
"$PROGRAM" -n 8 -s 2 --junior --svg refused.svg > out 2> err || code=$?
test $code = 3
grep -q "^crossnumber: no junior sheet: once reworded, more than one filling works" err
test ! -s out
test ! -e refused.svg

# The seniors' puzzle can be printed afterward from a fresh seed.
"$PROGRAM" -k --junior > junior 2> err
"$PROGRAM" -k -s "$(sed 's/^crossnumber: seed //' err)" > senior
test "$(filled junior)" = "$(filled senior)"
