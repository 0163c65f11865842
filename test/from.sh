#!/bin/sh
# Runs --from on the built program, at the largest size and at the search's limit.
set -eu

for size in 6 7 8; do
  for grade in easy medium hard; do
    "$PROGRAM" -n $size -g $grade -s 2 -k --svg made.svg --key-svg made-key.svg > made
    "$PROGRAM" --from made -k --svg read.svg --key-svg read-key.svg > read 2> err
    test ! -s err
    sed 's/seed 2/from a file/' made | cmp - read
    sed 's/seed 2/from a file/' made-key.svg | cmp - read-key.svg
    cmp made.svg read.svg
  done
done

# A hard link is the same file too.
ln made linked
code=0
"$PROGRAM" --from made --svg linked > out 2> err || code=$?
test $code = 2
cmp made linked

code=0
"$PROGRAM" --from "$(dirname "$0")/tangled.txt" --svg page.svg > out 2> err || code=$?
test $code = 3
test "$(cat err)" = "crossnumber: too hard to check"
test ! -s out
test ! -e page.svg
