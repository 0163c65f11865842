#!/bin/sh
# Has Chromium print the pictures, and counts the A4 pages that come out.
set -eu

if ! command -v chromium > /dev/null; then
  echo "Chromium isn't installed" > "$SKIP_FILE"
  exit 0
fi

# Expects the picture $1 to print on $2 pages, each of about 595 by 842 points. Chromium can't use
# its sandbox as root, and only opens what the program has just made.
expect_pages() {
  rm -f printed.pdf
  timeout 120 chromium --headless --no-sandbox --user-data-dir="$PWD/profile" \
    --print-to-pdf=printed.pdf "$1" > log 2>&1
  test "$(grep -ac '/MediaBox' printed.pdf)" = "$2"
  test "$(grep -acE '/MediaBox \[0 0 59[45][.0-9]* 84[12][.0-9]*\]' printed.pdf)" = "$2"
}

cp "$(dirname "$0")/crowded.txt" .
for options in "-n 3 -g easy -s 1" "-n 6 -g hard -s 1" "-n 8 -g hard -s 1" "--from crowded.txt"; do
  "$PROGRAM" $options --svg puzzle.svg --key-svg key.svg > out
  expect_pages puzzle.svg 1
  expect_pages key.svg "$(grep -c '>Sheet [0-9]* of [0-9]*<' key.svg)"
done
