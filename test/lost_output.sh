#!/bin/sh
# The built program, $PROGRAM, exits with 3 and says so when its output can't be written.
set -eu

echo '{"aisle_lengths": [10], "spacing": 1, "depot": 0}' > layout.json

# This prints more than a pipe holds.
awk 'BEGIN {
  print "item,aisle,depth"
  for (n = 1; n <= 50000; n++) printf "%099d,1,5\n", n
}' > picks

run() {
  code=0
  "$PROGRAM" "$@" 2> message || code=$?
  echo "$code" > code
}

# Usage: expect_lost CASE
expect_lost() {
  if [ "$(cat code)" != 3 ] || ! grep -q '^pickpath: output was lost: ' message; then
    echo "with $1, it exited with $(cat code) and said: $(cat message)"
    exit 1
  fi
}

run layout.json picks | head -c 1 > /dev/null
expect_lost "a reader that stops early"

if [ -c /dev/full ]; then
  run layout.json picks > /dev/full
  expect_lost "a full disk"

  run --help > /dev/full
  expect_lost "a full disk and --help"
fi
