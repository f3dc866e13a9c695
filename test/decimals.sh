#!/bin/sh
# Runs the built program, $PROGRAM, with --decimals, on a list far beyond real size.
set -eu

awk 'BEGIN {
  printf "{\"spacing\": 2.75, \"depot\": 10, \"aisle_lengths\": [50"
  for (aisle = 2; aisle <= 40; aisle++) printf ", %d", 50 + aisle % 7
  print "]}"
}' > layout.json

# Most steps are so short that they round to 0, so thousands have to go up for the sums to hold.
awk 'BEGIN {
  srand(1)
  print "item,aisle,depth"
  for (n = 1; n <= 100000; n++) printf "sku%d,%d,%.3f\n", n, 1 + int(rand() * 40), rand() * 50
}' > picks

without_lengths() { sed 's/^ *[0-9.]*  //; s/^all trips: .*/all trips/' "$1"; }

# Usage: try_decimals [OPTION...]
try_decimals() {
  timeout 30 "$PROGRAM" "$@" layout.json picks > exact
  without_lengths exact > words
  true_total=$(awk 'END { print $1 == "all" ? $3 : $1 }' exact)

  for decimals in 0 1 2; do
    timeout 30 "$PROGRAM" "$@" --decimals "$decimals" layout.json picks > rounded
    without_lengths rounded | cmp - words

    awk -v decimals="$decimals" -v true_total="$true_total" '
      function exact(number) { return int(number * 1000 + 0.5) }
      function expect(holds, what) {
        if (!holds) { print "line " NR " has the wrong " what ": " $0; exit 1 }
      }

      BEGIN { unit = 10 ^ (3 - decimals) }
      NF == 0 || $1 == "trip" { next }
      { printed = exact($1 == "all" ? $3 : $1); expect(printed % unit == 0, "places") }
      $2 == "along" { walked += printed }
      $3 == "total" { expect(printed == walked, "sum"); trips += printed; walked = 0 }
      $1 == "all" { expect(printed == trips, "sum") }
      END { expect(printed == int(exact(true_total) / unit + 0.5) * unit, "total") }
    ' rounded
  done
}

try_decimals
try_decimals --capacity 20
