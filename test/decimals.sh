#!/bin/sh
# Runs the built program, $PROGRAM, with --decimals, on a list far beyond real size.
set -eu
. "$(dirname "$0")/common.sh"

write_layout 40

# Most steps are so short that they round to 0, so thousands have to go up for the sums to hold.
awk 'BEGIN {
  srand(1)
  print "item,aisle,depth"
  for (n = 1; n <= 100000; n++) printf "sku%d,%d,%.3f\n", n, 1 + int(rand() * 40), rand() * 50
}' > picks

without_lengths() { sed 's/^ *[0-9.]*  //; s/^all trips: .*/all trips/' "$1"; }

# Usage: try_decimals [OPTION...]
try_decimals() {
  timeout 30 "$PROGRAM" "$@" layout.json picks > exact
  without_lengths exact > words
  true_total=$(awk 'END { print $1 == "all" ? $3 : $1 }' exact)

  for decimals in 0 1 2; do
    timeout 30 "$PROGRAM" "$@" --decimals "$decimals" layout.json picks > rounded
    without_lengths rounded | cmp - words
    check_sums rounded

    # No length has too many places, and the last is the true total, rounded.
    awk_check '
      NF == 0 || $1 == "trip" { next }
      { unit = 10 ^ (3 - decimals); printed = exact($1 == "all" ? $3 : $1) }
      { expect(printed % unit == 0, "places") }
      END { expect(printed == int(exact(true_total) / unit + 0.5) * unit, "total") }
    ' decimals="$decimals" true_total="$true_total" rounded
  done
}

try_decimals
try_decimals --capacity 20
