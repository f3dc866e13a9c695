#!/bin/sh
# Runs the built program, $PROGRAM, with a cart, on pick lists of real size and far beyond.
set -eu
. "$(dirname "$0")/common.sh"

write_layout 40

# The picks are in the last few aisles, and their loads go 1, 2, 0, 1, 2, 0.
# Usage: try_cart AISLES PICKS CAPACITY SECONDS
try_cart() {
  awk -v aisles="$1" -v picks="$2" 'BEGIN {
    srand(1)
    for (n = 1; n <= picks; n++) {
      printf "sku%d,%d,%.3f,%d\n", n, 40 - int(rand() * aisles), rand() * 50, n % 3
    }
  }' > rows

  { echo item,aisle,depth,kg; cat rows; } > picks
  { echo item,aisle,depth,kg; sort -r rows; } > reordered
  timeout "$4" "$PROGRAM" --capacity "$3" --load kg layout.json picks > trips
  timeout "$4" "$PROGRAM" --capacity "$3" --load kg layout.json reordered | cmp - trips

  check_each_item_is_picked_once rows trips
  check_sums trips

  # The trips are numbered in order, and each carries what its heading says, which fits the cart.
  awk_check '
    { gsub(",", "") }
    $1 == "trip" { expect($2 == ++count, "number"); said = $6; of = $4; carried = 0 }
    $2 == "along" { for (word = 9; word <= NF; word++) carried += substr($word, 4) % 3 }
    $3 == "total" { expect(carried == said && carried <= capacity, "load") }
    END { expect($1 == "all" && count == of, "number of trips") }
  ' capacity="$3" trips
}

# These should take under a second. The limit is generous, for a slow or busy machine, but a sweep
# of each run by itself would be far over it.
for capacity in 2 20 450 899 900; do
  try_cart 40 900 "$capacity" 3
  try_cart 1 900 "$capacity" 3
done

try_cart 40 100000 20 30
try_cart 40 100000 100000000000000 30
