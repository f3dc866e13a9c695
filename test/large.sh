#!/bin/sh
# Runs the built program, $PROGRAM, on pick lists of real size and far beyond.
set -eu

# Usage: try_size AISLES PICKS SECONDS
try_size() {
  awk -v aisles="$1" 'BEGIN {
    printf "{\"spacing\": 2.75, \"depot\": 10, \"aisle_lengths\": [50"
    for (aisle = 2; aisle <= aisles; aisle++) printf ", %d", 50 + aisle % 7
    print "]}"
  }' > layout.json

  awk -v aisles="$1" -v picks="$2" 'BEGIN {
    srand(1)
    for (n = 1; n <= picks; n++) printf "sku%d,%d,%.3f\n", n, 1 + int(rand() * aisles), rand() * 50
  }' > rows

  { echo item,aisle,depth; cat rows; } | timeout "$3" "$PROGRAM" layout.json > route
  { echo item,aisle,depth; sort -r rows; } | timeout "$3" "$PROGRAM" layout.json > reordered
  cmp route reordered

  # Every item is picked once.
  cut -d, -f1 rows | sort > wanted
  grep -o 'sku[0-9]*' route | sort > picked
  cmp wanted picked

  # The printed steps add up to the printed total.
  awk '
    { thousandths = int($1 * 1000 + 0.5) }
    $2 == "along" { sum += thousandths }
    END { if ($3 != "total" || sum != thousandths) { print "the steps do not add up"; exit 1 } }
  ' route
}

# The time limits are generous, for a slow or busy machine.
try_size 40 900 5
try_size 1 100000 30
try_size 50000 100000 30
