#!/bin/sh
# Runs the built program, $PROGRAM, on pick lists of real size and far beyond.
set -eu
. "$(dirname "$0")/common.sh"

# Usage: try_size AISLES PICKS SECONDS
try_size() {
  write_layout "$1"

  awk -v aisles="$1" -v picks="$2" 'BEGIN {
    srand(1)
    for (n = 1; n <= picks; n++) printf "sku%d,%d,%.3f\n", n, 1 + int(rand() * aisles), rand() * 50
  }' > rows

  { echo item,aisle,depth; cat rows; } | timeout "$3" "$PROGRAM" layout.json > route
  { echo item,aisle,depth; sort -r rows; } | timeout "$3" "$PROGRAM" layout.json > reordered
  cmp route reordered

  check_each_item_is_picked_once rows route
  check_sums route
  follow_directions
}

# Walks the printed route. Each line has to start on the corridor that it names, be as long as it
# says, and end where its items are. Distances are in thousandths, and x is from aisle 1.
follow_directions() {
  awk_check '
    function apart(a, b) { return a > b ? a - b : b - a }
    function x_of(aisle) { return (aisle - 1) * 2750 }
    function length_of(aisle) { return aisle == 1 ? 50000 : 50000 + aisle % 7 * 1000 }
    function slant(aisle,  squared, root) {
      squared = 2750 ^ 2 + (length_of(aisle + 1) - length_of(aisle)) ^ 2
      root = int(sqrt(squared))
      return root * root == squared ? root : root + 1
    }

    BEGIN { x = depot = 10000; y = 0 }
    FILENAME == "rows" {
      split($0, cell, ",")
      place[cell[1]] = x_of(cell[2]) " " exact(cell[3])
      next
    }
    $3 == "total" { expect(x == depot && y == 0, "place"); next }
    {
      gsub(",", "")
      if ($4 == "front") {
        expect(y == 0, "corridor")
        to = $7 == "depot" ? depot : x_of($7)
        walked = apart(x, to)
        x = to
      } else if ($4 == "back") {
        aisle = x / 2750 + 1
        expect(y == length_of(aisle), "corridor")
        for (walked = 0; aisle < $7; aisle++) walked += slant(aisle)
        for (; aisle > $7; aisle--) walked += slant(aisle - 1)
        x = x_of(aisle)
        y = length_of(aisle)
      } else {
        expect($3 == "aisle" && x == x_of($4) && exact($7) <= length_of($4), "corridor")
        walked = apart(y, exact($7))
        y = exact($7)
      }

      expect(walked == exact($1), "length")
      for (word = 9; word <= NF; word++) expect(place[$word] == x " " y, "items")
    }
  ' rows route
}

# The time limits are generous, for a slow or busy machine.
try_size 40 900 5
try_size 1 100000 30
try_size 50000 100000 30
