#!/bin/sh
# Runs the built program, $PROGRAM, on long lists that are full of empty rows, spaces and exponents.
set -eu

echo '{"aisle_lengths": [100, 100], "spacing": 3, "depot": 0}' > layout.json
no_break=$(printf '\302\240')

# Usage: repeat TEXT TIMES
repeat() { yes "$1" | head -n "$2" | tr -d '\n'; }

# Checks that untidy.csv gives the route of plain.csv. The time limit is generous.
compare() {
  "$PROGRAM" layout.json plain.csv > expected
  timeout 30 "$PROGRAM" layout.json untidy.csv > route
  cmp expected route
}

awk -v space="$no_break" 'BEGIN {
  srand(1)
  print "item,aisle,depth" > "plain.csv"
  print ",,\n" space "item,aisle,depth" space > "untidy.csv"
  for (n = 1; n <= 100000; n++) {
    aisle = 1 + n % 2
    units = int(rand() * 100000)
    printf "sku%d,%d,%.3f\n", n, aisle, units / 1000 > "plain.csv"
    printf "%s\"sku%d\"%s, %d,%.2fE-1\n,%s\n", space, n, space, aisle, units / 100, space \
      > "untidy.csv"
  }
}'
compare

# One pick, with a million of each thing that's ignored.
printf 'item,aisle,depth\nnuts,1,2\n' > plain.csv
{
  yes , | head -n 1000000
  echo item,aisle,depth
  repeat , 1000000
  echo
  repeat "$no_break" 1000000
  printf '"nuts",1,2'
  repeat 0 1000000
  echo e-1000000
} > untidy.csv
compare
