# What the scripts share. This has no #! line, so that it isn't run as a test.

# Writes layout.json. The aisles are 50 to 56 long, so the back cross aisle slants.
# Usage: write_layout AISLES
write_layout() {
  awk -v aisles="$1" 'BEGIN {
    printf "{\"spacing\": 2.75, \"depot\": 10, \"aisle_lengths\": [50"
    for (aisle = 2; aisle <= aisles; aisle++) printf ", %d", 50 + aisle % 7
    print "]}"
  }' > layout.json
}

# Runs an awk program that may call `expect`, and `exact`, which gives a number in thousandths.
# Usage: awk_check PROGRAM [NAME=VALUE...] FILE...
awk_check() {
  awk_program=$1
  shift
  awk '
    function exact(number) { return int(number * 1000 + 0.5) }
    function expect(holds, what) {
      if (!holds) { print "line " FNR " has the wrong " what ": " $0; exit 1 }
    }
  '"$awk_program" "$@"
}

# Each route's steps add up to its total, any trips add up to theirs, and the last line is a total.
# Usage: check_sums SHEET
check_sums() {
  awk_check '
    $1 == "trip" { has_trips = 1 }
    $2 == "along" { steps += exact($1) }
    $3 == "total" { expect(exact($1) == steps, "sum"); routes += steps; steps = 0 }
    END {
      if (has_trips) expect($1 == "all" && exact($3) == routes, "total")
      else expect($3 == "total" && exact($1) == routes, "total")
    }
  ' "$1"
}

# Usage: check_each_item_is_picked_once ROWS SHEET
check_each_item_is_picked_once() {
  cut -d, -f1 "$1" | sort > wanted
  grep -o 'sku[0-9]*' "$2" | sort | cmp - wanted
}
