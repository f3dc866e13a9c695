// The command with --capacity and --load.
import server/scenarios
import ./harness {
  example_layout, expect_run, four_aisles, header, header_with_kg, join_lines, printed, refusal,
  usage_error,
}

test "a cart's trips are printed one after another, and then their total" with scenarios {
  rows = [
    "item,aisle,depth",
    "tape,4,6",
    "bolts,1,2",
    "nuts,4,5",
  ]

  expected = [
    "trip 1 of 2, load 1",
    "2  along aisle 1 to depth 2, pick bolts",
    "2  along aisle 1 to the depot",
    "4  in total",
    "",
    "trip 2 of 2, load 2",
    " 9  along the front to aisle 4",
    " 5  along aisle 4 to depth 5, pick nuts",
    " 1  along aisle 4 to depth 6, pick tape",
    " 6  along aisle 4 to depth 0",
    " 9  along the front to the depot",
    "30  in total",
    "",
    "all trips: 34",
  ]

  expect_run(four_aisles, join_lines(rows), printed(expected), options: "--capacity 2")
}

test "loads come from the column that's named, and a cart may be exactly full" with scenarios {
  rows = [
    "item,aisle,depth,kg",
    "washers,2,18,0.1",
    "paint,4,1,0.25",
    "labels,3,19,0",
    "bolts,1,1,0.2",
    "hinges,3,17,0.2",
  ]

  expected = [
    "trip 1 of 3, load 0.2",
    "1.5  along the front to aisle 1",
    "  1  along aisle 1 to depth 1, pick bolts",
    "  1  along aisle 1 to depth 0",
    "1.5  along the front to the depot",
    "  5  in total",
    "",
    "trip 2 of 3, load 0.3",
    "1.5  along the front to aisle 2",
    " 18  along aisle 2 to depth 18, pick washers",
    "  2  along aisle 2 to depth 20",
    "  3  along the back to aisle 3",
    "  1  along aisle 3 to depth 19, pick labels",
    "  2  along aisle 3 to depth 17, pick hinges",
    " 17  along aisle 3 to depth 0",
    "4.5  along the front to the depot",
    " 49  in total",
    "",
    "trip 3 of 3, load 0.25",
    "7.5  along the front to aisle 4",
    "  1  along aisle 4 to depth 1, pick paint",
    "  1  along aisle 4 to depth 0",
    "7.5  along the front to the depot",
    " 17  in total",
    "",
    "all trips: 71",
  ]

  expect_run(
    example_layout,
    join_lines(rows),
    printed(expected),
    options: "--capacity 0.3 --load kg",
  )
}

test "without --load, each pick counts as 1, and a list that fits is one trip" with scenarios {
  rows = [
    "item,aisle,depth,kg",
    "washers,2,18,4",
    "bolts,1,10,",
    "tape,2,1,heavy",
    "hinges,4,12.5,90",
    "nuts,1,10,1",
  ]

  expected = [
    "trip 1 of 1, load 5",
    " 1.5  along the front to aisle 1",
    "  10  along aisle 1 to depth 10, pick bolts, nuts",
    "  10  along aisle 1 to depth 20",
    "   3  along the back to aisle 2",
    "   2  along aisle 2 to depth 18, pick washers",
    "   2  along aisle 2 to depth 20",
    "   6  along the back to aisle 4",
    " 7.5  along aisle 4 to depth 12.5, pick hinges",
    "12.5  along aisle 4 to depth 0",
    "   6  along the front to aisle 2",
    "   1  along aisle 2 to depth 1, pick tape",
    "   1  along aisle 2 to depth 0",
    " 1.5  along the front to the depot",
    "  64  in total",
    "",
    "all trips: 64",
  ]

  expect_run(example_layout, join_lines(rows), printed(expected), options: "--capacity 5")
}

test "one item's picks may go on different trips, the lightest first" with scenarios {
  rows = [
    "item,aisle,depth,qty",
    "nuts,2,5,3",
    "tape,1,0,1",
    "nuts,2,5,1",
    "bolts,2,5,2",
  ]

  expected = [
    "trip 1 of 2, load 4",
    " 0  at the depot, pick tape",
    " 3  along the front to aisle 2",
    " 5  along aisle 2 to depth 5, pick bolts, nuts",
    " 5  along aisle 2 to depth 0",
    " 3  along the front to the depot",
    "16  in total",
    "",
    "trip 2 of 2, load 3",
    " 3  along the front to aisle 2",
    " 5  along aisle 2 to depth 5, pick nuts",
    " 5  along aisle 2 to depth 0",
    " 3  along the front to the depot",
    "16  in total",
    "",
    "all trips: 32",
  ]

  expect_run(four_aisles, join_lines(rows), printed(expected), options: "--capacity 4 --load qty")
}

test "with no picks, the total of the trips is the only line" with scenarios {
  expect_run(
    four_aisles,
    header_with_kg,
    printed(["all trips: 0"]),
    options: "--capacity 25 --load kg",
  )
}

test "a list that can't be split is refused with the first reason that applies" with scenarios {
  (picks, message) = each(
    (header, "kg: there's no column with this name, on line 1"),
    (
      header_with_kg + "anvil,2,5,30\nbolts,1,10,\n",
      "kg: is empty, but must be a number with at most 3 decimal places, on line 3",
    ),
    (header_with_kg + "lost,5,1,1\nbolts,1,10,-1\n", "kg: can't be negative, on line 3"),
    (
      header_with_kg + "anvil,2,5,30\nlost,5,1,1\n",
      `"lost" is in aisle 5, but the aisles go from 1 to 4`,
    ),
    (
      header_with_kg + "vise,3,4,40\nbolts,1,10,25\nanvil,2,5,25.001\n",
      `"anvil" has a load of 25.001, but the cart takes 25`,
    ),
  )

  expect_run(four_aisles, picks, refusal("picks: {message}"), options: "--capacity 25 --load kg")
}

test "trips that add up to too much are refused, after a pick that doesn't fit" with scenarios {
  (capacity, message) = each(
    ("1", "the trips add up to more than 1000000000000000"),
    ("0.999", `"far" has a load of 1, but the cart takes 0.999`),
  )

  layout = `{"aisle_lengths": [100000000000000], "spacing": 1, "depot": 0}`
  picks = header + "far,1,100000000000000\n".repeat(6)
  expect_run(layout, picks, refusal("picks: {message}"), options: "--capacity {capacity}")
}

test "a bad capacity, or a load column with no capacity, is a bad command line" with scenarios {
  range = "--capacity: has to be above 0 and at most 10^14"
  number = "--capacity has to be a number with at most 3 decimal places"
  (options, message) = each(
    ("--capacity 0", range),
    ("--capacity -1", range),
    ("--capacity 100000000000000.001", range),
    ("--capacity 1.0001", number),
    ("--capacity lots", number),
    ("--load depth", "--load needs --capacity"),
  )

  expect_run(four_aisles, header + "bolts,1,10\n", usage_error(message), options)
}
