// How the command reads a pick list's cells: spaces, names and numbers.
import server/scenarios { CommandResult }
import ./harness { expect_run, header, long_aisles, printed, refusal, route_to_nuts, two_aisles }

test "a bad pick is refused with the reason" with scenarios {
  (row, message) = each(
    ("nuts,3,1", `"nuts" is in aisle 3, but the aisles go from 1 to 2`),
    ("nuts,2,10.5", `"nuts" is at depth 10.5, but aisle 2 goes from 0 to 10`),
    ("nuts,2,1.0001", "depth: must be a number with at most 3 decimal places, on line 2"),
    ("nuts,2", "a row has a different number of cells than the header, on line 2"),
    (` "nuts,2,1`, "a quote isn't closed, on line 2"),
    (" , , \n , , 1", "item: can't be blank, on line 3"),
    (" ,2,1", "item: can't be blank, on line 2"),
  )

  expect_run(two_aisles, header + row, refusal("picks: {message}"))
}

test "spaces around a quoted cell or an empty one are ignored" with scenarios {
  rows = each(`1, "bolts, hex" , 0`, "1,\"bolts, hex\",0\n , , ")
  stdout = "0  at the depot, pick \"bolts, hex\"\n0  in total\n"
  expect_run(two_aisles, "aisle, item, depth\n{rows}", CommandResult { stdout })
}

test "a no-break space around a cell is ignored" with scenarios {
  picks = each(
    "{header}nuts,1,2\u{a0}\n",
    "item,aisle,depth\u{a0}\nnuts,1,2\n",
    "{header}nuts,1,2\n\u{a0},,\n",
    "item, aisle, depth, , ,\u{a0}\nnuts, 1, 2, , , \n",
  )

  expect_run(long_aisles, picks, route_to_nuts())
}

test "spaces around a name don't change its order, and those within it stay" with scenarios {
  rows = [
    "item,\u{a0}aisle,depth\u{a0}",
    "nuts,1,2\u{a0}",
    "\u{a0}bolts,\u{3000}1,\u{202f}\"2\"\u{a0}",
    "\"\u{a0}hex\u{a0}keys\u{2003}\",2,5\n",
  ]

  expected = [
    " 2  along aisle 1 to depth 2, pick bolts, nuts",
    " 2  along aisle 1 to the depot",
    " 3  along the front to aisle 2",
    " 5  along aisle 2 to depth 5, pick hex\u{a0}keys",
    " 5  along aisle 2 to depth 0",
    " 3  along the front to the depot",
    "20  in total",
  ]

  expect_run(long_aisles, rows.join("\n"), printed(expected))
}

test "a name that can't be seen is blank" with scenarios {
  name = each("\u{200f}", "\u{200e} \u{61c}", "\u{fe0f}")
  expect_run(two_aisles, "{header}{name},1,1", refusal("picks: item: can't be blank, on line 2"))
}

test "a depth or a load may have an exponent" with scenarios {
  picks = "item,aisle,depth,kg\u{a0}\nnuts,1,1.50E+01,1e1\nbolts,2,1e2,2.5e0\u{a0}\n"
    + "tape,1,1.2345e1,5e-1\n"

  expected = [
    "trip 1 of 2, load 10.5",
    "12.345  along aisle 1 to depth 12.345, pick tape",
    " 2.655  along aisle 1 to depth 15, pick nuts",
    "    15  along aisle 1 to the depot",
    "    30  in total",
    "",
    "trip 2 of 2, load 2.5",
    "  3  along the front to aisle 2",
    "100  along aisle 2 to depth 100, pick bolts",
    "100  along aisle 2 to depth 0",
    "  3  along the front to the depot",
    "206  in total",
    "",
    "all trips: 236",
  ]

  expect_run(long_aisles, picks, printed(expected), options: "--capacity 11 --load kg")
}

test "an exponent that leaves too many places, or too large a number, is refused" with scenarios {
  depth = each("1e-4", "1e999999999", "1e-999999999", "1e99999999999999999999999")
  message = "picks: depth: must be a number with at most 3 decimal places, on line 3"
  expect_run(long_aisles, "{header}nuts,1,1e1\nbolts,1,{depth}\n", refusal(message))
}

test "an aisle takes no exponent" with scenarios {
  picks = "{header}nuts,{each("1e0", "10e-1", "1E+00", "1e+0", "0.2e+1")},2\n"
  expect_run(long_aisles, picks, refusal("picks: aisle: must be a whole number, on line 2"))
}
