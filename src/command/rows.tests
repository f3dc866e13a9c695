// How the command reads a pick list's header and rows: line breaks, quotes and empty rows.
import server/scenarios
import ./harness {
  expect_run, four_aisles, header, header_with_note, long_aisles, printed, refusal, route_to_nuts,
  two_aisles,
}

test "a pick list has to begin with a header that names each column once" with scenarios {
  missing = "there's no column with this name"
  (picks, message) = each(
    ("", "item: {missing}"),
    ("nuts,1,2\n", "item: {missing} (no field matches 'nuts' or '1' or '2')"),
    ("nuts,1,2\ntape,2,3\n", "item: {missing} (no field matches 'nuts' or '1' or '2')"),
    ("item,aisle\nnuts,1\n", "depth: {missing}"),
    ("item,aisle,depth,depth\nnuts,1,2,3\n", "two columns have the same name"),
    ("depth, item, aisle, depth\n", "two columns have the same name"),
  )

  expect_run(two_aisles, picks, refusal("picks: {message}, on line 1"))
}

test "a column's name of only spaces is no name" with scenarios {
  expect_run(long_aisles, "item, aisle, depth, , \nnuts, 1, 2, , \n", route_to_nuts())
}

test "a cell that spans lines is refused, with the line that it begins on" with scenarios {
  (picks, line) = each(
    (header_with_note + "bolts,1,10,fragile\nnuts,2,5,\"\nwashers,3,8,\ntape,4,2,\"\n", 3),
    (
      "item,aisle,depth,note\r\n\r\nglue,4,1,\r\n"
        + "bolts,1,10, \"rush\r\nnuts,2,5,\r\npipe,3,8,cut to 12\"\r\n",
      4,
    ),
    ("item,aisle,depth,\"note\nbolts,1,10,cut to 12\"\n", 1),
    (header + "\"hex\nbolts\",1,10\n", 2),
    (header + "nuts,1,2\n\"\n\"\nbolts,2,5\n", 3),
    (header_with_note + "bolts,1,10,\n,,,\"\n\"\n", 3),
    (header_with_note + "bolts,1,10,\"top shelf\ruse the ladder\"\n", 2),
  )

  message = "picks: a cell spans lines, on line {line} (check for a stray quote)"
  expect_run(four_aisles, picks, refusal(message))
}

test "a ditto mark that's written as CSV has it loses no pick" with scenarios {
  rows = [
    "item,aisle,depth,note",
    "bolts,1,10,fragile",
    `nuts,2,5,""""`,
    "washers,3,8,",
    `tape,4,2, "cut to 12"", rush" `,
  ]

  expected = [
    "10  along aisle 1 to depth 10, pick bolts",
    "10  along aisle 1 to the depot",
    " 3  along the front to aisle 2",
    " 5  along aisle 2 to depth 5, pick nuts",
    " 5  along aisle 2 to depth 0",
    " 3  along the front to aisle 3",
    " 8  along aisle 3 to depth 8, pick washers",
    " 8  along aisle 3 to depth 0",
    " 3  along the front to aisle 4",
    " 2  along aisle 4 to depth 2, pick tape",
    " 2  along aisle 4 to depth 0",
    " 9  along the front to the depot",
    "68  in total",
  ]

  expect_run(four_aisles, rows.join("\r\n") + "\r\n", printed(expected))
}

test "a CR outside quotes is refused as a bad line ending" with scenarios {
  (picks, line) = each(
    ("item,aisle,depth\rbolts,1,10\r", 1),
    (header_with_note + "bolts,1,10,top shelf\ruse the ladder\n", 2),
  )

  message = "picks: a CR isn't followed by an LF, on line {line} (a line has to end in LF or CRLF)"
  expect_run(four_aisles, picks, refusal(message))
}

test "a list whose lines end in an unusual break isn't read as all header" with scenarios {
  picks = "item,aisle,depth,note|nuts,1,7,top|bolts,2,5,low|"
  message =
    "picks: the header has an unusual line break, on line 1" + " (a line has to end in LF or CRLF)"

  expect_run(long_aisles, picks.replace("|", each("\u{85}", "\u{2028}")), refusal(message))
}

test "an empty row is ignored wherever it is, however many cells it has" with scenarios {
  picks = each(",,\n{header}nuts,1,2\n", "{header}nuts,1,2\n \n", "{header}nuts,1,2\n,,,\n")
  expect_run(long_aisles, picks, route_to_nuts())
}

test "empty rows of every kind lose no pick" with scenarios {
  picks = ",,\r\n \r\nitem,aisle,depth\r\n,\r\nnuts,1,2\r\n\"\"\r\n,,,\r\n\u{a0},,\r\n"
    + "bolts,2,5\r\n \r\n"

  expected = [
    " 2  along aisle 1 to depth 2, pick nuts",
    " 2  along aisle 1 to the depot",
    " 3  along the front to aisle 2",
    " 5  along aisle 2 to depth 5, pick bolts",
    " 5  along aisle 2 to depth 0",
    " 3  along the front to the depot",
    "20  in total",
  ]

  expect_run(long_aisles, picks, printed(expected))
}

test "the line in an error counts the empty rows above it" with scenarios {
  (picks, message) = each(
    (
      ",,\nitem,aisle,depth,note\u{2028}nuts,1,7,top\n",
      "the header has an unusual line break, on line 2 (a line has to end in LF or CRLF)",
    ),
    (
      ",,,,\n\t\n{header} \nnuts,1,2\n,\nbolts,2\n",
      "a row has a different number of cells than the header, on line 7",
    ),
    (",,\n,\"\n\",\n{header}", "a cell spans lines, on line 2 (check for a stray quote)"),
  )

  expect_run(long_aisles, picks, refusal("picks: {message}"))
}
