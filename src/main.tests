// These tests run the real main on a simulated machine.
import server/scenarios { CommandResult, run_command, start_command, write_file }
import ./picker
import ./pickpath/model { Problem, random_problem }
import ./pickpath/pickpath { Length }

const example_layout: [u8] = embed "../example/layout.json"
const example_picks: [u8] = embed "../example/picks.csv"
const two_aisles = `{"aisle_lengths": [10, 10], "spacing": 4, "depot": 0}`
const four_aisles = `{"aisle_lengths": [20, 20, 20, 20], "spacing": 3, "depot": 0}`
const long_aisles = `{"aisle_lengths": [100, 100], "spacing": 3, "depot": 0}`
const slanted = `{"aisle_lengths": [20, 25], "spacing": 3, "depot": 0}`
const header = "item,aisle,depth\n"
const header_with_note = "item,aisle,depth,note\n"
const header_with_kg = "item,aisle,depth,kg\n"

// Runs the command on a layout in a file, with the picks on standard input.
fn expect_run(layout: Str, picks: Str, expected: CommandResult) {
  scenarios.run(main, autostart: false, () => {
    write_file("layout", layout)
    expect run_command(each("layout", "layout -"), input: picks) == expected
  })
}

// The same, with options, and the picks in a file.
fn expect_trips(options: Str, layout: [u8], picks: Str, expected: CommandResult) {
  scenarios.run(main, autostart: false, () => {
    write_file("layout", layout)
    write_file("picks", picks)
    expect run_command("{options} layout picks") == expected
  })
}

// The route for nuts at depth 2 of aisle 1.
fn route_to_nuts() -> CommandResult {
  CommandResult {
    stdout: "2  along aisle 1 to depth 2, pick nuts\n2  along aisle 1 to the depot\n4  in total\n",
  }
}

fn refusal(message: Str) -> CommandResult {
  CommandResult { exit_code: 1, stderr: "pickpath: {message}\n" }
}

test "the example" with scenarios {
  expected = [
    " 1.5  along the front to aisle 1",
    "  10  along aisle 1 to depth 10, pick bolts, nuts",
    "  10  along aisle 1 to depth 20",
    "   3  along the back to aisle 2",
    "   2  along aisle 2 to depth 18, pick washers",
    "   2  along aisle 2 to depth 20",
    "   6  along the back to aisle 4",
    " 7.5  along aisle 4 to depth 12.5, pick hinges",
    "12.5  along aisle 4 to depth 0",
    "   6  along the front to aisle 2",
    "   1  along aisle 2 to depth 1, pick tape",
    "   1  along aisle 2 to depth 0",
    " 1.5  along the front to the depot",
    "  64  in total\n",
  ]

  scenarios.run(main, autostart: false, () => {
    write_file("layout", example_layout)
    write_file("picks", example_picks)
    expect run_command("layout picks") == CommandResult { stdout: expected.join("\n") }
  })
}

test "each gap may have its own spacing, and the columns may be in any order" with scenarios {
  expect_run(
    `{"aisle_lengths": [9, 9, 9], "spacing": [1, 2.125], "depot": 0}`,
    "depth, note, item, aisle\r\n0, top shelf, tape, 3\r\n",
    CommandResult {
      stdout: "3.125  along the front to aisle 3, pick tape\n"
        + "3.125  along the front to the depot\n 6.25  in total\n",
    },
  )
}

test "spaces around a quoted cell or an empty one are ignored" with scenarios {
  rows = each(`1, "bolts, hex" , 0`, "1,\"bolts, hex\",0\n , , ")
  stdout = "0  at the depot, pick \"bolts, hex\"\n0  in total\n"
  expect_run(two_aisles, "aisle, item, depth\n{rows}", CommandResult { stdout })
}

// Writes a problem's files, with one number for the spacing if that will do, and runs the command.
fn directions_for(problem: Problem, options: Str = "") -> Text {
  first = problem.spacings.first() else Length(1)
  spacing = if problem.spacings.all(other => other == first) {
    "{first}"
  } else {
    "{problem.spacings}"
  }

  write_file(
    "layout",
    "\{\"aisle_lengths\": {problem.lengths}, \"spacing\": {spacing}, \"depot\": {problem.depot}}",
  )

  rows = problem.picks.map(pick => "{pick.item},{pick.aisle},{pick.depth}\n")
  run = run_command("{options} layout", input: header + rows.join(""))
  expect run.exit_code == 0 and run.stderr == ""
  run.stdout
}

test "a picker who follows the directions walks a shortest route" (seed: u64) with scenarios {
  scenarios.run(main, autostart: false, () => {
    for (scale, unit) in [(2, Length(10)), (8, Length(0.125)), (30_000, Length(0.001))] {
      problem = random_problem(seed, max_aisles: 7, max_picks: 7, scale, unit)
      expect picker.follow(problem, directions_for(problem)) == problem.shortest_length()
    }
  })
}

test "a picker can follow the directions for hundreds of picks" (seed: u64) with scenarios {
  scenarios.run(main, autostart: false, () => {
    problem = random_problem(seed, max_aisles: 40, max_picks: 400, scale: 50, unit: 0.25)
    _ = picker.follow(problem, directions_for(problem))
  })
}

test "a route may have no walking in it" with scenarios {
  expect_run(two_aisles, header, CommandResult { stdout: "0  in total\n" })
}

test "an item's name can't add a line to the route" with scenarios {
  control = each("\u{b}", "\u{c}", "\u{1b}", "\u{85}", "\u{2028}", "\u{2029}")
  stdout = "0  at the depot, pick a\u{fffd}b\n0  in total\n"
  expect_run(two_aisles, "{header}\"a{control}b\",1,0", CommandResult { stdout })
}

test "an item's name can't change the direction of a line, or add one to an error" with scenarios {
  (row, expected) = each(
    (
      "a\u{202e}b\u{200f}c,1,0",
      CommandResult { stdout: "0  at the depot, pick a\u{fffd}bc\n0  in total\n" },
    ),
    ("\"a\u{b}b\",3,0", refusal(`picks: "a\x0bb" is in aisle 3, but the aisles go from 1 to 2`)),
    ("\"a\nb\",3,0", refusal("picks: a cell spans lines, on line 2 (check for a stray quote)")),
  )

  expect_run(two_aisles, header + row, expected)
}

test "an item with a comma in its name doesn't read as two" with scenarios {
  (rows, items) = each(
    ("bolts,1,0\nnuts,1,0", `bolts, nuts`),
    (`"bolts, nuts",1,0`, `"bolts, nuts"`),
    (`"2"" nails, steel",1,0`, `"2"" nails, steel"`),
    (`"2"" nails",1,0`, `2" nails`),
    (`"""O"" rings",1,0`, `"""O"" rings"`),
  )

  stdout = "0  at the depot, pick {items}\n0  in total\n"
  expect_run(two_aisles, header + rows, CommandResult { stdout })
}

test "a bad layout is refused with the reason" with scenarios {
  (lengths, spacing, message) = each(
    ("[]", "1", "there has to be at least one aisle"),
    ("[1, 0]", "1", "the length of aisle 2 has to be above 0"),
    ("[1, 1]", "-1", "the spacing between aisles 1 and 2 has to be above 0"),
    ("[1, 1]", "[1, 2]", "expected 1 spacing between the aisles, but found 2"),
    ("[1, 1]", "true", `in "spacing": must be a number`),
    ("[1, 1]", "[1.0001]", `in "spacing": "[0]": must have at most 3 digits after the point`),
    ("[1.0001]", "1", `"aisle_lengths[0]": must have at most 3 digits after the point`),
    ("[1e14, 1]", "1", "the distances add up to more than 100000000000000"),
  )

  layout = "\{\"aisle_lengths\": {lengths}, \"spacing\": {spacing}, \"depot\": 0}"
  expect_run(layout, header, refusal("layout: {message}"))
}

test "a layout has to have exactly the three fields" with scenarios {
  (fields, message) = each(
    (`"spacing": 4, "depot": 0, "width": 2`, "line 1: the name at column 53 isn't allowed here"),
    (`"spacing": 4, "depot": 0, "depot": 2`, `"depot": appears twice`),
    (`"spacing": 4`, `"depot": is needed`),
    (`"depot": 0`, `"spacing": is needed`),
  )

  expect_run("\{\"aisle_lengths\": [9, 9], {fields}}", header, refusal("layout: {message}"))
}

test "a pick list has to begin with a header that names each column once" with scenarios {
  missing = "there's no column with this name"
  (picks, message) = each(
    ("", "item: {missing}"),
    ("nuts,1,2\n", "item: {missing} (no field matches 'nuts' or '1' or '2')"),
    ("nuts,1,2\ntape,2,3\n", "item: {missing} (no field matches 'nuts' or '1' or '2')"),
    ("item,aisle\nnuts,1\n", "depth: {missing}"),
    ("item,aisle,depth,depth\nnuts,1,2,3\n", "two columns have the same name"),
    ("depth, item, aisle, depth\n", "two columns have the same name"),
  )

  expect_run(two_aisles, picks, refusal("picks: {message}, on line 1"))
}

test "a bad pick is refused with the reason" with scenarios {
  (row, message) = each(
    ("nuts,3,1", `"nuts" is in aisle 3, but the aisles go from 1 to 2`),
    ("nuts,2,10.5", `"nuts" is at depth 10.5, but aisle 2 goes from 0 to 10`),
    ("nuts,2,1.0001", "depth: must be a number with at most 3 decimal places, on line 2"),
    ("nuts,2", "a row has a different number of cells than the header, on line 2"),
    (` "nuts,2,1`, "a quote isn't closed, on line 2"),
    (" , , \n , , 1", "item: can't be blank, on line 3"),
    (" ,2,1", "item: can't be blank, on line 2"),
  )

  expect_run(two_aisles, header + row, refusal("picks: {message}"))
}

test "a cell that spans lines is refused, with the line that it begins on" with scenarios {
  (picks, line) = each(
    (header_with_note + "bolts,1,10,fragile\nnuts,2,5,\"\nwashers,3,8,\ntape,4,2,\"\n", 3),
    (
      "item,aisle,depth,note\r\n\r\nglue,4,1,\r\n"
        + "bolts,1,10, \"rush\r\nnuts,2,5,\r\npipe,3,8,cut to 12\"\r\n",
      4,
    ),
    ("item,aisle,depth,\"note\nbolts,1,10,cut to 12\"\n", 1),
    (header + "\"hex\nbolts\",1,10\n", 2),
    (header_with_note + "bolts,1,10,\n,,,\"\n\"\n", 3),
    (header_with_note + "bolts,1,10,\"top shelf\ruse the ladder\"\n", 2),
  )

  message = "picks: a cell spans lines, on line {line} (check for a stray quote)"
  expect_run(four_aisles, picks, refusal(message))
}

test "a bad row above a cell that spans lines is reported first" with scenarios {
  picks = header_with_note + "bolts,x,10,\nnuts,2,5,\"\ntape,4,2,\"\n"
  expect_run(four_aisles, picks, refusal("picks: aisle: must be a whole number, on line 2"))
}

test "a CR outside quotes is refused as a bad line ending" with scenarios {
  (picks, line) = each(
    ("item,aisle,depth\rbolts,1,10\r", 1),
    (header_with_note + "bolts,1,10,top shelf\ruse the ladder\n", 2),
  )

  message = "picks: a CR isn't followed by an LF, on line {line} (a line has to end in LF or CRLF)"
  expect_run(four_aisles, picks, refusal(message))
}

test "a list whose lines end in an unusual break isn't read as all header" with scenarios {
  picks = "item,aisle,depth,note|nuts,1,7,top|bolts,2,5,low|"
  message =
    "picks: the header has an unusual line break, on line 1" + " (a line has to end in LF or CRLF)"

  expect_run(long_aisles, picks.replace("|", each("\u{85}", "\u{2028}")), refusal(message))
}

test "an empty row is ignored wherever it is, however many cells it has" with scenarios {
  picks = each(",,\n{header}nuts,1,2\n", "{header}nuts,1,2\n \n", "{header}nuts,1,2\n,,,\n")
  expect_run(long_aisles, picks, route_to_nuts())
}

test "the line in an error counts the empty rows above it" with scenarios {
  (picks, message) = each(
    (
      ",,\nitem,aisle,depth,note\u{2028}nuts,1,7,top\n",
      "the header has an unusual line break, on line 2 (a line has to end in LF or CRLF)",
    ),
    (
      ",,,,\n\t\n{header} \nnuts,1,2\n,\nbolts,2\n",
      "a row has a different number of cells than the header, on line 7",
    ),
    (",,\n,\"\n\",\n{header}", "a cell spans lines, on line 2 (check for a stray quote)"),
  )

  expect_run(long_aisles, picks, refusal("picks: {message}"))
}

test "a column's name of only spaces is no name" with scenarios {
  expect_run(long_aisles, "item, aisle, depth, , \nnuts, 1, 2, , \n", route_to_nuts())
}

test "a no-break space around a cell is ignored" with scenarios {
  picks = each(
    "{header}nuts,1,2\u{a0}\n",
    "item,aisle,depth\u{a0}\nnuts,1,2\n",
    "{header}nuts,1,2\n\u{a0},,\n",
    "item, aisle, depth, , ,\u{a0}\nnuts, 1, 2, , , \n",
  )

  expect_run(long_aisles, picks, route_to_nuts())
}

test "empty rows of every kind lose no pick" with scenarios {
  picks = ",,\r\n \r\nitem,aisle,depth\r\n,\r\nnuts,1,2\r\n\"\"\r\n,,,\r\n\u{a0},,\r\n"
    + "bolts,2,5\r\n \r\n"

  expected = [
    " 2  along aisle 1 to depth 2, pick nuts",
    " 2  along aisle 1 to the depot",
    " 3  along the front to aisle 2",
    " 5  along aisle 2 to depth 5, pick bolts",
    " 5  along aisle 2 to depth 0",
    " 3  along the front to the depot",
    "20  in total\n",
  ]

  expect_run(long_aisles, picks, CommandResult { stdout: expected.join("\n") })
}

test "spaces around a name don't change its order, and those within it stay" with scenarios {
  rows = [
    "item,\u{a0}aisle,depth\u{a0}",
    "nuts,1,2\u{a0}",
    "\u{a0}bolts,\u{3000}1,\u{202f}\"2\"\u{a0}",
    "\"\u{a0}hex\u{a0}keys\u{2003}\",2,5\n",
  ]

  expected = [
    " 2  along aisle 1 to depth 2, pick bolts, nuts",
    " 2  along aisle 1 to the depot",
    " 3  along the front to aisle 2",
    " 5  along aisle 2 to depth 5, pick hex\u{a0}keys",
    " 5  along aisle 2 to depth 0",
    " 3  along the front to the depot",
    "20  in total\n",
  ]

  expect_run(long_aisles, rows.join("\n"), CommandResult { stdout: expected.join("\n") })
}

test "a depth or a load may have an exponent" with scenarios {
  picks = "item,aisle,depth,kg\u{a0}\nnuts,1,1.50E+01,1e1\nbolts,2,1e2,2.5e0\u{a0}\n"
    + "tape,1,1.2345e1,5e-1\n"

  expected = [
    "trip 1 of 2, load 10.5",
    "12.345  along aisle 1 to depth 12.345, pick tape",
    " 2.655  along aisle 1 to depth 15, pick nuts",
    "    15  along aisle 1 to the depot",
    "    30  in total",
    "",
    "trip 2 of 2, load 2.5",
    "  3  along the front to aisle 2",
    "100  along aisle 2 to depth 100, pick bolts",
    "100  along aisle 2 to depth 0",
    "  3  along the front to the depot",
    "206  in total",
    "",
    "all trips: 236\n",
  ]

  printed = CommandResult { stdout: expected.join("\n") }
  expect_trips("--capacity 11 --load kg", long_aisles, picks, printed)
}

test "an exponent that leaves too many places, or too large a number, is refused" with scenarios {
  depth = each("1e-4", "1e999999999", "1e-999999999", "1e99999999999999999999999")
  message = "picks: depth: must be a number with at most 3 decimal places, on line 3"
  expect_run(long_aisles, "{header}nuts,1,1e1\nbolts,1,{depth}\n", refusal(message))
}

test "an aisle takes no exponent" with scenarios {
  picks = "{header}nuts,{each("1e0", "10e-1", "1E+00", "1e+0", "0.2e+1")},2\n"
  expect_run(long_aisles, picks, refusal("picks: aisle: must be a whole number, on line 2"))
}

test "a ditto mark that's written as CSV has it loses no pick" with scenarios {
  rows = [
    "item,aisle,depth,note",
    "bolts,1,10,fragile",
    `nuts,2,5,""""`,
    "washers,3,8,",
    `tape,4,2, "cut to 12"", rush" `,
  ]

  expected = [
    "10  along aisle 1 to depth 10, pick bolts",
    "10  along aisle 1 to the depot",
    " 3  along the front to aisle 2",
    " 5  along aisle 2 to depth 5, pick nuts",
    " 5  along aisle 2 to depth 0",
    " 3  along the front to aisle 3",
    " 8  along aisle 3 to depth 8, pick washers",
    " 8  along aisle 3 to depth 0",
    " 3  along the front to aisle 4",
    " 2  along aisle 4 to depth 2, pick tape",
    " 2  along aisle 4 to depth 0",
    " 9  along the front to the depot",
    "68  in total\n",
  ]

  expect_run(four_aisles, rows.join("\r\n") + "\r\n", CommandResult { stdout: expected.join("\n") })
}

test "a name that can't be seen is blank" with scenarios {
  name = each("\u{200f}", "\u{200e} \u{61c}", "\u{fe0f}")
  expect_run(two_aisles, "{header}{name},1,1", refusal("picks: item: can't be blank, on line 2"))
}

test "the help says what the two files and the options are" with scenarios {
  expected = [
    "usage: pickpath [options] LAYOUT [PICKS]",
    "Prints the shortest round trip through a list of picks, and its length.",
    `  LAYOUT         JSON, as in {"aisle_lengths": [20, 20], "spacing": 3, "depot": 0}`,
    "  PICKS          CSV with the columns item, aisle and depth, or else standard input",
    "  --capacity N   split the list into trips, for a cart that takes this much",
    "  --load COLUMN  the column that gives each pick's load, which is otherwise 1",
    "  --decimals N   round the lengths to this many decimal places, from 0 to 3 (3 by default)",
    "  -h, --help\n",
  ]

  scenarios.run(main, autostart: false, () => {
    expect run_command(each("-h", "--help")) == CommandResult { stdout: expected.join("\n") }
  })
}

test "input that can't be read ends with 2" with scenarios {
  scenarios.run(main, autostart: false, () => {
    expect run_command("x")
      == CommandResult { exit_code: 2, stderr: "pickpath: \"x\": no such file or folder\n" }

    write_file("x", [u8(255)])
    expect run_command("x") == CommandResult { exit_code: 2, stderr: "pickpath: x isn't UTF-8\n" }
    expect run_command("").exit_code == 2

    write_file("layout", two_aisles)
    expect run_command("layout", input: [u8(255)])
      == CommandResult { exit_code: 2, stderr: "pickpath: standard input isn't UTF-8\n" }
  })
}

test "output that can't be written ends with 3" with scenarios {
  scenarios.run(main, autostart: false, () => {
    write_file("layout", two_aisles)
    command = start_command("layout")
    command.close_output()
    command.type_text(header)
    command.close_input()
    expect command.wait_for_exit(1s) == 3
    expect command.stderr() == "pickpath: output was lost: \"standard output\": it's closed\n"
  })
}

test "a cart's trips are printed one after another, and then their total" with scenarios {
  rows = [
    "item,aisle,depth",
    "tape,4,6",
    "bolts,1,2",
    "nuts,4,5",
  ]

  expected = [
    "trip 1 of 2, load 1",
    "2  along aisle 1 to depth 2, pick bolts",
    "2  along aisle 1 to the depot",
    "4  in total",
    "",
    "trip 2 of 2, load 2",
    " 9  along the front to aisle 4",
    " 5  along aisle 4 to depth 5, pick nuts",
    " 1  along aisle 4 to depth 6, pick tape",
    " 6  along aisle 4 to depth 0",
    " 9  along the front to the depot",
    "30  in total",
    "",
    "all trips: 34\n",
  ]

  printed = CommandResult { stdout: expected.join("\n") }
  expect_trips("--capacity 2", four_aisles, rows.join("\n") + "\n", printed)
}

test "loads come from the column that's named, and a cart may be exactly full" with scenarios {
  rows = [
    "item,aisle,depth,kg",
    "washers,2,18,0.1",
    "paint,4,1,0.25",
    "labels,3,19,0",
    "bolts,1,1,0.2",
    "hinges,3,17,0.2",
  ]

  expected = [
    "trip 1 of 3, load 0.2",
    "1.5  along the front to aisle 1",
    "  1  along aisle 1 to depth 1, pick bolts",
    "  1  along aisle 1 to depth 0",
    "1.5  along the front to the depot",
    "  5  in total",
    "",
    "trip 2 of 3, load 0.3",
    "1.5  along the front to aisle 2",
    " 18  along aisle 2 to depth 18, pick washers",
    "  2  along aisle 2 to depth 20",
    "  3  along the back to aisle 3",
    "  1  along aisle 3 to depth 19, pick labels",
    "  2  along aisle 3 to depth 17, pick hinges",
    " 17  along aisle 3 to depth 0",
    "4.5  along the front to the depot",
    " 49  in total",
    "",
    "trip 3 of 3, load 0.25",
    "7.5  along the front to aisle 4",
    "  1  along aisle 4 to depth 1, pick paint",
    "  1  along aisle 4 to depth 0",
    "7.5  along the front to the depot",
    " 17  in total",
    "",
    "all trips: 71\n",
  ]

  printed = CommandResult { stdout: expected.join("\n") }
  expect_trips("--capacity 0.3 --load kg", example_layout, rows.join("\n") + "\n", printed)
}

test "without --load, each pick counts as 1, and a list that fits is one trip" with scenarios {
  rows = [
    "item,aisle,depth,kg",
    "washers,2,18,4",
    "bolts,1,10,",
    "tape,2,1,heavy",
    "hinges,4,12.5,90",
    "nuts,1,10,1",
  ]

  expected = [
    "trip 1 of 1, load 5",
    " 1.5  along the front to aisle 1",
    "  10  along aisle 1 to depth 10, pick bolts, nuts",
    "  10  along aisle 1 to depth 20",
    "   3  along the back to aisle 2",
    "   2  along aisle 2 to depth 18, pick washers",
    "   2  along aisle 2 to depth 20",
    "   6  along the back to aisle 4",
    " 7.5  along aisle 4 to depth 12.5, pick hinges",
    "12.5  along aisle 4 to depth 0",
    "   6  along the front to aisle 2",
    "   1  along aisle 2 to depth 1, pick tape",
    "   1  along aisle 2 to depth 0",
    " 1.5  along the front to the depot",
    "  64  in total",
    "",
    "all trips: 64\n",
  ]

  printed = CommandResult { stdout: expected.join("\n") }
  expect_trips("--capacity 5", example_layout, rows.join("\n") + "\n", printed)
}

test "one item's picks may go on different trips, the lightest first" with scenarios {
  rows = [
    "item,aisle,depth,qty",
    "nuts,2,5,3",
    "tape,1,0,1",
    "nuts,2,5,1",
    "bolts,2,5,2",
  ]

  expected = [
    "trip 1 of 2, load 4",
    " 0  at the depot, pick tape",
    " 3  along the front to aisle 2",
    " 5  along aisle 2 to depth 5, pick bolts, nuts",
    " 5  along aisle 2 to depth 0",
    " 3  along the front to the depot",
    "16  in total",
    "",
    "trip 2 of 2, load 3",
    " 3  along the front to aisle 2",
    " 5  along aisle 2 to depth 5, pick nuts",
    " 5  along aisle 2 to depth 0",
    " 3  along the front to the depot",
    "16  in total",
    "",
    "all trips: 32\n",
  ]

  printed = CommandResult { stdout: expected.join("\n") }
  expect_trips("--capacity 4 --load qty", four_aisles, rows.join("\n") + "\n", printed)
}

test "with no picks, the total of the trips is the only line" with scenarios {
  printed = CommandResult { stdout: "all trips: 0\n" }
  expect_trips("--capacity 25 --load kg", four_aisles, header_with_kg, printed)
}

test "a list that can't be split is refused with the first reason that applies" with scenarios {
  (picks, message) = each(
    (header, "kg: there's no column with this name, on line 1"),
    (
      header_with_kg + "anvil,2,5,30\nbolts,1,10,\n",
      "kg: is empty, but must be a number with at most 3 decimal places, on line 3",
    ),
    (header_with_kg + "lost,5,1,1\nbolts,1,10,-1\n", "kg: can't be negative, on line 3"),
    (
      header_with_kg + "anvil,2,5,30\nlost,5,1,1\n",
      `"lost" is in aisle 5, but the aisles go from 1 to 4`,
    ),
    (
      header_with_kg + "vise,3,4,40\nbolts,1,10,25\nanvil,2,5,25.001\n",
      `"anvil" has a load of 25.001, but the cart takes 25`,
    ),
  )

  expect_trips("--capacity 25 --load kg", four_aisles, picks, refusal("picks: {message}"))
}

test "trips that add up to too much are refused, after a pick that doesn't fit" with scenarios {
  (capacity, message) = each(
    ("1", "the trips add up to more than 1000000000000000"),
    ("0.999", `"far" has a load of 1, but the cart takes 0.999`),
  )

  layout = `{"aisle_lengths": [100000000000000], "spacing": 1, "depot": 0}`
  picks = header + "far,1,100000000000000\n".repeat(6)
  expect_trips("--capacity {capacity}", layout, picks, refusal("picks: {message}"))
}

test "a bad capacity, or a load column with no capacity, is a bad command line" with scenarios {
  range = "--capacity: has to be above 0 and at most 10^14"
  number = "--capacity has to be a number with at most 3 decimal places"
  (options, message) = each(
    ("--capacity 0", range),
    ("--capacity -1", range),
    ("--capacity 100000000000000.001", range),
    ("--capacity 1.0001", number),
    ("--capacity lots", number),
    ("--load depth", "--load needs --capacity"),
  )

  expected = CommandResult { exit_code: 2, stderr: "pickpath: {message} (see --help)\n" }
  expect_trips(options, four_aisles, header + "bolts,1,10\n", expected)
}

test "--decimals rounds the lengths, aligns them as printed, and keeps the depths exact"
    with scenarios {
  expected = [
    "  18  along aisle 1 to depth 18, pick bolts",
    "   2  along aisle 1 to depth 20",
    " 5.8  along the back to aisle 2",
    " 2.8  along aisle 2 to depth 22.24, pick nuts",
    "22.2  along aisle 2 to depth 0",
    "   3  along the front to the depot",
    "53.8  in total\n",
  ]

  picks = header + "nuts,2,22.24\nbolts,1,18\n"
  printed = CommandResult { stdout: expected.join("\n") }
  expect_trips("--decimals 1", slanted, picks, printed)
}

test "a half goes up" with scenarios {
  expected = [
    " 3  along aisle 1 to depth 2.5, pick bolts",
    " 1  along aisle 1 to depth 3.7, pick nuts",
    " 1  along aisle 1 to depth 5, pick tape",
    " 5  along aisle 1 to the depot",
    "10  in total\n",
  ]

  layout = `{"aisle_lengths": [20, 20], "spacing": 3, "depot": 0}`
  picks = header + "bolts,1,2.5\nnuts,1,3.7\ntape,1,5\n"
  printed = CommandResult { stdout: expected.join("\n") }
  expect_trips("--decimals 0", layout, picks, printed)
}

test "a rounded length has no trailing zeros" with scenarios {
  expected = [
    " 3.14  along the front to aisle 2",
    "    5  along aisle 2 to depth 4.998, pick bolts",
    "    5  along aisle 2 to depth 0",
    " 3.14  along the front to the depot",
    "16.28  in total\n",
  ]

  layout = `{"aisle_lengths": [20, 20], "spacing": 3.141, "depot": 0}`
  picks = header + "bolts,2,4.998\n"
  printed = CommandResult { stdout: expected.join("\n") }
  expect_trips("--decimals 2", layout, picks, printed)
}

test "a step that's rounded to 0 keeps its line and its words" with scenarios {
  expected = [
    " 0  along the front to aisle 1",
    " 4  along aisle 1 to depth 4, pick bolts",
    " 0  along aisle 1 to depth 4.125, pick nuts",
    " 3  along aisle 1 to depth 7, pick tape",
    " 7  along aisle 1 to depth 0",
    " 0  along the front to the depot",
    "14  in total\n",
  ]

  layout = `{"aisle_lengths": [20, 20], "spacing": 3, "depot": 0.2}`
  picks = header + "bolts,1,4\nnuts,1,4.125\ntape,1,7\n"
  printed = CommandResult { stdout: expected.join("\n") }
  expect_trips("--decimals 0", layout, picks, printed)
}

test "the route is chosen by the exact lengths" with scenarios {
  expected = [
    "10  along aisle 1 to depth 10, pick bolts",
    "10  along aisle 1 to the depot",
    " 3  along the front to aisle 2",
    "10  along aisle 2 to depth 9.9, pick nuts",
    "10  along aisle 2 to depth 0",
    " 3  along the front to the depot",
    "46  in total\n",
  ]

  layout = `{"aisle_lengths": [20, 20], "spacing": 3, "depot": 0}`
  picks = header + "bolts,1,10\nnuts,2,9.9\n"
  printed = CommandResult { stdout: expected.join("\n") }
  expect_trips("--decimals 0", layout, picks, printed)
}

test "a cart's trips and their total are rounded, and their loads aren't" with scenarios {
  expected = [
    "trip 1 of 2, load 1.25",
    "2  along aisle 1 to depth 2.1, pick bolts",
    "2  along aisle 1 to the depot",
    "4  in total",
    "",
    "trip 2 of 2, load 1.625",
    " 6  along the front to aisle 3",
    " 8  along aisle 3 to depth 7.75, pick nuts",
    " 1  along aisle 3 to depth 9, pick tape",
    " 9  along aisle 3 to depth 0",
    " 6  along the front to the depot",
    "30  in total",
    "",
    "all trips: 34\n",
  ]

  layout = `{"aisle_lengths": [20, 20, 20], "spacing": 3.05, "depot": 0}`
  picks = header_with_kg + "tape,3,9,0.5\nbolts,1,2.1,1.25\nnuts,3,7.75,1.125\n"
  printed = CommandResult { stdout: expected.join("\n") }
  expect_trips("--decimals 0 --capacity 2 --load kg", layout, picks, printed)
}

test "--decimals 3 prints the exact lengths, as no option does" with scenarios {
  expected = [
    "    18  along aisle 1 to depth 18, pick bolts",
    "     2  along aisle 1 to depth 20",
    " 5.831  along the back to aisle 2",
    "  2.76  along aisle 2 to depth 22.24, pick nuts",
    " 22.24  along aisle 2 to depth 0",
    "     3  along the front to the depot",
    "53.831  in total\n",
  ]

  picks = header + "nuts,2,22.24\nbolts,1,18\n"
  printed = CommandResult { stdout: expected.join("\n") }
  expect_trips(each("--decimals 3", ""), slanted, picks, printed)
}

test "steps whose nearest lengths wouldn't add up are made to" with scenarios {
  depth = each("2.3", "2.5", "2.7")
  stdout = "3  along aisle 1 to depth {depth}, pick bolts\n"
    + "2  along aisle 1 to the depot\n5  in total\n"

  expect_trips("--decimals 0", slanted, "{header}bolts,1,{depth}\n", CommandResult { stdout })
}

test "trips whose nearest lengths wouldn't add up are made to, and so are their steps"
    with scenarios {
  expected = [
    "trip 1 of 2, load 1",
    "1  along aisle 1 to depth 1.15, pick bolts",
    "1  along aisle 1 to the depot",
    "2  in total",
    "",
    "trip 2 of 2, load 1",
    "3  along aisle 1 to depth 2.2, pick nuts",
    "2  along aisle 1 to the depot",
    "5  in total",
    "",
    "all trips: 7\n",
  ]

  picks = header + "bolts,1,1.15\nnuts,1,2.2\n"
  printed = CommandResult { stdout: expected.join("\n") }
  expect_trips("--decimals 0 --capacity 1", slanted, picks, printed)
}

test "the numbers in an error aren't rounded" with scenarios {
  (row, message) = each(
    ("nuts,1,20.004,1", `"nuts" is at depth 20.004, but aisle 1 goes from 0 to 20`),
    ("nuts,1,2,1.254", `"nuts" has a load of 1.254, but the cart takes 1.25`),
  )

  options = "--decimals 0 --capacity 1.25 --load kg"
  expect_trips(options, slanted, header_with_kg + row, refusal("picks: {message}"))
}

test "any other number of decimals is a bad command line" with scenarios {
  range = "--decimals: has to be a whole number from 0 to 3"
  number = "--decimals has to be an integer"
  (decimals, message) = each(("4", range), ("-1", range), ("1.5", number), ("few", number))

  expected = CommandResult { exit_code: 2, stderr: "pickpath: {message} (see --help)\n" }
  expect_trips("--decimals {decimals}", slanted, header + "nuts,2,22.24\nbolts,1,18\n", expected)
}

test "a rounded sheet has the exact one's words, and lengths that add up" (seed: u64)
    with scenarios {
  scenarios.run(main, autostart: false, () => {
    for (scale, unit) in [(40, Length(0.25)), (3000, Length(0.001))] {
      problem = random_problem(seed, max_aisles: 7, max_picks: 12, scale, unit)
      for cart in ["", "--capacity 3"] {
        exact = directions_for(problem, cart)
        for decimals in 0..=3 {
          rounded = directions_for(problem, "{cart} --decimals {decimals}")
          picker.compare_sheets(exact, rounded, decimals)
        }
      }
    }
  })
}
