// The command with --decimals.
import server/scenarios { CommandResult }
import ../main
import ../pickpath/model { random_problem }
import ../pickpath/pickpath { Length }
import ./harness {
  directions_for, expect_run, header, header_with_kg, long_aisles, printed, refusal, slanted,
  usage_error,
}
import ./sheets { split_line }

test "--decimals rounds the lengths, aligns them as printed, and keeps the depths exact"
    with scenarios {
  expected = [
    "  18  along aisle 1 to depth 18, pick bolts",
    "   2  along aisle 1 to depth 20",
    " 5.8  along the back to aisle 2",
    " 2.8  along aisle 2 to depth 22.24, pick nuts",
    "22.2  along aisle 2 to depth 0",
    "   3  along the front to the depot",
    "53.8  in total",
  ]

  picks = header + "nuts,2,22.24\nbolts,1,18\n"
  expect_run(slanted, picks, printed(expected), options: "--decimals 1")
}

test "a half goes up" with scenarios {
  expected = [
    " 3  along aisle 1 to depth 2.5, pick bolts",
    " 1  along aisle 1 to depth 3.7, pick nuts",
    " 1  along aisle 1 to depth 5, pick tape",
    " 5  along aisle 1 to the depot",
    "10  in total",
  ]

  layout = `{"aisle_lengths": [20, 20], "spacing": 3, "depot": 0}`
  picks = header + "bolts,1,2.5\nnuts,1,3.7\ntape,1,5\n"
  expect_run(layout, picks, printed(expected), options: "--decimals 0")
}

test "a rounded length has no trailing zeros" with scenarios {
  expected = [
    " 3.14  along the front to aisle 2",
    "    5  along aisle 2 to depth 4.998, pick bolts",
    "    5  along aisle 2 to depth 0",
    " 3.14  along the front to the depot",
    "16.28  in total",
  ]

  layout = `{"aisle_lengths": [20, 20], "spacing": 3.141, "depot": 0}`
  picks = header + "bolts,2,4.998\n"
  expect_run(layout, picks, printed(expected), options: "--decimals 2")
}

test "a step that's rounded to 0 keeps its line and its words" with scenarios {
  expected = [
    " 0  along the front to aisle 1",
    " 4  along aisle 1 to depth 4, pick bolts",
    " 0  along aisle 1 to depth 4.125, pick nuts",
    " 3  along aisle 1 to depth 7, pick tape",
    " 7  along aisle 1 to depth 0",
    " 0  along the front to the depot",
    "14  in total",
  ]

  layout = `{"aisle_lengths": [20, 20], "spacing": 3, "depot": 0.2}`
  picks = header + "bolts,1,4\nnuts,1,4.125\ntape,1,7\n"
  expect_run(layout, picks, printed(expected), options: "--decimals 0")
}

test "the route is chosen by the exact lengths" with scenarios {
  expected = [
    "10  along aisle 1 to depth 10, pick bolts",
    "10  along aisle 1 to the depot",
    " 3  along the front to aisle 2",
    "10  along aisle 2 to depth 9.9, pick nuts",
    "10  along aisle 2 to depth 0",
    " 3  along the front to the depot",
    "46  in total",
  ]

  layout = `{"aisle_lengths": [20, 20], "spacing": 3, "depot": 0}`
  picks = header + "bolts,1,10\nnuts,2,9.9\n"
  expect_run(layout, picks, printed(expected), options: "--decimals 0")
}

test "a cart's trips and their total are rounded, and their loads aren't" with scenarios {
  expected = [
    "trip 1 of 2, load 1.25",
    "2  along aisle 1 to depth 2.1, pick bolts",
    "2  along aisle 1 to the depot",
    "4  in total",
    "",
    "trip 2 of 2, load 1.625",
    " 6  along the front to aisle 3",
    " 8  along aisle 3 to depth 7.75, pick nuts",
    " 1  along aisle 3 to depth 9, pick tape",
    " 9  along aisle 3 to depth 0",
    " 6  along the front to the depot",
    "30  in total",
    "",
    "all trips: 34",
  ]

  layout = `{"aisle_lengths": [20, 20, 20], "spacing": 3.05, "depot": 0}`
  picks = header_with_kg + "tape,3,9,0.5\nbolts,1,2.1,1.25\nnuts,3,7.75,1.125\n"
  expect_run(layout, picks, printed(expected), options: "--decimals 0 --capacity 2 --load kg")
}

test "--decimals 3 prints the exact lengths, as no option does" with scenarios {
  expected = [
    "    18  along aisle 1 to depth 18, pick bolts",
    "     2  along aisle 1 to depth 20",
    " 5.831  along the back to aisle 2",
    "  2.76  along aisle 2 to depth 22.24, pick nuts",
    " 22.24  along aisle 2 to depth 0",
    "     3  along the front to the depot",
    "53.831  in total",
  ]

  picks = header + "nuts,2,22.24\nbolts,1,18\n"
  expect_run(slanted, picks, printed(expected), options: each("--decimals 3", ""))
}

test "steps whose nearest lengths wouldn't add up are made to" with scenarios {
  depth = each("2.3", "2.5", "2.7")
  stdout = "3  along aisle 1 to depth {depth}, pick bolts\n"
    + "2  along aisle 1 to the depot\n5  in total\n"

  expect_run(
    slanted,
    "{header}bolts,1,{depth}\n",
    CommandResult { stdout },
    options: "--decimals 0",
  )
}

test "trips whose nearest lengths wouldn't add up are made to, and so are their steps"
    with scenarios {
  expected = [
    "trip 1 of 2, load 1",
    "1  along aisle 1 to depth 1.15, pick bolts",
    "1  along aisle 1 to the depot",
    "2  in total",
    "",
    "trip 2 of 2, load 1",
    "3  along aisle 1 to depth 2.2, pick nuts",
    "2  along aisle 1 to the depot",
    "5  in total",
    "",
    "all trips: 7",
  ]

  picks = header + "bolts,1,1.15\nnuts,1,2.2\n"
  expect_run(slanted, picks, printed(expected), options: "--decimals 0 --capacity 1")
}

test "the trips are fitted to their total before the steps are fitted to the trips" with scenarios {
  expected = [
    "trip 1 of 2, load 1",
    "2  along aisle 1 to depth 1.2, pick bolts",
    "1  along aisle 1 to the depot",
    "3  in total",
    "",
    "trip 2 of 2, load 1",
    "2  along aisle 1 to depth 1.7, pick nuts",
    "1  along aisle 1 to the depot",
    "3  in total",
    "",
    "all trips: 6",
  ]

  picks = header + "nuts,1,1.7\nbolts,1,1.2\n"
  expect_run(long_aisles, picks, printed(expected), options: "--capacity 1 --decimals 0")
}

test "the numbers in an error aren't rounded" with scenarios {
  (row, message) = each(
    ("nuts,1,20.004,1", `"nuts" is at depth 20.004, but aisle 1 goes from 0 to 20`),
    ("nuts,1,2,1.254", `"nuts" has a load of 1.254, but the cart takes 1.25`),
  )

  options = "--decimals 0 --capacity 1.25 --load kg"
  expect_run(slanted, header_with_kg + row, refusal("picks: {message}"), options)
}

test "any other number of decimals is a bad command line" with scenarios {
  range = "--decimals: has to be a whole number from 0 to 3"
  number = "--decimals has to be an integer"
  (decimals, message) = each(("4", range), ("-1", range), ("1.5", number), ("few", number))

  expect_run(
    slanted,
    header + "nuts,2,22.24\nbolts,1,18\n",
    usage_error(message),
    options: "--decimals {decimals}",
  )
}

// Expects two sheets to differ only in their lengths, and the second's to be the first's, rounded.
pub fn compare_sheets(exact_sheet: Str, rounded_sheet: Str, decimals: Int) {
  unit = 10.pow(3 - decimals)
  (exact_lines, rounded_lines) = (exact_sheet.lines(), rounded_sheet.lines())
  expect rounded_lines.size == exact_lines.size

  var steps = List<Rounded>(), trips = List<Rounded>()
  for at, line in exact_lines {
    if line.is_empty() or line.starts_with("trip ") {
      expect rounded_lines[at] == line
      continue
    }

    (exact, words) = split_line(line)
    (printed, printed_words) = split_line(rounded_lines[at])
    length = Rounded { printed, nearest: (2 * exact + unit) / (2 * unit) * unit }
    expect printed_words == words and printed % unit == 0 and (printed - exact).abs() < unit
    if at == exact_lines.size - 1 { expect printed == length.nearest }

    match words {
      "all trips" => expect_sum(trips, printed)
      "in total" => {
        expect_sum(replace(edit steps, []), printed)
        trips.push(length)
      }
      else => steps.push(length)
    }
  }
}

// In thousandths.
type Rounded { printed: Int, nearest: Int }

// The parts add up, and are no further from their nearest lengths than that takes.
fn expect_sum(parts: [Rounded], total: Int) {
  expect parts.sum(part => part.printed) == total
  expect parts.sum(part => (part.printed - part.nearest).abs())
    == (total - parts.sum(part => part.nearest)).abs()
}

test "a rounded sheet has the exact one's words, and lengths that add up" (seed: u64)
    with scenarios {
  scenarios.run(main.main, autostart: false, () => {
    for (scale, unit) in [(40, Length(0.25)), (3000, Length(0.001))] {
      problem = random_problem(seed, max_aisles: 7, max_picks: 12, scale, unit)
      for cart in ["", "--capacity 3"] {
        exact = directions_for(problem, cart)
        for decimals in 0..=3 {
          rounded = directions_for(problem, "{cart} --decimals {decimals}")
          compare_sheets(exact, rounded, decimals)
        }
      }
    }
  })
}
