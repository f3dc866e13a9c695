// The directions that the command prints for one route.
import server/scenarios { CommandResult }
import ../main
import ../pickpath/model { random_problem }
import ../pickpath/pickpath { Length }
import ./harness {
  directions_for, example_layout, example_picks, expect_run, header, join_lines, long_aisles,
  printed, refusal, two_aisles,
}
import ./picker

test "the example" with scenarios {
  expected = [
    " 1.5  along the front to aisle 1",
    "  10  along aisle 1 to depth 10, pick bolts, nuts",
    "  10  along aisle 1 to depth 20",
    "   3  along the back to aisle 2",
    "   2  along aisle 2 to depth 18, pick washers",
    "   2  along aisle 2 to depth 20",
    "   6  along the back to aisle 4",
    " 7.5  along aisle 4 to depth 12.5, pick hinges",
    "12.5  along aisle 4 to depth 0",
    "   6  along the front to aisle 2",
    "   1  along aisle 2 to depth 1, pick tape",
    "   1  along aisle 2 to depth 0",
    " 1.5  along the front to the depot",
    "  64  in total",
  ]

  expect_run(example_layout, example_picks, printed(expected))
}

test "a picker who follows the directions walks a shortest route" (seed: u64) with scenarios {
  scenarios.run(main.main, autostart: false, () => {
    for (scale, unit) in [(2, Length(10)), (8, Length(0.125)), (30_000, Length(0.001))] {
      problem = random_problem(seed, max_aisles: 7, max_picks: 7, scale, unit)
      expect picker.follow(problem, directions_for(problem)) == problem.shortest_length()
    }
  })
}

test "a picker can follow the directions for hundreds of picks" (seed: u64) with scenarios {
  scenarios.run(main.main, autostart: false, () => {
    problem = random_problem(seed, max_aisles: 40, max_picks: 400, scale: 50, unit: 0.25)
    _ = picker.follow(problem, directions_for(problem))
  })
}

test "a route may have no walking in it" with scenarios {
  expect_run(two_aisles, header, CommandResult { stdout: "0  in total\n" })
}

test "an item's name can't add a line to the route" with scenarios {
  control = each("\u{b}", "\u{c}", "\u{1b}", "\u{85}", "\u{2028}", "\u{2029}")
  stdout = "0  at the depot, pick a\u{fffd}b\n0  in total\n"
  expect_run(two_aisles, "{header}\"a{control}b\",1,0", CommandResult { stdout })
}

test "an item's name can't change the direction of a line, or add one to an error" with scenarios {
  (row, expected) = each(
    (
      "a\u{202e}b\u{200f}c,1,0",
      CommandResult { stdout: "0  at the depot, pick a\u{fffd}bc\n0  in total\n" },
    ),
    ("\"a\u{b}b\",3,0", refusal(`picks: "a\x0bb" is in aisle 3, but the aisles go from 1 to 2`)),
    ("\"a\nb\",3,0", refusal("picks: a cell spans lines, on line 2 (check for a stray quote)")),
  )

  expect_run(two_aisles, header + row, expected)
}

test "an item with a comma in its name doesn't read as two" with scenarios {
  (rows, items) = each(
    ("bolts,1,0\nnuts,1,0", `bolts, nuts`),
    (`"bolts, nuts",1,0`, `"bolts, nuts"`),
    (`"2"" nails, steel",1,0`, `"2"" nails, steel"`),
    (`"2"" nails",1,0`, `2" nails`),
    (`"""O"" rings",1,0`, `"""O"" rings"`),
  )

  stdout = "0  at the depot, pick {items}\n0  in total\n"
  expect_run(two_aisles, header + rows, CommandResult { stdout })
}

test "items at one place are in the order of their names, and not of how they're quoted"
    with scenarios {
  rows = ["\u{feff}depth,item,aisle", "4,nuts,2.0", `4,"bolts, hex",2`, `4,"2"" nails",2`]
  expected = [
    " 3  along the front to aisle 2",
    ` 4  along aisle 2 to depth 4, pick 2" nails, "bolts, hex", nuts`,
    " 4  along aisle 2 to depth 0",
    " 3  along the front to the depot",
    "14  in total",
  ]

  expect_run(long_aisles, join_lines(rows), printed(expected))
}
