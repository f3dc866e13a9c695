// What the command's tests share. They run the real main on a simulated machine.
import server/scenarios { CommandResult, run_command, write_file }
import ../main
import ../pickpath/model { Problem }
import ../pickpath/pickpath { Length }

pub const example_layout: [u8] = embed "../../example/layout.json"
pub const example_picks: [u8] = embed "../../example/picks.csv"
pub const slanted: [u8] = embed "../../example/slanted.json"
pub const two_aisles = `{"aisle_lengths": [10, 10], "spacing": 4, "depot": 0}`
pub const four_aisles = `{"aisle_lengths": [20, 20, 20, 20], "spacing": 3, "depot": 0}`
pub const long_aisles = `{"aisle_lengths": [100, 100], "spacing": 3, "depot": 0}`
pub const header = "item,aisle,depth\n"
pub const header_with_note = "item,aisle,depth,note\n"
pub const header_with_kg = "item,aisle,depth,kg\n"

// Runs the command with the picks in a file, and on standard input with and without a dash.
pub fn expect_run(layout: [u8], picks: [u8], expected: CommandResult, options: Str = "") {
  scenarios.run(main.main, autostart: false, () => {
    write_file("layout", layout)
    write_file("picks", picks)
    expect run_command("{options} layout picks") == expected
    expect run_command("{options} layout", input: picks) == expected
    expect run_command("{options} layout -", input: picks) == expected
  })
}

pub fn join_lines(lines: [Str]) -> Text { lines.join("\n") + "\n" }

pub fn printed(lines: [Str]) -> CommandResult { CommandResult { stdout: join_lines(lines) } }

// The route for nuts at depth 2 of aisle 1.
pub fn route_to_nuts() -> CommandResult {
  printed([
    "2  along aisle 1 to depth 2, pick nuts",
    "2  along aisle 1 to the depot",
    "4  in total",
  ])
}

pub fn refusal(message: Str) -> CommandResult {
  CommandResult { exit_code: 1, stderr: "pickpath: {message}\n" }
}

pub fn usage_error(message: Str) -> CommandResult {
  CommandResult { exit_code: 2, stderr: "pickpath: {message} (see --help)\n" }
}

// Writes a problem's files, with one number for the spacing if that will do, and runs the command.
pub fn directions_for(problem: Problem, options: Str = "") -> Text {
  first = problem.spacings.first() else Length(1)
  spacing = if problem.spacings.all(other => other == first) {
    "{first}"
  } else {
    "{problem.spacings}"
  }

  write_file(
    "layout",
    "\{\"aisle_lengths\": {problem.lengths}, \"spacing\": {spacing}, \"depot\": {problem.depot}}",
  )

  rows = problem.picks.map(pick => "{pick.item},{pick.aisle},{pick.depth}\n")
  run = run_command("{options} layout", input: header + rows.join(""))
  expect run.exit_code == 0 and run.stderr == ""
  run.stdout
}
