// pickpath [--capacity N [--load COLUMN]] [--decimals N] LAYOUT [PICKS]
import cli
import io
import system
import ./directions
import ./layout_file { parse_layout }
import ./pick_list { parse_loaded_picks, parse_picks }
import ./pickpath/pickpath { Layout, Load, is_capacity }
import ./rounding { Decimals, round_route, round_trips }

// Prints the shortest round trip through a list of picks, and its length.
data Options {
  layout: cli.File,        // JSON, as in {"aisle_lengths": [20, 20], "spacing": 3, "depot": 0}
  picks: cli.FileOrDash?,  // CSV with the columns item, aisle and depth, or else standard input
  capacity: Capacity?,     // split the list into trips, for a cart that takes this much
  load: Text?,             // the column that gives each pick's load, which is otherwise 1
  decimals: Decimals = 3,  // round the lengths to this many decimal places, from 0 to 3
} where load is none or capacity is not none, "--load needs --capacity"

Options is cli.Cli {
  layout as "LAYOUT",
  picks as "PICKS",
  capacity as "--capacity N",
  load as "--load COLUMN",
  decimals as "--decimals N"
}

type Capacity = Load where is_capacity(it), "has to be above 0 and at most 10^14"

type Failure = invalid(Text) | unreadable(Text)

fn read_text(path: Path?) -> Text {
  bytes = io.reader_or_stdin(path).read_all() catch e { fail Failure.unreadable("{e}") }
  bytes.into_text()
    else fail Failure.unreadable("{path?.display() else "standard input"} isn't UTF-8")
}

fn run(options: Options) -> Text {
  layout_text = read_text(options.layout.path())
  layout = parse_layout(layout_text) catch e { fail Failure.invalid("layout: {e}") }

  picks_text = read_text(options.picks?.path())
  directions_through(layout, picks_text, options) catch e { fail Failure.invalid("picks: {e}") }
}

fn directions_through(layout: Layout, picks_text: Str, options: Options) -> Text {
  if options.capacity is some(capacity) {
    picks = parse_loaded_picks(picks_text, options.load)
    itinerary = pickpath.plan_trips(layout, picks, capacity)
    return directions.describe_trips(round_trips(itinerary, options.decimals))
  }

  route = pickpath.shortest_route(layout, parse_picks(picks_text))
  directions.describe(round_route(route, options.decimals))
}

fn report_error(exit_code: u8, message: Str) -> u8 {
  io.report(exit_code, "pickpath: {system.unquoted_line(message)}")
}

// Returns the exit code.
fn print_output(output: Str) -> u8 {
  io.write_stdout(output) catch e { return report_error(3, "output was lost: {e}") }
  0
}

fn main() -> u8 {
  options = cli.read<Options>("pickpath", prints_help: false) catch e {
    if e.reason is :help { return print_output(e.help.map(line => "{line}\n").join("")) }
    return cli.report(e)
  }

  output = run(options) catch failure {
    return match failure {
      :invalid(message) => report_error(1, message)
      :unreadable(message) => report_error(2, message)
    }
  }

  print_output(output)
}
