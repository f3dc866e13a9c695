// pickpath LAYOUT [PICKS]
import cli
import io
import system
import ./directions
import ./input
import ./pickpath/pickpath

// Prints the shortest round trip through a list of picks, and its length.
data Options {
  layout: cli.File,        // JSON, as in {"aisle_lengths": [20, 20], "spacing": 3, "depot": 0}
  picks: cli.FileOrDash?,  // CSV with the columns item, aisle and depth, or else standard input
}

Options is cli.Cli { layout as "LAYOUT", picks as "PICKS" }

type Failure = invalid(Text) | unreadable(Text)

fn read_text(path: Path?) -> Text {
  bytes = io.reader_or_stdin(path).read_all() catch e { fail Failure.unreadable("{e}") }
  bytes.into_text()
    else fail Failure.unreadable("{path?.display() else "standard input"} isn't UTF-8")
}

fn run(options: Options) -> Text {
  layout_text = read_text(options.layout.path())
  layout = input.parse_layout(layout_text) catch e { fail Failure.invalid("layout: {e}") }

  picks_text = read_text(options.picks?.path())
  route = pickpath.shortest_route(layout, input.parse_picks(picks_text)) catch e {
    fail Failure.invalid("picks: {e}")
  }

  directions.describe(route)
}

fn report_error(exit_code: u8, message: Str) -> u8 {
  io.report(exit_code, "pickpath: {system.unquoted_line(message)}")
}

// Returns the exit code.
fn print_output(output: Str) -> u8 {
  io.write_stdout(output) catch e { return report_error(3, "output was lost: {e}") }
  0
}

fn main() -> u8 {
  options = cli.read<Options>("pickpath", prints_help: false) catch e {
    if e.reason is :help { return print_output(e.help.map(line => "{line}\n").join("")) }
    return cli.report(e)
  }

  output = run(options) catch failure {
    return match failure {
      :invalid(message) => report_error(1, message)
      :unreadable(message) => report_error(2, message)
    }
  }

  print_output(output)
}
