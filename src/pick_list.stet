// Reads a pick list from CSV.
import csv
import ./amounts { Amount, value_of }
import ./names { ItemName }
import ./pickpath/pickpath { Length, Load, LoadedPick, Pick }
import ./tidy { spans_lines, tidy }

data PickRow { item: ItemName, aisle: Int, depth: Amount }
PickRow is csv.Csv

data LoadCell { load: Amount } where value_of<Load>(load) >= 0, "can't be negative"
LoadCell is csv.Csv

pub data CellSpansLines { line: Int }

pub CellSpansLines is Shown {
  fn text(self) -> Text {
    "a cell spans lines, on line {@line} (check for a stray quote)"
  }
}

pub data UnusualLineBreak { line: Int }

pub UnusualLineBreak is Shown {
  fn text(self) -> Text {
    "the header has an unusual line break, on line {@line} (a line has to end in LF or CRLF)"
  }
}

pub fn parse_picks(text: Str) -> List<Pick> {
  var picks = List<Pick>()
  for_each_pick(text, none, (pick, _) => picks.push(pick))
  picks
}

// With no column to give it, each pick has a load of 1.
pub fn parse_loaded_picks(text: Str, load_column: Str?) -> List<LoadedPick> {
  var picks = List<LoadedPick>()
  for_each_pick(text, load_column, (pick, load) => picks.push(LoadedPick { pick, load }))
  picks
}

fn for_each_pick(text: Str, load_column: Str?, add: fn(take Pick, Load)) {
  tidied = tidy(text)
  var reader = csv.named_reader(tidied, ',')
  check_one_line(reader.names, reader.line)
  if not reader.names.is_empty() { check_no_unusual_break(text, reader.line) }
  check_header(reader)
  aisle_at = find_column(reader, "aisle")
  load_at = load_column.map(name => find_column(reader, name))

  while reader.next() {
    check_one_line(reader.row, reader.line)
    row = reader.decode<PickRow>()
    check_no_exponent(reader, aisle_at)
    load = if load_at is some(at) { read_load(reader, at) } else { Load(1) }
    add(Pick { aisle: row.aisle, depth: value_of<Length>(row.depth), item: row.item }, load)
  }
}

// Several columns may have no name, so an empty name finds none of them.
fn find_column(reader: csv.Reader, name: Str) -> Size {
  if not name.is_empty() and reader.names.find_where(other => other == name) is some(at) {
    return at
  }

  fail csv.RecordError {
    column: name,
    line: reader.line,
    message: "there's no column with this name",
  }
}

// Decodes the cell as a row of its own, so that it's read just as a depth is.
fn read_load(reader: csv.Reader, at: Size) -> Load {
  var text = ""
  csv.add_exact_row(edit text, [reader.row[at]], ',')

  var alone = csv.reader_with_blank_lines(text, ',')
  _ = alone.next()
  cell = alone.decode<LoadCell>() catch e {
    fail csv.RecordError { ..e, column: reader.names[at], line: reader.line }
  }

  value_of<Load>(cell.load)
}

// csv reads a whole number with some exponents, such as 1e+0.
fn check_no_exponent(reader: csv.Reader, at: Size) {
  if reader.row[at].has('e') or reader.row[at].has('E') {
    fail csv.RecordError {
      column: reader.names[at],
      line: reader.line,
      message: "must be a whole number",
    }
  }
}

// Two stray quotes make one cell of all the picks between them, so a row has to be one line. `line`
// is where the row begins, and so where its first cell with a line break does.
fn check_one_line(cells: [Text], line: Int) {
  if spans_lines(cells) { fail CellSpansLines { line } }
}

// A list whose lines end in one of these would be read as all header, and lose every pick. Pass the
// list as it was written, since they also count as spaces, and are trimmed from around a cell.
fn check_no_unusual_break(text: Str, line: Int) {
  header = text.split('\n').get(line - 1) else panic("the header was read from this line")
  if header.chars.any(char => char is '\u{b}' | '\u{c}' | '\u{85}' | '\u{2028}' | '\u{2029}') {
    fail UnusualLineBreak { line }
  }
}

// Decodes the header alone, on its own line, so that a missing column is refused even with no rows.
fn check_header(reader: csv.Reader) {
  var header = "\n".repeat(reader.line - 1)
  csv.add_exact_row(edit header, reader.names, ',')
  _ = csv.decode<PickRow>(header, ',')
}
