// Reads a pick list from CSV. Rows are judged from the top, and the first fault that's found is the
// one that's reported, so users can see the order of the checks in this file.
import csv
import error { Sentence }
import ./names { is_blank }
import ./numbers { is_whole_with_exponent, parse_aisle, parse_amount }
import ./pickpath/pickpath { Length, Load, LoadedPick, Pick }
import ./rows { Row, for_each_row }

// The header's names, and which of them each part of a pick is read from.
data Columns { names: List<Text>, item: Size, aisle: Size, depth: Size, load: Size? }

// The faults that csv has no words for.
pub type LineBreakError = in_cell(line: Int) | unusual_in_header(line: Int)

pub LineBreakError is Shown {
  fn text(self) -> Text {
    match self {
      :in_cell(line) => "a cell spans lines, on line {line} (check for a stray quote)"
      :unusual_in_header(line) =>
        "the header has an unusual line break, on line {line} (a line has to end in LF or CRLF)"
    }
  }
}

pub fn parse_picks(text: Str) -> List<Pick> {
  var picks = List<Pick>()
  for_each_pick(text, none, (pick, _) => picks.push(pick))
  picks
}

// With no column to give it, each pick has a load of 1.
pub fn parse_loaded_picks(text: Str, load_column: Str?) -> List<LoadedPick> {
  var picks = List<LoadedPick>()
  for_each_pick(text, load_column, (pick, load) => picks.push(LoadedPick { pick, load }))
  picks
}

// Empty rows are skipped. The first of the others is the header, and the rest are picks.
fn for_each_pick(text: Str, load_column: Str?, add: fn(take Pick, Load)) {
  var header: Columns? = none
  for_each_row(text, row => {
    if row.is_empty() {
      check_one_line(row)
    } else if header is some(columns) {
      check_width(row, columns)
      check_one_line(row)
      pick = read_pick(row, columns)
      add(pick, read_load(row, columns))
    } else {
      check_names_differ(row)
      check_one_line(row)
      check_no_unusual_break(row)
      header = find_columns(row, load_column)
    }
  })

  if header is none { fail missing_column("item", line: 1) }
}

// Two stray quotes make one cell of all the picks between them, so a row has to be one line.
fn check_one_line(row: Row) {
  if row.spans_lines { fail LineBreakError.in_cell(row.line) }
}

fn check_width(row: Row, columns: Columns) {
  if row.cells.size != columns.names.size {
    fail csv.ParseError { line: row.line, kind: :wrong_cell_count }
  }
}

// Any number of columns may have no name.
fn check_names_differ(header: Row) {
  named = header.cells.filter(name => not name.is_empty())
  if Set.of(named).size < named.size {
    fail csv.ParseError { line: header.line, kind: :duplicate_column }
  }
}

// A list whose lines end in one of these would be read as all header, and lose every pick.
fn check_no_unusual_break(header: Row) {
  if header.has_unusual_break() { fail LineBreakError.unusual_in_header(header.line) }
}

const pick_columns: List<Text> = ["item", "aisle", "depth"]

fn find_columns(header: Row, load_column: Str?) -> Columns {
  found = pick_columns.map(name => find_column(header, name)) catch e {
    fail csv.RecordError { ..e, hint: hint_of_other_names(header) }
  }

  load = load_column.map(name => find_column(header, name))
  names = header.cells.map(name => copy name)
  Columns { names, item: found[0], aisle: found[1], depth: found[2], load }
}

// Several columns may have no name, so an empty name finds none of them.
fn find_column(header: Row, name: Str) -> Size {
  if not name.is_empty() and header.cells.find_where(other => other == name) is some(at) {
    return at
  }

  fail missing_column(name, header.line)
}

fn missing_column(name: Str, line: Int) -> csv.RecordError {
  csv.RecordError { column: name, line, message: "there's no column with this name" }
}

// Lists the first few names that aren't a pick's, since one may be the missing column, misspelled.
fn hint_of_other_names(header: Row) -> Text {
  others = header.cells.filter(name => not pick_columns.has(name))
  if others.is_empty() { return "" }

  var shown = others.first_items(3).map(name => quote_briefly(name))
  if others.size > shown.size { shown.push("some more") }
  "no field matches {shown.join(" or ")}"
}

fn quote_briefly(name: Str) -> Text {
  var shown = ""
  for char in name.char_list().first_items(40) {
    shown.add(if char.is_unsafe_to_print() { "\\u\{{Int(char).hex(1)}}" } else { "{char}" })
  }

  "'{shown}'"
}

// The leftmost bad cell is reported, except that an aisle such as 1e+0 comes after the others.
fn read_pick(row: Row, columns: Columns) -> Pick {
  var aisle: Int? = none, depth: Length = 0
  for at, cell in row.cells {
    if at == columns.item {
      if is_blank(cell) { fail bad_cell(row, columns, at, "can't be blank") }
    } else if at == columns.aisle {
      aisle = parse_aisle(cell)
      if aisle is none and not is_whole_with_exponent(cell) { fail bad_aisle(row, columns) }
    } else if at == columns.depth {
      depth = read_amount<Length>(row, columns, at)
    }
  }

  Pick { aisle: aisle else fail bad_aisle(row, columns), depth, item: row.cells[columns.item] }
}

fn read_load(row: Row, columns: Columns) -> Load {
  at = columns.load else return 1
  load = read_amount<Load>(row, columns, at)
  if load < 0 { fail bad_cell(row, columns, at, "can't be negative") }
  load
}

fn read_amount<D: Decimal>(row: Row, columns: Columns, at: Size) -> D {
  parse_amount<D>(row.cells[at])
    else fail bad_number(row, columns, at, "must be a number with at most 3 decimal places")
}

fn bad_aisle(row: Row, columns: Columns) -> csv.RecordError {
  bad_number(row, columns, columns.aisle, "must be a whole number")
}

fn bad_number(row: Row, columns: Columns, at: Size, rule: Sentence) -> csv.RecordError {
  bad_cell(row, columns, at, if row.cells[at].is_empty() { "is empty, but {rule}" } else { rule })
}

fn bad_cell(row: Row, columns: Columns, at: Size, message: Sentence) -> csv.RecordError {
  csv.RecordError { column: columns.names[at], line: row.line, message }
}
