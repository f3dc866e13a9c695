// Splits CSV into rows of cells, without the spaces around them. pick_list.stet judges the rows.
import csv
import unicode

pub data Row {
  line: Size,         // where it begins, counting from 1
  as_written: Str,    // that line, with its quotes and spaces
  cells: List<Str>,   // trimmed, unless the row spans lines
  spans_lines: Bool,  // whether a cell has a CR or an LF
}

pub fn Row.is_empty(self) -> Bool { @cells.all(cell => unicode.trim(cell).is_empty()) }

// Whether it has one of Unicode's other line breaks, even among the spaces around its cells.
pub fn Row.has_unusual_break(self) -> Bool {
  @as_written.chars.any(char => char is '\u{b}' | '\u{c}' | '\u{85}' | '\u{2028}' | '\u{2029}')
}

const byte_order_mark = "\u{feff}"

// Passes on each row, whatever its number of cells, and stops after one that spans lines. A row
// that isn't valid CSV fails, for its number of cells if it already has more than the header.
pub fn for_each_row<E>(text: Str, handle: fn(Row) fails E) {
  strict_text =
    csv.repair(with_plain_spaces_by_quotes(text), ',', csv.Leniency { trim_around_quotes: true })
  var unread = strict_text.trim_prefix(byte_order_mark), header_width: Size? = none
  var reader = csv.reader_with_blank_lines(unread, ',')

  for lines_above, as_written in text.split('\n') {
    line = lines_above + 1
    has_row = reader.next() catch e {
      is_too_wide = header_width is some(width) and has_more_cells_than(unread, width)
      fail if is_too_wide { csv.ParseError { line, kind: :wrong_cell_count } } else { e }
    }

    if not has_row { return }
    row = Row.new(line, as_written, reader.row)
    handle(row)
    if row.spans_lines { return }

    if header_width is none and not row.is_empty() { header_width = row.cells.size }
    unread = unread.cut('\n').1 else ""
  }
}

fn Row.new(line: Size, as_written: Str, untrimmed: [Text]) -> Row {
  spans_lines = untrimmed.any(cell => cell.has('\n') or cell.has('\r'))
  cells = untrimmed.map(cell => if spans_lines { cell[..] } else { unicode.trim(cell) })
  Row { line, as_written, cells, spans_lines }
}

// Reads the first row of `text`, as far as it's valid.
fn has_more_cells_than(text: Str, limit: Size) -> Bool {
  var reader = csv.reader_with_blank_lines(text, ',')
  reader.max_cells = limit
  _ = reader.next() catch e { return e.kind is :too_many_cells }
  false
}

// `csv.repair` only trims ordinary spaces and tabs from around a quoted cell.
fn with_plain_spaces_by_quotes(text: Str) -> Text {
  var plain = ""
  for quotes_before, part in text.split('"') {
    if quotes_before > 0 { plain.push('"') }
    if quotes_before % 2 == 1 {
      plain.add(part)  // It's inside quotes, so it may be part of a name.
      continue
    }

    (leading, rest) = unicode.split_prefix_where(part, is_space)
    (middle, trailing) = unicode.split_suffix_where(rest, is_space)
    if not leading.is_empty() { plain.push(' ') }
    plain.add(middle)
    if not trailing.is_empty() { plain.push(' ') }
  }

  plain
}

fn is_space(char: Char) -> Bool { char.is_space() and char is not '\r' | '\n' }
