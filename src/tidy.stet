// Takes out of a pick list what the command ignores, before it's read.
import csv
import unicode

const byte_order_mark = "\u{feff}"

// Returns the list as strict CSV with no spaces around its cells. An empty row becomes a blank
// line, so every row keeps its line number. This stops at the first row that isn't valid CSV or
// that spans lines. That's left for the reader to refuse, once it has read the rows above.
pub fn tidy(text: Str) -> Text {
  strict_text =
    csv.repair(with_plain_spaces_by_quotes(text), ',', csv.Leniency { trim_around_quotes: true })
  var rest = strict_text.trim_prefix(byte_order_mark), header_width: Size? = none
  var reader = csv.reader_with_blank_lines(rest, ',')

  // With a mark in front, the reader can't take one that begins a cell for the file's own.
  var tidied: Text = byte_order_mark
  while (reader.next() catch _ { false }) {
    cells: List<Text> = reader.row.map(cell => copy unicode.trim(cell))
    is_empty = cells.all(cell => cell.is_empty())
    if spans_lines(reader.row) {
      if not is_empty { break }

      // An empty row may have any number of cells, so leave its line break as its only fault.
      return tidied + "\"\n\"" + ",".repeat((header_width else 1) - 1)
    }

    if is_empty {
      tidied.push('\n')
    } else {
      header_width = header_width else cells.size
      csv.add_exact_row(edit tidied, cells, ',')
    }

    rest = rest.cut('\n').1 else ""
  }

  tidied + rest
}

// `csv.repair` only trims ordinary spaces and tabs from around a quoted cell.
fn with_plain_spaces_by_quotes(text: Str) -> Text {
  var plain = ""
  for quotes_before, part in text.split('"') {
    if quotes_before > 0 { plain.push('"') }
    if quotes_before % 2 == 1 {
      plain.add(part)  // It's inside quotes, so it may be part of a name.
      continue
    }

    (leading, rest) = unicode.split_prefix_where(part, is_space)
    (middle, trailing) = unicode.split_suffix_where(rest, is_space)
    if not leading.is_empty() { plain.push(' ') }
    plain.add(middle)
    if not trailing.is_empty() { plain.push(' ') }
  }

  plain
}

fn is_space(char: Char) -> Bool { char.is_space() and char is not '\r' | '\n' }

// Pass the cells untrimmed, since trimming drops line breaks too.
pub fn spans_lines(cells: [Text]) -> Bool { cells.any(cell => cell.has('\n') or cell.has('\r')) }
