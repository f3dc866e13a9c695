import random
import unicode
import ./directions
import ./pickpath/pickpath { shortest_route }

test "every name that's accepted leaves something to read in the route" {
  // Each character of a plane is a name, at a depth of its own.
  start = each(0, 0x1_0000, 0xe_0000)
  var picks = List<Pick>()
  for code in start..start + 0x1_0000 {
    char = Char.of(u32(code)) else continue
    if ItemName.of("{char}") is some(item) {
      picks.push(Pick { aisle: 1, depth: Length(code), item })
    } else {
      expect not unicode.is_upper(char) and not unicode.is_lower(char)
      expect not unicode.is_digit(char) and not unicode.is_punctuation_or_symbol(char)
      expect ItemName.of("{char}釘") is not none
    }
  }

  lines = directions.describe(shortest_route(Layout.new([1_000_000], [], 0), picks))
  names = lines.lines().filter_map(line => line.cut_text(", pick ").1)
  expect names.size == picks.size
  for name in names {
    expect not name.is_blank() and not name.chars.all(char => unicode.is_default_ignorable(char))
  }
}

// Writes a line of CSV, with or without spaces around each cell and quotes that it doesn't need.
fn write_row(edit rng: random.Rng, cells: [Text]) -> Text {
  padding = ["", "", " ", " \t "]
  var written = List<Text>()
  for cell in cells {
    is_quoted = cell.has(',') or cell.has('"') or cell.has('\n') or rng.below(3) == 0
    text = if is_quoted { "\"{cell.replace(`"`, `""`)}\"" } else { cell }
    written.push("{padding[rng.below(4)]}{text}{padding[rng.below(4)]}")
  }

  written.join(",") + ["\n", "\r\n"][rng.below(2)]
}

test "a pick list reads back the same, however it's written" (seed: u64) {
  var rng = random.new(seed), picks = List<Pick>()
  var rows: List<List<Text>> = [["item", "aisle", "depth", "note"]]
  words = ["nuts", "bolts, hex", `2" nails`, `"O" rings`, "#8 screws", "two\nlines", "釘"]
  for _ in 0..rng.below(8) {
    (item, note) = (words[rng.below(words.size)], words[rng.below(words.size)])
    pick = Pick { aisle: 1 + rng.below(9), depth: Length.units(rng.below(20_000)), item }
    for _ in 0..=rng.below(2) {
      picks.push(pick)
      rows.push([item, "{pick.aisle}", "{pick.depth}", note])
    }

    if rng.below(4) == 0 { rows.push(["", "", "", ""]) }
  }

  var columns = [0, 1, 2, 3], text: Text = ["", "\u{feff}"][rng.below(2)]
  rng.shuffle(edit columns)
  for row in rows { text.add(write_row(edit rng, columns.map(at => row[at]))) }
  expect parse_picks(text) == picks
}
