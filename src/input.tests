import unicode
import ./directions
import ./pickpath/pickpath { shortest_route }

test "every name that's accepted leaves something to read in the route" {
  // Each character of a plane is a name, at a depth of its own.
  start = each(0, 0x1_0000, 0xe_0000)
  var picks = List<Pick>()
  for code in start..start + 0x1_0000 {
    char = Char.of(u32(code)) else continue
    if ItemName.of("{char}") is some(item) {
      picks.push(Pick { aisle: 1, depth: Length(code), item })
    } else {
      expect not unicode.is_upper(char) and not unicode.is_lower(char)
      expect not unicode.is_digit(char) and not unicode.is_punctuation_or_symbol(char)
      expect ItemName.of("{char}釘") is not none
    }
  }

  lines = directions.describe(shortest_route(Layout.new([1_000_000], [], 0), picks))
  names = lines.lines().filter_map(line => line.cut_text(", pick ").1)
  expect names.size == picks.size
  for name in names {
    expect not name.is_blank() and not name.chars.all(char => unicode.is_default_ignorable(char))
  }
}
