import random
import unicode
import ./directions
import ./pickpath/pickpath { Layout, shortest_route }
import ./spellings { every_spelling }

// The reason that the list is refused, or else its picks and their loads.
fn outcome(text: Str, load_column: Str? = none) -> Text {
  picks = parse_loaded_picks(text, load_column) catch e { return "{e}" }
  "accepted: {picks}"
}

test "every name that's accepted leaves something to read in the route" {
  // Each character of a plane is a name, at a depth of its own.
  start = each(0, 0x1_0000, 0xe_0000)
  var picks = List<Pick>()
  for code in start..start + 0x1_0000 {
    char = Char.of(u32(code)) else continue
    item = "{char}"
    if not is_blank(item) {
      picks.push(Pick { aisle: 1, depth: Length(code), item })
    } else {
      expect not unicode.is_upper(char) and not unicode.is_lower(char)
      expect not unicode.is_digit(char) and not unicode.is_punctuation_or_symbol(char)
      expect not is_blank("{char}釘")
    }
  }

  lines = directions.describe(shortest_route(Layout.new([1_000_000], [], 0), picks))
  names = lines.lines().filter_map(line => line.cut_text(", pick ").1)
  expect names.size == picks.size
  for name in names {
    expect not name.is_blank() and not name.chars.all(char => unicode.is_default_ignorable(char))
  }
}

// What Unicode counts as a line break, apart from CR and LF.
const unusual_breaks: List<Text> = ["\u{b}", "\u{c}", "\u{85}", "\u{2028}", "\u{2029}"]

// The rest of what Unicode calls white space.
const spaces: List<Text> = [
  " ",
  "\t",
  "\u{a0}",
  "\u{1680}",
  "\u{2000}",
  "\u{2001}",
  "\u{2002}",
  "\u{2003}",
  "\u{2004}",
  "\u{2005}",
  "\u{2006}",
  "\u{2007}",
  "\u{2008}",
  "\u{2009}",
  "\u{200a}",
  "\u{202f}",
  "\u{205f}",
  "\u{3000}",
]

// Outside the header, an unusual line break is a space too.
fn draw_spaces(edit rng: random.Rng, may_be_header: Bool) -> Text {
  var text = ""
  for _ in 0..[0, 0, 1, 3][rng.below(4)] {
    choices = if may_be_header or rng.below(4) > 0 { spaces } else { unusual_breaks }
    text.add(choices[rng.below(choices.size)])
  }

  text
}

fn pad(edit rng: random.Rng, text: Str, may_be_header: Bool) -> Text {
  "{draw_spaces(edit rng, may_be_header)}{text}{draw_spaces(edit rng, may_be_header)}"
}

// Writes a line of CSV, with or without spaces around each cell and quotes that it doesn't need.
fn write_row(edit rng: random.Rng, cells: [Text], may_be_header: Bool = true) -> Text {
  var written = List<Text>()
  for cell in cells {
    is_quoted = cell.chars.any(char => char is ',' | '"' | '\n' | '\r') or rng.below(3) == 0
    text = if is_quoted { "\"{cell.replace(`"`, `""`)}\"" } else { cell }
    written.push(pad(edit rng, text, may_be_header))
  }

  written.join(",") + ["\n", "\r\n"][rng.below(2)]
}

test "a pick list reads back the same, however it's written" (seed: u64) {
  var rng = random.new(seed), picks = List<Pick>()
  var rows: List<List<Text>> = [["item", "aisle", "depth", "note"]]
  words = ["nuts", "bolts, hex", `2" nails`, `"O" rings`, "#8 screws", "two\twords", "釘"]
  for _ in 0..rng.below(8) {
    (item, note) = (words[rng.below(words.size)], words[rng.below(words.size)])
    pick = Pick { aisle: 1 + rng.below(9), depth: Length.units(rng.below(20_000)), item }
    for _ in 0..=rng.below(2) {
      picks.push(pick)
      rows.push([item, "{pick.aisle}", "{pick.depth}", note])
    }

    if rng.below(4) == 0 { rows.push(["", "", "", ""]) }
  }

  var columns = [0, 1, 2, 3], text: Text = ["", "\u{feff}"][rng.below(2)]
  rng.shuffle(edit columns)
  for row in rows { text.add(write_row(edit rng, columns.map(at => row[at]))) }
  expect parse_picks(text) == picks
}

// Writes a line of CSV carelessly, with stray quotes in some of its cells.
fn write_with_stray_quotes(edit rng: random.Rng, cells: [Str]) -> Text {
  forms = [`"`, `"_`, ` "_`, `_"`, `_" `, `"_"`, `"_""`, `""`, `""""`, `"_,`, `,_"`]
  var written = List<Text>()
  for cell in cells {
    form = if rng.below(6) == 0 { forms[rng.below(forms.size)] } else { "_" }
    written.push(form.replace("_", cell))
  }

  written.join(",") + ["\n", "\r\n"][rng.below(2)]
}

test "whatever quotes a list has, it's refused or each of its lines is a pick" (seed: u64) {
  var rng = random.new(seed)
  for _ in 0..200 {
    var text = write_with_stray_quotes(edit rng, ["item", "aisle", "depth", "note"])
    var aisles = List<Int>()

    // Each pick has an aisle of its own, to be known by.
    for aisle in 1..=rng.below(5) {
      text.add(write_with_stray_quotes(edit rng, ["nuts", "{aisle}", "5", "rush"]))
      aisles.push(aisle)
      if rng.below(4) == 0 { text.add(["\n", ",,,\n"][rng.below(2)]) }
    }

    picks = parse_picks(text) catch _ { continue }
    expect picks.map(pick => pick.aisle) == aisles
  }
}

test "however its lines end, a list is refused or each of its lines is a pick" (seed: u64) {
  var rng = random.new(seed), columns = [0, 1, 2, 3, 4]
  endings = unusual_breaks + ["\n", "\r\n", "\r"]
  for _ in 0..200 {
    // No two cells are alike, so lines that run together could pass for a header.
    var rows: List<List<Text>> = [["item", "aisle", "depth", "note", "bin"]], aisles = List<Int>()
    for aisle in 1..=rng.below(4) {
      rows.push(["nuts{aisle}", "{aisle}", "{aisle}.5", "rush{aisle}", "bin{aisle}"])
      aisles.push(aisle)
    }

    var text = ""
    rng.shuffle(edit columns)
    for row in rows {
      text.add(columns.map(at => row[at]).join(",") + endings[rng.below(endings.size)])
    }

    picks = parse_picks(text) catch _ { continue }
    expect picks.map(pick => pick.aisle) == aisles
  }
}

test "an unusual line break is refused anywhere in the header, with its line" {
  (above, line) = each(("", 1), ("\u{feff}\n\r\n", 3))
  message = "the header has an unusual line break, on line {line} (a line has to end in LF or CRLF)"
  header = "item, aisle ,depth,,note"
  for line_break in unusual_breaks {
    for at in 0..=header.size {
      text = "{above}{header[..at]}{line_break}{header[at..]}\nnuts,1,2,,rush\n"
      expect outcome(text) == message
    }

    for cell in [`"a|b"`, `"|a"`, `|"a"`, `"a"|`] {
      expect outcome("{above}item,aisle,depth,{cell.replace("|", line_break)}") == message
    }
  }
}

test "an unusual line break refuses nothing below the header" {
  for line_break in unusual_breaks {
    text = "item,aisle,depth,note\na{line_break}b,1,2,{line_break}rush{line_break}\n"
    expect parse_picks(text) == [Pick { aisle: 1, depth: 2, item: "a{line_break}b" }]
  }
}

test "a line break is refused in any cell, and the first is the one that's named" (seed: u64) {
  var rng = random.new(seed), rows: List<List<Text>> = [["item", "aisle", "depth", "note"]]
  for _ in 0..rng.below(5) {
    rows.push(if rng.below(3) == 0 { ["", "", "", ""] } else { ["nuts", "1", "5", "rush"] })
  }

  // At either end of a cell, a line break could be mistaken for a space, and trimmed.
  (line_break, form) = (each("\n", "\r", "\r\n"), each("|_", "_|", "_|_"))
  first = rng.below(rows.size)
  for at in first..rows.size {
    if at > first and rng.below(2) == 0 { continue }
    edit cell = rows[at][rng.below(4)]
    cell = form.replace("_", cell).replace("|", line_break)
  }

  var text: Text = ["", "\u{feff}"][rng.below(2)], line = 0
  for at, row in rows {
    text.add(["", "", "\n", "\r\n\n"][rng.below(4)])
    if at == first { line = text.count("\n") + 1 }
    text.add(write_row(edit rng, row))
  }

  expect outcome(text) == "a cell spans lines, on line {line} (check for a stray quote)"
}

// Draws the cells of a pick list with loads. Some have columns that are ignored, a fault, or no
// header.
fn draw_rows(edit rng: random.Rng) -> List<List<Text>> {
  var rows: List<List<Text>> = [["item", "aisle", "depth", "kg"]]
  for aisle in 1..=rng.below(4) { rows.push(["hex nuts", "{aisle}", "2.5", "0.25"]) }
  for _ in 0..rng.below(4) {
    name = ["", "", "", "a note"][rng.below(4)]
    for edit row in rows { row.push(name) }
  }

  at = rng.below(rows.size)
  match rng.below(8) {
    0 => rows[at][rng.below(4)] = ["", "x", "kg"][rng.below(3)]
    1 => rows[at].push(["", "x", "kg"][rng.below(3)])
    2 => rows[at].truncate(1 + rng.below(3))
    3 => rows.remove_range(0, at + 1)
    else => {}
  }

  rows
}

test "empty rows change nothing but the line numbers, just as blank lines do" (seed: u64) {
  var rng = random.new(seed)
  for _ in 0..100 {
    start: Text = ["", "\u{feff}"][rng.below(2)]
    var plain = copy start, with_blank_lines = copy start, with_empty_rows = start
    rows = draw_rows(edit rng)
    for at in 0..=rows.size {
      for _ in 0..rng.below(3) {
        with_blank_lines.add("\n")
        cells = List.filled_by(1 + rng.below(6), _ => draw_spaces(edit rng, may_be_header: false))
        with_empty_rows.add(write_row(edit rng, cells, may_be_header: false))
      }

      if at == rows.size { break }
      line = write_row(edit rng, rows[at])
      plain.add(line)
      with_blank_lines.add(line)
      with_empty_rows.add(line)
    }

    expect outcome(with_empty_rows, "kg") == outcome(with_blank_lines, "kg")
    expect outcome(with_empty_rows, "kg").cut_text(", on line").0
      == outcome(plain, "kg").cut_text(", on line").0
  }
}

test "spaces around cells, inside or outside their quotes, change nothing" (seed: u64) {
  var rng = random.new(seed)
  for _ in 0..100 {
    var plain = "", spaced: Text = ["", "\u{feff}"][rng.below(2)]
    for at, row in draw_rows(edit rng) {
      plain.add("{row.join(",")}\n")
      padded = row.map(cell => pad(edit rng, cell, may_be_header: at == 0))
      spaced.add(write_row(edit rng, padded, may_be_header: at == 0))
    }

    expect outcome(spaced, "kg") == outcome(plain, "kg")
  }
}

test "any space by a quote is read as an ordinary one is, even in a list that's refused" {
  for end in every_spelling(["|", `"`, "a", ",", "\n"], max_letters: 6) {
    text = "item,aisle,depth,kg,note\nnuts,1,2,3,{end}"
    expect outcome(text.replace("|", "\u{a0}"), "kg") == outcome(text.replace("|", " "), "kg")
  }
}

test "a name keeps the spaces within it, and anything around it that isn't white space" {
  for item in (spaces + unusual_breaks).map(space => "a{space},{space}\"{space}b")
      + ["\u{200b}a\u{200b}", "\u{feff}a\u{feff}", "\u{180e}a\u{1f}"] {
    text = "item,aisle,depth\n\u{a0}\"{item.replace(`"`, `""`)}\"\u{a0},1,2"
    expect parse_picks(text) == [Pick { aisle: 1, depth: 2, item }]
  }
}

test "a line break is refused in an empty row, wherever it is and however many cells it has" {
  var lines = [",,\n", "item,aisle,depth\n", " \n", "nuts,1,2\n"].map(line => copy line)
  (at, width, cell) = (each(0..=4), each(0..5), each("\"\n\"", " \" \r\n \" ", "\"\r\""))
  lines.insert(at, "{cell}{each(",", ",{cell}").repeat(width)}\n")
  expect outcome(lines.join("")) == "a cell spans lines, on line {at + 1} (check for a stray quote)"
}

test "a row that isn't empty is refused for its number of cells, before a fault in one" {
  row = each("nuts,1,2,\"a\nb\"", "\"a\nb\",1", "nuts,1,2,cut to 12\"", ",,,x", "x")
  message = "a row has a different number of cells than the header, on line 2"
  expect outcome("item,aisle,depth\n{row}\n\"\n\"\n") == message
}

fn loads_in(text: Str, column: Str?) -> List<Load> {
  parse_loaded_picks(text, column).map(loaded => loaded.load)
}

test "a load is 1, unless a column is named to give it" {
  text = "item, net kg ,aisle,depth,load\nnuts, \"2.5\" ,3,7,heavy\n,,,,\ntape,0,4,0.125,\n"
  expect loads_in(text, none) == [1, 1]
  expect loads_in(text, "net kg") == [2.5, 0]
  expect loads_in(text, "aisle") == [3, 4]
  expect loads_in(text, "depth") == [7, 0.125]
  expect parse_loaded_picks(text, "net kg").map(loaded => loaded.pick) == parse_picks(text)
}

test "a missing load column is refused, even with no rows" {
  text = "\nitem,aisle,depth,KG,\n{each("", "nuts,1,2,3,4\n", "nuts,x\n")}"
  expect outcome(text, "kg") == "kg: there's no column with this name, on line 2"
  expect outcome(text, "") == "there's no column with this name, on line 2"
  expect outcome("item,aisle\n", "kg") == "depth: there's no column with this name, on line 1"
}

test "a bad load is refused with its line" {
  number = "must be a number with at most 3 decimal places"
  (row, message) = each(
    ("tape,1,2,", "kg: is empty, but {number}"),
    ("tape,1,2, \t", "kg: is empty, but {number}"),
    ("tape,1,2,-0.001", "kg: can't be negative"),
    ("tape,1,2,1.0001", "kg: {number}"),
    ("tape,1,2,heavy", "kg: {number}"),
    ("tape,1,2,10000000000000000", "kg: {number}"),
    ("tape,x,2,heavy", "aisle: must be a whole number"),
    (",,,5", "item: can't be blank"),
  )

  text = "item,aisle,depth,kg\nnuts,1,2,3\n\n{row}\nbolts,x,2,-1\n"
  expect outcome(text, "kg") == "{message}, on line 4"
}

test "a load is written as a depth is" {
  alphabet = ["0", "15", ".", ",", "-", "+", "e", "E", " ", "\u{b}", "\u{feff}", `""`]
  for cell in every_spelling(alphabet, max_letters: 4) {
    depth: Length? = parse_picks("item,aisle,depth\na,1,\"{cell}\"")[0].depth catch _ { none }
    load: Load? = loads_in("item,aisle,depth,kg\na,1,1,\"{cell}\"", "kg")[0] catch _ { none }
    expect load?.units == if depth is some(found) and found >= 0 { found.units } else { none }
  }
}

// Writes `digits` times 10^`power`, with no exponent.
fn write_out(digits: Str, power: Int) -> Text {
  if power >= 0 { return "{digits}{"0".repeat(power)}" }
  padded = digits.pad_start(1 - power, '0')
  "{padded[..padded.size + power]}.{padded[padded.size + power..]}"
}

test "a number with an exponent is read just as it is when it's written out" (seed: u64) {
  var rng = random.new(seed)
  for _ in 0..200 {
    // Some have too many places, and some are too large, or close to it.
    edge = ["0", "9223372036854775807", "9223372036854775808"][rng.below(3)]
    digits: Text = if rng.below(3) == 0 { edge } else { "{rng.below(100_000)}" }
    (sign, power) = (["", "", "+", "-"][rng.below(4)], rng.below([8, 26][rng.below(2)]) - 6)
    reach = [3, 3, 30, 1500][rng.below(4)]
    exponent = rng.below(2 * reach + 1) - reach
    exponent_sign = if exponent < 0 { "-" } else { ["", "+"][rng.below(2)] }
    number = "{sign}{write_out(digits, power - exponent)}{["e", "E"][rng.below(2)]}"
      + "{exponent_sign}{exponent.abs().zero_pad(1 + rng.below(5))}"

    text = "item,aisle,depth,kg\n{["nuts,1,_,1", "nuts,1,1,_"][rng.below(2)]}"
    written_out = "{sign}{write_out(digits, power)}"
    expect outcome(text.replace("_", number), "kg") == outcome(text.replace("_", written_out), "kg")
  }
}

test "a depth or a load has exactly the value that's written" (units: u32) {
  (depth, load) = (Length.units(units), Load.units(units))
  for number in ["{depth}", "{units}e-3", "{depth}E0", "{write_out("{units}", -5)}e+02"] {
    pick = LoadedPick { pick: Pick { aisle: 1, depth, item: "nuts" }, load }
    expect parse_loaded_picks("item,aisle,depth,kg\nnuts,1,{number},{number}", "kg") == [pick]
  }
}

test "zero is zero, whatever its exponent" {
  number = each("0e999999999", "-0.0e-999999999", "0e99999999999999999999999")
  expect loads_in("item,aisle,depth,kg\nnuts,1,2,{number}", "kg") == [0]
}

test "an aisle is just digits, with perhaps a sign before and a point and zeros after" {
  for cell in every_spelling(["0", "2", ".", "-", "+", "e", "E"], max_letters: 5) {
    (whole, fraction) = cell.cut('.')

    // 2.000 is refused, since it could mean two thousand.
    is_whole = fraction is none
      or fraction is some(zeros) and zeros.parse_digits(10) == 0 and zeros.size != 3

    is_bare_point = fraction is not none and ["", "+", "-"].has(whole)  // as in .0
    expected = if not is_whole { none } else if is_bare_point { 0 } else { whole.to_int() }

    aisle: Int? = parse_picks("item,aisle,depth\na,{cell},1")[0].aisle catch _ { none }
    expect aisle == expected
  }
}

test "a missing column's error shows the first few names that weren't recognized" {
  (others, shown) = each(
    ("dept", "'dept'"),
    ("a,,c", "'a' or '' or 'c'"),
    ("a,b,c,d", "'a' or 'b' or 'c' or some more"),
    ("a\tb\u{202e}", `'a\u{9}b\u{202e}'`),
    ("é".repeat(41), "'{"é".repeat(40)}'"),
  )

  expect outcome("item,{others},aisle")
    == "depth: there's no column with this name (no field matches {shown}), on line 1"
}

test "of a header's faults, the first in a fixed order is reported" {
  (header, reason) = each(
    ("a,a,\"\n\",\u{85}b\"", "an unquoted cell contains a quote"),
    ("a,a,\u{85}b,\"\n\"", "two columns have the same name"),
    ("a, a,\u{85}b", "two columns have the same name"),
    ("a, a,\u{85}b,\"\n\"", "a cell spans lines"),
    ("a,\u{85}b", "the header has an unusual line break"),
    ("depth", "item: "),
    ("item", "aisle: "),
  )

  expect outcome(header, "kg").starts_with(reason)
}

test "of a row's bad cells the leftmost is reported, then an aisle such as 1e+0, then the load" {
  (columns, cells, column) = each(
    ("item,aisle,depth", ",x,x", "item"),
    ("aisle,depth,item", "x,x,", "aisle"),
    ("depth,item,aisle", "x,,x", "depth"),
    ("aisle,depth,item", "1e0,x,", "aisle"),
    ("aisle,depth,item", "1e+15,x,", "aisle"),
    ("aisle,depth,item", "1.2345e+4,x,", "aisle"),
    ("aisle,depth,item", "1e+0,x,", "depth"),
    ("aisle,depth,item", "1e+0,1,", "item"),
    ("aisle,depth,item", "1e+0,1,nuts", "aisle"),
    ("aisle,depth,item", "1,1,nuts", "kg"),
  )

  expect outcome("kg,{columns}\nx,{cells}", "kg").cut(':').0 == column
}

test "a row that isn't valid CSV is refused with the line that it goes wrong on" {
  expect outcome("item,aisle,depth\n\n\"\n\",1,\"x") == "a quote isn't closed, on line 4"
}

test "an aisle has to fit in 64 bits, and be below 10^15 if it has a point" {
  for aisle in ["9223372036854775807", "-9223372036854775808", "999999999999999.0"] {
    expect outcome("item,aisle,depth\nnuts,{aisle},1").starts_with("accepted")
  }

  for aisle in ["9223372036854775808", "1000000000000000.0", "-9223372036854775808.0"] {
    expect outcome("item,aisle,depth\nnuts,{aisle},1") == "aisle: must be a whole number, on line 2"
  }
}

test "an empty aisle is refused as such" {
  message = "aisle: is empty, but must be a whole number, on line 2"
  expect outcome("item,aisle,depth\nnuts, ,1") == message
}
