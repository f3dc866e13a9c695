// Reads the numbers back from a sheet of printed directions.

// Returns a line's length, in thousandths, and its words.
pub fn split_line(line: Str) -> (Int, Str) {
  if line.strip_prefix("all trips: ") is some(total) { return (thousandths(total), "all trips") }
  (length, some(instruction)) = line.trim_start().cut_text("  ") else panic("it has two columns")
  (thousandths(length), instruction)
}

pub fn thousandths(number: Str) -> Int {
  (whole, fraction) = number.cut('.')
  "{whole}{(fraction else "").pad_end(3, '0')}".to_int() else panic("it's a number")
}
