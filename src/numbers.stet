// The numbers in a pick list's cells.
import decimal

// A depth or a load, which is judged by its value. `D.read` would refuse an exponent of more than
// three digits, whatever that value is.
pub fn parse_amount<D: Decimal>(text: Str) -> D? {
  exact = try decimal.Unbounded.read(text)
  exact.to<D>()
}

// Digits, with perhaps a sign before them, and a point and zeros after.
pub fn parse_aisle(text: Str) -> Int? {
  zeros = text.cut('.').1 else return text.to_int()

  // 2.000 could mean two thousand.
  if zeros.parse_digits(10) != 0 or zeros.size == 3 { return none }
  parse_whole_float(text)
}

// Whether it's a whole number as a program prints a float, as in 1e+0 or 1.2e+01. With four or five
// places it may have been rounded, as by printf's %g. No such text is an aisle, so this only
// decides which of a row's faults is reported.
pub fn is_whole_with_exponent(text: Str) -> Bool {
  (mantissa, some(_)) = text.cut_text("e+") else return false
  places = mantissa.cut('.').1 else ""
  places.size is not 4 | 5 and parse_whole_float(text) is not none
}

type Whole = Decimal(0)

// A float with more than 15 digits may have lost some.
const max_whole_float = 999_999_999_999_999

fn parse_whole_float(text: Str) -> Int? {
  whole = (try Whole.read(text)).units
  if -max_whole_float <= whole <= max_whole_float { whole } else { none }
}
