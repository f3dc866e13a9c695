// Depths and loads, as the command accepts them.
import decimal
import ./pickpath/pickpath { Length }

// The text of a cell. As a Decimal, csv would read it with some exponents and not with others.
pub type Amount = Text
  where not it.is_empty(), "is empty, but must be a number with at most 3 decimal places",
    parse<Length>(it) is not none, "must be a number with at most 3 decimal places"

// D is a Length or a Load, which have the same places.
pub fn value_of<D: Decimal>(amount: Amount) -> D {
  parse<D>(amount) else panic("an Amount is a number that fits")
}

// `D.read` would refuse an exponent of more than three digits, whatever the number's value.
fn parse<D: Decimal>(text: Str) -> D? {
  exact = try decimal.Unbounded.read(text)
  exact.to<D>()
}
