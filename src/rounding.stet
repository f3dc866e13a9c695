// Rounds lengths for printing, so that they still add up.
import ./pickpath/pickpath { Length }

pub type Decimals = Int where 0 <= it <= 3, "has to be a whole number from 0 to 3"

// What a 1 in the last printed place is worth, in thousandths.
table unit_of(decimals: Decimals) -> Int {
  0 => 1000
  1 => 100
  2 => 10
  3 => 1
}

// A half goes up.
fn nearest(length: Length, decimals: Decimals) -> Length {
  length.round(decimals, :half_up) else panic("a length is far below the largest number")
}

// Rounds each part up or down, so that they add up to `total`, which is their sum rounded up or
// down. The parts with the largest remainders go up, and the earlier of two that tie. So if the
// nearest lengths add up to the total, they're the answer.
fn round_parts(parts: [Length], total: Length, decimals: Decimals) -> List<Length> {
  unit = unit_of(decimals)
  remainders = parts.map(part => part.units % unit)
  ups = (total.units - parts.sum(part => part.units) + remainders.sum()) / unit
  cutoff = find_cutoff(remainders, ups, unit)

  var rounded = List<Length>(), ups_at_cutoff = ups - remainders.count(each => each > cutoff)
  for at, part in parts {
    remainder = remainders[at]
    wins_tie = remainder == cutoff and ups_at_cutoff > 0
    if wins_tie { ups_at_cutoff -= 1 }

    down = part.units - remainder
    rounded.push(Length.units(if remainder > cutoff or wins_tie { down + unit } else { down }))
  }

  rounded
}

// The least remainder among the largest `ups` of them, found by halving the range below `unit`.
fn find_cutoff(remainders: [Int], ups: Int, unit: Int) -> Int {
  var low = 0, high = unit - 1
  while low < high {
    middle = (low + high) / 2
    if remainders.count(each => each > middle) < ups { high = middle } else { low = middle + 1 }
  }

  low
}
