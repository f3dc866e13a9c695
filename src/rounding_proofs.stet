// Shows that there are always enough parts to round up, and that nearest lengths which add up are
// left alone.
import ./pickpath/pickpath { Length }
import ./rounding_rules { last_place, nearest_to }

// Without their remainders, the parts add up to whole units. And each part that has a remainder
// loses less than one.
pub proof fn remainders_are_small(parts: [Length], remainders: [Int], decimals: Int) {
  spec unit = last_place(decimals)

  require remainders.size == parts.size
  require every at, part in parts { part >= 0 and remainders[at] == part.units % unit }

  claim (parts.sum(part => part.units) - remainders.sum()) % unit == 0
  claim 0 <= remainders.sum() <= unit * remainders.count(each => each > 0)

  if parts.size > 0 {
    remainders_are_small(parts[..parts.size - 1], remainders[..parts.size - 1], decimals)
  }
}

// If lengths only ever miss the nearest on one side, their sum shows whether any of them does.
pub proof fn misses_add_up(printed: [Length], exact: [Length], decimals: Int, are_low: Bool) {
  spec excess = printed.sum(part => part.units) - exact.sum(part => nearest_to(part, decimals))

  require printed.size == exact.size
  require every at, part in printed {
    nearest = nearest_to(exact[at], decimals)
    if are_low { part.units <= nearest } else { part.units >= nearest }
  }

  claim if are_low { excess <= 0 } else { excess >= 0 }
  claim if excess == 0 {
    every at, part in printed { part.units == nearest_to(exact[at], decimals) }
  }

  if exact.size > 0 {
    misses_add_up(printed[..exact.size - 1], exact[..exact.size - 1], decimals, are_low)
  }
}
