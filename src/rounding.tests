import random

test "a length is rounded to the nearest, and a half goes up" {
  expect nearest(5.831, 1) == 5.8 and nearest(2.96, 1) == 3 and nearest(5.831, 3) == 5.831
  expect nearest(2.5, 0) == 3 and nearest(0.25, 1) == 0.3 and nearest(1.005, 2) == 1.01
  expect nearest(2.499, 0) == 2 and nearest(0.449, 1) == 0.4 and nearest(0.004, 2) == 0
}

test "parts are rounded to the nearest if those add up" {
  expect round_parts([2.5, 1.2, 1.3, 5], 10, 0) == [3, 1, 1, 5]
  expect round_parts([0.4, 0.4, 0.6, 0.6], 2, 0) == [0, 0, 1, 1]
  expect round_parts([], 0, 0) == []
}

test "otherwise those closest to a half go the other way, and the earlier of a tie goes up" {
  expect round_parts([1.3, 1.4, 1.2, 7], 11, 0) == [1, 2, 1, 7]
  expect round_parts([1.7, 1.6, 1.8, 7], 12, 0) == [2, 1, 2, 7]
  expect round_parts([2.5, 2.5], 5, 0) == [3, 2]
  expect round_parts([0, 0.04, 0.04, 0.04], 0.1, 1) == [0, 0.1, 0, 0]
}

// Starts from the nearest lengths, and mends one at a time until they add up.
fn round_parts_slowly(parts: [Length], total: Length, unit: Int) -> List<Length> {
  var rounded = parts.map(part => (2 * part.units + unit) / (2 * unit) * unit)
  while rounded.sum() != total.units {
    way = (total.units - rounded.sum()).sign()
    by_error = List.filled_by(parts.size, at => (rounded[at] - parts[at].units, at)).sorted()
    (_, at) = by_error[if way > 0 { 0 } else { parts.size - 1 }]
    rounded[at] += way * unit
  }

  rounded.map(units => Length.units(units))
}

test "parts are rounded as a slow model does it, to either side of their sum" (seed: u64) {
  var rng = random.new(seed)
  for decimals, unit in [1000, 100, 10, 1] {
    for grain in [1, 5, 50, 250] {
      parts = List.filled_by(rng.below(30), _ => Length.units(grain * rng.below(2000)))
      sum = parts.sum(part => part.units)
      for units in [sum / unit * unit, sum.round_up(unit)] {
        total = Length.units(units)
        expect round_parts(parts, total, decimals) == round_parts_slowly(parts, total, unit)
      }
    }
  }
}
