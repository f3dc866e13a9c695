// The shape of a warehouse: one block of parallel aisles between two cross aisles.

// A distance in any one unit, such as meters. It's exact, so that routes which tie really do.
pub type Length = Decimal(3)

// The most that all of a layout's aisles, spacings and the depot's offset may add up to. It's
// there so that the length of any route fits in a Length.
pub const max_total_length: Length = 100_000_000_000_000

pub data Aisle {
  length: Length,
  front_offset: Length,  // how far it is from aisle 1, along the front cross aisle
  back_offset: Length,   // the same, along the back cross aisle
}

// Aisles are numbered from 1, from left to right, as seen from the front cross aisle.
pub type Layout {
  pub readonly aisles: List<Aisle>,
  pub readonly depot: Length,  // its offset from aisle 1, which is negative if it's to the left
}
  claim @aisles.size > 0
  claim every aisle in @aisles { aisle.length > 0 }
  claim is_left_to_right(@aisles)
  // It's small enough that the length of any route fits in a Length.
  claim @aisles.sum(aisle => aisle.length.units) <= max_total_length.units
  claim every aisle in @aisles {
    0 <= aisle.front_offset <= max_total_length
      and 0 <= aisle.back_offset.units <= 3 * max_total_length.units
  }
  claim -max_total_length.units <= @depot.units <= max_total_length.units

pub spec fn is_left_to_right(aisles: [Aisle]) -> Bool {
  every j in 0..aisles.size {
    every i in 0..j {
      aisles[i].front_offset < aisles[j].front_offset
        and aisles[i].back_offset < aisles[j].back_offset
    }
  }
}

pub type LayoutError =
  | no_aisles
  | wrong_spacing_count(expected: Int, found: Int)
  | aisle_not_positive(aisle: Int)
  | spacing_not_positive(after_aisle: Int)
  | too_large

pub LayoutError is Shown {
  fn text(self) -> Text {
    match self {
      :no_aisles => "there has to be at least one aisle"
      :wrong_spacing_count(expected, found) =>
        "expected {expected.with_noun("spacing", "spacings")} between the aisles, but found {found}"
      :aisle_not_positive(aisle) => "the length of aisle {aisle} has to be above 0"
      :spacing_not_positive(aisle) =>
        "the spacing between aisles {aisle} and {aisle + 1} has to be above 0"
      :too_large => "the distances add up to more than {show(max_total_length)}"
    }
  }
}

// Writes a length as a person would, as in 2.5 or 40.
pub fn show(length: Length) -> Text { length.text().without_trailing_zeros() }

// `spacings` has the distance from the center of each aisle to the center of the next.
pub fn Layout.new(aisle_lengths: [Length], spacings: [Length], depot: Length) -> Layout
    fails LayoutError {
  claim never panics
  claim terminates

  // Exactly the layouts that make sense are accepted, and they have the dimensions that were given.
  claim succeeds == makes_sense(aisle_lengths, spacings, depot)
  claim if succeeds {
    result.depot == depot
      and result.aisles.size == aisle_lengths.size
      and has_dimensions(result.aisles, aisle_lengths, spacings)
  }

  // A refusal's reason is true.
  claim if fails error { is_true_of(error, aisle_lengths, spacings, depot) }

  check_dimensions(aisle_lengths, spacings, depot)

  var aisles: List<Aisle> = [Aisle { length: aisle_lengths[0], front_offset: 0, back_offset: 0 }]
  for at, spacing in spacings {
    invariant aisles.size == at + 1 and has_dimensions(aisles, aisle_lengths, spacings)
    invariant is_left_to_right(aisles)
    invariant aisles.sum(aisle => aisle.length.units)
      == aisle_lengths[..at + 1].sum(length => length.units)
    invariant aisles[at].front_offset.units == spacings[..at].sum(gap => gap.units)

    // A slant is no longer than its spacing and the two aisles' lengths.
    invariant aisles[at].back_offset.units + aisles[at].length.units
      <= aisles[at].front_offset.units + 2 * aisles.sum(aisle => aisle.length.units)

    left = aisles[at]
    length = aisle_lengths[at + 1]
    aisles.push(Aisle {
      length,
      front_offset: left.front_offset + spacing,
      back_offset: left.back_offset + diagonal(spacing, (length - left.length).abs()),
    })
  }

  Layout { aisles, depot }
}

pub fn Layout.evenly_spaced(aisle_lengths: [Length], spacing: Length, depot: Length) -> Layout
    fails LayoutError {
  claim never panics
  claim terminates

  // The same as for `Layout.new`, with that spacing in every gap.
  spec spacings = range_list(1, aisle_lengths.size).map(_ => spacing)

  claim succeeds == makes_sense(aisle_lengths, spacings, depot)
  claim if succeeds {
    result.depot == depot
      and result.aisles.size == aisle_lengths.size
      and has_dimensions(result.aisles, aisle_lengths, spacings)
  }

  claim if fails error { is_true_of(error, aisle_lengths, spacings, depot) }

  // Each aisle is a whole number of spacings from the first.
  claim if succeeds {
    every at, aisle in result.aisles { aisle.front_offset.units == at * spacing.units }
  }

  Layout.new(aisle_lengths, List.filled(max(aisle_lengths.size - 1, 0), spacing), depot)
}

// README.md's limit of 10^14, in thousandths. The claims have their own copy, so that they fail if
// the code's limit changes.
const promised_total = 100_000_000_000_000_000

spec fn makes_sense(aisle_lengths: [Length], spacings: [Length], depot: Length) -> Bool {
  spacings.size == aisle_lengths.size - 1
    and (every length in aisle_lengths { length > 0 })
    and (every spacing in spacings { spacing > 0 })
    and total_of(aisle_lengths, spacings, depot) <= promised_total
}

spec fn total_of(aisle_lengths: [Length], spacings: [Length], depot: Length) -> Int {
  aisle_lengths.sum(length => length.units)
    + spacings.sum(spacing => spacing.units)
    + max(depot.units, -depot.units)
}

spec fn is_true_of(
  error: LayoutError,
  aisle_lengths: [Length],
  spacings: [Length],
  depot: Length,
) -> Bool {
  match error {
    :no_aisles => aisle_lengths.size == 0
    :wrong_spacing_count(expected, found) =>
      expected == aisle_lengths.size - 1 and found == spacings.size and expected != found
    :aisle_not_positive(aisle) => 1 <= aisle <= aisle_lengths.size and aisle_lengths[aisle - 1] <= 0
    :spacing_not_positive(aisle) => 1 <= aisle <= spacings.size and spacings[aisle - 1] <= 0
    :too_large => total_of(aisle_lengths, spacings, depot) > promised_total
  }
}

// `aisles` may be just the first few.
spec fn has_dimensions(aisles: [Aisle], aisle_lengths: [Length], spacings: [Length]) -> Bool {
  0 < aisles.size <= aisle_lengths.size
    and aisles.size <= spacings.size + 1
    and aisles[0].front_offset == 0
    and aisles[0].back_offset == 0
    and (every at, aisle in aisles { aisle.length == aisle_lengths[at] })
    and every at in 1..aisles.size { are_neighbors(aisles[at - 1], aisles[at], spacings[at - 1]) }
}

spec fn are_neighbors(left: Aisle, right: Aisle, spacing: Length) -> Bool {
  back = right.back_offset.units - left.back_offset.units
  right.front_offset.units - left.front_offset.units == spacing.units
    and is_diagonal(back, spacing.units, right.length.units - left.length.units)
}

spec fn is_diagonal(long: Int, width: Int, height: Int) -> Bool {
  long > 0 and (long - 1) * (long - 1) < width * width + height * height <= long * long
}

fn check_dimensions(aisle_lengths: [Length], spacings: [Length], depot: Length) {
  claim succeeds == makes_sense(aisle_lengths, spacings, depot)
  claim if fails error { is_true_of(error, aisle_lengths, spacings, depot) }

  if aisle_lengths.is_empty() { fail LayoutError.no_aisles }
  if spacings.size != aisle_lengths.size - 1 {
    fail LayoutError.wrong_spacing_count(aisle_lengths.size - 1, spacings.size)
  }

  if aisle_lengths.find_where(length => length <= 0) is some(at) {
    fail LayoutError.aisle_not_positive(at + 1)
  }

  if spacings.find_where(spacing => spacing <= 0) is some(at) {
    fail LayoutError.spacing_not_positive(at + 1)
  }

  var total = i128(depot.units).abs()
  for length in aisle_lengths { total += length.units }
  for spacing in spacings { total += spacing.units }
  if total > max_total_length.units { fail LayoutError.too_large }
}

// The long side of a right triangle, rounded up so that no walk is reported shorter than it is.
fn diagonal(width: Length, height: Length) -> Length {
  require 0 < width <= max_total_length, 0 <= height <= max_total_length
  claim is_diagonal(result.units, width.units, height.units)
  claim result.units <= width.units + height.units

  target = square(width.units) + square(height.units)
  var too_short = width.units - 1, long_enough = width.units + height.units
  while too_short + 1 < long_enough {
    invariant 0 <= too_short < long_enough
    invariant too_short * too_short < target <= long_enough * long_enough

    middle = (too_short + long_enough) / 2
    if square(middle) < target { too_short = middle } else { long_enough = middle }
  }

  Length.units(long_enough)
}

fn square(n: Int) -> i128 { i128(n) * n }
