// The shape of a warehouse: one block of parallel aisles between two cross aisles.

// A distance in any one unit, such as meters. It's exact, so that routes which tie really do.
pub type Length = Decimal(3)

// The most that all of a layout's aisles, spacings and the depot's offset may add up to. It's
// there so that the length of any route fits in a Length.
pub const max_total_length: Length = 100_000_000_000_000

pub data Aisle {
  length: Length,
  front_offset: Length,  // how far it is from aisle 1, along the front cross aisle
  back_offset: Length,   // the same, along the back cross aisle
}

// Aisles are numbered from 1, from left to right, as seen from the front cross aisle.
pub type Layout {
  pub readonly aisles: List<Aisle>,
  pub readonly depot: Length,  // its offset from aisle 1, which is negative if it's to the left
}

pub type LayoutError =
  | no_aisles
  | wrong_spacing_count(expected: Int, found: Int)
  | aisle_not_positive(aisle: Int)
  | spacing_not_positive(after_aisle: Int)
  | too_large

pub LayoutError is Shown {
  fn text(self) -> Text {
    match self {
      :no_aisles => "there has to be at least one aisle"
      :wrong_spacing_count(expected, found) =>
        "expected {expected.with_noun("spacing", "spacings")} between the aisles, but found {found}"
      :aisle_not_positive(aisle) => "the length of aisle {aisle} has to be above 0"
      :spacing_not_positive(aisle) =>
        "the spacing between aisles {aisle} and {aisle + 1} has to be above 0"
      :too_large => "the distances add up to more than {show(max_total_length)}"
    }
  }
}

// Writes a length as a person would, as in 2.5 or 40.
pub fn show(length: Length) -> Text { length.text().without_trailing_zeros() }

// `spacings` has the distance from the center of each aisle to the center of the next.
pub fn Layout.new(aisle_lengths: [Length], spacings: [Length], depot: Length) -> Layout
    fails LayoutError {
  check_dimensions(aisle_lengths, spacings, depot)

  var aisles: List<Aisle> = [Aisle { length: aisle_lengths[0], front_offset: 0, back_offset: 0 }]
  for at, spacing in spacings {
    left = aisles[at]
    length = aisle_lengths[at + 1]
    aisles.push(Aisle {
      length,
      front_offset: left.front_offset + spacing,
      back_offset: left.back_offset + diagonal(spacing, (length - left.length).abs()),
    })
  }

  Layout { aisles, depot }
}

pub fn Layout.evenly_spaced(aisle_lengths: [Length], spacing: Length, depot: Length) -> Layout
    fails LayoutError {
  Layout.new(aisle_lengths, List.filled(max(aisle_lengths.size - 1, 0), spacing), depot)
}

fn check_dimensions(aisle_lengths: [Length], spacings: [Length], depot: Length) {
  if aisle_lengths.is_empty() { fail LayoutError.no_aisles }
  if spacings.size != aisle_lengths.size - 1 {
    fail LayoutError.wrong_spacing_count(aisle_lengths.size - 1, spacings.size)
  }

  if aisle_lengths.find_where(length => length <= 0) is some(at) {
    fail LayoutError.aisle_not_positive(at + 1)
  }

  if spacings.find_where(spacing => spacing <= 0) is some(at) {
    fail LayoutError.spacing_not_positive(at + 1)
  }

  var total = i128(depot.units).abs()
  for length in aisle_lengths { total += length.units }
  for spacing in spacings { total += spacing.units }
  if total > max_total_length.units { fail LayoutError.too_large }
}

// The long side of a right triangle, rounded up so that no walk is reported shorter than it is.
fn diagonal(width: Length, height: Length) -> Length {
  require 0 < width <= max_total_length, 0 <= height <= max_total_length

  target = square(width.units) + square(height.units)
  var too_short = width.units - 1, long_enough = width.units + height.units
  while too_short + 1 < long_enough {
    middle = (too_short + long_enough) / 2
    if square(middle) < target { too_short = middle } else { long_enough = middle }
  }

  Length.units(long_enough)
}

fn square(n: Int) -> i128 { i128(n) * n }
