// Facts about any closed walk on a ladder, however it wanders. They all come from drawing a line
// around some spots: a closed walk crosses that line an even number of times, and if it never does,
// it stays on the depot's side.
import ../ladder { Ladder, Spot }
import ../rules { apart }

pub data Leg { from: Spot, to: Spot }

// A closed walk from the depot that comes to every stop.
pub spec fn is_closed_walk(ladder: Ladder, legs: [Leg]) -> Bool {
  has_columns_in_order(ladder)
    and (every leg in legs { is_leg(ladder, leg) })
    and (every at, leg in legs { leg.from == position(ladder, legs, at) })
    and position(ladder, legs, legs.size) == ladder.depot_spot()
    and every at, column in ladder.columns {
      every depth in column.depths { visits(ladder, legs, at, depth) }
    }
}

pub spec fn has_columns_in_order(ladder: Ladder) -> Bool {
  ladder.depot < ladder.columns.size
    and (every column in ladder.columns { column.length >= 0 })
    and every j in 0..ladder.columns.size {
      every i in 0..j {
        ladder.columns[i].front_offset <= ladder.columns[j].front_offset
          and ladder.columns[i].back_offset <= ladder.columns[j].back_offset
      }
    }
}

// It goes along one aisle, along the front or along the back.
pub spec fn is_leg(ladder: Ladder, leg: Leg) -> Bool {
  (from, to) = (leg.from, leg.to)
  is_spot(ladder, from)
    and is_spot(ladder, to)
    and (from.column == to.column
      or (from.depth == 0 and to.depth == 0)
      or (is_at_back(ladder, from) and is_at_back(ladder, to)))
}

pub spec fn is_spot(ladder: Ladder, spot: Spot) -> Bool {
  spot.column < ladder.columns.size and 0 <= spot.depth <= length_of_column(ladder, spot.column)
}

spec fn is_at_back(ladder: Ladder, spot: Spot) -> Bool {
  0 < spot.depth and spot.depth == length_of_column(ladder, spot.column)
}

pub spec fn length_of_column(ladder: Ladder, column: Int) -> Int {
  if 0 <= column < ladder.columns.size { ladder.columns[column].length } else { 0 }
}

// Where the picker is after some legs.
pub spec fn position(ladder: Ladder, legs: [Leg], done: Int) -> Spot {
  if 0 < done <= legs.size { legs[done - 1].to } else { ladder.depot_spot() }
}

pub spec fn visits(ladder: Ladder, legs: [Leg], column: Int, depth: Int) -> Bool {
  (column == ladder.depot and depth == 0)
    or any leg in legs { leg.to.column == column and leg.to.depth == depth }
}

pub spec fn crosses_gap(leg: Leg, column: Int) -> Bool {
  (leg.from.column <= column) != (leg.to.column <= column)
}

pub spec fn passes_depth(leg: Leg, column: Int, depth: Int) -> Bool {
  leg.from.column == column
    and leg.to.column == column
    and (leg.from.depth <= depth) != (leg.to.depth <= depth)
}

// How many times the gap to the right of a column is crossed at the front, and at the back.
pub spec fn fronts(legs: [Leg], column: Int) -> Int {
  legs.count(leg => leg.from.depth == 0 and crosses_gap(leg, column))
}

pub spec fn backs(legs: [Leg], column: Int) -> Int {
  legs.count(leg => leg.from.depth != 0 and crosses_gap(leg, column))
}

// How many times a column is walked between `depth` and `depth + 1`.
pub spec fn passes(legs: [Leg], column: Int, depth: Int) -> Int {
  legs.count(leg => passes_depth(leg, column, depth))
}

// The line is drawn down a gap.
pub proof fn gap_is_even(ladder: Ladder, legs: [Leg], column: Int) {
  require is_closed_walk(ladder, legs)
  claim (fronts(legs, column) + backs(legs, column)) % 2 == 0

  gap_parity(ladder, legs, column, legs.size)
}

proof fn gap_parity(ladder: Ladder, legs: [Leg], column: Int, done: Int) {
  require is_closed_walk(ladder, legs), 0 <= done <= legs.size
  decreases done
  claim ((fronts(legs[..done], column) + backs(legs[..done], column)) % 2 == 0)
    == ((position(ladder, legs, done).column <= column) == (ladder.depot <= column))

  if done > 0 { gap_parity(ladder, legs, column, done - 1) }
}

// The line is drawn around the front of a column, as far as `depth`.
pub proof fn junction_is_even(ladder: Ladder, legs: [Leg], column: Int, depth: Int) {
  require is_closed_walk(ladder, legs), 0 <= depth < max(length_of_column(ladder, column), 1)
  claim (fronts(legs, column - 1) + passes(legs, column, depth) + fronts(legs, column)) % 2 == 0

  junction_parity(ladder, legs, column, depth, legs.size)
}

proof fn junction_parity(ladder: Ladder, legs: [Leg], column: Int, depth: Int, done: Int) {
  require is_closed_walk(ladder, legs), 0 <= depth < max(length_of_column(ladder, column), 1)
  require 0 <= done <= legs.size
  decreases done

  spec (walked, here) = (legs[..done], position(ladder, legs, done))
  claim ((fronts(walked, column - 1) + passes(walked, column, depth) + fronts(walked, column)) % 2
      == 0)
    == ((here.column == column and here.depth <= depth) == (ladder.depot == column))

  if done > 0 { junction_parity(ladder, legs, column, depth, done - 1) }
}

pub proof fn stays_on_one_side(ladder: Ladder, legs: [Leg], side: fn(Spot) -> Bool) {
  require is_closed_walk(ladder, legs), every leg in legs { side(leg.from) == side(leg.to) }
  claim every leg in legs {
    side(leg.from) == side(ladder.depot_spot()) and side(leg.to) == side(ladder.depot_spot())
  }
}

// A stop that's inside a column is reached from one side of it or the other.
pub proof fn stop_is_reached(
  ladder: Ladder,
  legs: [Leg],
  column: Int,
  low: Int,
  stop: Int,
  high: Int,
) {
  require is_closed_walk(ladder, legs), visits(ladder, legs, column, stop)
  require 0 <= low < stop <= high < length_of_column(ladder, column)
  claim passes(legs, column, low) > 0 or passes(legs, column, high) > 0

  if passes(legs, column, low) == 0 and passes(legs, column, high) == 0 {
    stays_on_one_side(ladder, legs, spot => spot.column == column and low < spot.depth <= high)
  }
}

// The first depth from `depth` on that's never passed, or else the column's length.
pub spec fn first_unpassed(legs: [Leg], column: Int, depth: Int, length: Int) -> Int {
  decreases length - depth
  claim depth <= result <= max(depth, length)
  claim if result < length { passes(legs, column, result) == 0 }
  claim every passed in depth..result { passes(legs, column, passed) > 0 }

  if depth >= length or passes(legs, column, depth) == 0 { return depth }
  first_unpassed(legs, column, depth + 1, length)
}

// The distance that's walked in a column, no deeper than `depth`.
pub spec fn walked_within(legs: [Leg], column: Int, depth: Int) -> Int {
  legs.sum(leg => part_within(leg, column, depth))
}

pub spec fn part_within(leg: Leg, column: Int, depth: Int) -> Int {
  if leg.from.column != column or leg.to.column != column { return 0 }
  apart(min(leg.from.depth, depth), min(leg.to.depth, depth))
}

pub proof fn passes_add_up(legs: [Leg], column: Int, low: Int, high: Int, times: Int) {
  require low <= high, 0 <= times <= 2
  require every depth in low..high { passes(legs, column, depth) >= times }
  decreases high - low
  claim walked_within(legs, column, high) - walked_within(legs, column, low) >= times * (high - low)

  if low < high {
    passes_add_up(legs, column, low, high - 1, times)
    one_unit_deeper(legs, column, high - 1)
  }
}

proof fn one_unit_deeper(legs: [Leg], column: Int, depth: Int) {
  claim walked_within(legs, column, depth + 1)
    == walked_within(legs, column, depth) + passes(legs, column, depth)
}

// The distance that's walked in a column and to the right of it.
pub spec fn walked_from(ladder: Ladder, legs: [Leg], column: Int) -> Int {
  legs.sum(leg => part_from(ladder, leg, column))
}

pub spec fn part_from(ladder: Ladder, leg: Leg, column: Int) -> Int {
  if leg.from.column == leg.to.column {
    return if leg.from.column >= column { apart(leg.from.depth, leg.to.depth) } else { 0 }
  }

  (from, to) = (max(leg.from.column, column), max(leg.to.column, column))
  if leg.from.depth == 0 {
    apart(front_offset(ladder, from), front_offset(ladder, to))
  } else {
    apart(back_offset(ladder, from), back_offset(ladder, to))
  }
}

// Past the last column, these are the last column's.
pub spec fn front_offset(ladder: Ladder, column: Int) -> Int {
  at = min(column, ladder.columns.size - 1)
  if at >= 0 { ladder.columns[at].front_offset } else { 0 }
}

pub spec fn back_offset(ladder: Ladder, column: Int) -> Int {
  at = min(column, ladder.columns.size - 1)
  if at >= 0 { ladder.columns[at].back_offset } else { 0 }
}

// The distance for crossing the gap to the right of a column so many times.
pub spec fn across(ladder: Ladder, column: Int, front_times: Int, back_times: Int) -> Int {
  front_times * (front_offset(ladder, column + 1) - front_offset(ladder, column))
    + back_times * (back_offset(ladder, column + 1) - back_offset(ladder, column))
}

pub proof fn distance_splits(ladder: Ladder, legs: [Leg], column: Int) {
  require has_columns_in_order(ladder), 0 <= column < ladder.columns.size
  require every leg in legs { is_leg(ladder, leg) }
  decreases legs.size
  claim walked_from(ladder, legs, column)
    == walked_within(legs, column, length_of_column(ladder, column))
      + across(ladder, column, fronts(legs, column), backs(legs, column))
      + walked_from(ladder, legs, column + 1)

  if legs.size > 0 {
    distance_splits(ladder, legs[..legs.size - 1], column)
    leg_splits(ladder, legs[legs.size - 1], column)
  }
}

proof fn leg_splits(ladder: Ladder, leg: Leg, column: Int) {
  require has_columns_in_order(ladder), 0 <= column < ladder.columns.size, is_leg(ladder, leg)

  spec in_gap = if not crosses_gap(leg, column) {
    0
  } else if leg.from.depth == 0 {
    across(ladder, column, 1, 0)
  } else {
    across(ladder, column, 0, 1)
  }

  claim part_from(ladder, leg, column)
    == part_within(leg, column, length_of_column(ladder, column))
      + in_gap
      + part_from(ladder, leg, column + 1)
}
