// Why no closed walk is shorter than the sweep's plan. At each column, any walk comes down to a Way
// and two Gaps that `can_be_walked` allows, and that are no longer than what it really walks there.
// The sweep tries all of those.
part of sweep

// The row's distances are no more than any walk's from this column on.
spec fn is_lower_bound(ladder: Ladder, at: Int, row: Row) -> Bool {
  every legs: List<Leg> {
    if is_closed_walk(ladder, legs) { is_bound_for(ladder, legs, at, row) }
  }
}

spec fn is_bound_for(ladder: Ladder, legs: [Leg], at: Int, row: Row) -> Bool {
  row[Int(gap_after(ladder, legs, at - 1))] is some(best)
    and best.distance <= walked_from(ladder, legs, at)
}

spec fn beats_all(
  best: Best?,
  ladder: Ladder,
  at: Size,
  left: Gap,
  ways: [Way],
  next: Row,
) -> Bool {
  every way in ways {
    every right: Gap { beats(best, ladder, at, left, way, right, next) }
  }
}

// If this choice leads to a route at all, `best` is no longer.
spec fn beats(
  best: Best?,
  ladder: Ladder,
  at: Size,
  left: Gap,
  way: Way,
  right: Gap,
  next: Row,
) -> Bool {
  if at >= ladder.columns.size or not can_be_walked(ladder, at, left, way, right) { return true }

  in_column = way_distance(way, length_of_column(ladder, at))
  if at + 1 == ladder.columns.size {
    return right is not :unused or (best is some(found) and found.distance <= in_column)
  }

  rest = next[Int(right)] else return true
  best is some(found)
    and found.distance <= in_column + across(ladder, at, right.front, right.back) + rest.distance
}

spec fn way_distance(way: Way, length: Int) -> Int {
  match way {
    :dips(from_front, from_back) => 2 * (from_front + from_back)
    :through_once => length
    :through_twice => 2 * length
  }
}

// The first depth in a column that the walk never passes, or else the column's length.
internal spec fn split(ladder: Ladder, legs: [Leg], at: Int) -> Int {
  first_unpassed(legs, at, 0, length_of_column(ladder, at))
}

internal spec fn goes_through(ladder: Ladder, legs: [Leg], at: Int) -> Bool {
  length_of_column(ladder, at) > 0 and split(ladder, legs, at) == length_of_column(ladder, at)
}

// Whether the walk joins a column's two ends, in it or to the left of it.
internal spec fn joins(ladder: Ladder, legs: [Leg], at: Int) -> Bool {
  decreases at + 1

  if at < 0 { return false }
  goes_through(ladder, legs, at)
    or (fronts(legs, at - 1) > 0 and backs(legs, at - 1) > 0 and joins(ladder, legs, at - 1))
}

// An odd number of crossings comes down to one, and an even number to two or none.
internal spec fn gap_after(ladder: Ladder, legs: [Leg], at: Int) -> Gap {
  (front, back) = (fronts(legs, at), backs(legs, at))
  if front % 2 == 1 { return :both_once }
  if front == 0 {
    return if back == 0 { :unused } else { :back_twice }
  }

  if back == 0 { return :front_twice }
  if joins(ladder, legs, at) { :both_twice_joined } else { :both_twice_apart }
}

// The Way that the walk's part in a column comes down to.
spec fn comes_down_to(ladder: Ladder, legs: [Leg], at: Size, way: Way) -> Bool {
  if at >= ladder.columns.size { return false }
  if not goes_through(ladder, legs, at) {
    return is_dip_around(ladder.columns[at], way, split(ladder, legs, at))
  }

  if passes(legs, at, 0) % 2 == 1 { way is :through_once } else { way is :through_twice }
}

// The step of the sweep: a bound for the next column gives one for this column.
proof fn bound_extends(ladder: Ladder, at: Size, ways: [Way], row: Row, next: Row) {
  require at < ladder.columns.size
  require if ladder.columns[at].length >= 0 { offers_every_way(ladder.columns[at], ways) }
  require every left: Gap { beats_all(row[Int(left)], ladder, at, left, ways, next) }
  require at + 1 == ladder.columns.size or is_lower_bound(ladder, at + 1, next)
  claim is_lower_bound(ladder, at, row)

  prove every legs: List<Leg> {
    if is_closed_walk(ladder, legs) { is_bound_for(ladder, legs, at, row) }
  } by {
    some_way_matches(ladder, legs, at, ways)
    if ways.first_where(way => comes_down_to(ladder, legs, at, way)) is some(way) {
      bound_extends_for(ladder, legs, at, way, row, next)
    }
  }
}

proof fn some_way_matches(ladder: Ladder, legs: [Leg], at: Size, ways: [Way]) {
  require at < ladder.columns.size, ladder.columns[at].length >= 0
  require offers_every_way(ladder.columns[at], ways)
  claim any way in ways { comes_down_to(ladder, legs, at, way) }
}

proof fn bound_extends_for(ladder: Ladder, legs: [Leg], at: Size, way: Way, row: Row, next: Row) {
  spec (left, right) = (gap_after(ladder, legs, at - 1), gap_after(ladder, legs, at))

  require is_closed_walk(ladder, legs), comes_down_to(ladder, legs, at, way)
  require beats(row[Int(left)], ladder, at, left, way, right, next)
  require at + 1 == ladder.columns.size or is_bound_for(ladder, legs, at + 1, next)

  claim is_bound_for(ladder, legs, at, row)

  walk_can_be_walked(ladder, legs, at, way)
  way_is_no_longer(ladder, legs, at, way)
  gap_is_no_longer(ladder, legs, at)
  walks.distance_splits(ladder, legs, at)
  prove walked_from(ladder, legs, at + 1) >= 0
  prove if at + 1 == ladder.columns.size { fronts(legs, at) == 0 and backs(legs, at) == 0 }
}

internal proof fn gap_is_no_longer(ladder: Ladder, legs: [Leg], at: Size) {
  spec gap = gap_after(ladder, legs, at)

  require is_closed_walk(ladder, legs)

  claim 0
    <= across(ladder, at, gap.front, gap.back)
    <= across(ladder, at, fronts(legs, at), backs(legs, at))

  walks.gap_is_even(ladder, legs, at)
  spec (front, back) = (walks.front_offset(ladder, at), walks.back_offset(ladder, at))

  // Each cross aisle is counted no more often than it's walked.
  fewer_times(gap.front, fronts(legs, at), walks.front_offset(ladder, at + 1) - front)
  fewer_times(gap.back, backs(legs, at), walks.back_offset(ladder, at + 1) - back)
}

proof fn fewer_times(few: Int, many: Int, length: Int) {
  require 0 <= few <= many, length >= 0
  claim 0 <= few * length <= many * length
}

internal proof fn way_is_no_longer(ladder: Ladder, legs: [Leg], at: Size, way: Way) {
  spec (length, unpassed) = (length_of_column(ladder, at), split(ladder, legs, at))

  require is_closed_walk(ladder, legs), comes_down_to(ladder, legs, at, way)

  claim way_distance(way, length) <= walked_within(legs, at, length)

  // Every depth is passed an odd number of times, or else every depth an even number.
  prove every depth in 0..length {
    (fronts(legs, at - 1) + passes(legs, at, depth) + fronts(legs, at)) % 2 == 0
  } by {
    walks.junction_is_even(ladder, legs, at, depth)
  }

  match way {
    :through_once => walks.passes_add_up(legs, at, 0, length, 1)
    :through_twice => walks.passes_add_up(legs, at, 0, length, 2)
    :dips(from_front, from_back) => {
      spec turn = length - from_back
      prove every depth in turn..length { passes(legs, at, depth) > 0 } by {
        walks.stop_is_reached(ladder, legs, at, unpassed, turn, depth)
      }

      walks.passes_add_up(legs, at, 0, from_front, 2)
      walks.passes_add_up(legs, at, from_front, turn, 0)
      walks.passes_add_up(legs, at, turn, length, 2)
    }
  }
}

internal proof fn walk_can_be_walked(ladder: Ladder, legs: [Leg], at: Size, way: Way) {
  spec (left, right) = (gap_after(ladder, legs, at - 1), gap_after(ladder, legs, at))

  require is_closed_walk(ladder, legs), comes_down_to(ladder, legs, at, way)

  claim can_be_walked(ladder, at, left, way, right)

  spec column = ladder.columns[at]
  walks.gap_is_even(ladder, legs, at - 1)
  walks.gap_is_even(ladder, legs, at)
  walks.junction_is_even(ladder, legs, at, 0)
  odd_gap_is_joined(ladder, legs, at - 1)
  odd_gap_is_joined(ladder, legs, at)
  if not goes_through(ladder, legs, at) {
    walks.junction_is_even(ladder, legs, at, split(ladder, legs, at))
  }

  prove if column.length == 0 {
    backs(legs, at - 1) == backs(legs, at) and passes(legs, at, 0) == 0
  }

  if (at < ladder.depot and right is :unused) or (at > ladder.depot and left is :unused) {
    beyond_an_unused_gap(ladder, legs, at)
  }

  if not joins(ladder, legs, at) and (fronts(legs, at) == 0 or backs(legs, at) == 0) {
    only_one_part(ladder, legs, at)
  }

  prove if column.has_stop_at_front() { walks.visits(ladder, legs, at, 0) }
  prove if column.has_stop_at_back() { walks.visits(ladder, legs, at, column.length) }
}

proof fn odd_gap_is_joined(ladder: Ladder, legs: [Leg], at: Int) {
  require is_closed_walk(ladder, legs)
  decreases at + 1
  claim if fronts(legs, at) % 2 == 1 { joins(ladder, legs, at) }

  if at >= 0 and not goes_through(ladder, legs, at) {
    odd_gap_is_joined(ladder, legs, at - 1)
    walks.gap_is_even(ladder, legs, at - 1)
    walks.junction_is_even(ladder, legs, at, split(ladder, legs, at))
    prove passes(legs, at, split(ladder, legs, at)) == 0
  }
}

// A gap that's never crossed cuts off all that's on its far side from the depot.
proof fn beyond_an_unused_gap(ladder: Ladder, legs: [Leg], at: Size) {
  spec gap = if at < ladder.depot { Int(at) } else { at - 1 }

  require is_closed_walk(ladder, legs), at < ladder.columns.size, at != ladder.depot
  require fronts(legs, gap) == 0, backs(legs, gap) == 0

  claim fronts(legs, at - 1) == 0,
    backs(legs, at - 1) == 0,
    fronts(legs, at) == 0,
    backs(legs, at) == 0
  claim passes(legs, at, 0) == 0, ladder.columns[at].depths.size == 0

  walks.stays_on_one_side(ladder, legs, spot => spot.column <= gap)
}

// If a column's ends aren't joined, what's walked up to there falls into two parts. This says
// whether a spot is in the one that has the column's front end.
spec fn is_with_front(ladder: Ladder, legs: [Leg], at: Int, spot: Spot) -> Bool {
  decreases at + 1

  if spot.column >= at {
    return spot.column == at and spot.depth <= split(ladder, legs, at)
  }

  fronts(legs, at - 1) > 0
    and (backs(legs, at - 1) == 0 or is_with_front(ladder, legs, at - 1, spot))
}

// No leg goes from one part to the other, and the front part is the one that leaves by the front.
proof fn parts_stay_apart(ladder: Ladder, legs: [Leg], at: Int, leg: Leg) {
  spec (from, to) =
    (is_with_front(ladder, legs, at, leg.from), is_with_front(ladder, legs, at, leg.to))

  require walks.is_leg(ladder, leg), legs.has(leg), not joins(ladder, legs, at)
  decreases at + 1

  claim if walks.crosses_gap(leg, at) { (from or to) == (leg.from.depth == 0) } else { from == to }

  if at > 0 and fronts(legs, at - 1) > 0 and backs(legs, at - 1) > 0 {
    parts_stay_apart(ladder, legs, at - 1, leg)
  }
}

// All that's to the right goes with whichever part crosses the gap.
spec fn side_of(ladder: Ladder, legs: [Leg], at: Int, spot: Spot) -> Bool {
  if spot.column > at { fronts(legs, at) > 0 } else { is_with_front(ladder, legs, at, spot) }
}

// Unless both parts go on, they never meet, so the walk is all in one of them.
proof fn only_one_part(ladder: Ladder, legs: [Leg], at: Size) {
  spec is_front = side_of(ladder, legs, at, ladder.depot_spot())

  require is_closed_walk(ladder, legs), at < ladder.columns.size, not joins(ladder, legs, at)
  require fronts(legs, at) == 0 or backs(legs, at) == 0

  claim if is_front {
    backs(legs, at - 1) == 0 and backs(legs, at) == 0
  } else {
    fronts(legs, at - 1) == 0 and fronts(legs, at) == 0
  }

  claim every depth in ladder.columns[at].depths { is_front == (depth <= split(ladder, legs, at)) }

  prove every leg in legs {
    side_of(ladder, legs, at, leg.from) == side_of(ladder, legs, at, leg.to)
      and if walks.crosses_gap(leg, at - 1) or walks.crosses_gap(leg, at) {
        side_of(ladder, legs, at, leg.from) == (leg.from.depth == 0)
      }
  } by {
    parts_stay_apart(ladder, legs, at, leg)
  }

  walks.stays_on_one_side(ladder, legs, spot => side_of(ladder, legs, at, spot))
}
