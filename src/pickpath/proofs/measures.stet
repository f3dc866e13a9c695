// Why no route for a run is shorter than the ruler says. It tries every move in each column, so it
// never falls behind any walk that comes to the run's picks.
part of ruler

spec fn is_bound_before(ladder: Ladder, legs: [Leg], at: Int, before: Distances) -> Bool {
  before[Int(gap_after(ladder, legs, at - 1))] is some(walked)
    and walked <= walked_from(ladder, legs, 0) - walked_from(ladder, legs, at)
}

spec fn is_bound_after(ladder: Ladder, legs: [Leg], at: Int, after: Distances) -> Bool {
  after[Int(gap_after(ladder, legs, at - 1))] is some(walked)
    and walked <= walked_from(ladder, legs, at)
}

spec fn bounds_walks_before(ladder: Ladder, at: Int, before: Distances) -> Bool {
  every legs: List<Leg> {
    if is_closed_walk(ladder, legs) { is_bound_before(ladder, legs, at, before) }
  }
}

spec fn bounds_walks_after(ladder: Ladder, at: Int, after: Distances) -> Bool {
  every legs: List<Leg> {
    if is_closed_walk(ladder, legs) { is_bound_after(ladder, legs, at, after) }
  }
}

proof fn ends_are_bounds(ladder: Ladder) {
  claim bounds_walks_before(ladder, 0, at_either_end)
  claim bounds_walks_after(ladder, ladder.columns.size, at_either_end)

  prove every legs: List<Leg> {
    if is_closed_walk(ladder, legs) {
      (fronts(legs, -1) == 0 and backs(legs, -1) == 0)
        and (fronts(legs, ladder.columns.size - 1) == 0
          and backs(legs, ladder.columns.size - 1) == 0)
        and walked_from(ladder, legs, ladder.columns.size) >= 0
    }
  }
}

// If a step can follow what's been walked, `least` is no more than the two together.
spec fn is_no_more(least: Int?, walked: Int?, step: Int?) -> Bool {
  so_far = walked else return true
  further = step else return true
  least is some(found) and found <= so_far + further
}

// The ruler has come to this column, and walked no further than any walk to these picks.
spec fn keeps_up(
  ladder: Ladder,
  picks: [Pick],
  at: Int,
  spread: Spread?,
  reached: Distances,
) -> Bool {
  every legs: List<Leg> {
    if is_closed_walk_to(ladder, picks, legs) {
      covers(ladder, legs, at, spread) and is_bound_before(ladder, legs, at, reached)
    }
  }
}

// `spread` is `narrower` with the last of the picks added.
proof fn keeps_up_with_pick(
  ladder: Ladder,
  picks: [Pick],
  at: Int,
  narrower: Spread?,
  spread: Spread?,
  reached: Distances,
) {
  require picks.size > 0, at == column_of(ladder, picks[picks.size - 1].aisle)
  require 0 <= picks[picks.size - 1].depth.units <= length_of_column(ladder, at)
  require keeps_up(ladder, picks[..picks.size - 1], at, narrower, reached)
  require is_widened(narrower, picks[picks.size - 1].depth.units, spread)
  claim keeps_up(ladder, picks, at, spread, reached)

  prove every legs: List<Leg> {
    if is_closed_walk_to(ladder, picks, legs) {
      covers(ladder, legs, at, spread) and is_bound_before(ladder, legs, at, reached)
    }
  } by {
    covers_wider(ladder, legs, at, narrower, picks[picks.size - 1].depth.units, spread)
  }
}

spec fn is_widened(narrower: Spread?, depth: Int, spread: Spread?) -> Bool {
  Spread { first, last, longest_stretch } = spread else return false
  seen = narrower else return first == depth and last == depth
  first == seen.first
    and seen.last <= last == depth
    and longest_stretch >= max(seen.longest_stretch, depth - seen.last)
}

proof fn covers_wider(
  ladder: Ladder,
  legs: [Leg],
  at: Int,
  narrower: Spread?,
  depth: Int,
  spread: Spread?,
) {
  require covers(ladder, legs, at, narrower), is_widened(narrower, depth, spread)
  require 0 <= depth <= length_of_column(ladder, at), visits(ladder, legs, at, depth)
  claim covers(ladder, legs, at, spread)

  if narrower is some(seen) {
    prove every between in seen.last..depth {
      is_around(ladder, legs, at, between, Span { near: seen.last, far: depth })
    }
  }
}
