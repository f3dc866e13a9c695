// Why Hierholzer's method covers all of a plan's stretches, in one closed walk.
//
// An even number of stretches meet at each junction, so the picker can only be stuck where the
// latest loop began. A junction is finished once it has no exits left, so no stretch joins a
// finished junction to one that was never reached. The plan is in one piece (one_piece.stet), so
// all of its junctions are reached.
part of tour

// `whole` has the plan's stretches, before any is walked.
spec fn has_stretches_of(plan: Plan, whole: [Unwalked]) -> Bool {
  whole.size == plan.choices.size and every at, choice in plan.choices {
    whole[at].aisle == choice.way.crossings()
      and whole[at].front == choice.gap.front
      and whole[at].back == choice.gap.back
  }
}

// `ending` is the end of the closed walk, backward: the finished junctions, and then the one where
// the latest loop began.
spec fn is_under_way(
  ladder: Ladder,
  whole: [Unwalked],
  unwalked: [Unwalked],
  trail: [Spot],
  finished: [Spot],
  ending: [Spot],
) -> Bool {
  is_on_ladder(ladder, unwalked)
    and is_part_of(unwalked, whole)
    and is_junction_path(ladder, trail)
    and is_junction_path(ladder, ending)
    and ending.size > 0
    and (if trail.size == 0 {
      finished == ending and ending[ending.size - 1] == ladder.depot_spot()
    } else {
      finished == ending[..ending.size - 1]
        and is_odd_only_at(ladder, unwalked, trail[trail.size - 1], ending[ending.size - 1])
    })
    and path_length(ladder, trail)
        + path_length(ladder, ending)
        + unwalked_length(ladder, unwalked, unwalked.size)
      == unwalked_length(ladder, whole, whole.size)
    and (every spot in finished { exits(ladder, unwalked, spot.column, spot.depth) == 0 })
    and is_untouched_elsewhere(ladder, whole, unwalked, trail, finished)
    and every at in 0..whole.size {
      unwalked[at].aisle == whole[at].aisle or walks_in(trail, at) or walks_in(ending, at)
    }
}

spec fn is_junction_path(ladder: Ladder, path: [Spot]) -> Bool {
  is_path(ladder, path)
    and (path.size == 0 or path[0] == ladder.depot_spot())
    and every spot in path { is_junction(ladder, spot) }
}

spec fn is_odd_only_at(ladder: Ladder, unwalked: [Unwalked], one: Spot, other: Spot) -> Bool {
  every spot: Spot {
    if is_junction(ladder, spot) {
      (exits(ladder, unwalked, spot.column, spot.depth) % 2 == 1)
        == ((spot == one) != (spot == other))
    }
  }
}

spec fn is_untouched_elsewhere(
  ladder: Ladder,
  whole: [Unwalked],
  unwalked: [Unwalked],
  trail: [Spot],
  finished: [Spot],
) -> Bool {
  every spot: Spot {
    if is_junction(ladder, spot) and not trail.has(spot) and not finished.has(spot) {
      exits(ladder, unwalked, spot.column, spot.depth)
        == exits(ladder, whole, spot.column, spot.depth)
    }
  }
}

proof fn starts_well(ladder: Ladder, plan: Plan, whole: [Unwalked]) {
  spec depot = ladder.depot_spot()

  require is_well_formed(ladder), is_plan_for(ladder, plan), has_stretches_of(plan, whole)

  claim is_under_way(ladder, whole, whole, [depot], [], [depot])

  // The sweep only allows choices that leave an even number of stretches at each junction.
  prove every spot: Spot {
    if is_junction(ladder, spot) { exits(ladder, whole, spot.column, spot.depth) % 2 == 0 }
  }
}

proof fn goes_on(
  ladder: Ladder,
  whole: [Unwalked],
  before: [Unwalked],
  after: [Unwalked],
  trail: [Spot],
  finished: [Spot],
  ending: [Spot],
  next: Spot,
) {
  require trail.size > 0, is_under_way(ladder, whole, before, trail, finished, ending)
  require is_one_less(ladder, before, after, trail[trail.size - 1], next)
  claim is_under_way(ladder, whole, after, trail + [next], finished, ending)

  paths.one_spot_further(ladder, trail, next)
}

// `trail` is what's left of it without the junction where the picker is stuck.
proof fn backs_up(
  ladder: Ladder,
  whole: [Unwalked],
  unwalked: [Unwalked],
  trail: [Spot],
  finished: [Spot],
  ending: [Spot],
  stuck: Spot,
) {
  spec longer = ending + trail[max(trail.size - 1, 0)..]

  require is_under_way(ladder, whole, unwalked, trail + [stuck], finished, ending)
  require exits(ladder, unwalked, stuck.column, stuck.depth) == 0

  claim is_under_way(ladder, whole, unwalked, trail, finished + [stuck], longer)

  // No exits is an even number, so this is where the latest loop began.
  prove stuck == ending[ending.size - 1]
  prove ending == finished + [stuck]
  prove is_untouched_elsewhere(ladder, whole, unwalked, trail, finished + [stuck])
  if trail.last() is some(previous) {
    prove longer == ending + [previous]
    paths.one_spot_further(ladder, trail, stuck)
  }
}
