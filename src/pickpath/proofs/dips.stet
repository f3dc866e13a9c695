// Why adding the dips to a circuit gives a path as long as the plan, which passes every stop.
part of tour

spec fn is_path_of(ladder: Ladder, plan: Plan, path: [Spot]) -> Bool {
  is_closed_path(ladder, path)
    and path_length(ladder, path) == plan.length
    and every at in 0..ladder.columns.size {
      passes_stops(ladder, path, at, 0, length_of_column(ladder, at))
    }
}

// It comes to each of a column's stops from `low` to `high`.
spec fn passes_stops(ladder: Ladder, path: [Spot], at: Int, low: Int, high: Int) -> Bool {
  column = ladder.columns.get(at) else return true
  every depth in column.depths {
    if low <= depth <= high { comes_to(path, at, depth) }
  }
}

// `after` goes on from `before` straight to `to`.
spec fn is_walk_to(ladder: Ladder, before: [Spot], after: [Spot], to: Spot) -> Bool {
  from = before.last() else return false
  before.is_prefix_of(after)
    and is_path(ladder, after)
    and after[after.size - 1] == to
    and path_length(ladder, after)
      == path_length(ladder, before) + distance_between(ladder, from, to)
    and (from.column != to.column
      or passes_stops(
        ladder,
        after,
        to.column,
        min(from.depth, to.depth),
        max(from.depth, to.depth),
      ))
}

// How far the plan goes into a column from its front, and from its back.
spec fn dips_at(plan: Plan, at: Int) -> (Int, Int) {
  if plan.choices.get(at) is some(choice) and choice.way is :dips(from_front, from_back) {
    (from_front, from_back)
  } else {
    (0, 0)
  }
}

// The length of the dips that begin at these junctions, in the columns before `end`.
spec fn dips_from(ladder: Ladder, plan: Plan, junctions: [Spot], end: Int) -> Int {
  decreases end

  if end <= 0 { return 0 }
  (from_front, from_back) = dips_at(plan, end - 1)
  dips_from(ladder, plan, junctions, end - 1)
    + (if comes_to(junctions, end - 1, 0) { 2 * from_front } else { 0 })
    + (if comes_to(junctions, end - 1, length_of_column(ladder, end - 1)) {
      2 * from_back
    } else {
      0
    })
}

// Where the dip that begins at a junction turns back.
spec fn turn_of(plan: Plan, junction: Spot) -> Int {
  (from_front, from_back) = dips_at(plan, junction.column)
  if junction.depth == 0 { from_front } else { junction.depth - from_back }
}

spec fn has_dipped(ladder: Ladder, plan: Plan, path: [Spot], junction: Spot) -> Bool {
  turn = turn_of(plan, junction)
  passes_stops(ladder, path, junction.column, min(junction.depth, turn), max(junction.depth, turn))
}

// The path goes by way of these junctions, and has made the dip at each.
spec fn follows(ladder: Ladder, plan: Plan, junctions: [Spot], path: [Spot]) -> Bool {
  is_path(ladder, path)
    and path.size > 0
    and path[0] == ladder.depot_spot()
    and path[path.size - 1] == (junctions.last() else ladder.depot_spot())
    and path_length(ladder, path)
      == path_length(ladder, junctions) + dips_from(ladder, plan, junctions, plan.choices.size)
    and (every junction in junctions { has_dipped(ladder, plan, path, junction) })
    and every at in 0..ladder.columns.size {
      if walks_in(junctions, at) {
        passes_stops(ladder, path, at, 0, length_of_column(ladder, at))
      }
    }
}

proof fn one_more_dip(ladder: Ladder, plan: Plan, done: [Spot], junction: Spot, end: Int) {
  require is_plan_for(ladder, plan), is_junction(ladder, junction), end <= plan.choices.size
  decreases end
  claim dips_from(ladder, plan, done + [junction], end) - dips_from(ladder, plan, done, end)
    == if junction.column < end and not done.has(junction) {
      2 * apart(junction.depth, turn_of(plan, junction))
    } else {
      0
    }

  if end > 0 { one_more_dip(ladder, plan, done, junction, end - 1) }
}

// `arrived` is the path up to the junction, and `after` has any dip from there too.
proof fn one_more_junction(
  ladder: Ladder,
  plan: Plan,
  done: [Spot],
  junction: Spot,
  before: [Spot],
  arrived: [Spot],
  after: [Spot],
) {
  spec dip = if done.has(junction) { 0 } else { apart(junction.depth, turn_of(plan, junction)) }

  require is_plan_for(ladder, plan), follows(ladder, plan, done, before)
  require is_junction_path(ladder, done + [junction]), is_walk_to(ladder, before, arrived, junction)
  require arrived.is_prefix_of(after), is_path(ladder, after), after[after.size - 1] == junction
  require path_length(ladder, after) == path_length(ladder, arrived) + 2 * dip
  require dip == 0 or has_dipped(ladder, plan, after, junction)

  claim follows(ladder, plan, done + [junction], after)

  one_more_dip(ladder, plan, done, junction, plan.choices.size)
  if done.size > 0 { paths.one_spot_further(ladder, done, junction) }
  paths.keeps_its_spots(before, after)
  prove every spot in done + [junction] { has_dipped(ladder, plan, after, spot) }
}

proof fn every_dip_is_made(ladder: Ladder, plan: Plan, junctions: [Spot], end: Int) {
  require is_plan_for(ladder, plan),
    is_circuit_of(ladder, plan, junctions),
    end <= plan.choices.size
  decreases end
  claim dips_from(ladder, plan, junctions, end) == dips_length(plan, end)

  if end > 0 { every_dip_is_made(ladder, plan, junctions, end - 1) }
}

proof fn every_stop_is_passed(
  ladder: Ladder,
  plan: Plan,
  junctions: [Spot],
  path: [Spot],
  at: Size,
) {
  require is_well_formed(ladder), is_plan_for(ladder, plan), at < ladder.columns.size
  require is_circuit_of(ladder, plan, junctions), follows(ladder, plan, junctions, path)
  claim passes_stops(ladder, path, at, 0, length_of_column(ladder, at))

  spec (front, back) = (Spot { column: at, depth: 0 }, ladder.back_end(at))
  prove if uses_front(ladder, plan, at) {
    junctions.has(front) and has_dipped(ladder, plan, path, front)
  }

  prove if back.depth > 0 and uses_back(ladder, plan, at) {
    junctions.has(back) and has_dipped(ladder, plan, path, back)
  }
}
