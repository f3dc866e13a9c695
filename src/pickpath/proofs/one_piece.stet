// Why a plan is in one piece, and so what Hierholzer's method has walked when it ends.
part of tour

// A closed walk that covers all of the plan but its dips, and comes to where each of those begins.
spec fn is_circuit_of(ladder: Ladder, plan: Plan, junctions: [Spot]) -> Bool {
  is_closed_path(ladder, junctions)
    and (every spot in junctions { is_junction(ladder, spot) })
    and path_length(ladder, junctions) + dips_length(plan, plan.choices.size) == plan.length
    and every at, choice in plan.choices {
      has_used_ends(ladder, plan, junctions, at)
        and (choice.way.crossings() == 0 or walks_in(junctions, at))
    }
}

// In the columns before `end`.
spec fn dips_length(plan: Plan, end: Int) -> Int {
  decreases end

  if not (0 < end <= plan.choices.size) { return 0 }
  dips_length(plan, end - 1)
    + if plan.choices[end - 1].way is :dips(from_front, from_back) {
      2 * (from_front + from_back)
    } else {
      0
    }
}

spec fn has_front(path: [Spot], at: Int) -> Bool { comes_to(path, at, 0) }

// A column with no aisle has no junction at the back, so it goes by the column before.
spec fn has_back(ladder: Ladder, path: [Spot], at: Int) -> Bool {
  column = if length_of_column(ladder, at) == 0 { at - 1 } else { at }
  comes_to(path, column, length_of_column(ladder, column))
}

spec fn uses_front(ladder: Ladder, plan: Plan, at: Int) -> Bool {
  0 <= at < min(plan.choices.size, ladder.columns.size)
    and (gap_before(plan.choices, at).front + plan.choices[at].gap.front > 0
      or plan.choices[at].way.enters_front()
      or ladder.columns[at].has_stop_at_front())
}

spec fn uses_back(ladder: Ladder, plan: Plan, at: Int) -> Bool {
  0 <= at < min(plan.choices.size, ladder.columns.size)
    and (gap_before(plan.choices, at).back + plan.choices[at].gap.back > 0
      or plan.choices[at].way.enters_back()
      or ladder.columns[at].has_stop_at_back())
}

spec fn has_used_ends(ladder: Ladder, plan: Plan, path: [Spot], at: Int) -> Bool {
  (has_front(path, at) or not uses_front(ladder, plan, at))
    and (has_back(ladder, path, at) or not uses_back(ladder, plan, at))
}

// The path has both ends of each of the plan's stretches, or neither.
spec fn is_closed(ladder: Ladder, plan: Plan, path: [Spot]) -> Bool {
  every at in 0..plan.choices.size { is_closed_at(ladder, plan, path, at) }
}

spec fn is_closed_at(ladder: Ladder, plan: Plan, path: [Spot], at: Int) -> Bool {
  choice = plan.choices.get(at) else return true
  (choice.way.crossings() == 0 or has_front(path, at) == has_back(ladder, path, at))
    and (choice.gap.front == 0 or has_front(path, at) == has_front(path, at + 1))
    and (choice.gap.back == 0 or has_back(ladder, path, at) == has_back(ladder, path, at + 1))
}

proof fn joined_on_the_left(ladder: Ladder, plan: Plan, path: [Spot], at: Int) {
  require is_plan_for(ladder, plan), is_closed(ladder, plan, path), 0 <= at <= plan.choices.size
  decreases at
  claim if gap_before(plan.choices, at).is_joined {
    has_front(path, at) == has_back(ladder, path, at)
  }

  if at > 0 { joined_on_the_left(ladder, plan, path, at - 1) }
}

// Two ends that aren't joined yet both go on to the right, until they are.
proof fn joined_somewhere(ladder: Ladder, plan: Plan, path: [Spot], at: Int) {
  require is_plan_for(ladder, plan), is_closed(ladder, plan, path), 0 <= at < plan.choices.size
  decreases plan.choices.size - at
  claim if uses_front(ladder, plan, at) and uses_back(ladder, plan, at) {
    has_front(path, at) == has_back(ladder, path, at)
  }

  joined_on_the_left(ladder, plan, path, at)
  if at + 1 < plan.choices.size { joined_somewhere(ladder, plan, path, at + 1) }
}

// Each column that's used is joined to the next one toward the depot.
proof fn joined_to_depot(ladder: Ladder, plan: Plan, path: [Spot], at: Int) {
  require is_plan_for(ladder, plan), is_closed(ladder, plan, path), 0 <= at < plan.choices.size
  require uses_front(ladder, plan, ladder.depot), has_front(path, ladder.depot)
  decreases max(at - ladder.depot, ladder.depot - at)
  claim has_used_ends(ladder, plan, path, at)

  joined_somewhere(ladder, plan, path, at)
  if at < ladder.depot {
    joined_to_depot(ladder, plan, path, at + 1)
  } else if at > ladder.depot {
    joined_to_depot(ladder, plan, path, at - 1)
  }
}

// At each junction, the stretches are all walked if the path has it, and all unwalked if not.
spec fn is_all_or_nothing(
  ladder: Ladder,
  whole: [Unwalked],
  unwalked: [Unwalked],
  path: [Spot],
  at: Int,
) -> Bool {
  length = length_of_column(ladder, at)
  exits(ladder, unwalked, at, 0)
      == (if has_front(path, at) { 0 } else { exits(ladder, whole, at, 0) })
    and (length == 0
      or exits(ladder, unwalked, at, length)
        == (if has_back(ladder, path, at) { 0 } else { exits(ladder, whole, at, length) }))
}

proof fn ends_well(
  ladder: Ladder,
  plan: Plan,
  whole: [Unwalked],
  unwalked: [Unwalked],
  finished: [Spot],
) {
  require is_well_formed(ladder), is_plan_for(ladder, plan), has_stretches_of(plan, whole)
  require is_under_way(ladder, whole, unwalked, [], finished, finished)
  claim is_circuit_of(ladder, plan, finished.reversed())

  nothing_is_left(ladder, plan, whole, unwalked, finished)
  no_length_is_left(ladder, unwalked, unwalked.size)
  dips_make_up_the_rest(ladder, plan, whole, whole.size)
  paths.backward_is_the_same(ladder, finished)
  prove every at in 0..whole.size { has_used_ends(ladder, plan, finished.reversed(), at) } by {
    prove has_used_ends(ladder, plan, finished, at)
  }
}

proof fn nothing_is_left(
  ladder: Ladder,
  plan: Plan,
  whole: [Unwalked],
  unwalked: [Unwalked],
  path: [Spot],
) {
  require is_well_formed(ladder), is_plan_for(ladder, plan), has_stretches_of(plan, whole)
  require is_on_ladder(ladder, unwalked), is_part_of(unwalked, whole), has_front(path, ladder.depot)
  require every at in 0..whole.size { is_all_or_nothing(ladder, whole, unwalked, path, at) }

  claim every at in 0..whole.size { has_used_ends(ladder, plan, path, at) }
  claim every at in 0..whole.size {
    unwalked[at].aisle == 0 and length_at(ladder, at, unwalked[at]) == 0
  }

  prove every at in 0..whole.size { is_closed_at(ladder, plan, path, at) } by {
    prove is_choice_for(ladder, plan.choices, at)
    if at + 1 < whole.size {
      prove is_choice_for(ladder, plan.choices, at + 1)
      prove is_all_or_nothing(ladder, whole, unwalked, path, at + 1)
    }

    if at > 0 {
      prove is_all_or_nothing(ladder, whole, unwalked, path, at - 1)
    }
  }

  prove every at in 0..whole.size { has_used_ends(ladder, plan, path, at) } by {
    joined_to_depot(ladder, plan, path, at)
  }

  prove every at in 0..whole.size {
    unwalked[at].aisle == 0 and length_at(ladder, at, unwalked[at]) == 0
  } by {
    prove length_of_column(ladder, at) == 0 or unwalked[at].back == 0
  }
}

proof fn no_length_is_left(ladder: Ladder, unwalked: [Unwalked], end: Int) {
  require every at in 0..unwalked.size { length_at(ladder, at, unwalked[at]) == 0 }
  claim unwalked_length(ladder, unwalked, end) == 0
}

proof fn dips_make_up_the_rest(ladder: Ladder, plan: Plan, whole: [Unwalked], end: Int) {
  require has_stretches_of(plan, whole), 0 <= end <= whole.size
  decreases end
  claim unwalked_length(ladder, whole, end) + dips_length(plan, end)
    == sweep.length_of_choices(ladder, plan.choices[..end])

  if end > 0 { dips_make_up_the_rest(ladder, plan, whole, end - 1) }
}
