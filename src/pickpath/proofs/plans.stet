// Why the sweep always finds a plan, whose choices fit together and whose distances fit in an Int.
part of sweep

pub spec fn is_plan_for(ladder: Ladder, plan: Plan) -> Bool {
  plan.choices.size == ladder.columns.size
    and (every at in 0..plan.choices.size { is_choice_for(ladder, plan.choices, at) })
    and gap_before(plan.choices, plan.choices.size) is :unused
    and plan.length == length_of_choices(ladder, plan.choices)
    and plan.length <= longest_plan
}

pub spec fn is_choice_for(ladder: Ladder, choices: [Choice], at: Int) -> Bool {
  0 <= at < min(choices.size, ladder.columns.size)
    and is_way_for(ladder.columns[at], choices[at].way)
    and can_be_walked(ladder, at, gap_before(choices, at), choices[at].way, choices[at].gap)
}

pub spec fn gap_before(choices: [Choice], at: Int) -> Gap {
  if 0 < at <= choices.size { choices[at - 1].gap } else { :unused }
}

// `choices` may be just the first few.
pub spec fn length_of_choices(ladder: Ladder, choices: [Choice]) -> Int {
  last = choices.last() else return 0
  length_of_choices(ladder, choices[..choices.size - 1])
    + length_of_choice(ladder, choices.size - 1, last.way, last.gap)
}

pub spec fn length_of_choice(ladder: Ladder, at: Int, way: Way, gap: Gap) -> Int {
  way_distance(way, length_of_column(ladder, at)) + across(ladder, at, gap.front, gap.back)
}

// All of the floor from this column on. No plan walks any of it more than twice.
spec fn floor_from(ladder: Ladder, at: Int) -> Int {
  end = ladder.columns.size
  ladder.columns[at.clamp(0, end)..].sum(column => column.length)
    + (walks.front_offset(ladder, end) - walks.front_offset(ladder, at))
    + (walks.back_offset(ladder, end) - walks.back_offset(ladder, at))
}

// Twice the most that the aisles, the front and the back can add up to.
const longest_plan = 2 * (1 + 2 + 3) * max_total_length.units

// The choice can be walked, and the next row goes on from it to make up its distance.
spec fn is_sound(best: Best, ladder: Ladder, at: Int, left: Gap, next: Row) -> Bool {
  Choice { way, gap } = best.choice
  0 <= at < ladder.columns.size
    and is_way_for(ladder.columns[at], way)
    and can_be_walked(ladder, at, left, way, gap)
    and 0 <= best.distance <= 2 * floor_from(ladder, at) <= longest_plan
    and if at + 1 == ladder.columns.size {
      gap is :unused and best.distance == length_of_choice(ladder, at, way, gap)
    } else {
      next[Int(gap)] is some(rest)
        and best.distance == length_of_choice(ladder, at, way, gap) + rest.distance
    }
}

spec fn is_sound_row(row: Row, ladder: Ladder, at: Int, next: Row) -> Bool {
  every left: Gap {
    if row[Int(left)] is some(best) { is_sound(best, ladder, at, left, next) }
  }
}

// What the column to the left needs of a row: a way to go on, and distances that it can add to.
spec fn is_usable(ladder: Ladder, at: Int, row: Row) -> Bool {
  row[Int(if at == 0 { Gap.unused } else { Gap.front_twice })] is not none and every left: Gap {
    if row[Int(left)] is some(best) { 0 <= best.distance <= 2 * floor_from(ladder, at) }
  }
}

// One plan always works: along the whole front and back again, and up and down each aisle.
proof fn front_is_always_open(ladder: Ladder, at: Size, ways: [Way], row: Row, next: Row) {
  spec left = if at == 0 { Gap.unused } else { Gap.front_twice }

  require is_well_formed(ladder), at < ladder.columns.size
  require offers_every_way(ladder.columns[at], ways)
  require beats_all(row[Int(left)], ladder, at, left, ways, next)
  require at + 1 == ladder.columns.size or is_usable(ladder, at + 1, next)

  claim row[Int(left)] is not none

  spec way: Way = if ladder.columns[at].length == 0 { :dips(0, 0) } else { :through_twice }
  prove ways.has(way)

  // So the sweep tries this choice, and keeps it or a better one.
  spec right = if at + 1 == ladder.columns.size { Gap.unused } else { Gap.front_twice }
  prove can_be_walked(ladder, at, left, way, right)
}

proof fn choice_is_small(ladder: Ladder, at: Size, way: Way, gap: Gap) {
  require is_well_formed(ladder), at < ladder.columns.size, is_way_for(ladder.columns[at], way)

  claim 0 <= way_distance(way, length_of_column(ladder, at)),
    0 <= across(ladder, at, gap.front, gap.back)
  claim length_of_choice(ladder, at, way, gap) + 2 * floor_from(ladder, at + 1)
    <= 2 * floor_from(ladder, at)
  claim 0 <= floor_from(ladder, at + 1), 2 * floor_from(ladder, at) <= longest_plan
}
