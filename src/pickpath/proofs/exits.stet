// What's left to walk, as Hierholzer's method uses up a plan's stretches.
part of tour

spec fn is_junction(ladder: Ladder, spot: Spot) -> Bool {
  spot.column < ladder.columns.size
    and (spot.depth == 0 or spot.depth == length_of_column(ladder, spot.column))
}

spec fn aisle_times(unwalked: [Unwalked], at: Int) -> Int {
  if 0 <= at < unwalked.size { unwalked[at].aisle } else { 0 }
}

spec fn front_times(unwalked: [Unwalked], at: Int) -> Int {
  if 0 <= at < unwalked.size { unwalked[at].front } else { 0 }
}

// The back cross aisle runs straight past a column that has no aisle, so its count is kept in the
// column before.
spec fn back_times(ladder: Ladder, unwalked: [Unwalked], at: Int) -> Int {
  kept_at = if length_of_column(ladder, at) == 0 { at - 1 } else { at }
  if 0 <= kept_at and at < unwalked.size { unwalked[kept_at].back } else { 0 }
}

// How many unwalked stretches end at a junction.
spec fn exits(ladder: Ladder, unwalked: [Unwalked], column: Int, depth: Int) -> Int {
  aisle_times(unwalked, column)
    + if depth == 0 {
      front_times(unwalked, column - 1) + front_times(unwalked, column)
    } else {
      back_times(ladder, unwalked, column - 1) + back_times(ladder, unwalked, column)
    }
}

// Each of its stretches leads from one junction to another.
spec fn is_on_ladder(ladder: Ladder, unwalked: [Unwalked]) -> Bool {
  last = ladder.columns.size - 1
  unwalked.size == ladder.columns.size
    and (every times in unwalked { times.aisle >= 0 and times.front >= 0 and times.back >= 0 })
    and (every at, times in unwalked { length_of_column(ladder, at) > 0 or times.aisle == 0 })
    and front_times(unwalked, last) == 0
    and back_times(ladder, unwalked, last) == 0
}

spec fn is_part_of(unwalked: [Unwalked], whole: [Unwalked]) -> Bool {
  unwalked.size == whole.size and every at, times in unwalked {
    times.aisle <= whole[at].aisle
      and times.front <= whole[at].front
      and times.back <= whole[at].back
  }
}

spec fn stretch_count(unwalked: [Unwalked]) -> Int {
  unwalked.sum(times => times.aisle + times.front + times.back)
}

// In the columns before `end`.
spec fn unwalked_length(ladder: Ladder, unwalked: [Unwalked], end: Int) -> Int {
  decreases end

  if not (0 < end <= unwalked.size) { return 0 }
  unwalked_length(ladder, unwalked, end - 1) + length_at(ladder, end - 1, unwalked[end - 1])
}

spec fn length_at(ladder: Ladder, at: Int, times: Unwalked) -> Int {
  times.aisle * length_of_column(ladder, at) + across(ladder, at, times.front, times.back)
}

// `after` is `before` less one stretch, which goes between these two junctions.
spec fn is_one_less(
  ladder: Ladder,
  before: [Unwalked],
  after: [Unwalked],
  from: Spot,
  to: Spot,
) -> Bool {
  is_on_ladder(ladder, after)
    and is_part_of(after, before)
    and 0 <= stretch_count(after) < stretch_count(before)
    and unwalked_length(ladder, after, after.size)
      == unwalked_length(ladder, before, before.size) - distance_between(ladder, from, to)
    and is_junction(ladder, to)
    and from != to
    and are_joined(ladder, from, to)
    and (every at in 0..after.size {
      after[at].aisle == before[at].aisle or is_move_in(from, to, at)
    })
    and every spot: Spot {
      if is_junction(ladder, spot) {
        exits(ladder, after, spot.column, spot.depth)
          == exits(ladder, before, spot.column, spot.depth)
            - (if spot == from or spot == to { 1 } else { 0 })
      }
    }
}

proof fn one_column_differs(
  ladder: Ladder,
  before: [Unwalked],
  after: [Unwalked],
  at: Int,
  end: Int,
) {
  require before.size == after.size, 0 <= at < before.size, 0 <= end <= before.size
  require every other in 0..before.size { other == at or after[other] == before[other] }
  decreases end

  claim unwalked_length(ladder, before, end) - unwalked_length(ladder, after, end)
    == if at < end {
      length_at(ladder, at, before[at]) - length_at(ladder, at, after[at])
    } else {
      0
    }

  if end > 0 { one_column_differs(ladder, before, after, at, end - 1) }
}
