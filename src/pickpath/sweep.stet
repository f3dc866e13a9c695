// Chooses how often a shortest route walks each stretch of floor, by Ratliff and Rosenthal's method
// (Operations Research 31(3), 1983).
//
// Some stretches make a closed walk if they're connected, and an even number of them meet at each
// junction. To tell that for one column, it's enough to know how the gap on each side of it is
// crossed. There are only six cases of that, so one sweep over the columns finds the best choice.
part proofs/lower_bound, proofs/plans

import ./ladder { Ladder, Spot, Way, is_dip_around, offers_every_way }
import ./layout { max_total_length }
import ./proofs/shapes { is_way_for, is_well_formed }
import ./proofs/walks {
  Leg, across, backs, first_unpassed, fronts, is_closed_walk, length_of_column, passes, walked_from,
  walked_within,
}

// How many times a route walks each cross aisle between two neighboring columns, and whether those
// two cross aisles are joined by the part of the route that's further left.
//
// The order of the rows is the rule for ties: fewer times at the front, and then at the back.
pub table Gap       | front: Int | back: Int | is_joined: Bool {
  unused            | 0          | 0         | false
  back_twice        | 0          | 2         | false
  both_once         | 1          | 1         | true
  front_twice       | 2          | 0         | false
  both_twice_joined | 2          | 2         | true
  both_twice_apart  | 2          | 2         | false
}

// How to walk one column, and the gap to the right of it.
pub data Choice { way: Way, gap: Gap }

// It has a choice for each column.
pub data Plan { choices: List<Choice>, length: Int }

// The best choice at a column, and the distance that's then walked in it and to the right of it.
data Best { choice: Choice, distance: Int }

// A column's best choice for each Gap on its left. It's none if no route can go on from that gap.
type Row = [Best?; 6]

pub fn shortest_plan(ladder: Ladder) -> Plan {
  proved require is_well_formed(ladder)
  claim never panics

  // Its choices make one closed walk, of the length that it says.
  claim is_plan_for(ladder, result)

  // No closed walk that comes to every stop is shorter.
  claim every legs: List<Leg> {
    if is_closed_walk(ladder, legs) { result.length <= walked_from(ladder, legs, 0) }
  }

  rows = best_rows(ladder)
  whole = rows[0][Int(Gap.unused)] else panic("some route reaches every stop")

  var choices = List<Choice>(), left = Gap.unused
  for at, row in rows {
    invariant choices.size == at and left == gap_before(choices, at)
    invariant every done in 0..at { is_choice_for(ladder, choices, done) }
    invariant if at == rows.size {
      left is :unused and whole.distance == length_of_choices(ladder, choices)
    } else {
      rows[at][Int(left)] is some(rest)
        and whole.distance == length_of_choices(ladder, choices) + rest.distance
    }

    best = row[Int(left)] else panic("a best choice leads to a gap that has one too")
    prove is_sound(best, ladder, at, left, rows[min(at + 1, rows.size - 1)])
    choices.push(best.choice)
    left = best.choice.gap
  }

  Plan { choices, length: whole.distance }
}

// This goes from right to left so that the plan can be read from left to right, which lets the
// leftmost choice settle a tie.
fn best_rows(ladder: Ladder) -> List<Row> {
  proved require is_well_formed(ladder)
  claim never panics
  claim result.size == ladder.columns.size
  claim if result.size > 0 { is_lower_bound(ladder, 0, result[0]) }
  claim is_usable(ladder, 0, result[0])
  claim every at, row in result {
    is_sound_row(row, ladder, at, result[min(at + 1, result.size - 1)])
  }

  var rows: List<Row> = List.filled(ladder.columns.size, [none; 6]), row: Row = [none; 6]
  for at in reverse 0..ladder.columns.size {
    // No walk does better, from this column on, than the latest row says.
    invariant at == ladder.columns.size or is_lower_bound(ladder, at, row)
    invariant at == ladder.columns.size or (is_usable(ladder, at, row) and rows[at] == row)

    row = best_row(ladder, at, row)
    rows[at] = row
  }

  rows
}

// `next` is the row of the column to the right, if there is one.
fn best_row(ladder: Ladder, at: Size, next: Row) -> Row {
  require at < ladder.columns.size
  proved require at + 1 == ladder.columns.size or is_lower_bound(ladder, at + 1, next)
  proved require is_well_formed(ladder),
    at + 1 == ladder.columns.size or is_usable(ladder, at + 1, next)
  claim never panics
  claim is_lower_bound(ladder, at, result)
  claim is_sound_row(result, ladder, at, next), is_usable(ladder, at, result)

  ways = ladder.columns[at].ways()
  var row: Row = [none; 6]
  for left in Gap.all { row[Int(left)] = best_choice(ladder, at, left, ways, next) }

  proof bound_extends(ladder, at, ways, row, next)
  proof front_is_always_open(ladder, at, ways, row, next)
  row
}

fn best_choice(ladder: Ladder, at: Size, left: Gap, ways: [Way], next: Row) -> Best? {
  require at < ladder.columns.size
  proved require is_well_formed(ladder),
    at + 1 == ladder.columns.size or is_usable(ladder, at + 1, next)
  proved require every way in ways { is_way_for(ladder.columns[at], way) }
  claim never panics
  claim beats_all(result, ladder, at, left, ways, next)
  claim if result is some(found) { is_sound(found, ladder, at, left, next) }

  var best: Best? = none
  for tried, way in ways {
    invariant beats_all(best, ladder, at, left, ways[..tried], next)
    invariant if best is some(found) { is_sound(found, ladder, at, left, next) }

    for done, right in Gap.all {
      invariant every gap: Gap {
        if Int(gap) < done { beats(best, ladder, at, left, way, gap, next) }
      }

      invariant if best is some(found) { is_sound(found, ladder, at, left, next) }

      if not can_be_walked(ladder, at, left, way, right) { continue }
      proof choice_is_small(ladder, at, way, right)
      rest = distance_from_gap(ladder, at, right, next) else continue
      distance = way.distance(ladder.columns[at].length) + rest

      // Of two that tie, the earlier one stays.
      if best is some(earlier) and earlier.distance <= distance { continue }
      best = Best { choice: Choice { way, gap: right }, distance }
    }
  }

  best
}

// The least that's walked to the right of column `at`, if the gap there is crossed like this.
fn distance_from_gap(ladder: Ladder, at: Size, gap: Gap, next: Row) -> Int? {
  if at == ladder.columns.size - 1 {
    return if gap is :unused { 0 } else { none }
  }

  (left, right) = (ladder.columns[at], ladder.columns[at + 1])
  best = try next[Int(gap)]
  gap.front * (right.front_offset - left.front_offset)
    + gap.back * (right.back_offset - left.back_offset)
    + best.distance
}

// Whether one closed walk from the depot can use a column and the gaps beside it like this.
internal fn can_be_walked(ladder: Ladder, at: Size, left: Gap, way: Way, right: Gap) -> Bool {
  require at < ladder.columns.size

  column = ladder.columns[at]

  // The picker leaves each junction as often as they come to it.
  if (left.front + way.crossings() + right.front) % 2 != 0 { return false }
  if (left.back + way.crossings() + right.back) % 2 != 0 { return false }

  // With no aisle, there's no junction at the back to turn at.
  if column.length == 0 and left.back != right.back { return false }

  is_joined = left.is_joined or way.crossings() > 0
  if right.is_joined != (is_joined and right.front > 0 and right.back > 0) { return false }

  uses_front = left.front + right.front > 0 or way.enters_front() or column.has_stop_at_front()
  uses_back = left.back + right.back > 0 or way.enters_back() or column.has_stop_at_back()
  if not uses_front and not uses_back { return true }

  // The gap on the depot's side has to be crossed.
  if at < ladder.depot and right is :unused { return false }
  if at > ladder.depot and left is :unused { return false }

  // Two parts that haven't met yet both have to go on, to meet further right.
  is_joined or not uses_front or not uses_back or right is :both_twice_apart
}
