// Chooses how often a shortest route walks each stretch of floor, by Ratliff and Rosenthal's method
// (Operations Research 31(3), 1983).
//
// Some stretches make a round trip if they're connected, and an even number of them meet at each
// junction. To tell that for one column, it's enough to know how the gap on each side of it is
// crossed. There are only six cases of that, so one sweep over the columns finds the best choice.
import arrays
import ./ladder { Column, Ladder, Way }

// How many times a route walks each cross aisle between two neighboring columns, and whether those
// two cross aisles are joined by the part of the route that's further left.
//
// The order of the rows is the rule for ties: fewer times at the front, and then at the back.
pub table Gap       | front: Int | back: Int | is_joined: Bool {
  unused            | 0          | 0         | false
  back_twice        | 0          | 2         | false
  both_once         | 1          | 1         | true
  front_twice       | 2          | 0         | false
  both_twice_joined | 2          | 2         | true
  both_twice_apart  | 2          | 2         | false
}

// How to walk one column, and the gap to the right of it.
pub data Choice { way: Way, gap: Gap }

// It has a choice for each column.
pub data Plan { choices: List<Choice>, length: Int }

// The best choice at a column, and the distance that's then walked in it and to the right of it.
data Best { choice: Choice, distance: Int }

// A column's best choice for each Gap on its left. It's none if no route can go on from that gap.
type Row = [Best?; 6]

pub fn shortest_plan(ladder: Ladder) -> Plan {
  rows = best_rows(ladder)
  whole = rows[0][Int(Gap.unused)] else panic("some round trip reaches every stop")

  var choices = List<Choice>(), left = Gap.unused
  for row in rows {
    best = row[Int(left)] else panic("a best choice leads to a gap that has one too")
    choices.push(best.choice)
    left = best.choice.gap
  }

  Plan { choices, length: whole.distance }
}

// This goes from right to left so that the plan can be read from left to right, which lets the
// leftmost choice settle a tie.
fn best_rows(ladder: Ladder) -> List<Row> {
  var rows: List<Row> = List.filled(ladder.columns.size, [none; 6])
  for at in reverse 0..ladder.columns.size {
    ways = ladder.columns[at].ways()
    rests = arrays.map(Gap.all, gap => distance_from_gap(ladder, rows, at, gap))
    rows[at] = arrays.map(Gap.all, left => best_choice(ladder, at, left, ways, rests))
  }

  rows
}

// The least that's walked to the right of column `at`, if the gap there is crossed like this.
fn distance_from_gap(ladder: Ladder, rows: [Row], at: Size, gap: Gap) -> Int? {
  if at == ladder.columns.size - 1 {
    return if gap is :unused { 0 } else { none }
  }

  (column, next) = (ladder.columns[at], ladder.columns[at + 1])
  best = try rows[at + 1][Int(gap)]
  gap.front * (next.front_offset - column.front_offset)
    + gap.back * (next.back_offset - column.back_offset)
    + best.distance
}

// `rests` has the `distance_from_gap` of each Gap.
fn best_choice(ladder: Ladder, at: Size, left: Gap, ways: [Way], rests: [Int?; 6]) -> Best? {
  var best: Best? = none
  for way in ways {
    for right in Gap.all {
      rest = rests[Int(right)] else continue
      if not can_be_walked(ladder, at, left, way, right) { continue }

      // Of two that tie, the earlier one stays.
      distance = way.distance(ladder.columns[at].length) + rest
      if best is some(earlier) and earlier.distance <= distance { continue }
      best = Best { choice: Choice { way, gap: right }, distance }
    }
  }

  best
}

// Whether one round trip from the depot can use a column and the gaps beside it like this.
fn can_be_walked(ladder: Ladder, at: Size, left: Gap, way: Way, right: Gap) -> Bool {
  column = ladder.columns[at]

  // The picker leaves each junction as often as they come to it.
  if (left.front + way.crossings() + right.front) % 2 != 0 { return false }
  if (left.back + way.crossings() + right.back) % 2 != 0 { return false }

  // With no aisle, there's no junction at the back to turn at.
  if column.length == 0 and left.back != right.back { return false }

  is_joined = left.is_joined or way.crossings() > 0
  if right.is_joined != (is_joined and right.front > 0 and right.back > 0) { return false }

  uses_front = left.front + right.front > 0 or way.enters_front() or column.has_stop_at_front()
  uses_back = left.back + right.back > 0 or way.enters_back() or column.has_stop_at_back()
  if not uses_front and not uses_back { return true }

  // The gap on the depot's side has to be crossed.
  if at < ladder.depot and right is :unused { return false }
  if at > ladder.depot and left is :unused { return false }

  // Two parts that haven't met yet both have to go on, to meet further right.
  is_joined or not uses_front or not uses_back or right is :both_twice_apart
}
