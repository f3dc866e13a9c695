// Measures the shortest route for each run of neighbors in a sorted pick list, without planning it.
// 900 picks have 400,000 runs, which is too many to sweep one at a time. But a run differs from the
// one before it only in its last column, so each takes just one more step of the sweep.
part proofs/measures, proofs/moves

import ./ladder { Column, Ladder, Way, are_sorted_picks }
import ./layout { Layout, Length }
import ./picks { Pick }
import ./proofs/routes { is_closed_walk_to, is_ladder_of }
import ./proofs/shapes { column_of, extra_columns, is_well_formed }
import ./proofs/walks {
  Leg, across, backs, fronts, is_closed_walk, length_of_column, passes, visits, walked_from,
  walked_within,
}
import ./rules { no_route_is_shorter }
import ./sweep { Gap, can_be_walked, gap_after, goes_through, joins, split }

// The least that's walked on one side of a gap, for each way to cross it. It's none if no route
// crosses it like that.
type Distances = [Int?; 6]

// Beyond the outer columns, nothing is crossed or walked.
const at_either_end: Distances = [0, none, none, none, none, none]

// What's walked around a run doesn't depend on its picks, so it's worked out once.
internal type Ruler {
  pub readonly layout: ProofOnly<Layout>,
  floor: Floor,
  before: List<Distances>,  // what's walked before each column
  after: List<Distances>,   // what's walked from each column on
}
  claim is_floor(@floor), is_ladder_of(@layout, [], @floor.ladder)
  claim @before.size == @after.size == @floor.ladder.columns.size + 1
  claim every at, distances in @before { bounds_walks_before(@floor.ladder, at, distances) }
  claim every at, distances in @after { bounds_walks_after(@floor.ladder, at, distances) }

// A ladder with no stop but the depot, and the moves that can be walked in its columns. Those only
// depend on which side of the depot a column is.
data Floor {
  ladder: Ladder,
  left_of_depot: List<Move>,
  at_depot: List<Move>,
  right_of_depot: List<Move>,
}

// How to use a column, and the gaps beside it.
data Move { left: Gap, visit: Visit, right: Gap }

// All that a route's length takes from the depths of one column's picks.
data Spread { first: Int, last: Int, longest_stretch: Int }

// The ways to use a column, with only the shortest of each kind. `can_be_walked` doesn't ask how
// far a dip goes, so one shape stands for all of a kind.
table Visit      | shape: Way {
  skipped        | :dips(0, 0)
  from_front     | :dips(1, 0)
  from_back      | :dips(0, 1)
  from_both_ends | :dips(1, 1)
  through_once   | :through_once
  through_twice  | :through_twice
}

internal fn Ruler.new(layout: Layout) -> Ruler {
  claim result.layout == layout

  floor = Floor.new(layout)
  count = floor.ladder.columns.size
  var before = List.filled(count + 1, at_either_end), after = before
  proof ends_are_bounds(floor.ladder)
  for at in 0..count {
    invariant every done in 0..=at { bounds_walks_before(floor.ladder, done, before[done]) }

    before[at + 1] = floor.step_right(at, none, before[at])
  }

  for at in reverse 0..count {
    invariant every done in at..=count { bounds_walks_after(floor.ladder, done, after[done]) }

    after[at] = floor.step_left(at, after[at + 1])
  }

  Ruler { layout: proof_only(layout), floor, before, after }
}

// The length of the shortest route for the first pick, for the first two, and so on, in
// thousandths.
internal fn Ruler.measure(self, picks: [Pick]) -> List<Int> {
  proved require are_sorted_picks(@layout, picks)
  claim result.size == picks.size

  // No route is shorter. That some route is this short is tested, and checked for each trip.
  claim every last, length in result {
    no_route_is_shorter(@layout, picks[..last + 1], Length.units(length))
  }

  first = picks.first() else return []
  var at = @floor.column_of(first.aisle), reached = @before[at], spread: Spread? = none
  var lengths = List<Int>()
  for done, pick in picks {
    invariant at == column_of(@floor.ladder, picks[max(done - 1, 0)].aisle)
    invariant keeps_up(@floor.ladder, picks[..done], at, spread, reached)

    while at < @floor.column_of(pick.aisle) {
      invariant 0 <= at <= column_of(@floor.ladder, pick.aisle)
      invariant if spread is some(seen) {
        done > 0
          and seen.last == picks[done - 1].depth.units
          and at == column_of(@floor.ladder, picks[done - 1].aisle)
      }

      // Passing the columns between two picks never leaves the ruler behind a walk.
      invariant keeps_up(@floor.ladder, picks[..done], at, spread, reached)

      reached = @floor.step_right(at, spread, reached)
      spread = none
      at += 1
    }

    spec narrower = spread
    spread = widened(spread, pick.depth.units)
    proof keeps_up_with_pick(@floor.ladder, picks[..done + 1], at, narrower, spread, reached)

    walked = @floor.step_right(at, spread, reached)
    length = least_sum(walked, @after[at + 1]) else panic("some route reaches every pick")
    proof routes.bare_bound_carries_over(
      @layout,
      picks[..done + 1],
      @floor.ladder,
      Length.units(length),
    )
    lengths.push(length)
  }

  lengths
}

// `depth` is at least as deep as the others.
fn widened(spread: Spread?, depth: Int) -> Spread {
  Spread { first, last, longest_stretch } = spread
    else return Spread { first: depth, last: depth, longest_stretch: 0 }

  Spread { first, last: depth, longest_stretch: max(longest_stretch, depth - last) }
}

fn least_sum(before: Distances, after: Distances) -> Int? {
  claim every gap: Gap { is_no_more(result, before[Int(gap)], after[Int(gap)]) }

  var least: Int? = none
  for gap in Gap.all {
    if before[Int(gap)] is some(left) and after[Int(gap)] is some(right) {
      least = lesser(least, left + right)
    }
  }

  least
}

fn Floor.new(layout: Layout) -> Floor {
  claim is_floor(result), is_ladder_of(layout, [], result.ladder)

  ladder = Ladder.new(layout, [])
  Floor {
    left_of_depot: walkable_moves(ladder, 0),
    at_depot: walkable_moves(ladder, ladder.depot),
    right_of_depot: walkable_moves(ladder, ladder.columns.size - 1),
    ladder,
  }
}

fn walkable_moves(ladder: Ladder, at: Size) -> List<Move> {
  require at < ladder.columns.size
  claim has_every_move(ladder, at, result)

  var moves = List<Move>()
  for lefts, left in Gap.all {
    for visited, visit in Visit.all {
      for rights, right in Gap.all {
        invariant every move: Move {
          if is_walkable(ladder, at, move)
              and (Int(move.left), Int(move.visit), Int(move.right)) < (lefts, visited, rights) {
            moves.has(move)
          }
        }

        if can_be_walked(ladder, at, left, visit.shape, right) {
          moves.push(Move { left, visit, right })
        }
      }
    }
  }

  moves
}

fn Floor.moves(self, at: Size) -> [Move] {
  if at == @ladder.depot { return @at_depot }
  if at < @ladder.depot { @left_of_depot } else { @right_of_depot }
}

fn Floor.column_of(self, aisle: Int) -> Int {
  proved require is_well_formed(@ladder),
    1 <= aisle <= @ladder.columns.size - extra_columns(@ladder)
  claim result == column_of(@ladder, aisle), result < @ladder.columns.size

  if @ladder.columns[aisle - 1].aisle == aisle { aisle - 1 } else { aisle }
}

// From what's walked before a column to what's walked before the next.
fn Floor.step_right(self, at: Size, spread: Spread?, before: Distances) -> Distances {
  proved require is_floor(self), at < @ladder.columns.size
  claim every legs: List<Leg> {
    if is_closed_walk(@ladder, legs)
        and covers(@ladder, legs, at, spread)
        and is_bound_before(@ladder, legs, at, before) {
      is_bound_before(@ladder, legs, at + 1, result)
    }
  } by {
    move_matches(self, legs, at, spread)
  }

  var next: Distances = [none; 6]
  for done, move in @moves(at) {
    invariant every tried in @moves(at)[..done] {
      is_no_more(
        next[Int(tried.right)],
        before[Int(tried.left)],
        move_length(@ladder, at, spread, tried),
      )
    }

    walked = before[Int(move.left)] else continue
    step = @distance(at, spread, move) else continue
    next[Int(move.right)] = lesser(next[Int(move.right)], walked + step)
  }

  next
}

// From what's walked after a column with no picks to what's walked from it on.
fn Floor.step_left(self, at: Size, after: Distances) -> Distances {
  proved require is_floor(self), at < @ladder.columns.size
  claim every legs: List<Leg> {
    if is_closed_walk(@ladder, legs) and is_bound_after(@ladder, legs, at + 1, after) {
      is_bound_after(@ladder, legs, at, result)
    }
  } by {
    move_matches(self, legs, at, none)
  }

  var onward: Distances = [none; 6]
  for done, move in @moves(at) {
    invariant every tried in @moves(at)[..done] {
      is_no_more(
        onward[Int(tried.left)],
        after[Int(tried.right)],
        move_length(@ladder, at, none, tried),
      )
    }

    walked = after[Int(move.right)] else continue
    step = @distance(at, none, move) else continue
    onward[Int(move.left)] = lesser(onward[Int(move.left)], step + walked)
  }

  onward
}

// What a move walks in a column, and across the gap on its right.
fn Floor.distance(self, at: Size, spread: Spread?, move: Move) -> Int? {
  claim result == move_length(@ladder, at, spread, move)

  columns = @ladder.columns
  (column, next) = (columns[at], columns[min(at + 1, columns.size - 1)])
  (try move.visit.distance(column.length, spread))
    + move.right.front * (next.front_offset - column.front_offset)
    + move.right.back * (next.back_offset - column.back_offset)
}

// It's none if the visit would miss a pick, enter for nothing, or go through where there's no
// aisle.
fn Visit.distance(self, column_length: Int, spread: Spread?) -> Int? {
  match self {
    :skipped => if spread is none { 0 } else { none }
    :from_front => 2 * (try spread).last
    :from_back => 2 * (column_length - (try spread).first)
    :from_both_ends => 2 * (column_length - (try spread).longest_stretch)
    :through_once => if column_length > 0 { column_length } else { none }
    :through_twice => if column_length > 0 { 2 * column_length } else { none }
  }
}

fn lesser(least: Int?, distance: Int) -> Int { min(least else distance, distance) }
