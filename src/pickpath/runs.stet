// Measures the shortest route for each run of neighbors in a sorted pick list, without planning it.
// 900 picks have 400,000 runs, which is too many to sweep one at a time. But a run differs from the
// one before it only in its last column, so each takes just one more step of the sweep.
import ./ladder { Ladder, Way }
import ./layout { Layout }
import ./picks { Pick }
import ./sweep { Gap, can_be_walked }

// The least that's walked on one side of a gap, for each way to cross it. It's none if no route
// crosses it like that.
type Distances = [Int?; 6]

// Beyond the outer columns, nothing is crossed or walked.
const at_either_end: Distances = [0, none, none, none, none, none]

// What's walked around a run doesn't depend on its picks, so it's worked out once.
internal type Ruler {
  floor: Floor,
  before: List<Distances>,  // what's walked before each column
  after: List<Distances>,   // what's walked from each column on
}

// A ladder with no stop but the depot, and the moves that can be walked in its columns. Those only
// depend on which side of the depot a column is.
data Floor {
  ladder: Ladder,
  left_of_depot: List<Move>,
  at_depot: List<Move>,
  right_of_depot: List<Move>,
}

// How to use a column, and the gaps beside it.
data Move { left: Gap, visit: Visit, right: Gap }

// All that a route's length takes from the depths of one column's picks.
data Spread { first: Int, last: Int, widest_gap: Int }

// The ways to use a column, with only the shortest of each kind. `can_be_walked` doesn't ask how
// far a dip goes, so one shape stands for all of a kind.
table Visit      | shape: Way {
  skipped        | :dips(0, 0)
  from_front     | :dips(1, 0)
  from_back      | :dips(0, 1)
  from_both_ends | :dips(1, 1)
  through_once   | :through_once
  through_twice  | :through_twice
}

internal fn Ruler.new(layout: Layout) -> Ruler {
  floor = Floor.new(layout)
  count = floor.ladder.columns.size
  var before = List.filled(count + 1, at_either_end), after = before
  for at in 0..count { before[at + 1] = floor.step_right(at, none, before[at]) }
  for at in reverse 0..count { after[at] = floor.step_left(at, after[at + 1]) }
  Ruler { floor, before, after }
}

// The length of the shortest route for the first pick, for the first two, and so on, in
// thousandths. The picks have to be sorted, and in the warehouse.
internal fn Ruler.measure(self, picks: [Pick]) -> List<Int> {
  claim result.size == picks.size

  first = picks.first() else return []
  var at = @floor.column_of(first.aisle), reached = @before[at], spread: Spread? = none
  var lengths = List<Int>()
  for pick in picks {
    while at < @floor.column_of(pick.aisle) {
      reached = @floor.step_right(at, spread, reached)
      spread = none
      at += 1
    }

    spread = widened(spread, pick.depth.units)
    length = least_sum(@floor.step_right(at, spread, reached), @after[at + 1])
    lengths.push(length else panic("some round trip reaches every pick"))
  }

  lengths
}

// `depth` is at least as deep as the others.
fn widened(spread: Spread?, depth: Int) -> Spread {
  Spread { first, last, widest_gap } = spread
    else return Spread { first: depth, last: depth, widest_gap: 0 }

  Spread { first, last: depth, widest_gap: max(widest_gap, depth - last) }
}

fn least_sum(before: Distances, after: Distances) -> Int? {
  var least: Int? = none
  for gap in Gap.all {
    if before[Int(gap)] is some(left) and after[Int(gap)] is some(right) {
      least = lesser(least, left + right)
    }
  }

  least
}

fn Floor.new(layout: Layout) -> Floor {
  ladder = Ladder.new(layout, [])
  Floor {
    left_of_depot: walkable_moves(ladder, 0),
    at_depot: walkable_moves(ladder, ladder.depot),
    right_of_depot: walkable_moves(ladder, ladder.columns.size - 1),
    ladder,
  }
}

fn walkable_moves(ladder: Ladder, at: Size) -> List<Move> {
  var moves = List<Move>()
  for left in Gap.all {
    for visit in Visit.all {
      for right in Gap.all { moves.push(Move { left, visit, right }) }
    }
  }

  moves.filter(move => can_be_walked(ladder, at, move.left, move.visit.shape, move.right))
}

fn Floor.moves(self, at: Size) -> [Move] {
  if at == @ladder.depot { return @at_depot }
  if at < @ladder.depot { @left_of_depot } else { @right_of_depot }
}

fn Floor.column_of(self, aisle: Int) -> Int {
  if @ladder.columns[aisle - 1].aisle == aisle { aisle - 1 } else { aisle }
}

// From what's walked before a column to what's walked before the next.
fn Floor.step_right(self, at: Size, spread: Spread?, before: Distances) -> Distances {
  var next: Distances = [none; 6]
  for move in @moves(at) {
    walked = before[Int(move.left)] else continue
    step = @distance(at, spread, move) else continue
    next[Int(move.right)] = lesser(next[Int(move.right)], walked + step)
  }

  next
}

// From what's walked after a column with no picks to what's walked from it on.
fn Floor.step_left(self, at: Size, after: Distances) -> Distances {
  var onward: Distances = [none; 6]
  for move in @moves(at) {
    walked = after[Int(move.right)] else continue
    step = @distance(at, none, move) else continue
    onward[Int(move.left)] = lesser(onward[Int(move.left)], step + walked)
  }

  onward
}

// What a move walks in a column, and across the gap on its right.
fn Floor.distance(self, at: Size, spread: Spread?, move: Move) -> Int? {
  columns = @ladder.columns
  (column, next) = (columns[at], columns[min(at + 1, columns.size - 1)])
  (try move.visit.distance(column.length, spread))
    + move.right.front * (next.front_offset - column.front_offset)
    + move.right.back * (next.back_offset - column.back_offset)
}

// It's none if the visit would miss a pick, enter for nothing, or go through where there's no
// aisle.
fn Visit.distance(self, column_length: Int, spread: Spread?) -> Int? {
  match self {
    :skipped => if spread is none { 0 } else { none }
    :from_front => 2 * (try spread).last
    :from_back => 2 * (column_length - (try spread).first)
    :from_both_ends => 2 * (column_length - (try spread).widest_gap)
    :through_once => if column_length > 0 { column_length } else { none }
    :through_twice => if column_length > 0 { 2 * column_length } else { none }
  }
}

fn lesser(least: Int?, distance: Int) -> Int { min(least else distance, distance) }
