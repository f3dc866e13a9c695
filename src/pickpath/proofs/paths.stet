// A path is the spots that a picker passes on a ladder, in order.
import ../ladder { Ladder, Spot }
import ../rules { apart }
import ./walks { Leg, back_offset, front_offset, is_leg, is_spot }

// One corridor joins each spot to the next.
pub spec fn is_path(ladder: Ladder, path: [Spot]) -> Bool {
  (every spot in path { is_spot(ladder, spot) })
    and every at in 1..path.size { are_joined(ladder, path[at - 1], path[at]) }
}

pub spec fn is_closed_path(ladder: Ladder, path: [Spot]) -> Bool {
  is_path(ladder, path)
    and path.size > 0
    and path[0] == ladder.depot_spot()
    and path[path.size - 1] == ladder.depot_spot()
}

pub spec fn are_joined(ladder: Ladder, from: Spot, to: Spot) -> Bool {
  is_leg(ladder, Leg { from, to })
}

pub spec fn distance_between(ladder: Ladder, from: Spot, to: Spot) -> Int {
  if from.column == to.column { return apart(from.depth, to.depth) }
  if from.depth == 0 and to.depth == 0 {
    apart(front_offset(ladder, from.column), front_offset(ladder, to.column))
  } else {
    apart(back_offset(ladder, from.column), back_offset(ladder, to.column))
  }
}

pub spec fn path_length(ladder: Ladder, path: [Spot]) -> Int {
  if path.size < 2 { return 0 }
  path_length(ladder, path[..path.size - 1])
    + distance_between(ladder, path[path.size - 2], path[path.size - 1])
}

pub spec fn comes_to(path: [Spot], column: Int, depth: Int) -> Bool {
  any spot in path { spot.column == column and spot.depth == depth }
}

pub spec fn walks_in(path: [Spot], column: Int) -> Bool {
  any at in 1..path.size { is_move_in(path[at - 1], path[at], column) }
}

pub spec fn is_move_in(from: Spot, to: Spot, column: Int) -> Bool {
  from.column == column and to.column == column and from.depth != to.depth
}

pub proof fn one_spot_further(ladder: Ladder, path: [Spot], spot: Spot) {
  spec (last, longer) = (path[path.size - 1], path + [spot])

  require path.size > 0

  claim is_path(ladder, longer) == (is_path(ladder, path) and are_joined(ladder, last, spot))
  claim path_length(ladder, longer)
    == path_length(ladder, path) + distance_between(ladder, last, spot)
  claim every column: Int {
    walks_in(longer, column) == (walks_in(path, column) or is_move_in(last, spot, column))
  }
}

pub proof fn backward_is_the_same(ladder: Ladder, path: [Spot]) {
  require is_path(ladder, path)
  claim is_path(ladder, path.reversed())
  claim path_length(ladder, path.reversed()) == path_length(ladder, path)
  claim every column: Int {
    if walks_in(path, column) { walks_in(path.reversed(), column) }
  }

  length_backward(ladder, path)
}

proof fn length_backward(ladder: Ladder, path: [Spot]) {
  decreases path.size
  claim path_length(ladder, path.reversed()) == path_length(ladder, path)

  if path.size >= 2 {
    length_backward(ladder, path[1..])
    length_from_start(ladder, path)
    prove path.reversed()[..path.size - 1] == path[1..].reversed()
  }
}

proof fn length_from_start(ladder: Ladder, path: [Spot]) {
  require path.size >= 2
  decreases path.size
  claim path_length(ladder, path)
    == distance_between(ladder, path[0], path[1]) + path_length(ladder, path[1..])

  if path.size > 2 { length_from_start(ladder, path[..path.size - 1]) }
}

pub proof fn keeps_its_spots(path: [Spot], longer: [Spot]) {
  require path.is_prefix_of(longer)
  claim every column: Int {
    every depth: Int {
      if comes_to(path, column, depth) { comes_to(longer, column, depth) }
    }
  }
}
