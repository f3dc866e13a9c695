// Why a walk's part in any column comes down to one of the floor's moves, which crosses the same
// gaps and is no longer. The sweep's lower bound shows that for a ladder that has the picks as its
// stops, so this makes stops of the two picks where the walk may turn back, and uses that.
part of ruler

spec fn is_floor(floor: Floor) -> Bool {
  ladder = floor.ladder
  is_well_formed(ladder)
    and (every at, column in ladder.columns {
      column.has_stop_at_front() == (at == ladder.depot) and not column.has_stop_at_back()
    })
    and has_every_move(ladder, 0, floor.left_of_depot)
    and has_every_move(ladder, ladder.depot, floor.at_depot)
    and has_every_move(ladder, ladder.columns.size - 1, floor.right_of_depot)
}

spec fn has_every_move(ladder: Ladder, at: Size, moves: [Move]) -> Bool {
  every move: Move {
    if is_walkable(ladder, at, move) { moves.has(move) }
  }
}

spec fn is_walkable(ladder: Ladder, at: Size, move: Move) -> Bool {
  at < ladder.columns.size and can_be_walked(ladder, at, move.left, move.visit.shape, move.right)
}

// The walk stops at both ends of the spread, and leaves no longer stretch between two stops.
spec fn covers(ladder: Ladder, legs: [Leg], at: Int, spread: Spread?) -> Bool {
  Spread { first, last, longest_stretch } = spread else return true
  0 <= first <= last <= length_of_column(ladder, at)
    and visits(ladder, legs, at, first)
    and visits(ladder, legs, at, last)
    and every depth in first..last {
      any span: Span {
        is_around(ladder, legs, at, depth, span) and span.far - span.near <= longest_stretch
      }
    }
}

spec data Span { near: Int, far: Int }

spec fn is_around(ladder: Ladder, legs: [Leg], at: Int, depth: Int, span: Span) -> Bool {
  0 <= span.near <= depth < span.far <= length_of_column(ladder, at)
    and visits(ladder, legs, at, span.near)
    and visits(ladder, legs, at, span.far)
}

// What `Floor.distance` works out, with no limit on its size.
spec fn move_length(ladder: Ladder, at: Int, spread: Spread?, move: Move) -> Int? {
  (try visit_length(move.visit, length_of_column(ladder, at), spread))
    + across(ladder, at, move.right.front, move.right.back)
}

spec fn visit_length(visit: Visit, length: Int, spread: Spread?) -> Int? {
  match visit {
    :skipped => if spread is none { 0 } else { none }
    :from_front => 2 * (try spread).last
    :from_back => 2 * (length - (try spread).first)
    :from_both_ends => 2 * (length - (try spread).longest_stretch)
    :through_once => if length > 0 { length } else { none }
    :through_twice => if length > 0 { 2 * length } else { none }
  }
}

spec fn move_between(ladder: Ladder, legs: [Leg], at: Int, visit: Visit) -> Move {
  Move { left: gap_after(ladder, legs, at - 1), visit, right: gap_after(ladder, legs, at) }
}

spec fn stands_for(ladder: Ladder, legs: [Leg], at: Size, spread: Spread?, visit: Visit) -> Bool {
  is_walkable(ladder, at, move_between(ladder, legs, at, visit))
    and visit_length(visit, length_of_column(ladder, at), spread) is some(walked)
    and walked <= walked_within(legs, at, length_of_column(ladder, at))
}

spec fn matching_visit(ladder: Ladder, legs: [Leg], at: Int, spread: Spread?) -> Visit {
  if goes_through(ladder, legs, at) {
    return if passes(legs, at, 0) % 2 == 1 { :through_once } else { :through_twice }
  }

  Spread { first, last, .. } = spread else return :skipped
  if last <= split(ladder, legs, at) { return :from_front }
  if first > split(ladder, legs, at) { :from_back } else { :from_both_ends }
}

proof fn move_matches(floor: Floor, legs: [Leg], at: Size, spread: Spread?) {
  spec ladder = floor.ladder
  spec move = move_between(ladder, legs, at, matching_visit(ladder, legs, at, spread))

  require is_floor(floor), is_closed_walk(ladder, legs), at < ladder.columns.size
  require covers(ladder, legs, at, spread)

  claim floor.moves(at).has(move)
  claim move_length(ladder, at, spread, move) is some(step)
    and step <= walked_from(ladder, legs, at) - walked_from(ladder, legs, at + 1)

  visit_matches(ladder, legs, at, spread)
  is_listed(floor, at, move)
  sweep.gap_is_no_longer(ladder, legs, at)
  walks.distance_splits(ladder, legs, at)
}

proof fn is_listed(floor: Floor, at: Size, move: Move) {
  spec ladder = floor.ladder

  require is_floor(floor), is_walkable(ladder, at, move)

  claim floor.moves(at).has(move)
}

spec fn stops_only_at_depot(ladder: Ladder, at: Size) -> Bool {
  ladder.columns.get(at) is some(column)
    and column.has_stop_at_front() == (at == ladder.depot)
    and not column.has_stop_at_back()
}

proof fn visit_matches(ladder: Ladder, legs: [Leg], at: Size, spread: Spread?) {
  spec (visit, unpassed) = (matching_visit(ladder, legs, at, spread), split(ladder, legs, at))

  require is_closed_walk(ladder, legs),
    stops_only_at_depot(ladder, at),
    covers(ladder, legs, at, spread)

  claim stands_for(ladder, legs, at, spread, visit)

  if not goes_through(ladder, legs, at) and spread is some(seen) {
    if seen.last <= unpassed {
      dip_matches(ladder, legs, at, seen.last, none, visit)
    } else if seen.first > unpassed {
      dip_matches(ladder, legs, at, none, seen.first, visit)
    } else {
      prove every span: Span {
        if is_around(ladder, legs, at, unpassed, span)
            and span.far - span.near <= seen.longest_stretch {
          stands_for(ladder, legs, at, spread, visit)
        }
      } by {
        dip_matches(ladder, legs, at, span.near, span.far, visit)
      }
    }
  } else {
    sweep.walk_can_be_walked(ladder, legs, at, visit.shape)
    sweep.way_is_no_longer(ladder, legs, at, visit.shape)
  }
}

// The walk comes to `near` from the front, and to `far` from the back.
proof fn dip_matches(ladder: Ladder, legs: [Leg], at: Size, near: Int?, far: Int?, visit: Visit) {
  spec (length, unpassed) = (length_of_column(ladder, at), split(ladder, legs, at))

  require is_closed_walk(ladder, legs),
    stops_only_at_depot(ladder, at),
    not goes_through(ladder, legs, at)
  require if near is some(depth) { 0 <= depth <= unpassed and visits(ladder, legs, at, depth) }
  require if far is some(depth) {
    unpassed < depth <= length and visits(ladder, legs, at, depth)
  }

  require visit.shape.crossings() == 0
  require visit.shape.enters_front() == (near is not none),
    visit.shape.enters_back() == (far is not none)

  claim is_walkable(ladder, at, move_between(ladder, legs, at, visit))
  claim 2 * ((near else 0) + length - (far else length)) <= walked_within(legs, at, length)

  spec depths = (if at == ladder.depot { [0] } else { [] }) + listed(near) + listed(far)
  spec column = Column { ..ladder.columns[at], depths }
  spec marked = Ladder { columns: ladder.columns.with_item_at(at, column), depot: ladder.depot }
  spec way: Way = :dips(near else 0, length - (far else length))

  prove is_closed_walk(marked, legs)
  joins_alike(ladder, marked, legs, at)
  sweep.walk_can_be_walked(marked, legs, at, way)
  sweep.way_is_no_longer(marked, legs, at, way)
}

spec fn listed(depth: Int?) -> [Int] {
  if depth is some(found) { [found] } else { [] }
}

proof fn joins_alike(ladder: Ladder, marked: Ladder, legs: [Leg], at: Int) {
  require every column in 0..at + 1 {
    length_of_column(ladder, column) == length_of_column(marked, column)
  }

  decreases at + 1
  claim joins(ladder, legs, at) == joins(marked, legs, at)

  if at >= 0 { joins_alike(ladder, marked, legs, at - 1) }
}
