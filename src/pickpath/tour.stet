// Puts the stretches that a plan chose into the order in which they're walked.
part proofs/circuit, proofs/dips, proofs/exits, proofs/one_piece, proofs/stops

import ./ladder { Ladder, Spot }
import ./layout { Length }
import ./picks { Pick }
import ./proofs/paths {
  are_joined, comes_to, distance_between, is_closed_path, is_move_in, is_path, path_length,
  walks_in,
}
import ./proofs/shapes { column_of, has_every_pick, is_well_formed, spot_at }
import ./proofs/walks { across, has_columns_in_order, is_spot, length_of_column }
import ./route { Point, Stop }
import ./rules { apart }
import ./sweep { Plan, gap_before, is_choice_for, is_plan_for }

// Where the picker turns or collects something. `picks` are the ladder's own, and sorted.
internal fn stops_in_order(ladder: Ladder, plan: Plan, picks: [Pick]) -> List<Stop> {
  proved require is_well_formed(ladder), is_plan_for(ladder, plan), has_every_pick(ladder, picks)
  claim never panics
  claim is_tour(ladder, picks, result, plan.length)

  var waiting = picks.group_by(pick => (pick.aisle, pick.depth.units)), stops = List<Stop>()
  path = spots_in_order(ladder, plan)
  for at, spot in path {
    invariant is_shortcut(ladder, path, at, spots_of(ladder, stops))
    invariant every stop in stops { is_stop_on(ladder, stop) }
    invariant stops.size == 0 or at < path.size or stops[stops.size - 1].point is :depot
    invariant stops.size <= at
    invariant accounts_for(picks, waiting, stops.flat_map(stop => stop.picks))
    invariant every pick in picks {
      if comes_to(path[..at], column_of(ladder, pick.aisle), pick.depth.units) {
        not is_waiting(waiting, pick)
      }
    }

    spec kept = spots_of(ladder, stops)
    collected = if ladder.columns[spot.column].aisle is some(aisle) {
      waiting.swap_remove((aisle, spot.depth)) else []
    } else {
      []
    }

    prove accounts_for(picks, waiting, stops.flat_map(stop => stop.picks) + collected)

    if not collected.is_empty() or is_turn_or_end(path, at) {
      stops.push(Stop { point: point_at(ladder, spot), picks: collected })
      prove spots_of(ladder, stops) == kept + [spot]
      proof stops_here(ladder, path, at, kept)
    } else {
      proof walks_past(ladder, path, at, kept)
    }
  }

  // The path passes every pick, so none is left.
  prove every pick in picks { not is_waiting(waiting, pick) } by {
    spec column = column_of(ladder, pick.aisle)
    prove comes_to(path, column, pick.depth.units)
  }

  stops
}

fn is_turn_or_end(path: [Spot], at: Size) -> Bool {
  if at == 0 { return false }
  at == path.size - 1 or heading(path[at - 1], path[at]) != heading(path[at], path[at + 1])
}

type Heading = left | right | to_front | to_back

fn heading(from: Spot, to: Spot) -> Heading {
  if to.column != from.column {
    return if to.column < from.column { :left } else { :right }
  }

  if to.depth < from.depth { :to_front } else { :to_back }
}

fn point_at(ladder: Ladder, spot: Spot) -> Point {
  proved require is_well_formed(ladder), is_spot(ladder, spot)
  claim never panics
  claim spot_at(ladder, result) == spot, (result is :depot) == (spot == ladder.depot_spot())
  claim if result is :in_aisle(aisle, _) { has_aisle(ladder, aisle) }

  if spot == ladder.depot_spot() { return :depot }

  aisle = ladder.columns[spot.column].aisle else panic("only the depot's column has no aisle")
  :in_aisle(aisle, Length.units(spot.depth))
}

// Every junction and pick that's passed, from the depot back to the depot.
fn spots_in_order(ladder: Ladder, plan: Plan) -> List<Spot> {
  proved require is_well_formed(ladder), is_plan_for(ladder, plan)
  claim never panics
  claim is_path_of(ladder, plan, result)

  junctions = junctions_in_order(ladder, plan)
  var path: List<Spot> = [ladder.depot_spot()], seen = Set<Spot>()
  for at, junction in junctions {
    invariant follows(ladder, plan, junctions[..at], path)
    invariant every spot: Spot { seen.has(spot) == junctions[..at].has(spot) }

    spec before = path
    walk_to(ladder, edit path, junction)
    spec arrived = path

    // A dip is made the first time that its end of the aisle is reached.
    if seen.add(junction) { make_dip(ladder, plan, edit path, junction) }
    proof one_more_junction(ladder, plan, junctions[..at], junction, before, arrived, path)
  }

  proof every_dip_is_made(ladder, plan, junctions, plan.choices.size)
  prove every at in 0..ladder.columns.size {
    passes_stops(ladder, path, at, 0, length_of_column(ladder, at))
  } by {
    every_stop_is_passed(ladder, plan, junctions, path, at)
  }

  path
}

// Goes as far into the aisle as the plan says, and comes back to the junction.
fn make_dip(ladder: Ladder, plan: Plan, edit path: List<Spot>, junction: Spot) {
  proved require is_well_formed(ladder), is_plan_for(ladder, plan), is_junction(ladder, junction)
  proved require is_path(ladder, path), path.last() == junction
  claim never panics
  claim (old path).is_prefix_of(path), is_path(ladder, path), path.last() == junction
  claim path_length(ladder, path)
    == path_length(ladder, old path) + 2 * apart(junction.depth, turn_of(plan, junction))
  claim has_dipped(ladder, plan, path, junction)

  :dips(from_front, from_back) = plan.choices[junction.column].way else return
  depth = if junction.depth == 0 { from_front } else { junction.depth - from_back }
  walk_to(ladder, edit path, Spot { ..junction, depth })
  walk_to(ladder, edit path, junction)
}

// Adds `to`, after any picks on the way there.
fn walk_to(ladder: Ladder, edit path: List<Spot>, to: Spot) {
  proved require is_well_formed(ladder), is_path(ladder, path)
  proved require path.last() is some(last) and are_joined(ladder, last, to)
  claim never panics
  claim is_walk_to(ladder, old path, path, to)

  from = path[path.size - 1]
  if from == to { return }

  if from.column == to.column {
    (low, high) = (min(from.depth, to.depth), max(from.depth, to.depth))
    var passed = ladder.columns[to.column].marks().filter(depth => low < depth < high)
    if to.depth < from.depth { passed.reverse() }
    prove every depth in passed { low < depth < high }

    prove every depth in ladder.columns[to.column].depths {
      if low < depth < high { passed.has(depth) }
    }

    for at, depth in passed {
      invariant (old path).is_prefix_of(path) and is_path(ladder, path)
      invariant path[path.size - 1]
        == if at == 0 { from } else { Spot { ..to, depth: passed[at - 1] } }
      invariant path_length(ladder, path)
        == path_length(ladder, old path) + apart(from.depth, path[path.size - 1].depth)
      invariant every earlier in passed[..at] { comes_to(path, to.column, earlier) }

      path.push(Spot { ..to, depth })
    }
  }

  path.push(to)
}

// How many more times a column's aisle is to be walked through, and the cross aisles to its right.
data Unwalked { aisle: Int, front: Int, back: Int }

// Hierholzer's method. It walks until it's stuck, and then backs up, splicing in a loop wherever
// something was left. So each junction is left by the first exit that lets the walk be finished.
fn junctions_in_order(ladder: Ladder, plan: Plan) -> List<Spot> {
  proved require is_well_formed(ladder), is_plan_for(ladder, plan)
  claim never panics
  claim terminates
  claim is_circuit_of(ladder, plan, result)

  var unwalked = plan.choices.map(choice => Unwalked {
    aisle: choice.way.crossings(),
    front: choice.gap.front,
    back: choice.gap.back,
  })

  var trail: List<Spot> = [ladder.depot_spot()], finished = List<Spot>()
  spec whole = unwalked
  spec var ending = trail
  proof starts_well(ladder, plan, whole)
  while trail.pop() is some(junction) {
    invariant is_under_way(ladder, whole, unwalked, trail, finished, ending)
    decreases 2 * stretch_count(unwalked) + trail.size

    spec before = unwalked
    if take_first_exit(ladder, edit unwalked, junction) is some(next) {
      proof goes_on(ladder, whole, before, unwalked, trail + [junction], finished, ending, next)
      trail.extend([junction, next])
    } else {
      proof backs_up(ladder, whole, unwalked, trail, finished, ending, junction)
      spec ending = ending + trail[max(trail.size - 1, 0)..]
      finished.push(junction)
    }
  }

  proof ends_well(ladder, plan, whole, unwalked, finished)
  finished.reverse()
  finished
}

// The rule for ties: along the aisle, then left, then right. Returns the junction that's reached.
fn take_first_exit(ladder: Ladder, edit unwalked: [Unwalked], junction: Spot) -> Spot? {
  proved require is_well_formed(ladder),
    is_on_ladder(ladder, unwalked),
    is_junction(ladder, junction)
  claim never panics
  claim if result is some(next) {
    is_one_less(ladder, old unwalked, unwalked, junction, next)
  } else {
    unwalked == old unwalked and exits(ladder, unwalked, junction.column, junction.depth) == 0
  }

  (at, columns) = (junction.column, ladder.columns[..])
  if use_up(edit unwalked[at].aisle) {
    proof one_column_differs(ladder, old unwalked, unwalked, at, unwalked.size)
    return Spot { column: at, depth: columns[at].length - junction.depth }
  }

  if junction.depth == 0 {
    if at > 0 and use_up(edit unwalked[at - 1].front) {
      proof one_column_differs(ladder, old unwalked, unwalked, at - 1, unwalked.size)
      return Spot { column: at - 1, depth: 0 }
    }

    if use_up(edit unwalked[at].front) {
      proof one_column_differs(ladder, old unwalked, unwalked, at, unwalked.size)
      return Spot { column: at + 1, depth: 0 }
    }

    return none
  }

  // The back cross aisle runs straight past a column that has no aisle.
  if columns[..at].find_last_where(column => column.length > 0) is some(left) {
    if use_up(edit unwalked[left].back) {
      proof one_column_differs(ladder, old unwalked, unwalked, left, unwalked.size)
      return ladder.back_end(left)
    }
  }

  if not use_up(edit unwalked[at].back) { return none }
  proof one_column_differs(ladder, old unwalked, unwalked, at, unwalked.size)
  ladder.back_end(if columns[at + 1].length > 0 { at + 1 } else { at + 2 })
}

fn use_up(edit times: Int) -> Bool {
  if times == 0 { return false }
  times -= 1
  true
}
