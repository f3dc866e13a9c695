// Why keeping just the turns and the picks of a path leaves a closed walk of the same length, which
// collects each pick once.
part of tour

// The stops make a closed walk of this length, and collect each pick at its own place.
internal spec fn is_tour(ladder: Ladder, picks: [Pick], stops: [Stop], length: Int) -> Bool {
  is_path(ladder, spots_of(ladder, stops))
    and path_length(ladder, spots_of(ladder, stops)) == length
    and (stops.size == 0 or stops[stops.size - 1].point is :depot)
    and (every stop in stops { is_stop_on(ladder, stop) })
    and is_permutation(stops.flat_map(stop => stop.picks), picks)
}

internal spec fn spots_of(ladder: Ladder, stops: [Stop]) -> [Spot] {
  [ladder.depot_spot()] + stops.map(stop => spot_at(ladder, stop.point))
}

internal spec fn is_stop_on(ladder: Ladder, stop: Stop) -> Bool {
  (if stop.point is :in_aisle(aisle, _) { has_aisle(ladder, aisle) } else { true })
    and every pick in stop.picks { is_at(ladder, pick, spot_at(ladder, stop.point)) }
}

spec fn has_aisle(ladder: Ladder, aisle: Int) -> Bool {
  ladder.columns.get(column_of(ladder, aisle)) is some(column) and column.aisle == aisle
}

spec fn is_at(ladder: Ladder, pick: Pick, spot: Spot) -> Bool {
  has_aisle(ladder, pick.aisle)
    and column_of(ladder, pick.aisle) == spot.column
    and pick.depth.units == spot.depth
}

// The picks that are still to be collected, by aisle and depth.
type Waiting = Map<(Int, Int), List<Pick>>

// The picks at each place are either all still waiting, or all collected.
spec fn accounts_for(picks: [Pick], waiting: Waiting, collected: [Pick]) -> Bool {
  (every place, group in waiting {
    group == picks.filter(pick => (pick.aisle, pick.depth.units) == place)
  })
    and every pick: Pick {
      collected.count_of(pick) == if is_waiting(waiting, pick) { 0 } else { picks.count_of(pick) }
    }
}

spec fn is_waiting(waiting: Waiting, pick: Pick) -> Bool {
  waiting.has((pick.aisle, pick.depth.units))
}

// `kept` is the spots where the picker has stopped before `path[at]`. From the last of those, they
// go straight to it, in the direction that they arrive in.
spec fn is_shortcut(ladder: Ladder, path: [Spot], at: Int, kept: [Spot]) -> Bool {
  last = kept.last() else return false
  if not is_path(ladder, kept) { return false }
  here = path.get(at)
    else return path_length(ladder, kept) == path_length(ladder, path)
      and last == ladder.depot_spot()
  are_joined(ladder, last, here)
    and path_length(ladder, kept) + distance_between(ladder, last, here)
      == path_length(ladder, path[..at + 1])
    and if at == 0 { last == here } else { heading(last, here) == heading(path[at - 1], here) }
}

proof fn stops_here(ladder: Ladder, path: [Spot], at: Size, kept: [Spot]) {
  require is_closed_path(ladder, path), at < path.size, is_shortcut(ladder, path, at, kept)
  claim is_shortcut(ladder, path, at + 1, kept + [path[at]])
}

// Two moves with one heading are along one corridor, and add up to a single move.
proof fn walks_past(ladder: Ladder, path: [Spot], at: Size, kept: [Spot]) {
  require has_columns_in_order(ladder),
    is_closed_path(ladder, path),
    at < path.size,
    is_shortcut(ladder, path, at, kept)
  require at == 0
    or (at + 1 < path.size and heading(path[at - 1], path[at]) == heading(path[at], path[at + 1]))
  claim is_shortcut(ladder, path, at + 1, kept)
}
