// Why no way to cut a list walks less than the runs that are chosen. Any cut is a first trip, which
// the search has measured, and a cut of the rest. And any cut's trips, one after another, are a
// route for the whole list.
part of cuts

// Each of the first picks has a length, which no route for it and those before it can beat.
spec fn are_least(layout: Layout, picks: [LoadedPick], lengths: [Int]) -> Bool {
  lengths.size <= picks.size and every last, length in lengths {
    every steps: List<Step> {
      if is_route(layout, places_of(picks[..last + 1]), steps) { distance(steps) >= length }
    }
  }
}

proof fn lengths_are_least(
  layout: Layout,
  picks: [LoadedPick],
  start: Int,
  reach: Int,
  lengths: [Int],
) {
  require 0 <= start <= reach <= picks.size, lengths.size == reach - start
  require every last, length in lengths {
    Int.min_value() <= length <= Int.max_value()
      and no_route_is_shorter(
        layout,
        places_of(picks)[start..reach][..last + 1],
        Length.units(length),
      )
  }

  claim are_least(layout, picks[start..], lengths)

  prove every last in 0..lengths.size {
    places_of(picks)[start..reach][..last + 1] == places_of(picks[start..][..last + 1])
  }
}

// The step of the search: bounds for the rest of the list give one for all of it.
proof fn bound_extends(
  layout: Layout,
  picks: [LoadedPick],
  capacity: Load,
  lengths: [Int],
  rests: [Cut],
  best: Int,
) {
  require picks.size > 0, every loaded in picks { loaded.load >= 0 }
  require are_least(layout, picks, lengths), rests.size == picks.size + 1
  require lengths.size == picks.size or load_of(picks[..lengths.size + 1]) > capacity.units
  require every end in 1..rests.size {
    no_cut_is_shorter(layout, picks[end..], capacity, rests[end].length)
  }

  require every last, length in lengths { best <= length + rests[last + 1].length }

  claim no_cut_is_shorter(layout, picks, capacity, best)

  prove every trips: List<Trip> {
    if is_cut_of(layout, picks, capacity, trips) and fit_in_memory(trips) {
      length_of(trips) >= best
    }
  } by {
    first_trip_splits_off(layout, picks, capacity, trips)

    // The first trip fits the cart, so it's one of those that were measured.
    prove trips[0].picks.size <= lengths.size
  }
}

proof fn first_trip_splits_off(layout: Layout, picks: [LoadedPick], capacity: Load, trips: [Trip]) {
  require picks.size > 0, is_cut_of(layout, picks, capacity, trips)

  claim trips.size > 0
    and 0 < trips[0].picks.size <= picks.size
    and trips[0].picks == picks[..trips[0].picks.size]
    and is_cut_of(layout, picks[trips[0].picks.size..], capacity, trips[1..])
    and length_of(trips) == trips[0].route.length.units + length_of(trips[1..])
    and if fit_in_memory(trips) { fit_in_memory(trips[1..]) }

  prove trips == [trips[0]] + trips[1..]
}

proof fn nothing_has_no_trips(layout: Layout, picks: [LoadedPick], capacity: Load) {
  require picks.size == 0
  claim no_cut_is_shorter(layout, picks, capacity, 0)
}

proof fn one_trip_is_least(layout: Layout, picks: [LoadedPick], capacity: Load, length: Length) {
  require no_route_is_shorter(layout, places_of(picks), length)
  claim no_cut_is_shorter(layout, picks, capacity, length.units)

  prove every trips: List<Trip> {
    if is_cut_of(layout, picks, capacity, trips) and fit_in_memory(trips) {
      length_of(trips) >= length.units
    }
  } by {
    trips_join_up(layout, capacity, trips)
  }
}

proof fn trips_join_up(layout: Layout, capacity: Load, trips: [Trip]) {
  spec steps = trips.flat_map(trip => trip.route.steps)

  require every trip in trips { is_cartload(layout, capacity, trip) }

  claim is_route(layout, places_of(trips.flat_map(trip => trip.picks)), steps)
  claim distance(steps) == length_of(trips)

  if trips.size > 0 {
    spec (earlier, last) = (trips[..trips.size - 1], trips[trips.size - 1])
    trips_join_up(layout, capacity, earlier)
    routes_join_up(
      layout,
      earlier.flat_map(trip => trip.picks),
      earlier.flat_map(trip => trip.route.steps),
      last.picks,
      last.route.steps,
    )
  }
}

proof fn routes_join_up(
  layout: Layout,
  picks: [LoadedPick],
  steps: [Step],
  more_picks: [LoadedPick],
  more_steps: [Step],
) {
  require is_route(layout, places_of(picks), steps),
    is_route(layout, places_of(more_picks), more_steps)
  claim is_route(layout, places_of(picks + more_picks), steps + more_steps)
  claim distance(steps + more_steps) == distance(steps) + distance(more_steps)
}
