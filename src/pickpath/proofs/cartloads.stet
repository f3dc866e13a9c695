// Why the runs that are chosen are cartloads, and so are their trips.
part of cuts

// The picks from `start` to `end` can be one trip.
spec fn fits_cart(picks: [LoadedPick], capacity: Load, start: Int, end: Int) -> Bool {
  0 <= start < end <= picks.size and load_of(picks[start..end]) <= capacity.units
}

internal proof fn trips_carry_the_runs(runs: [Run], trips: [Trip]) {
  require trips.size == runs.size, every at, trip in trips { trip.picks == runs[at].picks }
  claim trips.flat_map(trip => trip.picks) == runs.flat_map(run => run.picks)

  if runs.size > 0 {
    trips_carry_the_runs(runs[..runs.size - 1], trips[..runs.size - 1])
  }
}

proof fn can_be_measured(
  layout: Layout,
  picks: [LoadedPick],
  capacity: Load,
  start: Int,
  end: Int,
) {
  require makes_sense(layout, picks, capacity), is_in_order(picks), 0 <= start <= end <= picks.size
  claim are_sorted_picks(layout, places_of(picks)[start..end])
}
