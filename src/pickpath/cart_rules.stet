// What the claims mean by cutting a list into trips. None of this runs, and it calls none of the
// solver.
import ./cart { Load, LoadedPick, Trip, TripError }
import ./layout { Layout }
import ./picks { Pick }
import ./rules { distance, is_in_warehouse, is_right_refusal, is_route }

// README.md's limits of 10^14 and 10^15, in thousandths. The claims have their own copies, so that
// they fail if the code's limits change.
const promised_capacity = 100_000_000_000_000_000
pub const promised_length = 1_000_000_000_000_000_000

// The trips carry this list's picks, one run of neighbors after another.
pub spec fn is_cut_of(layout: Layout, order: [LoadedPick], capacity: Load, trips: [Trip]) -> Bool {
  trips.flat_map(trip => trip.picks) == order
    and every trip in trips { is_cartload(layout, capacity, trip) }
}

// The trip carries the load that it says, which fits the cart, on a route that collects its picks.
pub spec fn is_cartload(layout: Layout, capacity: Load, trip: Trip) -> Bool {
  trip.picks.size > 0
    and trip.load.units == load_of(trip.picks) <= capacity.units
    and is_route(layout, places_of(trip.picks), trip.route.steps)
    and trip.route.length.units == distance(trip.route.steps)
}

pub spec fn places_of(picks: [LoadedPick]) -> [Pick] { picks.map(loaded => loaded.pick) }

// These two are in thousandths.
pub spec fn load_of(picks: [LoadedPick]) -> Int { picks.sum(loaded => loaded.load.units) }

pub spec fn length_of(trips: [Trip]) -> Int { trips.sum(trip => trip.route.length.units) }

pub spec fn is_in_order(picks: [LoadedPick]) -> Bool {
  every j in 0..picks.size {
    every i in 0..j { is_no_later(picks[i], picks[j]) }
  }
}

spec fn is_no_later(a: LoadedPick, b: LoadedPick) -> Bool {
  (a.pick.aisle, a.pick.depth, a.pick.item, a.load)
    <= (b.pick.aisle, b.pick.depth, b.pick.item, b.load)
}

// The capacity is allowed, and the cart could fetch each pick by itself.
pub spec fn makes_sense(layout: Layout, picks: [LoadedPick], capacity: Load) -> Bool {
  0 < capacity.units <= promised_capacity and every loaded in picks {
    0 <= loaded.load <= capacity and is_in_warehouse(layout, loaded.pick.aisle, loaded.pick.depth)
  }
}

// The error's reason is true, no earlier kind of error applies, and it names the first such pick.
pub spec fn is_true_of(
  error: TripError,
  layout: Layout,
  picks: [LoadedPick],
  capacity: Load,
) -> Bool {
  is_allowed = 0 < capacity.units <= promised_capacity
  has_no_negatives = every loaded in picks { loaded.load >= 0 }
  match error {
    :bad_capacity(given) => given == capacity and not is_allowed
    :negative_load(bad) => is_allowed
      and picks.has(bad)
      and bad.load < 0
      and every loaded in picks { loaded.load >= 0 or is_no_later(bad, loaded) }
    :not_in_warehouse(reason) =>
      is_allowed and has_no_negatives and is_right_refusal(layout, places_of(picks), reason)
    :too_much_for_cart(bad, given) => is_allowed
      and has_no_negatives
      and given == capacity
      and picks.has(bad)
      and bad.load > capacity
      and every loaded in picks {
        is_in_warehouse(layout, loaded.pick.aisle, loaded.pick.depth)
          and (loaded.load <= capacity or is_no_later(bad, loaded))
      }
    :too_long => makes_sense(layout, picks, capacity)
      and no_cut_is_shorter(layout, picks, capacity, promised_length + 1)
  }
}

// This covers every way to cut the list, with any routes at all for its trips.
pub spec fn no_cut_is_shorter(
  layout: Layout,
  order: [LoadedPick],
  capacity: Load,
  length: Int,
) -> Bool {
  every trips: List<Trip> {
    if is_cut_of(layout, order, capacity, trips) and fit_in_memory(trips) {
      length_of(trips) >= length
    }
  }
}

// All of their steps fit in one list, as one route's do in `no_route_is_shorter`.
pub spec fn fit_in_memory(trips: [Trip]) -> Bool {
  trips.flat_map(trip => trip.route.steps).size <= 1 << 48
}
