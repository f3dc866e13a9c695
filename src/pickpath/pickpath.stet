// Finds the shortest round trip through a list of picks, in one block of parallel aisles, or
// splits the list into trips that each fit a cart.
//
//     layout = Layout.evenly_spaced([20, 20, 20], spacing: 3, depot: 0)
//     route = shortest_route(layout, [Pick { aisle: 2, depth: 7.5, item: "bolts" }])
//
// This module has all that a caller needs.
pub module

import ./cart { check_cart, without_loads }
import ./cart_rules
import ./cuts { Run, best_runs }
import ./ladder { Ladder }
import ./layout
import ./picks { check_picks }
import ./proofs/checks
import ./proofs/routes
import ./route
import ./rules
import ./sweep
import ./tour

pub type Length = layout.Length
pub type Layout = layout.Layout
pub type LayoutError = layout.LayoutError
pub type Aisle = layout.Aisle
pub type Pick = picks.Pick
pub type PickError = picks.PickError
pub type Route = route.Route
pub type Step = route.Step
pub type Point = route.Point
pub type Corridor = route.Corridor
pub type Load = cart.Load
pub type LoadedPick = cart.LoadedPick
pub type Trip = cart.Trip
pub type Itinerary = cart.Itinerary
pub type TripError = cart.TripError

// Writes a length as a person would, as in 2.5 or 40.
pub fn show(length: Length) -> Text { layout.show(length) }

// The same, for a load.
pub fn show_load(load: Load) -> Text { cart.show_load(load) }

// Whether `plan_trips` accepts this capacity: above 0, and at most 10^14.
pub fn is_capacity(load: Load) -> Bool { cart.is_capacity(load) }

// Fails with a PickError if a pick isn't in the warehouse. README.md gives the rule for ties.
pub fn shortest_route(layout: Layout, picks: [Pick]) -> Route fails PickError {
  // Every call ends, with a route or a PickError.
  claim never panics
  claim terminates

  // It refuses a list exactly when one of the picks isn't in the warehouse.
  claim succeeds == every pick in picks { rules.is_in_warehouse(layout, pick.aisle, pick.depth) }

  // It then names the first such pick by aisle, depth and name, and says what's wrong with it.
  claim if fails error { rules.is_right_refusal(layout, picks, error) }

  // The route is a round trip that keeps to the corridors and collects each pick, at its place.
  claim if succeeds { rules.is_route(layout, picks, result.steps) }

  // The steps add up to the length.
  claim if succeeds { result.length.units == rules.distance(result.steps) }

  // No route is shorter.
  claim if succeeds { rules.no_route_is_shorter(layout, picks, result.length) }

  // Nothing after this line sees the order that the picks came in.
  route_for_sorted(layout, picks.sorted())
}

// The same picks in another order give the same route, or the same error.
pub proof fn order_is_ignored(layout: Layout, picks: [Pick], reordered: [Pick]) {
  require is_permutation(picks, reordered)
  claim if shortest_route(layout, picks) returns route {
    shortest_route(layout, reordered) returns other and route == other
  }

  claim if shortest_route(layout, picks) fails error {
    shortest_route(layout, reordered) fails other and error == other
  }
}

// The second half of `order_is_ignored`, under a public name that callers' proofs may use.
pub proof fn order_is_ignored_in_refusals(layout: Layout, picks: [Pick], reordered: [Pick]) {
  require is_permutation(picks, reordered)
  claim if shortest_route(layout, picks) fails error {
    shortest_route(layout, reordered) fails other and error == other
  }
}

fn route_for_sorted(layout: Layout, sorted_picks: [Pick]) -> Route {
  proved require every j in 0..sorted_picks.size {
    every i in 0..j { sorted_picks[i] <= sorted_picks[j] }
  }

  claim if succeeds {
    rules.no_route_is_shorter(layout, sorted_picks, result.length)
  }

  check_picks(layout, sorted_picks)

  ladder = Ladder.new(layout, sorted_picks)
  plan = sweep.shortest_plan(ladder)
  stops = tour.stops_in_order(ladder, plan, sorted_picks)
  proof checks.tour_is_route(layout, sorted_picks, ladder, stops, plan.length)
  route = Route.through(layout, stops, sorted_picks) else panic("a plan's stops make a route")
  if route.length.units != plan.length { panic("a route is as long as its plan") }

  proof routes.bound_carries_over(layout, sorted_picks, ladder, route.length)
  route
}

// Splits the picks into trips that each fit the cart. README.md gives the rule, and its limit.
pub fn plan_trips(layout: Layout, picks: [LoadedPick], capacity: Load) -> Itinerary
    fails TripError {
  spec order = picks.sorted()

  // A refusal's reason is true, and is the first that applies.
  claim if succeeds { cart_rules.makes_sense(layout, picks, capacity) }
  claim if fails error { cart_rules.is_true_of(error, layout, order, capacity) }

  // Each pick is on exactly one trip, and they go by aisle, depth, name and load.
  claim if succeeds {
    carried = result.trips.flat_map(trip => trip.picks)
    is_permutation(carried, picks) and cart_rules.is_in_order(carried)
  }

  // Each trip's route is a shortest one for its picks, and no trip overloads the cart.
  claim if succeeds { cart_rules.is_cut_of(layout, order, capacity, result.trips) }
  claim if succeeds {
    every trip in result.trips {
      rules.no_route_is_shorter(layout, cart_rules.places_of(trip.picks), trip.route.length)
    }
  }

  // The trips add up to the total, which is within its limit.
  claim if succeeds {
    result.length.units == cart_rules.length_of(result.trips) <= cart_rules.promised_length
  }

  // No other way to cut that order walks less.
  claim if succeeds {
    cart_rules.no_cut_is_shorter(layout, order, capacity, result.length.units)
  }

  // Nothing after this line sees the order that the picks came in.
  trips_for_sorted(layout, picks.sorted(), capacity)
}

// The same picks and loads in another order give the same trips, or the same error.
pub proof fn order_is_ignored_in_trips(
  layout: Layout,
  picks: [LoadedPick],
  reordered: [LoadedPick],
  capacity: Load,
) {
  require is_permutation(picks, reordered)
  claim if plan_trips(layout, picks, capacity) returns itinerary {
    plan_trips(layout, reordered, capacity) returns other and itinerary == other
  }

  claim if plan_trips(layout, picks, capacity) fails error {
    plan_trips(layout, reordered, capacity) fails other and error == other
  }
}

fn trips_for_sorted(layout: Layout, sorted_picks: [LoadedPick], capacity: Load) -> Itinerary {
  proved require cart_rules.is_in_order(sorted_picks)
  claim if fails error { cart_rules.is_true_of(error, layout, sorted_picks, capacity) }
  claim if succeeds {
    cart_rules.makes_sense(layout, sorted_picks, capacity)
      and cart_rules.is_cut_of(layout, sorted_picks, capacity, result.trips)
      and result.length.units == cart_rules.length_of(result.trips) <= cart_rules.promised_length
      and cart_rules.no_cut_is_shorter(layout, sorted_picks, capacity, result.length.units)
  }

  claim if succeeds {
    every trip in result.trips {
      rules.no_route_is_shorter(layout, cart_rules.places_of(trip.picks), trip.route.length)
    }
  }

  check_cart(layout, sorted_picks, capacity)

  runs = best_runs(layout, sorted_picks, capacity)
  length = runs.sum(run => i128(run.length))
  if length > cart.max_trips_length.units { fail TripError.too_long }

  trips = runs.map(run => trip_for(layout, run))
  proof cuts.trips_carry_the_runs(runs, trips)
  Itinerary { trips, length: Length.units(Int(length)) }
}

fn trip_for(layout: Layout, run: Run) -> Trip {
  claim result.picks == run.picks and result.load.units == cart_rules.load_of(run.picks)
  claim rules.is_route(layout, cart_rules.places_of(run.picks), result.route.steps)
  claim result.route.length.units == rules.distance(result.route.steps) == run.length
  claim rules.no_route_is_shorter(layout, cart_rules.places_of(run.picks), result.route.length)

  route = shortest_route(layout, without_loads(run.picks)) catch _ {
    panic("the picks were checked")
  }

  if route.length.units != run.length { panic("a trip is as long as its run was measured to be") }
  Trip { route, load: run.picks.sum(loaded => loaded.load), picks: run.picks }
}
