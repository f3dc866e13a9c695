// What the claims mean by rounding. None of this runs, and it calls none of the code that rounds.
import ./pickpath/pickpath { Length, Route, Step, Trip }

// In thousandths. The claims have their own copy, so that they fail if the code's is wrong.
pub spec fn last_place(decimals: Int) -> Int {
  if decimals == 0 { 1000 } else if decimals == 1 { 100 } else if decimals == 2 { 10 } else { 1 }
}

// In thousandths. A half goes up.
pub spec fn nearest_to(exact: Length, decimals: Int) -> Int {
  unit = last_place(decimals)
  rest = exact.units % unit
  if 2 * rest >= unit { exact.units - rest + unit } else { exact.units - rest }
}

// It has no more places than were asked for, and is the exact length rounded up or down.
pub spec fn is_rounded(printed: Length, exact: Length, decimals: Int) -> Bool {
  unit = last_place(decimals)
  printed.units % unit == 0 and exact.units - unit < printed.units < exact.units + unit
}

pub spec fn adds_up(parts: [Length], total: Length) -> Bool {
  claim if result { total >= 0 }

  parts.sum(part => part.units) == total.units and every part in parts { part >= 0 }
}

// Each is rounded and they add up. If the nearest lengths would add up, each is at its nearest.
pub spec fn are_rounded(printed: [Length], exact: [Length], total: Length, decimals: Int) -> Bool {
  printed.size == exact.size
    and adds_up(printed, total)
    and (every at in 0..exact.size { is_rounded(printed[at], exact[at], decimals) })
    and if exact.sum(part => nearest_to(part, decimals)) == total.units {
      every at in 0..exact.size { printed[at].units == nearest_to(exact[at], decimals) }
    }
}

pub spec fn step_lengths(route: Route) -> [Length] { route.steps.map(step => step.length) }

pub spec fn trip_lengths(trips: [Trip]) -> [Length] { trips.map(trip => trip.route.length) }

// The steps are the same but for their lengths, which are rounded to add up to the printed one.
pub spec fn is_rounded_route(printed: Route, exact: Route, decimals: Int) -> Bool {
  printed.steps.size == exact.steps.size
    and are_rounded(step_lengths(printed), step_lengths(exact), printed.length, decimals)
    and every at, step in printed.steps { step == Step { ..exact.steps[at], length: step.length } }
}

// The trip carries the same picks and load, on the same walk.
pub spec fn is_rounded_trip(printed: Trip, exact: Trip, decimals: Int) -> Bool {
  printed.picks == exact.picks
    and printed.load == exact.load
    and is_rounded_route(printed.route, exact.route, decimals)
}
