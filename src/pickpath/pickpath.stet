// Finds the shortest round trip through a list of picks, in one block of parallel aisles.
//
//     layout = Layout.evenly_spaced([20, 20, 20], spacing: 3, depot: 0)
//     route = shortest_route(layout, [Pick { aisle: 2, depth: 7.5, item: "bolts" }])
//
// This module has all that a caller needs.
pub module

import ./ladder { Ladder }
import ./layout
import ./picks { check_picks }
import ./route
import ./sweep
import ./tour

pub type Length = layout.Length
pub type Layout = layout.Layout
pub type LayoutError = layout.LayoutError
pub type Aisle = layout.Aisle
pub type Pick = picks.Pick
pub type PickError = picks.PickError
pub type Route = route.Route
pub type Step = route.Step
pub type Point = route.Point
pub type Corridor = route.Corridor

// Writes a length as a person would, as in 2.5 or 40.
pub fn show(length: Length) -> Text { layout.show(length) }

// Fails with a PickError if a pick isn't in the warehouse. README.md gives the rule for ties.
pub fn shortest_route(layout: Layout, picks: [Pick]) -> Route fails PickError {
  // Nothing after this line sees the order that the picks came in.
  sorted_picks = picks.sorted()
  check_picks(layout, sorted_picks)

  ladder = Ladder.new(layout, sorted_picks)
  plan = sweep.shortest_plan(ladder)
  stops = tour.stops_in_order(ladder, plan, sorted_picks)
  route = Route.through(layout, stops, sorted_picks) else panic("a plan's stops make a route")
  if route.length.units != plan.length { panic("a route is as long as its plan") }
  route
}
