// A route, as the straight steps that a picker takes.
import ./layout { Aisle, Layout, Length }
import ./picks { Pick }
import ./proofs/checks { can_step_to, length_up_to, make_a_route, point_before, step_length }
import ./rules

pub type Point = depot | in_aisle(aisle: Int, depth: Length)
pub type Corridor = front | back | aisle(Int)

// A walk along one corridor without turning back. `picks` are collected at its end.
pub data Step { from: Point, to: Point, along: Corridor, length: Length, picks: List<Pick> }

pub data Route { steps: List<Step>, length: Length }

// A point where the picker turns or collects something.
internal data Stop { point: Point, picks: List<Pick> }

// Joins up the stops, starting from the depot. Returns none unless that's a round trip which keeps
// to the corridors and collects exactly these picks, so whatever chose the stops isn't trusted.
internal fn Route.through(layout: Layout, stops: [Stop], picks: [Pick]) -> Route? {
  spec total = length_up_to(layout, stops, stops.size)

  proved require total <= Int.max_value()
  claim never panics
  claim if make_a_route(layout, stops, picks) {
    result is some(route) and route.length.units == total
  }

  claim if result is some(route) {
    rules.is_route(layout, picks, route.steps) and route.length.units == rules.distance(route.steps)
  }

  var steps = List<Step>(), length: Length = 0, from = Point.depot
  for at, stop in stops {
    invariant rules.is_walk(layout, steps) and from == rules.end_of(steps)
    invariant from == point_before(stops, at) and length.units == length_up_to(layout, stops, at)
    invariant steps.flat_map(step => step.picks) == stops[..at].flat_map(done => done.picks)

    proof checks.length_only_grows(layout, stops, at + 1, stops.size)
    step = try step_to(layout, from, stop)
    length += step.length
    steps.push(step)
    from = stop.point
  }

  if from is not :depot { return none }
  if steps.flat_map(step => step.picks).sorted() != picks.sorted() { return none }
  Route { steps, length }
}

fn step_to(layout: Layout, from: Point, stop: Stop) -> Step? {
  claim never panics
  claim if can_step_to(layout, from, stop) { result is not none }
  claim if result is some(step) {
    step.from == from
      and step.to == stop.point
      and step.picks == stop.picks
      and step.length.units == step_length(layout, from, stop.point)
      and rules.keeps_to_corridor(layout, step)
      and rules.reaches_its_picks(layout, step)
  }

  start = try locate(layout, from)
  end = try locate(layout, stop.point)
  for pick in stop.picks {
    place = try locate(layout, :in_aisle(pick.aisle, pick.depth))
    if place.front_offset != end.front_offset or place.depth != end.depth { return none }
  }

  (along, length) = try corridor_between(start, end)
  Step { from, to: stop.point, along, length, picks: stop.picks }
}

// `back_offset` is none unless the point is on the back cross aisle.
data Location { aisle: Int?, depth: Length, front_offset: Length, back_offset: Length? }

// Returns none for a point that isn't in the warehouse.
fn locate(layout: Layout, point: Point) -> Location? {
  :in_aisle(number, depth) = point
    else return Location { aisle: none, depth: 0, front_offset: layout.depot, back_offset: none }

  if not (1 <= number <= layout.aisles.size) { return none }
  aisle = layout.aisles[number - 1]
  if not (0 <= depth <= aisle.length) { return none }

  back_offset: Length? = if depth == aisle.length { aisle.back_offset } else { none }
  Location { aisle: number, depth, front_offset: aisle.front_offset, back_offset }
}

// Returns none if there are shelves in the way.
fn corridor_between(start: Location, end: Location) -> (Corridor, Length)? {
  if start.depth == 0 and end.depth == 0 {
    return (:front, (end.front_offset - start.front_offset).abs())
  }

  if start.front_offset == end.front_offset {
    return (:aisle(try (start.aisle else end.aisle)), (end.depth - start.depth).abs())
  }

  (:back, ((try end.back_offset) - (try start.back_offset)).abs())
}
