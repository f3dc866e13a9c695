// Why `Route.through` accepts the solver's stops, and measures them as the solver did.
import ../ladder { Ladder }
import ../layout { Layout }
import ../picks { Pick }
import ../route { Point, Stop }
import ../rules { apart, depth_of, is_in_warehouse, is_point, offset_of }
import ../tour { is_stop_on, is_tour, spots_of }
import ./paths { are_joined, distance_between, path_length }
import ./routes { is_ladder_of }
import ./shapes { is_well_formed, spot_at }
import ./walks

// The stops make a round trip along the corridors, which collects each pick at its place.
pub spec fn make_a_route(layout: Layout, stops: [Stop], picks: [Pick]) -> Bool {
  (every at, stop in stops { can_step_to(layout, point_before(stops, at), stop) })
    and point_before(stops, stops.size) is :depot
    and is_permutation(stops.flat_map(stop => stop.picks), picks)
}

pub spec fn point_before(stops: [Stop], at: Int) -> Point {
  if 0 < at <= stops.size { stops[at - 1].point } else { :depot }
}

pub spec fn can_step_to(layout: Layout, from: Point, stop: Stop) -> Bool {
  to = stop.point
  is_point(layout, from)
    and is_point(layout, to)
    and (offset_of(layout, from) == offset_of(layout, to)
      or (depth_of(from) == 0 and depth_of(to) == 0)
      or (back_offset_of(layout, from) is not none and back_offset_of(layout, to) is not none))
    and every pick in stop.picks {
      is_in_warehouse(layout, pick.aisle, pick.depth)
        and layout.aisles[pick.aisle - 1].front_offset.units == offset_of(layout, to)
        and pick.depth.units == depth_of(to)
    }
}

// It's none unless the point is on the back cross aisle.
spec fn back_offset_of(layout: Layout, point: Point) -> Int? {
  :in_aisle(number, depth) = point else return none
  aisle = try layout.aisles.get(number - 1)
  if depth == aisle.length { aisle.back_offset.units } else { none }
}

pub spec fn step_length(layout: Layout, from: Point, to: Point) -> Int {
  if offset_of(layout, from) == offset_of(layout, to) { return apart(depth_of(from), depth_of(to)) }
  if depth_of(from) == 0 and depth_of(to) == 0 {
    return apart(offset_of(layout, from), offset_of(layout, to))
  }

  apart(back_offset_of(layout, from) else 0, back_offset_of(layout, to) else 0)
}

// The distance from the depot through the stops before `end`.
pub spec fn length_up_to(layout: Layout, stops: [Stop], end: Int) -> Int {
  decreases end
  claim result >= 0

  if not (0 < end <= stops.size) { return 0 }
  length_up_to(layout, stops, end - 1)
    + step_length(layout, point_before(stops, end - 1), stops[end - 1].point)
}

pub proof fn length_only_grows(layout: Layout, stops: [Stop], early: Int, late: Int) {
  require 0 <= early <= late <= stops.size
  claim length_up_to(layout, stops, early) <= length_up_to(layout, stops, late)
}

spec fn is_drawn_from(layout: Layout, picks: [Pick], ladder: Ladder) -> Bool {
  is_ladder_of(layout, picks, ladder) and is_well_formed(ladder)
}

pub proof fn tour_is_route(
  layout: Layout,
  picks: [Pick],
  ladder: Ladder,
  stops: [Stop],
  length: Int,
) {
  require is_drawn_from(layout, picks, ladder), is_tour(ladder, picks, stops, length)
  claim make_a_route(layout, stops, picks), length_up_to(layout, stops, stops.size) == length

  prove every at, stop in stops { can_step_to(layout, point_before(stops, at), stop) } by {
    step_agrees(layout, picks, ladder, stops, length, at)
  }

  lengths_agree(layout, picks, ladder, stops, length, stops.size)
}

proof fn lengths_agree(
  layout: Layout,
  picks: [Pick],
  ladder: Ladder,
  stops: [Stop],
  length: Int,
  end: Int,
) {
  spec spots = spots_of(ladder, stops)

  require is_drawn_from(layout, picks, ladder),
    is_tour(ladder, picks, stops, length),
    0 <= end <= stops.size
  decreases end

  claim length_up_to(layout, stops, end) == path_length(ladder, spots[..end + 1])

  if end > 0 {
    lengths_agree(layout, picks, ladder, stops, length, end - 1)
    step_agrees(layout, picks, ladder, stops, length, end - 1)
  }
}

proof fn step_agrees(
  layout: Layout,
  picks: [Pick],
  ladder: Ladder,
  stops: [Stop],
  length: Int,
  at: Int,
) {
  spec (spots, from) = (spots_of(ladder, stops), point_before(stops, at))

  require is_drawn_from(layout, picks, ladder),
    is_tour(ladder, picks, stops, length),
    0 <= at < stops.size

  claim can_step_to(layout, from, stops[at])
  claim step_length(layout, from, stops[at].point)
    == distance_between(ladder, spots[at], spots[at + 1])

  prove are_joined(ladder, spots[at], spots[at + 1])
  stop_agrees(layout, picks, ladder, stops[at])
  if at > 0 { stop_agrees(layout, picks, ladder, stops[at - 1]) }
}

proof fn stop_agrees(layout: Layout, picks: [Pick], ladder: Ladder, stop: Stop) {
  spec spot = spot_at(ladder, stop.point)

  require is_drawn_from(layout, picks, ladder),
    is_stop_on(ladder, stop),
    walks.is_spot(ladder, spot)

  claim can_step_to(layout, stop.point, stop)
  claim depth_of(stop.point) == spot.depth
  claim offset_of(layout, stop.point) == walks.front_offset(ladder, spot.column)
  claim if spot.depth > 0 and spot.depth == walks.length_of_column(ladder, spot.column) {
    back_offset_of(layout, stop.point) is some(offset)
      and offset == walks.back_offset(ladder, spot.column)
  }
}
