// What the claims mean by a route. None of this runs, and it calls none of the solver.
import ./layout { Layout, Length }
import ./picks { Pick, PickError }
import ./route { Point, Step }

// A round trip from the depot that collects each pick as many times as it's listed.
pub spec fn is_route(layout: Layout, picks: [Pick], steps: [Step]) -> Bool {
  is_walk(layout, steps)
    and end_of(steps) is :depot
    and is_permutation(steps.flat_map(step => step.picks), picks)
}

// This covers every list of steps, including those that no solver would think of.
pub spec fn no_route_is_shorter(layout: Layout, picks: [Pick], length: Length) -> Bool {
  every steps: List<Step> {
    if is_route(layout, picks, steps) { distance(steps) >= length.units }
  }
}

// In thousandths.
pub spec fn distance(steps: [Step]) -> Int { steps.sum(step => step.length.units) }

// Each step starts where the ones before it ended.
pub spec fn is_walk(layout: Layout, steps: [Step]) -> Bool {
  every at, step in steps {
    step.from == (if at == 0 { Point.depot } else { steps[at - 1].to })
      and keeps_to_corridor(layout, step)
      and reaches_its_picks(layout, step)
  }
}

pub spec fn end_of(steps: [Step]) -> Point {
  if steps.size == 0 { :depot } else { steps[steps.size - 1].to }
}

// Both ends of the step are on its corridor, and its length is the distance between them there.
pub spec fn keeps_to_corridor(layout: Layout, step: Step) -> Bool {
  (from, to) = (step.from, step.to)
  if not is_point(layout, from) or not is_point(layout, to) { return false }

  match step.along {
    :front => depth_of(from) == 0
      and depth_of(to) == 0
      and step.length.units == apart(offset_of(layout, from), offset_of(layout, to))
    :aisle(number) => 1 <= number <= layout.aisles.size
      and offset_of(layout, from) == layout.aisles[number - 1].front_offset.units
      and offset_of(layout, to) == offset_of(layout, from)
      and step.length.units == apart(depth_of(from), depth_of(to))
    :back => {
      :in_aisle(first, first_depth) = from else return false
      :in_aisle(last, last_depth) = to else return false
      (start, end) = (layout.aisles[first - 1], layout.aisles[last - 1])
      first_depth == start.length
        and last_depth == end.length
        and step.length.units == apart(start.back_offset.units, end.back_offset.units)
    }
  }
}

pub spec fn reaches_its_picks(layout: Layout, step: Step) -> Bool {
  every pick in step.picks {
    is_in_warehouse(layout, pick.aisle, pick.depth)
      and offset_of(layout, step.to) == layout.aisles[pick.aisle - 1].front_offset.units
      and depth_of(step.to) == pick.depth.units
  }
}

pub spec fn is_in_warehouse(layout: Layout, aisle: Int, depth: Length) -> Bool {
  1 <= aisle <= layout.aisles.size and 0 <= depth <= layout.aisles[aisle - 1].length
}

// The error names the first of the bad picks by aisle, depth and name, and says what's wrong with
// it.
pub spec fn is_right_refusal(layout: Layout, picks: [Pick], error: PickError) -> Bool {
  match error {
    :no_such_aisle(pick, count) => is_first_bad_pick(layout, picks, pick)
      and count == layout.aisles.size
      and not (1 <= pick.aisle <= count)
    :outside_aisle(pick, length) => is_first_bad_pick(layout, picks, pick)
      and 1 <= pick.aisle <= layout.aisles.size
      and length == layout.aisles[pick.aisle - 1].length
  }
}

spec fn is_first_bad_pick(layout: Layout, picks: [Pick], bad: Pick) -> Bool {
  picks.has(bad) and not is_in_warehouse(layout, bad.aisle, bad.depth) and every pick in picks {
    is_in_warehouse(layout, pick.aisle, pick.depth)
      or (bad.aisle, bad.depth, bad.item) <= (pick.aisle, pick.depth, pick.item)
  }
}

pub spec fn is_point(layout: Layout, point: Point) -> Bool {
  if point is :in_aisle(aisle, depth) { is_in_warehouse(layout, aisle, depth) } else { true }
}

// How far a point is to the right of aisle 1.
pub spec fn offset_of(layout: Layout, point: Point) -> Int {
  if point is :in_aisle(number, _) and 1 <= number <= layout.aisles.size {
    layout.aisles[number - 1].front_offset.units
  } else {
    layout.depot.units
  }
}

pub spec fn depth_of(point: Point) -> Int {
  if point is :in_aisle(_, depth) { depth.units } else { 0 }
}

pub spec fn apart(a: Int, b: Int) -> Int { max(a - b, b - a) }
