// Any route in the warehouse is a walk of the same length on its ladder. So what the sweep proves
// of walks holds for routes.
import ../ladder { Column, Ladder, Spot }
import ../layout { Aisle, Layout, Length }
import ../picks { Pick }
import ../route { Point, Step }
import ../rules { depth_of, is_point, is_route, keeps_to_corridor, offset_of }
import ./shapes { column_of, extra_columns, spot_at }
import ./walks { Leg, is_closed_walk, is_leg, part_from, visits, walked_from }

pub spec fn is_ladder_of(layout: Layout, picks: [Pick], ladder: Ladder) -> Bool {
  has_shape_of(layout, ladder) and every at, column in ladder.columns {
    every depth in column.depths {
      (at == ladder.depot and depth == 0) or any pick in picks {
        column_of(ladder, pick.aisle) == at and pick.depth.units == depth
      }
    }
  }
}

spec fn has_shape_of(layout: Layout, ladder: Ladder) -> Bool {
  columns = ladder.columns
  walks.has_columns_in_order(ladder)
    and columns.size == layout.aisles.size + extra_columns(ladder)
    and columns[ladder.depot].front_offset == layout.depot.units
    and (every at, aisle in layout.aisles {
      is_column_of(aisle, columns[column_of(ladder, at + 1)])
    })
    and every j in 0..columns.size {
      every i in 0..j { columns[i].front_offset < columns[j].front_offset }
    }
}

pub spec fn is_column_of(aisle: Aisle, column: Column) -> Bool {
  column.length == aisle.length.units
    and column.front_offset == aisle.front_offset.units
    and column.back_offset == aisle.back_offset.units
}

pub spec fn has_only_picks(picks: [Pick], aisle: Int, depths: [Int]) -> Bool {
  every depth in depths {
    any pick in picks { pick.aisle == aisle and pick.depth.units == depth }
  }
}

spec fn leg_of(ladder: Ladder, step: Step) -> Leg {
  Leg { from: spot_at(ladder, step.from), to: spot_at(ladder, step.to) }
}

spec fn legs_of(ladder: Ladder, steps: [Step]) -> [Leg] { steps.map(step => leg_of(ladder, step)) }

pub proof fn bound_carries_over(layout: Layout, picks: [Pick], ladder: Ladder, length: Length) {
  require is_ladder_of(layout, picks, ladder)
  require every legs: List<Leg> {
    if is_closed_walk(ladder, legs) { length.units <= walked_from(ladder, legs, 0) }
  }

  claim rules.no_route_is_shorter(layout, picks, length)

  prove every steps: List<Step> {
    if is_route(layout, picks, steps) { rules.distance(steps) >= length.units }
  } by {
    route_is_walk(layout, picks, ladder, steps)
    lengths_agree(layout, ladder, steps)
  }
}

// The walk comes to each of these picks, though they needn't be stops of the ladder.
pub spec fn is_closed_walk_to(ladder: Ladder, picks: [Pick], legs: [Leg]) -> Bool {
  is_closed_walk(ladder, legs) and every pick in picks {
    visits(ladder, legs, column_of(ladder, pick.aisle), pick.depth.units)
  }
}

// The same as `bound_carries_over`, from a ladder that has no stop but the depot.
pub proof fn bare_bound_carries_over(
  layout: Layout,
  picks: [Pick],
  ladder: Ladder,
  length: Length,
) {
  require is_ladder_of(layout, [], ladder)
  require every legs: List<Leg> {
    if is_closed_walk_to(ladder, picks, legs) { length.units <= walked_from(ladder, legs, 0) }
  }

  claim rules.no_route_is_shorter(layout, picks, length)

  prove every steps: List<Step> {
    if is_route(layout, picks, steps) { rules.distance(steps) >= length.units }
  } by {
    spec legs = legs_of(ladder, steps)
    route_is_walk(layout, picks, ladder, steps)
    lengths_agree(layout, ladder, steps)
    prove every pick in picks {
      visits(ladder, legs, column_of(ladder, pick.aisle), pick.depth.units)
    } by {
      pick_is_visited(layout, picks, ladder, steps, pick)
    }
  }
}

proof fn route_is_walk(layout: Layout, picks: [Pick], ladder: Ladder, steps: [Step]) {
  spec legs = legs_of(ladder, steps)

  require is_ladder_of(layout, picks, ladder), is_route(layout, picks, steps)

  claim is_closed_walk(ladder, legs)

  prove every step in steps { is_leg(ladder, leg_of(ladder, step)) }

  prove every pick in picks {
    visits(ladder, legs, column_of(ladder, pick.aisle), pick.depth.units)
  } by {
    pick_is_visited(layout, picks, ladder, steps, pick)
  }
}

proof fn pick_is_visited(layout: Layout, picks: [Pick], ladder: Ladder, steps: [Step], pick: Pick) {
  spec (legs, column) = (legs_of(ladder, steps), column_of(ladder, pick.aisle))

  require has_shape_of(layout, ladder), is_route(layout, picks, steps), picks.has(pick)

  claim visits(ladder, legs, column, pick.depth.units)

  if steps.find_where(step => step.picks.has(pick)) is some(at) {
    point_is_spot(layout, ladder, steps[at].to)
  }
}

proof fn lengths_agree(layout: Layout, ladder: Ladder, steps: [Step]) {
  require has_shape_of(layout, ladder), every step in steps { keeps_to_corridor(layout, step) }
  claim walked_from(ladder, legs_of(ladder, steps), 0) == rules.distance(steps)

  prove every step in steps {
    part_from(ladder, leg_of(ladder, step), 0) == step.length.units
  }
}

proof fn point_is_spot(layout: Layout, ladder: Ladder, point: Point) {
  spec spot = spot_at(ladder, point)

  require has_shape_of(layout, ladder), is_point(layout, point)

  claim walks.is_spot(ladder, spot), spot.depth == depth_of(point)
  claim walks.front_offset(ladder, spot.column) == offset_of(layout, point)
}
