// What the sweep and the tour rely on in a ladder, and `Ladder.new` proves.
import ../ladder { Column, Ladder, Spot, Way }
import ../layout { max_total_length }
import ../picks { Pick }
import ../route { Point }
import ./walks { has_columns_in_order, length_of_column }

pub spec fn is_well_formed(ladder: Ladder) -> Bool {
  has_columns_in_order(ladder)
    and is_small(ladder)
    and ladder.columns[ladder.depot].has_stop_at_front()
    and (every column in ladder.columns { has_stops_in_order(column) })
    and every at, column in ladder.columns {
      if column.length > 0 {
        column.aisle is some(aisle) and column_of(ladder, aisle) == at and aisle > 0
      } else {
        // Only the depot's column can be without an aisle. The back cross aisle is measured as if
        // it had reached the next column already.
        at == ladder.depot
          and column.aisle is none
          and column.back_offset == walks.back_offset(ladder, at + 1)
      }
    }
}

spec fn is_small(ladder: Ladder) -> Bool {
  limit = max_total_length.units
  ladder.columns.sum(column => column.length) <= limit and every column in ladder.columns {
    column.length <= limit
      and -limit <= column.front_offset <= limit
      and 0 <= column.back_offset <= 3 * limit
  }
}

pub spec fn has_stops_in_order(column: Column) -> Bool {
  column.length >= 0
    and (every depth in column.depths { 0 <= depth <= column.length })
    and every j in 0..column.depths.size {
      every i in 0..j { column.depths[i] <= column.depths[j] }
    }
}

pub spec fn is_rising(depths: [Int]) -> Bool {
  every j in 0..depths.size {
    every i in 0..j { depths[i] < depths[j] }
  }
}

// It's 1 if the depot has a column of its own.
pub spec fn extra_columns(ladder: Ladder) -> Int {
  if length_of_column(ladder, ladder.depot) == 0 { 1 } else { 0 }
}

// Aisles count from 1 and columns from 0. It's one further on if the depot's own column comes
// first.
pub spec fn column_of(ladder: Ladder, aisle: Int) -> Int {
  if aisle > ladder.depot { aisle - 1 + extra_columns(ladder) } else { aisle - 1 }
}

pub spec fn spot_at(ladder: Ladder, point: Point) -> Spot {
  if point is :in_aisle(aisle, depth) and 0 <= column_of(ladder, aisle) < ladder.columns.size {
    Spot { column: column_of(ladder, aisle), depth: depth.units }
  } else {
    ladder.depot_spot()
  }
}

pub spec fn has_every_pick(ladder: Ladder, picks: [Pick]) -> Bool {
  every pick in picks {
    ladder.columns.get(column_of(ladder, pick.aisle)) is some(column)
      and column.aisle == pick.aisle
      and column.depths.has(pick.depth.units)
  }
}

// The way stays inside the column, and comes to each of its stops.
pub spec fn is_way_for(column: Column, way: Way) -> Bool {
  :dips(from_front, from_back) = way else return column.length > 0
  from_front >= 0
    and from_back >= 0
    and from_front + from_back < max(column.length, 1)
    and every depth in column.depths { depth <= from_front or depth >= column.length - from_back }
}
