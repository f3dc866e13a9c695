// The warehouse as the solver sees it: a row of columns between the two cross aisles. Distances
// here are whole numbers of a Length's smallest unit.
import ./layout { Layout }
import ./picks { Pick }
import ./proofs/routes { has_only_picks, is_column_of, is_ladder_of }
import ./proofs/shapes { has_every_pick, has_stops_in_order, is_way_for, is_well_formed }
import ./rules { is_in_warehouse }

// An aisle, or the place of a depot that isn't in front of an aisle.
pub data Column {
  aisle: Int?,
  length: Int,  // 0 if there's no aisle
  front_offset: Int,
  back_offset: Int,
  depths: List<Int>,  // where the route has to stop, in order. The depot is a stop at depth 0
}

pub data Ladder { columns: List<Column>, depot: Size }

pub data Spot { column: Size, depth: Int }

// How a route uses one column. With `dips`, it goes in that far from each end and turns back.
pub type Way = dips(from_front: Int, from_back: Int) | through_once | through_twice

pub fn Ladder.new(layout: Layout, picks: [Pick]) -> Ladder {
  proved require are_sorted_picks(layout, picks)
  claim never panics
  claim is_ladder_of(layout, picks, result)
  claim is_well_formed(result), has_every_pick(result, picks)

  var columns = aisle_columns(layout, picks)
  front_offset = layout.depot.units
  depot = columns.find_where(column => column.front_offset >= front_offset) else columns.size
  if depot == columns.size or columns[depot].front_offset != front_offset {
    // Nothing turns at the back of this column, so it can share a neighbor's offset there.
    back_offset = columns[min(depot, columns.size - 1)].back_offset
    columns.insert(depot, Column { aisle: none, length: 0, front_offset, back_offset, depths: [] })
  }

  columns[depot].depths.insert(0, 0)
  Ladder { columns, depot }
}

// They're all in the warehouse, and in order by aisle and then depth.
pub spec fn are_sorted_picks(layout: Layout, picks: [Pick]) -> Bool {
  (every pick in picks { is_in_warehouse(layout, pick.aisle, pick.depth) })
    and every j in 0..picks.size {
      every i in 0..j {
        (picks[i].aisle, picks[i].depth) <= (picks[j].aisle, picks[j].depth)
      }
    }
}

fn aisle_columns(layout: Layout, picks: [Pick]) -> List<Column> {
  proved require are_sorted_picks(layout, picks)
  claim never panics
  claim result.size == layout.aisles.size
  claim every at, column in result { is_column_of(layout.aisles[at], column) }
  claim every at, column in result { has_only_picks(picks, at + 1, column.depths) }
  claim every at, column in result { column.aisle == at + 1 and has_stops_in_order(column) }
  claim every pick in picks { result[pick.aisle - 1].depths.has(pick.depth.units) }
  claim result.sum(column => column.length) == layout.aisles.sum(aisle => aisle.length.units)

  var columns = List<Column>()
  for at, aisle in layout.aisles {
    columns.push(Column {
      aisle: at + 1,
      length: aisle.length.units,
      front_offset: aisle.front_offset.units,
      back_offset: aisle.back_offset.units,
      depths: [],
    })
  }

  for done, pick in picks {
    invariant every at, column in columns { has_only_picks(picks[..done], at + 1, column.depths) }

    columns[pick.aisle - 1].depths.push(pick.depth.units)
  }

  columns
}

pub fn Ladder.depot_spot(self) -> Spot { Spot { column: @depot, depth: 0 } }

pub fn Ladder.back_end(self, column: Size) -> Spot {
  Spot { column, depth: @columns[column].length }
}

pub fn Column.has_stop_at_front(self) -> Bool { @depths.first() == 0 }

pub fn Column.has_stop_at_back(self) -> Bool { @length > 0 and @depths.last() == @length }

// The depths that divide the column into stretches: its two ends, and each stop between them.
pub fn Column.marks(self) -> List<Int> {
  claim result.size >= 2 and result[0] == 0 and result[result.size - 1] == @length
  claim every at in 1..result.size - 1 { 0 < result[at] < @length and @depths.has(result[at]) }
  claim if @length > 0 { shapes.is_rising(result) }
  claim if has_stops_in_order(self) {
    every depth in @depths { result.has(depth) }
  }

  var marks: List<Int> = [0]
  for done, depth in @depths {
    invariant if has_stops_in_order(self) {
      (marks.size == 1 or (done > 0 and marks[marks.size - 1] <= @depths[done - 1]))
        and every earlier in @depths[..done] { earlier == @length or marks.has(earlier) }
        and (done == 0
          or @depths[done - 1] == @length
          or @depths[done - 1] == marks[marks.size - 1])
    }

    if marks[marks.size - 1] < depth < @length { marks.push(depth) }
  }

  marks.push(@length)
  marks
}

// Every way that a shortest route might use the column. It either walks right through, or leaves
// out one stretch and walks the others twice.
//
// Their order is the rule for ties: of any two, the earlier one is first to walk a stretch fewer
// times, counting from the front.
pub fn Column.ways(self) -> List<Way> {
  proved require has_stops_in_order(self)
  claim never panics
  claim offers_every_way(self, result)
  claim every way in result { is_way_for(self, way) }

  if @length == 0 { return [:dips(0, 0)] }

  marks = @marks()
  var ways: List<Way> = [:dips(0, @length - marks[1]), :through_once]
  for at in 2..marks.size {
    invariant every depth in 0..marks[at - 1] { can_leave_out(self, ways, depth) }

    ways.push(:dips(marks[at - 1], @length - marks[at]))
  }

  ways.push(:through_twice)
  ways
}

pub spec fn offers_every_way(column: Column, ways: [Way]) -> Bool {
  (column.length == 0 or (ways.has(:through_once) and ways.has(:through_twice)))
    and every depth in 0..max(column.length, 1) { can_leave_out(column, ways, depth) }
}

spec fn can_leave_out(column: Column, ways: [Way], depth: Int) -> Bool {
  any way in ways { is_dip_around(column, way, depth) }
}

// It doesn't go from `depth` to `depth + 1`, and it only goes in as far as a stop.
pub spec fn is_dip_around(column: Column, way: Way, depth: Int) -> Bool {
  :dips(from_front, from_back) = way else return false
  turn = column.length - from_back
  (from_front == 0 or (0 < from_front <= depth and column.depths.has(from_front)))
    and (from_back == 0 or (depth < turn < column.length and column.depths.has(turn)))
}

// How many times it goes from one cross aisle to the other.
pub fn Way.crossings(self) -> Int {
  match self {
    :dips(_, _) => 0
    :through_once => 1
    :through_twice => 2
  }
}

pub fn Way.enters_front(self) -> Bool { self is not :dips(0, _) }

pub fn Way.enters_back(self) -> Bool { self is not :dips(_, 0) }

pub fn Way.distance(self, column_length: Int) -> Int {
  match self {
    :dips(from_front, from_back) => 2 * (from_front + from_back)
    :through_once => column_length
    :through_twice => 2 * column_length
  }
}
