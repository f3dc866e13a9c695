// The items to collect, and where they are.
import ./layout { Layout, Length, show }
import ./rules { is_in_warehouse }

// `depth` is the distance from the front cross aisle, from 0 to the aisle's length.
pub data Pick { aisle: Int, depth: Length, item: Text }

pub Pick is Ordered

pub type PickError =
  | no_such_aisle(pick: Pick, aisle_count: Int)
  | outside_aisle(pick: Pick, aisle_length: Length)

pub PickError is Shown {
  fn text(self) -> Text {
    match self {
      :no_such_aisle(pick, count) =>
        "\"{pick.item}\" is in aisle {pick.aisle}, but the aisles go from 1 to {count}"
      :outside_aisle(pick, length) => "\"{pick.item}\" is at depth {show(pick.depth)}, "
        + "but aisle {pick.aisle} goes from 0 to {show(length)}"
    }
  }
}

// Fails for the first pick that isn't in the warehouse.
pub fn check_picks(layout: Layout, picks: [Pick]) {
  claim succeeds == every pick in picks { is_in_warehouse(layout, pick.aisle, pick.depth) }

  for pick in picks {
    if not (1 <= pick.aisle <= layout.aisles.size) {
      fail PickError.no_such_aisle(pick, layout.aisles.size)
    }

    length = layout.aisles[pick.aisle - 1].length
    if not (0 <= pick.depth <= length) { fail PickError.outside_aisle(pick, length) }
  }
}

test "a pick may be at either end of its aisle, but not beyond" {
  layout = Layout.new([10, 20], [3], 0)
  check_picks(layout, [Pick { aisle: 1, depth: each(0, 10), item: "a" }])
  check_picks(layout, [Pick { aisle: 2, depth: 20, item: "a" }])

  outside = Pick { aisle: 1, depth: each(-0.001, 10.001), item: "a" }
  expect check_picks(layout, [outside]) fails :outside_aisle(_, 10)

  nowhere = Pick { aisle: each(Int.min_value(), 0, 3), depth: 1, item: "a" }
  expect check_picks(layout, [nowhere]) fails :no_such_aisle(_, 2)
}
