import ./layout { Length }

fn two_aisles(depot: Length, picks: [Pick] = []) -> Ladder {
  Ladder.new(Layout.new([10, 10], [4], depot), picks)
}

test "a depot in front of an aisle is a stop in that aisle's column" {
  ladder = two_aisles(4)
  expect ladder.columns.map(column => column.aisle) == [1, 2]
  expect ladder.depot == 1
  expect ladder.columns.map(column => column.has_stop_at_front()) == [false, true]
}

test "any other depot gets a column of its own" {
  expect two_aisles(-1).columns.map(column => column.aisle) == [none, 1, 2]
  expect two_aisles(1).columns.map(column => column.aisle) == [1, none, 2]
  expect two_aisles(5).columns.map(column => column.aisle) == [1, 2, none]

  ladder = two_aisles(each(-1, 1, 5))
  column = ladder.columns[ladder.depot]
  expect column.has_stop_at_front() and not column.has_stop_at_back()
  expect column.ways() == [:dips(0, 0)]
}

test "an aisle is walked right through, or one of its stretches is left out" {
  depths: List<Length> = [0, 2, 2, 7, 10]
  column = two_aisles(0, depths.map(depth => Pick { aisle: 2, depth, item: "a" })).columns[1]
  expect column.has_stop_at_front() and column.has_stop_at_back()
  expect column.ways()
    == [:dips(0, 8000), :through_once, :dips(2000, 3000), :dips(7000, 0), :through_twice]

  expect column.ways().map(way => way.distance(column.length))
    == [16_000, 10_000, 10_000, 14_000, 20_000]
}

test "an empty aisle may be left out, or used to get to the other cross aisle" {
  expect two_aisles(0).columns[1].ways() == [:dips(0, 0), :through_once, :through_twice]
}
