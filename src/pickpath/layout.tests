test "aisles of one length are as far apart at the back as at the front" {
  layout = Layout.new([10, 10, 10], [2.5, 4], 1)
  expect layout.aisles.map(aisle => aisle.front_offset) == [0, 2.5, 6.5]
  expect layout.aisles.map(aisle => aisle.back_offset) == [0, 2.5, 6.5]
  expect layout.depot == 1
}

test "the back cross aisle slants between aisles of different lengths" {
  layout = Layout.evenly_spaced([10, 14, 10, 11], 3, 0)
  expect layout.aisles.map(aisle => aisle.front_offset) == [0, 3, 6, 9]

  // The last slant is the square root of 10, which is 3.16227...
  expect layout.aisles.map(aisle => aisle.back_offset) == [0, 5, 10, 13.163]
}

test "a layout that makes no sense is refused" {
  expect Layout.new([], [], 0) fails :no_aisles
  expect Layout.evenly_spaced([], 3, 0) fails :no_aisles
  expect Layout.new([5, 5], [], 0) fails :wrong_spacing_count(1, 0)
  expect Layout.new([5], [3], 0) fails :wrong_spacing_count(0, 1)
  expect Layout.new([5, each(0, -1)], [3], 0) fails :aisle_not_positive(2)
  expect Layout.new([5, 5, 5], [3, each(0, -1)], 0) fails :spacing_not_positive(2)
}

test "a layout is only too large past the limit" {
  expect Layout.new([max_total_length - 3, 1], [1], each(-1, 1)).aisles.size == 2
  expect Layout.new([max_total_length - 3, 1], [1], each(-1.001, 1.001)) fails :too_large

  largest = Length.units(Int.max_value())
  expect Layout.new([largest, largest], [largest], 0) fails :too_large
  expect Layout.new([1], [], Length.units(Int.min_value())) fails :too_large
}
