import ./layout { Length }
import ./model { Problem, random_problem }
import ./pickpath { shortest_route }

fn expect_lengths_of_routes(layout: Layout, picks: [Pick]) {
  ruler = Ruler.new(layout)
  for start in 0..=picks.size {
    rest = picks[start..]
    routes = List.filled_by(rest.size, last => shortest_route(layout, rest[..last + 1]))
    expect ruler.measure(rest) == routes.map(route => route.length.units)
  }
}

test "each run is as long as its own route" (seed: u64) {
  for (max_aisles, scale) in [(2, 20), (5, 3), (5, 60), (16, 12)] {
    problem = random_problem(seed, max_aisles, max_picks: 14, scale)
    expect_lengths_of_routes(problem.layout(), problem.picks.sorted())
  }
}

test "each run is as long as the best order of its picks" (seed: u64) {
  problem = random_problem(seed, max_aisles: 6, max_picks: 6, scale: 12)
  picks = problem.picks.sorted()
  for last, length in Ruler.new(problem.layout()).measure(picks) {
    expect Length.units(length) == Problem { ..problem, picks: picks[..last + 1] }.shortest_length()
  }
}

test "the longest stretch is left out of an aisle, wherever it comes" {
  depths: List<Length> = each([1, 17, 18, 19], [1, 2, 18, 19], [1, 2, 3, 19], [0, 0, 20, 20])
  middle = depths.map(depth => Pick { aisle: 2, depth, item: "a" })
  picks =
    [Pick { aisle: 1, depth: 10, item: "a" }] + middle + [Pick { aisle: 3, depth: 10, item: "a" }]

  expect_lengths_of_routes(Layout.evenly_spaced([20, 20, 20], 3, each(-1, 0, 3, 4, 7)), picks)
}

test "the largest layouts don't overflow" {
  long: Length = 49_999_999_999_999
  layout = each(
    Layout.evenly_spaced([long, 0.001, long], 0.001, 0),
    Layout.evenly_spaced([0.001, 0.001, 0.001], long, 0),
    Layout.evenly_spaced([0.001, long, 0.001], 0.001, -long),
  )

  picks = [1, 2, 3].map(aisle => Pick { aisle, depth: layout.aisles[aisle - 1].length, item: "a" })
  expect_lengths_of_routes(layout, picks)
}
