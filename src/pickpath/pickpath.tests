import random
import ./model { random_problem }

fn pick(item: Str, aisle: Int, depth: Length) -> Pick { Pick { aisle, depth, item } }

// Where each step ends, as aisle:depth, and what's collected there.
fn outline(route: Route) -> Text {
  ends = route.steps.map(step => {
    place = match step.to {
      :depot => "depot"
      :in_aisle(aisle, depth) => "{aisle}:{depth.text().without_trailing_zeros()}"
    }

    ([place] + step.picks.map(pick => pick.item)).join(" ")
  })

  ends.join(", ")
}

test "with nothing to pick, there are no steps" {
  expect shortest_route(Layout.new([10], [], each(-2, 0)), []) == Route { steps: [], length: 0 }
}

test "the picker turns back at the deepest pick, and collects on the way in" {
  layout = Layout.evenly_spaced([20, 20, 20], 3, 0)
  route = shortest_route(layout, [pick("nuts", 3, 7.5), pick("bolts", 3, 2)])
  expect outline(route) == "3:0, 3:2 bolts, 3:7.5 nuts, 3:0, depot"
  expect route.length == 27
}

test "an aisle is entered from both ends if that's shortest" {
  layout = Layout.evenly_spaced([20, 20, 20], 3, 0)
  picks = [pick("a", 1, 10), pick("b", 2, 18), pick("c", 3, 10), pick("d", 2, 1)]
  route = shortest_route(layout, picks)
  expect outline(route)
    == "1:10 a, 1:20, 2:20, 2:18 b, 2:20, 3:20, 3:10 c, 3:0, 2:0, 2:1 d, 2:0, depot"

  expect route.length == 58
}

test "a depot may be between two aisles, or beyond the outer ones" {
  picks = [pick("a", 1, 9), pick("b", 2, 9)]
  between = shortest_route(Layout.new([10, 10], [4], 1), picks)
  expect outline(between) == "1:0, 1:9 a, 1:10, 2:10, 2:9 b, 2:0, depot"
  expect between.length == 28
  expect shortest_route(Layout.new([10, 10], [4], each(-2.5, 6.5)), picks).length == 33
}

test "items at the depot are collected by a step of no length" {
  route = shortest_route(Layout.new([10, 10], [4], 4), [pick("tape", 2, 0)])
  expect outline(route) == "depot tape"
  expect route.length == 0
}

test "an item's name may be any text" {
  name = each("", "two\nlines", "two\rlines", `"`)
  route = shortest_route(Layout.new([10], [], 0), [pick(name, 1, 3)])
  expect outline(route) == "1:3 {name}, depot"
}

test "items at one place are listed by name, as often as they were asked for" {
  route =
    shortest_route(Layout.new([10], [], 0), [pick("b", 1, 3), pick("a", 1, 3), pick("b", 1, 3)])
  expect outline(route) == "1:3 a b b, depot"
}

test "the same bad pick is reported however the list is ordered" {
  (deep, lost) = (pick("deep", 1, 11), pick("lost", 2, 1))
  expect shortest_route(
    Layout.new([10], [], 0),
    each([deep, lost], [lost, deep]),
  ) fails :outside_aisle(_, 10)
}

test "of many bad picks, the first by aisle, depth and name is reported" (seed: u64) {
  layout = Layout.new([10, 12], [3], 0)
  good = [pick("a", 1, 0), pick("a", 1, 10), pick("a", 2, 11)]
  errors: List<PickError> = [
    :no_such_aisle(pick("z", -1, 99), 2),
    :no_such_aisle(pick("y", 0, 1), 2),
    :outside_aisle(pick("x", 1, -0.001), 10),
    :outside_aisle(pick("B", 1, 11), 10),
    :outside_aisle(pick("a", 1, 11), 10),
    :outside_aisle(pick("A", 1, 100), 10),
    :outside_aisle(pick("c", 2, -5), 12),
    :no_such_aisle(pick("b", 3, -7), 2),
  ]

  var rng = random.new(seed)
  for first, expected in errors {
    var picks = errors[first..].map(error => match error {
      :no_such_aisle(bad, _) | :outside_aisle(bad, _) => bad
    })

    picks.extend(good)
    rng.shuffle(edit picks)
    expect shortest_route(layout, picks) fails error and error == expected
  }
}

test "the largest layout doesn't overflow" {
  long: Length = 49_999_999_999_999
  layout = Layout.evenly_spaced([long, 0.001, long], 0.001, 0)
  route = shortest_route(layout, [pick("a", 1, long), pick("b", 3, long)])
  expect route.length == 199_999_999_999_996.002
}

test "a route is as short as the best order of its picks" (seed: u64) {
  for scale in [3, 8, 60] {
    problem = random_problem(seed, max_aisles: 7, max_picks: 8, scale)
    expect shortest_route(problem.layout(), problem.picks).length == problem.shortest_length()
  }
}

test "the order of the list makes no difference" (seed: u64) {
  problem = random_problem(seed, max_aisles: 12, max_picks: 40, scale: 6)
  var shuffled = copy problem.picks, rng = random.new(seed)
  rng.shuffle(edit shuffled)
  expect shortest_route(problem.layout(), shuffled)
    == shortest_route(problem.layout(), problem.picks)
}

test "hundreds of picks get a route, whether they're crowded or far apart" (seed: u64) {
  for (max_aisles, scale) in [(30, 4), (30, 100), (400, 20)] {
    problem = random_problem(seed, max_aisles, max_picks: 600, scale)
    route = shortest_route(problem.layout(), problem.picks)
    expect route.steps.sum(step => step.picks.size) == problem.picks.size
  }
}
