// Checks the rule for ties against a search that follows README.md's words. That's too slow for
// long lists, so those are checked against tie_model, which has to agree with it on short ones.
import random
import ./model { Place, Problem, Stretch, random_problem }
import ./pickpath { Layout, Length, Pick, shortest_route }
import ./tie_model { documented_walk }

// Tries 0, 1 and 2 times for each stretch that `times` has no number for yet. Returns the first
// round trip that's within the budget.
fn first_round_trip(
  problem: Problem,
  stretches: [Stretch],
  times: [Int],
  budget: Int,
) -> List<Place>? {
  if budget < 0 or has_dead_end(stretches, times) { return none }
  if times.size == stretches.size {
    if problem.pick_places()
        .any(place => place != problem.depot_place() and ends_at(place, stretches, times) == 0) {
      return none
    }

    return first_walk(stretches, times, [problem.depot_place()])
  }

  for count in 0..=2 {
    spare = budget - count * stretches[times.size].length
    if first_round_trip(problem, stretches, times + [count], spare) is some(walk) { return walk }
  }

  none
}

// Whether a place that no later stretch touches is come to more or less often than it's left.
fn has_dead_end(stretches: [Stretch], times: [Int]) -> Bool {
  if times.is_empty() { return false }

  latest = stretches[times.size - 1]
  [latest.from, latest.to].any(place => {
    is_finished = stretches[times.size..].all(later => later.from != place and later.to != place)
    is_finished and ends_at(place, stretches, times) % 2 == 1
  })
}

fn ends_at(place: Place, stretches: [Stretch], times: [Int]) -> Int {
  var ends = 0
  for at, count in times {
    if stretches[at].from == place or stretches[at].to == place { ends += count }
  }

  ends
}

// Goes on with a walk until every stretch is used up, trying the exits in order.
fn first_walk(stretches: [Stretch], times: [Int], walk: [Place]) -> List<Place>? {
  if times.sum() == 0 { return walk }

  here = walk[walk.size - 1]
  var exits = List<(Int, Place)>()
  for at, stretch in stretches {
    if times[at] > 0 and stretch.from == here { exits.push((at, stretch.to)) }
    if times[at] > 0 and stretch.to == here { exits.push((at, stretch.from)) }
  }

  // Along the aisle, then left, then right. In an aisle, going on comes before turning back.
  exits.sort_by(((_, next)) => (next.x != here.x, next.x, walk.get(walk.size - 2) == next))
  for (at, next) in exits {
    var left = copy times
    left[at] -= 1
    if first_walk(stretches, left, walk + [next]) is some(whole) { return whole }
  }

  none
}

// Keeps the places where the picker turns, first comes to a pick, or finishes. Each has the items
// that are collected there, in the byte order of their names.
fn step_ends(problem: Problem, walk: [Place]) -> List<(Place, List<Pick>)> {
  var waiting = problem.picks.group_by(pick => problem.place(pick.aisle, pick.depth))
  var ends = List<(Place, List<Pick>)>()
  for at, place in walk {
    picks = waiting.swap_remove(place) else []
    is_turn = at > 0
      and (at == walk.size - 1 or direction(walk[at - 1], place) != direction(place, walk[at + 1]))

    if not picks.is_empty() or is_turn {
      ends.push((place, picks.sorted_by(pick => pick.item.bytes)))
    }
  }

  ends
}

fn direction(from: Place, to: Place) -> (Int, Int) {
  if from.x == to.x { (0, (to.y - from.y).sign()) } else { ((to.x - from.x).sign(), 0) }
}

fn expect_route_to_follow(problem: Problem, walk: [Place]) {
  ends = shortest_route(problem.layout(), problem.picks).steps.map(step => match step.to {
    :depot => (problem.depot_place(), step.picks)
    :in_aisle(aisle, depth) => (problem.place(aisle, depth), step.picks)
  })

  expect ends == step_ends(problem, walk)
}

fn expect_documented_route(problem: Problem) {
  stretches = problem.stretches_in_tie_order()
  walk = first_round_trip(problem, stretches, [], problem.shortest_length().units)
    else panic("the shortest length is that of some round trip")

  expect_route_to_follow(problem, walk)
  expect documented_walk(problem) == walk
}

test "a tie goes to the route that walks the first stretch fewer times" {
  // Dipping into both aisles is 28 long too, but walks the front of aisle 1 twice.
  picks = [Pick { aisle: 1, depth: 5, item: "a" }, Pick { aisle: 2, depth: 5, item: "b" }]
  route = shortest_route(Layout.new([10, 10], [4], 0), picks)
  expect route.length == 28
  expect route.steps.map(step => step.along)
    == [:aisle(1), :aisle(1), :back, :aisle(2), :aisle(2), :front]
}

test "every list of picks in a tiny warehouse gets the documented route" {
  var picks = List<Pick>()
  chosen = each(0..64)
  for at, (aisle, depth) in [(1, 1), (1, 3), (2, 1), (2, 2), (3, 0), (3, 2)] {
    if (chosen & (1 << at)) != 0 { picks.push(Pick { aisle, depth: Length(depth), item: "a" }) }
  }

  depot: Length = each(-1, 0, 0.5, 1, 2, 3)
  expect_documented_route(Problem { lengths: [3, 3, 3], spacings: [1, 1], depot, picks })
}

test "a random problem gets the documented route" (seed: u64) {
  for scale in [2, 4, 7] {
    expect_documented_route(random_problem(seed, max_aisles: 4, max_picks: 6, scale))
  }
}

test "a long list gets the documented route" (seed: u64) {
  // The aisles go from crowded to mostly empty. The scales are small, so that many routes tie.
  for (max_aisles, max_picks, scale) in [(12, 40, 6), (30, 300, 12), (60, 100, 4), (100, 30, 8)] {
    problem = random_problem(seed, max_aisles, max_picks, scale)
    expect_route_to_follow(problem, documented_walk(problem))
  }
}

test "900 picks in 150 aisles get the documented route" {
  // The longest stretch in an aisle is often half of it, so going through ties with dipping in.
  var rng = random.new(1)
  picks = List.filled_by(900, number => {
    Pick { aisle: 1 + rng.below(150), depth: Length(rng.below(7)), item: "item {number}" }
  })

  depot: Length = each(-1, 74.5, 100, 149)
  problem = Problem { lengths: List.filled(150, 6), spacings: List.filled(149, 1), depot, picks }
  expect_route_to_follow(problem, documented_walk(problem))
}

test "items at one place are in the byte order of their names" {
  names: List<Text> = ["10", "9", "Z", "a", "a b", "ab", "z", "é", "ｚ", "𝐳"]
  picks = names.reversed().map(item => Pick { aisle: 1, depth: 1, item })
  expect shortest_route(Layout.new([2], [], 0), picks).steps[0].picks.map(pick => pick.item)
    == names
}
