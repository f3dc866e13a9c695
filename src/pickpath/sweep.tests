import ./layout { Layout, Length }
import ./model { random_problem }
import ./picks { Pick }

fn plan_for(layout: Layout, places: [(Int, Length)]) -> Plan {
  picks = places.map(((aisle, depth)) => Pick { aisle, depth, item: "a" })
  shortest_plan(Ladder.new(layout, picks.sorted()))
}

test "with nothing to pick, nothing is walked" {
  expect plan_for(Layout.new([10, 10], [3], each(-1, 0, 1, 3, 4)), []).length == 0
}

test "an aisle is entered from both ends if that leaves out a long stretch" {
  layout = Layout.evenly_spaced([20, 20, 20], 3, 0)
  plan = plan_for(layout, [(1, 10), (2, 1), (2, 18), (3, 10)])
  expect plan.choices.map(choice => choice.way) == [:through_once, :dips(1000, 2000), :through_once]
  expect plan.length == 58_000
}

test "a plan is as short as the best order of its picks" (seed: u64) {
  for scale in [3, 8, 60] {
    problem = random_problem(seed, max_aisles: 7, max_picks: 8, scale)
    plan = shortest_plan(Ladder.new(problem.layout(), problem.picks.sorted()))
    expect Length.units(plan.length) == problem.shortest_length()
  }
}
