// Compares `plan_trips` with slow models of the rule in README.md. They plan a route for every run,
// and call none of the code that measures runs or chooses cuts.
import random
import ./model { random_problem }
import ./pickpath { Itinerary, Layout, Load, LoadedPick, Pick, Trip, plan_trips, shortest_route }

data Order { layout: Layout, picks: List<LoadedPick>, capacity: Load }

// With a small scale, many ways to cut tie. Some picks have no load, and some fill the cart.
fn random_order(seed: u64, max_aisles: Int, max_picks: Int, scale: Int) -> Order {
  problem = random_problem(seed, max_aisles, max_picks, scale)
  var rng = random.new(~seed), picks = List<LoadedPick>()
  heaviest = 1 + rng.below(4)
  for pick in problem.picks {
    picks.push(LoadedPick { pick, load: Load.units(125 * rng.below(heaviest + 1)) })
  }

  capacity = Load.units(125 * (heaviest + rng.below(1 + heaviest * picks.size / 2)))
  Order { layout: problem.layout(), picks, capacity }
}

fn Order.in_order(self) -> List<LoadedPick> {
  @picks.sorted_by(one => (one.pick.aisle, one.pick.depth, copy one.pick.item.bytes, one.load))
}

// It's none if the picks don't fit.
fn Order.trip(self, picks: [LoadedPick]) -> Trip? {
  load = picks.sum(one => one.load)
  if load > @capacity { return none }
  Trip { route: shortest_route(@layout, picks.map(one => one.pick)), load, picks }
}

fn Order.every_cut(self, picks: [LoadedPick]) -> List<List<Trip>> {
  if picks.is_empty() { return [[]] }

  var cuts = List<List<Trip>>()
  for end in 1..=picks.size {
    first = @trip(picks[..end]) else continue
    for rest in @every_cut(picks[end..]) { cuts.push([first] + rest) }
  }

  cuts
}

fn best_of(cuts: [List<Trip>]) -> Itinerary {
  trips = cuts.min_by(cut => {
    (cut.sum(trip => trip.route.length), cut.size, cut.map(trip => -trip.picks.size))
  }) else panic("there's a way to cut")

  Itinerary { trips, length: trips.sum(trip => trip.route.length) }
}

// This is quicker, since it keeps only the best way to cut each start of the list.
fn Order.best_by_last_trip(self) -> Itinerary {
  picks = @in_order()
  var best: List<Itinerary> = [best_of([[]])]
  for end in 1..=picks.size {
    var cuts = List<List<Trip>>()
    for start in 0..end {
      if @trip(picks[start..end]) is some(last) { cuts.push(best[start].trips + [last]) }
    }

    best.push(best_of(cuts))
  }

  best[picks.size]
}

test "the trips are the best of every way to cut, ties included" (seed: u64) {
  for (max_aisles, scale) in [(1, 2), (3, 2), (6, 4), (6, 60)] {
    order = random_order(seed, max_aisles, max_picks: 9, scale)
    expect plan_trips(order.layout, order.picks, order.capacity)
      == best_of(order.every_cut(order.in_order()))
  }
}

test "a longer list gets the trips of the quicker model" (seed: u64) {
  order = random_order(seed, max_aisles: 12, max_picks: 40, scale: each(3, 40))
  expect plan_trips(order.layout, order.picks, order.capacity) == order.best_by_last_trip()
}

test "a list that fits the cart is one trip" (seed: u64) {
  Order { layout, picks, .. } = random_order(seed, max_aisles: 12, max_picks: 40, scale: 6)
  if picks.is_empty() { return }

  capacity = max(picks.sum(one => one.load), 0.001)
  expect plan_trips(layout, picks, capacity).trips.map(trip => trip.route)
    == [shortest_route(layout, picks.map(one => one.pick))]
}

test "in any order, the trips are the same, fit the cart and collect each pick once" (seed: u64) {
  Order { layout, picks, capacity } = random_order(seed, max_aisles: 20, max_picks: 150, scale: 6)
  itinerary = plan_trips(layout, picks, capacity)
  expect itinerary.trips.all(trip => trip.picks.sum(one => one.load) <= capacity)

  steps = itinerary.trips.flat_map(trip => trip.route.steps)
  expect steps.flat_map(step => step.picks).sorted() == picks.map(one => one.pick).sorted()
  expect steps.sum(step => step.length) == itinerary.length

  var shuffled = copy picks, rng = random.new(seed)
  rng.shuffle(edit shuffled)
  expect plan_trips(layout, shuffled, capacity) == itinerary
}
