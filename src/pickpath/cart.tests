import random
import ./pickpath { plan_trips, shortest_route }

fn loaded(item: Str, aisle: Int, depth: Length, load: Load) -> LoadedPick {
  LoadedPick { pick: Pick { aisle, depth, item }, load }
}

fn four_aisles() -> Layout { Layout.evenly_spaced([20, 20, 20, 20], 3, 0) }

// The items on each trip, and their load.
fn outline(itinerary: Itinerary) -> Text {
  trips = itinerary.trips.map(trip => {
    "{trip.picks.map(carried => carried.pick.item).join(" ")} ({show_load(trip.load)})"
  })

  trips.join(", ")
}

test "with nothing to pick, there are no trips" {
  expect plan_trips(four_aisles(), [], each(0.001, 100_000_000_000_000))
    == Itinerary { trips: [], length: 0 }
}

test "a cart is left part empty if that walks less" {
  picks = [loaded("tape", 4, 6, 1), loaded("bolts", 1, 2, 1), loaded("nuts", 4, 5, 1)]
  itinerary = plan_trips(four_aisles(), picks, 2)
  expect outline(itinerary) == "bolts (1), nuts tape (2)" and itinerary.length == 34
}

test "the least length wins, even if it needs more trips" {
  picks = [loaded("a", 1, 1, 1), loaded("b", 2, 9, 1), loaded("c", 2, 9, 1), loaded("d", 3, 0, 1)]
  expect outline(plan_trips(four_aisles(), picks, 2)) == "a (1), b c (2), d (1)"
}

test "on a tie, the trips are fewest, and then the earlier ones have the most picks" {
  picks = ["a", "b", "c", "d", "e"].map(item => loaded(item, 1, 0, 1))
  expect outline(plan_trips(four_aisles(), picks, 2)) == "a b (2), c d (2), e (1)"
}

// Such a tie is too rare for the drawn tests to meet.
test "on a tie, fewer trips beat more picks on the first trip" {
  layout = Layout.evenly_spaced([4, 4, 4], 1, 1)
  places: List<(Int, Length)> = [
    (1, 0),
    (1, 0),
    (1, 1),
    (1, 4),
    (2, 0),
    (2, 2),
    (2, 2),
    (2, 4),
    (2, 4),
    (3, 1),
  ]

  picks = places.map(((aisle, depth)) => loaded("a", aisle, depth, 1))
  itinerary = plan_trips(layout, picks, 4)
  expect itinerary.trips.map(trip => trip.picks.size) == [2, 4, 4] and itinerary.length == 22

  four_trips = [picks[..4], picks[4..5], picks[5..9], picks[9..]]
  expect four_trips.sum(run => shortest_route(layout, without_loads(run)).length) == 22
}

test "picks at one place go by the bytes of their names, and then by load" {
  picks = [loaded("a", 1, 5, 3), loaded("é", 1, 5, 3), loaded("a", 1, 5, 2), loaded("B", 1, 5, 3)]
  expect outline(plan_trips(four_aisles(), picks, 3)) == "B (3), a (2), a (3), é (3)"
}

test "a cart may be exactly full, and still take a pick with no load" {
  picks = [loaded("a", 2, 5, 0.1), loaded("b", 2, 5, 0.2), loaded("c", 2, 5, 0)]
  expect outline(plan_trips(four_aisles(), picks, 0.3)) == "a b c (0.3)"
  expect outline(plan_trips(four_aisles(), picks, 0.299)) == "a (0.1), b c (0.2)"
}

test "loads that add up to more than 64 bits don't overflow" {
  picks = List.filled(200, loaded("a", 1, 1, 100_000_000_000_000))
  expect plan_trips(four_aisles(), picks, 100_000_000_000_000).trips.size == 200
}

test "the trips may add up to 10^15, and no more" {
  layout = Layout.new([100_000_000_000_000], [], 0)
  five = List.filled(5, loaded("far", 1, 100_000_000_000_000, 1))
  expect plan_trips(layout, five, 1).length == 1_000_000_000_000_000
  expect plan_trips(layout, five + [loaded("near", 1, 0.001, 1)], 1) fails :too_long

  // One trip for each of these would overflow.
  many = List.filled(500, five[0])
  expect plan_trips(layout, many, 1) fails :too_long
  expect plan_trips(layout, many, 100).length == 1_000_000_000_000_000
}

test "a bad capacity is refused before anything else" {
  capacity: Load = each(-1, 0, 100_000_000_000_000.001)
  picks: List<LoadedPick> = each([], [loaded("lost", 9, 1, -1)])
  expect plan_trips(four_aisles(), picks, capacity) fails error and error == :bad_capacity(capacity)
}

test "of many faults, the first kind is reported, for the first pick in order" (seed: u64) {
  faults = [
    (loaded("z", 3, 1, -2), `"z" has a load of -2, but a load can't be negative`),
    (loaded("z", 3, 1, -0.001), `"z" has a load of -0.001, but a load can't be negative`),
    (loaded("y", 2, 21, 99), `"y" is at depth 21, but aisle 2 goes from 0 to 20`),
    (loaded("x", 5, 1, 1), `"x" is in aisle 5, but the aisles go from 1 to 4`),
    (loaded("w", 1, 9, 40), `"w" has a load of 40, but the cart takes 25`),
    (loaded("v", 2, 5, 25.001), `"v" has a load of 25.001, but the cart takes 25`),
    (loaded("v", 2, 5, 30), `"v" has a load of 30, but the cart takes 25`),
  ]

  var rng = random.new(seed)
  for first, (_, message) in faults {
    var picks = faults[first..].map(fault => fault.0) + [loaded("fine", 1, 1, 25)]
    rng.shuffle(edit picks)
    expect plan_trips(four_aisles(), picks, 25) fails error and "{error}" == message
  }
}

test "only neighbors share a trip, even if others would walk less" {
  picks = [loaded("a", 1, 1, 1), loaded("b", 1, 20, 1), loaded("c", 2, 1, 1), loaded("d", 2, 20, 1)]
  expect plan_trips(four_aisles(), picks, 2).length == 86

  deep = plan_trips(four_aisles(), [picks[1], picks[3]], 2)
  shallow = plan_trips(four_aisles(), [picks[0], picks[2]], 2)
  expect deep.length + shallow.length == 56
}
