// A slow model of the warehouse for tests to compare with. It takes the user's own numbers, and
// calls none of the solver.
import random
import ./layout { Layout, Length }
import ./picks { Pick }

pub data Problem { lengths: List<Length>, spacings: List<Length>, depot: Length, picks: List<Pick> }

pub fn Problem.layout(self) -> Layout { Layout.new(@lengths, @spacings, @depot) }

// Makes a problem from whole numbers of `unit`, up to `scale`. With a small scale, routes often
// tie, and picks often share a place or are at the end of an aisle. The depot may be beyond the
// outer aisles.
pub fn random_problem(
  seed: u64,
  max_aisles: Int,
  max_picks: Int,
  scale: Int,
  unit: Length = 1,
) -> Problem {
  var rng = random.new(seed)
  aisle_count = 1 + rng.below(max_aisles)
  is_rectangular = rng.below(2) == 0

  var lengths: List<Int> = [1 + rng.below(scale)], spacings = List<Int>()
  for _ in 1..aisle_count {
    lengths.push(if is_rectangular { lengths[0] } else { 1 + rng.below(scale) })
    spacings.push(1 + rng.below(1 + scale / 3))
  }

  var picks = List<Pick>()
  for number in 0..rng.below(max_picks + 1) {
    at = rng.below(aisle_count)
    depth = unit * rng.below(lengths[at] + 1)
    picks.push(Pick { aisle: at + 1, depth, item: "item {number % 5}" })
  }

  Problem {
    lengths: lengths.map(n => unit * n),
    spacings: spacings.map(n => unit * n),
    depot: unit * (rng.below(spacings.sum() + 3) - 1),
    picks,
  }
}

// In thousandths, to the right of aisle 1 and behind the front cross aisle.
pub data Place { x: Int, y: Int }

pub Place is Ordered

// A piece of floor with no junction, pick or depot inside it. `from` is its left or front end.
pub data Stretch { from: Place, to: Place, length: Int }

pub fn Problem.place(self, aisle: Int, depth: Length) -> Place {
  Place { x: @spacings[..aisle - 1].sum(spacing => spacing.units), y: depth.units }
}

pub fn Problem.depot_place(self) -> Place { Place { x: @depot.units, y: 0 } }

pub fn Problem.pick_places(self) -> List<Place> {
  @picks.map(pick => @place(pick.aisle, pick.depth))
}

pub fn Problem.back_ends(self) -> List<Place> {
  List.filled_by(@lengths.size, at => @place(at + 1, @lengths[at]))
}

// All of the floor that can be walked on.
pub fn Problem.stretches(self) -> List<Stretch> {
  var front = [@depot_place()] + List<Place>(), back = List<Place>(), all = List<Stretch>()
  picks = @pick_places()
  for at, length in @lengths {
    (mouth, end) = (@place(at + 1, 0), @place(at + 1, length))
    all.append(join_up(picks.filter(place => place.x == mouth.x) + [mouth, end]))
    front.push(mouth)
    back.push(end)
  }

  all + join_up(front) + join_up(back)
}

// From left to right. At each aisle, its own stretches come first, then the front, then the back.
pub fn Problem.stretches_in_tie_order(self) -> List<Stretch> {
  @stretches()
    .sorted_by(stretch => (stretch.from.x, stretch.to.x != stretch.from.x, stretch.from.y))
}

// Joins each place to the next by a straight line.
pub fn join_up(places: [Place]) -> List<Stretch> {
  var line = places.sorted_by(place => (place.x, place.y))
  line.dedup()
  List.filled_by(line.size - 1, at => {
    (from, to) = (line[at], line[at + 1])
    squared = (to.x - from.x).pow(2) + (to.y - from.y).pow(2)
    root = squared.isqrt()
    Stretch { from, to, length: if root * root == squared { root } else { root + 1 } }
  })
}

const far = 1 << 60

// The distance to every place, by trying each stretch until none helps.
fn distances_from(start: Place, stretches: [Stretch]) -> Map<Place, Int> {
  var distances = Map.of_pairs([(start, 0)]), has_changed = true
  while has_changed {
    has_changed = false
    for stretch in stretches {
      for (from, to) in [(stretch.from, stretch.to), (stretch.to, stretch.from)] {
        distance = (distances.get(from) else far) + stretch.length
        if distance < (distances.get(to) else far) {
          distances[to] = distance
          has_changed = true
        }
      }
    }
  }

  distances
}

// The shortest length over every order of the picks, by Held and Karp's method.
pub fn Problem.shortest_length(self) -> Length {
  places = @pick_places() + [@depot_place()]
  stretches = @stretches()
  between = places.map(from => {
    distances = distances_from(from, stretches)
    places.map(to => distances[to])
  })

  // best[set][last] is the shortest walk from the depot through a set of places that ends at one.
  depot = places.size - 1
  var best = List.filled(1 << places.size, List.filled(places.size, far))
  best[0][depot] = 0
  for set in 0..best.size {
    for last in 0..places.size {
      for next in 0..places.size {
        if (set & (1 << next)) != 0 { continue }
        grown = set | (1 << next)
        best[grown][next] = min(best[grown][next], best[set][last] + between[last][next])
      }
    }
  }

  Length.units(best[best.size - 1][depot])
}
