// README.md's rule for ties, quick enough for lists of real size. It works on any floor that's cut
// into stretches, and knows nothing of the solver's columns, ways and gaps.
import ./model { Place, Problem, Stretch }

// Every place that the documented route passes, from the depot back to the depot.
pub fn documented_walk(problem: Problem) -> List<Place> {
  stretches = problem.stretches_in_tie_order()
  stops = Set.of(problem.pick_places() + [problem.depot_place()])
  walk_in_order(problem, stretches, winning_times(stretches, stops))
}

// All that matters about the stretches so far, to those that are still to come. `pieces` has the
// places that later stretches touch, grouped by which are joined. `odd` has those at which an odd
// number of walked stretches end.
data Frontier { pieces: List<List<Place>> = [], odd: List<Place> = [], finished_pieces: Int = 0 }

// Rule 1: how many times each stretch is walked. The winner has the least `(length, times)`, and of
// two beginnings with the same frontier, only the lesser can lead to it.
fn winning_times(stretches: [Stretch], stops: Set<Place>) -> List<u8> {
  var last_use = Map<Place, Int>()
  for at, stretch in stretches {
    for end in [stretch.from, stretch.to] { last_use[end] = at }
  }

  var best = Map.of_pairs([(Frontier {}, (0, List<u8>()))])
  for at, stretch in stretches {
    var next_best = Map<Frontier, (Int, List<u8>)>()
    for frontier, (length, times) in best {
      for count in 0..=2 {
        var next = copy frontier
        if count > 0 { next.join([stretch.from, stretch.to]) }
        for end in [stretch.from, stretch.to] {
          if count == 1 { next.flip(end) }
          if stops.has(end) { next.join([end]) }
          if last_use[end] == at { next.leave_behind(end) }
        }

        if next.finished_pieces > 1 or next.odd.any(place => last_use[place] == at) { continue }
        tried = (length + count * stretch.length, times + [u8(count)])
        if next_best.get(next) is some(earlier) and earlier < tried { continue }
        next_best[next] = tried
      }
    }

    best = next_best
  }

  best[Frontier { finished_pieces: 1 }].1
}

fn Frontier.join(edit self, places: [Place]) {
  var joined = copy places
  for piece in @pieces {
    if piece.any(place => places.has(place)) { joined.extend(piece) }
  }

  joined.sort()
  joined.dedup()
  @pieces.retain(piece => not joined.has(piece[0]))
  @pieces.push(joined)
  @pieces.sort()
}

fn Frontier.flip(edit self, place: Place) {
  if @odd.find(place) is some(at) { @odd.remove(at) } else { @odd.push(place) }
  @odd.sort()
}

fn Frontier.leave_behind(edit self, place: Place) {
  for edit piece in @pieces { piece.retain(other => other != place) }
  @finished_pieces += @pieces.count(piece => piece.is_empty())
  @pieces.retain(piece => not piece.is_empty())
  @pieces.sort()
}

data Exit { stretch: Int, to: Place }

// Rule 2: the order in which they're walked.
fn walk_in_order(problem: Problem, stretches: [Stretch], times: [u8]) -> List<Place> {
  var exits = Map<Place, List<Exit>>()
  for at, stretch in stretches {
    exits.get_or_insert(stretch.from, []).push(Exit { stretch: at, to: stretch.to })
    exits.get_or_insert(stretch.to, []).push(Exit { stretch: at, to: stretch.from })
  }

  var walk: List<Place> = [problem.depot_place()], left = times.map(count => Int(count))
  for _ in 0..left.sum() {
    (here, came_from) = (walk[walk.size - 1], walk.get(walk.size - 2))

    // Along the aisle, then left, then right. In an aisle, going on comes before turning back.
    open = exits[here]
      .filter(exit => left[exit.stretch] > 0)
      .sorted_by(exit => (exit.to.x != here.x, exit.to.x, came_from == exit.to))

    exit = open.first_where(exit => open.size == 1 or can_finish(exits, left, here, exit))
      else panic("the stretches make a round trip")

    left[exit.stretch] -= 1
    walk.push(exit.to)
  }

  walk
}

// The picker leaves other stretches at `here` to be walked, so they have to be able to come back.
// By Fleury's theorem, that's all that it takes to finish.
fn can_finish(exits: Map<Place, List<Exit>>, left: [Int], here: Place, taken: Exit) -> Bool {
  var reached = Set.of([taken.to]), waiting: List<Place> = [taken.to]
  while waiting.pop() is some(place) {
    for exit in exits[place] {
      if left[exit.stretch] == (if exit.stretch == taken.stretch { 1 } else { 0 }) { continue }
      if exit.to == here { return true }
      if reached.add(exit.to) { waiting.push(exit.to) }
    }
  }

  false
}
