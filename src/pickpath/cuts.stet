// Chooses where to cut a sorted pick list into trips.
part proofs/cartloads, proofs/least_cut

import ./cart { Load, LoadedPick, Trip, count_that_fit, without_loads }
import ./cart_rules {
  fit_in_memory, is_cartload, is_cut_of, is_in_order, length_of, load_of, makes_sense,
  no_cut_is_shorter, places_of,
}
import ./ladder { are_sorted_picks }
import ./layout { Layout, Length }
import ./route { Step }
import ./ruler { Ruler }
import ./rules { distance, is_route, no_route_is_shorter }

// The picks for one trip, and the length of their shortest route, in thousandths.
internal data Run { picks: List<LoadedPick>, length: Int }

// A way to cut the list from some pick on. Its first trip stops before the pick at `end`, and the
// best cut from there has the other trips. `length` is that of them all.
data Cut { end: Size, length: i128, trip_count: Int }

internal fn best_runs(layout: Layout, picks: [LoadedPick], capacity: Load) -> List<Run> {
  proved require makes_sense(layout, picks, capacity), is_in_order(picks)
  claim result.flat_map(run => run.picks) == picks
  claim every run in result { run.picks.size > 0 and load_of(run.picks) <= capacity.units }
  claim no_cut_is_shorter(layout, picks, capacity, result.sum(run => run.length))

  proof nothing_has_no_trips(layout, picks[picks.size..], capacity)
  if picks.is_empty() { return [] }

  // Several trips are one route too, so they're never shorter than a single trip, if that fits.
  if count_that_fit(picks, capacity) == picks.size {
    proof can_be_measured(layout, picks, capacity, 0, picks.size)
    lengths = Ruler.new(layout).measure(without_loads(picks))
    proof one_trip_is_least(layout, picks, capacity, Length.units(lengths[picks.size - 1]))
    return [Run { picks, length: lengths[picks.size - 1] }]
  }

  cuts = best_cuts(layout, picks, capacity)
  var runs = List<Run>(), start = 0
  while start < picks.size {
    invariant 0 <= start <= picks.size and runs.flat_map(run => run.picks) == picks[..start]
    invariant every run in runs { run.picks.size > 0 and load_of(run.picks) <= capacity.units }
    invariant runs.sum(run => run.length) == cuts[0].length - cuts[start].length

    end = cuts[start].end
    runs.push(Run { picks: picks[start..end], length: Int(cuts[start].length - cuts[end].length) })
    start = end
  }

  runs
}

// The best cut from each pick on, and then one with no trips for the end of the list. This goes
// from the end so that the trips can be read from the start, which lets the first trip settle a
// tie.
fn best_cuts(layout: Layout, picks: [LoadedPick], capacity: Load) -> List<Cut> {
  proved require makes_sense(layout, picks, capacity), is_in_order(picks)
  claim result.size == picks.size + 1, result[picks.size].length == 0
  claim no_cut_is_shorter(layout, picks, capacity, result[0].length)
  claim every start in 0..picks.size { fits_cart(picks, capacity, start, result[start].end) }

  (ruler, places) = (Ruler.new(layout), without_loads(picks))
  var cuts = List.filled(picks.size + 1, Cut { end: picks.size, length: 0, trip_count: 0 })

  // The search starts from the end of the list, where nothing is left to walk.
  proof nothing_has_no_trips(layout, picks[picks.size..], capacity)
  for start in reverse 0..picks.size {
    // No way to cut the list from a later pick on beats the one that was found for it.
    invariant every later in start..=picks.size {
      no_cut_is_shorter(layout, picks[later..], capacity, cuts[later].length)
    }

    reach = start + count_that_fit(picks[start..], capacity)
    proof can_be_measured(layout, picks, capacity, start, reach)
    lengths = ruler.measure(places[start..reach])
    best = best_cut(start, lengths, cuts)

    proof lengths_are_least(layout, picks, start, reach, lengths)
    proof bound_extends(layout, picks[start..], capacity, lengths, cuts[start..], best.length)
    cuts[start] = best
  }

  cuts
}

// `lengths` has the length of a trip from `start` with one pick, with two, and so on.
fn best_cut(start: Size, lengths: [Int], cuts: [Cut]) -> Cut {
  claim start < result.end <= start + lengths.size
  claim every last, length in lengths {
    cuts.get(start + last + 1) is some(rest) and result.length <= length + rest.length
  }

  var best: Cut? = none
  for last, length in lengths {
    invariant if best is some(found) {
      start < found.end <= start + last and every done in 0..last {
        cuts.get(start + done + 1) is some(rest) and found.length <= lengths[done] + rest.length
      }
    } else {
      last == 0
    }

    end = start + last + 1
    cut = Cut { end, length: cuts[end].length + length, trip_count: cuts[end].trip_count + 1 }
    if best is some(earlier) and earlier.beats(cut) { continue }
    best = cut
  }

  best else panic("each pick fits the cart by itself")
}

// The least length wins, then the fewest trips, and then the most picks on the first trip.
fn Cut.beats(self, other: Cut) -> Bool {
  (@length, @trip_count, -@end) < (other.length, other.trip_count, -other.end)
}
