// Chooses where to cut a sorted pick list into trips.
import ./cart { Load, LoadedPick, count_that_fit, without_loads }
import ./layout { Layout }
import ./runs { Ruler }

// A way to cut the list from some pick on. Its first trip stops before the pick at `end`, and the
// best cut from there has the other trips. `length` is that of them all, in thousandths.
internal data Cut { end: Size, length: i128, trip_count: Int }

// The best cut from each pick on, and then one with no trips for the end of the list. The picks
// have to be sorted, and to pass `check_cart`.
//
// This goes from the end so that the trips can be read from the start, which lets the first trip
// settle a tie.
internal fn best_cuts(layout: Layout, picks: [LoadedPick], capacity: Load) -> List<Cut> {
  (ruler, places) = (Ruler.new(layout), without_loads(picks))
  var cuts = List.filled(picks.size + 1, Cut { end: picks.size, length: 0, trip_count: 0 })
  for start in reverse 0..picks.size {
    reach = start + count_that_fit(picks[start..], capacity)
    cuts[start] = best_cut(start, ruler.measure(places[start..reach]), cuts)
  }

  cuts
}

// `lengths` has the length of a trip from `start` with one pick, with two, and so on.
fn best_cut(start: Size, lengths: [Int], cuts: [Cut]) -> Cut {
  var best: Cut? = none
  for last, length in lengths {
    end = start + last + 1
    cut = Cut { end, length: cuts[end].length + length, trip_count: cuts[end].trip_count + 1 }
    if best is some(earlier) and earlier.beats(cut) { continue }
    best = cut
  }

  best else panic("each pick fits the cart by itself")
}

// The least length wins, then the fewest trips, and then the most picks on the first trip.
fn Cut.beats(self, other: Cut) -> Bool {
  (@length, @trip_count, -@end) < (other.length, other.trip_count, -other.end)
}
