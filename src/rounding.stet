// Rounds lengths for printing, so that they still add up.
import ./pickpath/pickpath { Itinerary, Length, Route }
import ./rounding_proofs
import ./rounding_rules {
  adds_up, are_rounded, is_rounded, is_rounded_route, is_rounded_trip, last_place, nearest_to,
  step_lengths, trip_lengths,
}

pub type Decimals = Int where 0 <= it <= 3, "has to be a whole number from 0 to 3"

// The same walk, with its length rounded to the nearest, and steps that add up to that.
pub fn round_route(take route: Route, decimals: Decimals) -> Route {
  proved require adds_up(step_lengths(route), route.length)
  claim result.length.units == nearest_to(old route.length, decimals)
  claim is_rounded(result.length, old route.length, decimals)
  claim is_rounded_route(result, old route, decimals)

  var rounded = route
  fit_route(edit rounded, nearest(rounded.length, decimals), decimals)
  rounded
}

// The same trips, with their total rounded to the nearest. They add up to that, and each one's
// steps add up to it.
pub fn round_trips(take itinerary: Itinerary, decimals: Decimals) -> Itinerary {
  spec exact = (old itinerary).trips

  proved require exact.sum(trip => trip.route.length.units) == itinerary.length.units
  proved require every trip in exact { adds_up(step_lengths(trip.route), trip.route.length) }
  claim result.length.units == nearest_to(old itinerary.length, decimals)
  claim is_rounded(result.length, old itinerary.length, decimals)
  claim are_rounded(trip_lengths(result.trips), trip_lengths(exact), result.length, decimals)
  claim every at, trip in result.trips { is_rounded_trip(trip, exact[at], decimals) }

  total = nearest(itinerary.length, decimals)
  lengths = round_parts(itinerary.trips.map(trip => trip.route.length), total, decimals)

  var trips = take itinerary.trips
  for at, edit trip in trips { fit_route(edit trip.route, lengths[at], decimals) }
  Itinerary { trips, length: total }
}

fn fit_route(edit route: Route, total: Length, decimals: Decimals) {
  proved require adds_up(step_lengths(route), route.length)
  proved require is_rounded(total, route.length, decimals)
  claim route.length == total and is_rounded_route(route, old route, decimals)

  // There's nothing to round, and a long route shouldn't wait for it.
  if decimals == Length.places { return }

  lengths = round_parts(route.steps.map(step => step.length), total, decimals)
  for at, edit step in route.steps { step.length = lengths[at] }
  route.length = total
}

// What a 1 in the last printed place is worth, in thousandths.
table unit_of(decimals: Decimals) -> Int {
  0 => 1000
  1 => 100
  2 => 10
  3 => 1
}

// A half goes up.
fn nearest(length: Length, decimals: Decimals) -> Length {
  proved require length >= 0
  claim result.units == nearest_to(length, decimals) and is_rounded(result, length, decimals)

  length.round(decimals, :half_up) else panic("a length is far below the largest number")
}

// Rounds each part up or down, so that they add up to `total`, which is their sum rounded up or
// down. The parts with the largest remainders go up, and the earlier of two that tie. So if the
// nearest lengths add up to the total, they're the answer.
fn round_parts(parts: [Length], total: Length, decimals: Decimals) -> List<Length> {
  spec sum = parts.sum(part => part.units)

  proved require every part in parts { part >= 0 }
  proved require total.units % last_place(decimals) == 0
  proved require sum - last_place(decimals) < total.units < sum + last_place(decimals)
  claim are_rounded(result, parts, total, decimals)

  unit = unit_of(decimals)
  remainders = parts.map(part => part.units % unit)
  ups = (total.units - parts.sum(part => part.units) + remainders.sum()) / unit

  // That division is exact, and enough parts have a remainder for so many to go up.
  proof rounding_proofs.remainders_are_small(parts, remainders, decimals)
  prove total.units == sum - remainders.sum() + unit * ups by { cases decimals }
  prove 0 <= ups <= remainders.count(each => each > 0) by { cases decimals }

  cutoff = find_cutoff(remainders, ups, unit)
  var rounded = List<Length>(), ups_at_cutoff = ups - remainders.count(each => each > cutoff)
  spec ties_to_win = ups_at_cutoff
  for at, part in parts {
    invariant rounded.size == at
    invariant ups_at_cutoff == max(ties_to_win - remainders[..at].count(each => each == cutoff), 0)
    invariant rounded.sum(each => each.units)
      == parts[..at].sum(each => each.units)
        - remainders[..at].sum()
        + unit * (remainders[..at].count(each => each > cutoff) + ties_to_win - ups_at_cutoff)
    invariant every i, each in rounded {
      (each.units == parts[i].units - remainders[i] and remainders[i] <= cutoff)
        or (each.units == parts[i].units - remainders[i] + unit and remainders[i] >= max(cutoff, 1))
    }

    remainder = remainders[at]
    wins_tie = remainder == cutoff and ups_at_cutoff > 0
    if wins_tie { ups_at_cutoff -= 1 }

    down = part.units - remainder
    rounded.push(Length.units(if remainder > cutoff or wins_tie { down + unit } else { down }))
  }

  // There were enough ties, so exactly `ups` parts went up.
  prove remainders.count(each => each >= cutoff)
    == remainders.count(each => each > cutoff) + remainders.count(each => each == cutoff)
  prove ups_at_cutoff == 0
  prove every i, each in rounded { each >= 0 and is_rounded(each, parts[i], decimals) } by {
    cases decimals
  }

  // The cutoff is on one side of a half, so every part that misses its nearest does so that way.
  proof rounding_proofs.misses_add_up(rounded, parts, decimals, 2 * cutoff >= unit)
  rounded
}

// The least remainder among the largest `ups` of them, found by halving the range below `unit`.
fn find_cutoff(remainders: [Int], ups: Int, unit: Int) -> Int {
  proved require unit >= 1 and every each in remainders { 0 <= each < unit }
  proved require 0 <= ups <= remainders.count(each => each > 0)
  claim 0 <= result < unit
  claim remainders.count(each => each > result) <= ups <= remainders.count(each => each >= result)
  claim result > 0 or ups == 0

  var low = 0, high = unit - 1
  while low < high {
    middle = (low + high) / 2
    if remainders.count(each => each > middle) < ups { high = middle } else { low = middle + 1 }
  }

  low
}
