// Rounds lengths for printing, so that they still add up.
import ./pickpath/pickpath { Itinerary, Length, Route }

pub type Decimals = Int where 0 <= it <= 3, "has to be a whole number from 0 to 3"

// The same walk, with its length rounded to the nearest, and steps that add up to that.
pub fn round_route(take route: Route, decimals: Decimals) -> Route {
  var rounded = route
  fit_route(edit rounded, nearest(rounded.length, decimals), decimals)
  rounded
}

// The same trips, with their total rounded to the nearest. They add up to that, and each one's
// steps add up to it.
pub fn round_trips(take itinerary: Itinerary, decimals: Decimals) -> Itinerary {
  total = nearest(itinerary.length, decimals)
  lengths = round_parts(itinerary.trips.map(trip => trip.route.length), total, decimals)

  var trips = take itinerary.trips
  for at, edit trip in trips { fit_route(edit trip.route, lengths[at], decimals) }
  Itinerary { trips, length: total }
}

fn fit_route(edit route: Route, total: Length, decimals: Decimals) {
  // There's nothing to round, and a long route shouldn't wait for it.
  if decimals == Length.places { return }

  lengths = round_parts(route.steps.map(step => step.length), total, decimals)
  for at, edit step in route.steps { step.length = lengths[at] }
  route.length = total
}

// What a 1 in the last printed place is worth, in thousandths.
table unit_of(decimals: Decimals) -> Int {
  0 => 1000
  1 => 100
  2 => 10
  3 => 1
}

// A half goes up.
fn nearest(length: Length, decimals: Decimals) -> Length {
  length.round(decimals, :half_up) else panic("a length is far below the largest number")
}

// Rounds each part up or down, so that they add up to `total`, which is their sum rounded up or
// down. The parts with the largest remainders go up, and the earlier of two that tie. So if the
// nearest lengths add up to the total, they're the answer.
fn round_parts(parts: [Length], total: Length, decimals: Decimals) -> List<Length> {
  unit = unit_of(decimals)
  remainders = parts.map(part => part.units % unit)
  ups = (total.units - parts.sum(part => part.units) + remainders.sum()) / unit
  cutoff = find_cutoff(remainders, ups, unit)

  var rounded = List<Length>(), ups_at_cutoff = ups - remainders.count(each => each > cutoff)
  for at, part in parts {
    remainder = remainders[at]
    wins_tie = remainder == cutoff and ups_at_cutoff > 0
    if wins_tie { ups_at_cutoff -= 1 }

    down = part.units - remainder
    rounded.push(Length.units(if remainder > cutoff or wins_tie { down + unit } else { down }))
  }

  rounded
}

// The least remainder among the largest `ups` of them, found by halving the range below `unit`.
fn find_cutoff(remainders: [Int], ups: Int, unit: Int) -> Int {
  var low = 0, high = unit - 1
  while low < high {
    middle = (low + high) / 2
    if remainders.count(each => each > middle) < ups { high = middle } else { low = middle + 1 }
  }

  low
}
