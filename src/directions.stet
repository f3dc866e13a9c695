// Writes a route out for a person to follow.
import unicode
import ./names { quote_if_needed }
import ./pickpath/pickpath { Itinerary, Route, Step, show, show_load }

// A line for each step, with its length, and then the route's length.
pub fn describe(route: Route) -> Text {
  var rows = List<List<Text>>()
  for step in route.steps { rows.push([show(step.length), instruction(step)]) }
  rows.push([show(route.length), "in total"])
  unicode.format_table(rows, [:right, :left])
}

// Each trip's route under a heading, and then their total length.
pub fn describe_trips(itinerary: Itinerary) -> Text {
  var text = ""
  for at, trip in itinerary.trips {
    text.add("trip {at + 1} of {itinerary.trips.size}, load {show_load(trip.load)}\n")
    text.add("{describe(trip.route)}\n")
  }

  text.add("all trips: {show(itinerary.length)}\n")
  text
}

fn instruction(step: Step) -> Text {
  walk = if step.from == step.to { "at the depot" } else { "along {corridor(step)} to {end(step)}" }
  if step.picks.is_empty() { return walk }
  "{walk}, pick {step.picks.map(pick => quote_if_needed(pick.item)).join(", ")}"
}

fn corridor(step: Step) -> Text {
  match step.along {
    :front => "the front"
    :back => "the back"
    :aisle(number) => "aisle {number}"
  }
}

fn end(step: Step) -> Text {
  :in_aisle(aisle, depth) = step.to else return "the depot"
  if step.along is :aisle(_) { "depth {show(depth)}" } else { "aisle {aisle}" }
}
