// What a cart takes, and the trips that it makes.
import ./cart_rules { is_in_order, is_true_of, load_of, makes_sense }
import ./layout { Layout, Length, show }
import ./picks { Pick, PickError, check_picks }
import ./route { Route }

// An amount in any one unit, such as kilograms or boxes. It's exact, so a cart can be exactly full.
pub type Load = Decimal(3)

pub const max_capacity: Load = 100_000_000_000_000

// The most that all of a list's trips may add up to.
pub const max_trips_length: Length = 1_000_000_000_000_000

// Its order, by aisle, depth, name and then load, is the one that's cut into trips.
pub data LoadedPick { pick: Pick, load: Load }

pub LoadedPick is Ordered

// `picks` are what it carries, in the order above. `route` has the order of collecting them.
pub data Trip { route: Route, load: Load, picks: List<LoadedPick> }

pub data Itinerary { trips: List<Trip>, length: Length }

// If several apply, the first is reported.
pub type TripError =
  | bad_capacity(capacity: Load)
  | negative_load(loaded: LoadedPick)
  | not_in_warehouse(reason: PickError)
  | too_much_for_cart(loaded: LoadedPick, capacity: Load)
  | too_long

pub TripError is Shown {
  fn text(self) -> Text {
    match self {
      :bad_capacity(capacity) => "the capacity is {show_load(capacity)}, "
        + "but has to be above 0 and at most {show_load(max_capacity)}"
      :negative_load(loaded) => "{has_load(loaded)}, but a load can't be negative"
      :not_in_warehouse(reason) => "{reason}"
      :too_much_for_cart(loaded, capacity) =>
        "{has_load(loaded)}, but the cart takes {show_load(capacity)}"
      :too_long => "the trips add up to more than {show(max_trips_length)}"
    }
  }
}

fn has_load(loaded: LoadedPick) -> Text {
  "\"{loaded.pick.item}\" has a load of {show_load(loaded.load)}"
}

pub fn show_load(load: Load) -> Text { load.text().without_trailing_zeros() }

pub fn is_capacity(load: Load) -> Bool { 0 < load <= max_capacity }

pub fn without_loads(picks: [LoadedPick]) -> List<Pick> { picks.map(loaded => loaded.pick) }

// Fails unless the cart could fetch each pick by itself.
pub fn check_cart(layout: Layout, picks: [LoadedPick], capacity: Load) {
  proved require is_in_order(picks)
  claim succeeds == makes_sense(layout, picks, capacity)
  claim if fails error {
    error is not :too_long and is_true_of(error, layout, picks, capacity)
  }

  if not is_capacity(capacity) { fail TripError.bad_capacity(capacity) }
  if picks.first_where(loaded => loaded.load < 0) is some(negative) {
    fail TripError.negative_load(negative)
  }

  check_picks(layout, without_loads(picks)) catch reason { fail TripError.not_in_warehouse(reason) }
  if picks.first_where(loaded => loaded.load > capacity) is some(excess) {
    fail TripError.too_much_for_cart(excess, capacity)
  }
}

// How many of the first picks fit the cart together.
pub fn count_that_fit(picks: [LoadedPick], capacity: Load) -> Size {
  proved require capacity >= 0
  claim result <= picks.size
    and every count in 0..=result { load_of(picks[..count]) <= capacity.units }
  claim result == picks.size or load_of(picks[..result + 1]) > capacity.units

  var room = capacity
  for count, loaded in picks {
    invariant room.units == capacity.units - load_of(picks[..count])

    if loaded.load > room { return count }
    room -= loaded.load
  }

  picks.size
}
