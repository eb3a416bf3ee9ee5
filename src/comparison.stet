// Compares two packs as the old reader sees them. The order that it lists things in doesn't matter.
import ./legacy { Reader }

table Side | sign: Str {
  old_only | "-"
  new_only | "+"
}

// Each difference is a line for people to read.
pub data Comparison { stop_count: Int, departure_count: Int = 0, differences: List<Text> = [] }

pub fn Comparison.of(old_pack: Reader, new_pack: Reader) -> Comparison {
  stops = Set.of(old_pack.stops() + new_pack.stops()).keys().sorted()
  var comparison = Comparison { stop_count: stops.size }
  for stop in stops {
    departures = old_pack.departures(stop)
    comparison.departure_count += departures.size
    for (side, departure) in unmatched(departures, new_pack.departures(stop)) {
      comparison.differences.push("{side.sign} from {stop}: {departure.description()}")
    }
  }

  // Departures don't show when a trip reaches its last stop, or which of them one bus makes.
  for (side, trip) in unmatched(old_pack.trips(), new_pack.trips()) {
    comparison.differences.push("{side.sign} trip: {trip.description()}")
  }

  comparison
}

pub fn Comparison.is_same(self) -> Bool { @differences.is_empty() }

pub fn Comparison.report(self) -> List<Text> {
  if not @is_same() { return @differences }
  departures = @departure_count.with_noun("departure", "departures")
  stops = @stop_count.with_noun("stop", "stops")
  ["Both packs have the same trips, and the same {departures} at {stops}."]
}

// Pairs off equal items, and returns those that are left over.
fn unmatched<T: Ordered + Copy + Owned>(
  take old_items: List<T>,
  take new_items: List<T>,
) -> List<(Side, T)> {
  old_items.sort()
  new_items.sort()
  var left_over = List<(Side, T)>(), old_at = 0, new_at = 0
  while old_at < old_items.size and new_at < new_items.size {
    if old_items[old_at] == new_items[new_at] {
      old_at += 1
      new_at += 1
    } else if old_items[old_at] < new_items[new_at] {
      left_over.push((:old_only, old_items[old_at]))
      old_at += 1
    } else {
      left_over.push((:new_only, new_items[new_at]))
      new_at += 1
    }
  }

  for item in old_items[old_at..] { left_over.push((:old_only, item)) }
  for item in new_items[new_at..] { left_over.push((:new_only, item)) }
  left_over
}
