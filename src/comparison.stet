// Compares two packs as the old reader sees them. The order that it lists things in doesn't matter.
import ./legacy { Reader }

table Side | sign: Str {
  old_only | "-"
  new_only | "+"
}

// Each difference is a line for people to read.
pub data Comparison { stop_count: Int, departure_count: Int = 0, differences: List<Text> = [] }

// The old reader was asked for both packs' trips, and for the departures from every stop that
// either names. Each time it gave the same ones for both, equally often.
pub spec fn were_read_alike(old_pack: Reader, new_pack: Reader) -> Bool {
  had_same_trips(old_pack, new_pack)
    and any Reader.stops(first) returned old_stops {
      any Reader.stops(second) returned new_stops {
        first == old_pack
          and second == new_pack
          and every stop in old_stops + new_stops { had_same_departures(old_pack, new_pack, stop) }
      }
    }
}

spec fn had_same_trips(old_pack: Reader, new_pack: Reader) -> Bool {
  any Reader.trips(first) returned olds {
    any Reader.trips(second) returned news {
      first == old_pack and second == new_pack and is_permutation(olds, news)
    }
  }
}

spec fn had_same_departures(old_pack: Reader, new_pack: Reader, stop: Str) -> Bool {
  any Reader.departures(first, first_stop) returned olds {
    any Reader.departures(second, second_stop) returned news {
      first == old_pack
        and second == new_pack
        and first_stop == stop
        and second_stop == stop
        and is_permutation(olds, news)
    }
  }
}

pub fn Comparison.of(old_pack: Reader, new_pack: Reader) -> Comparison {
  claim if result.is_same() { were_read_alike(old_pack, new_pack) }

  stops = Set.of(old_pack.stops() + new_pack.stops()).keys().sorted()
  var comparison = Comparison { stop_count: stops.size }
  for at, stop in stops {
    invariant if comparison.is_same() {
      every done in stops[..at] { had_same_departures(old_pack, new_pack, done) }
    }

    departures = old_pack.departures(stop)
    comparison.departure_count += departures.size
    for (side, departure) in unmatched(departures, new_pack.departures(stop)) {
      comparison.differences.push("{side.sign} from {stop}: {departure.description()}")
    }
  }

  // Departures don't show when a trip reaches its last stop, or which of them one bus makes.
  for (side, trip) in unmatched(old_pack.trips(), new_pack.trips()) {
    comparison.differences.push("{side.sign} trip: {trip.description()}")
  }

  comparison
}

pub fn Comparison.is_same(self) -> Bool { @differences.is_empty() }

pub fn Comparison.report(self) -> List<Text> {
  if not @is_same() { return @differences }
  departures = @departure_count.with_noun("departure", "departures")
  stops = @stop_count.with_noun("stop", "stops")
  ["Both packs have the same trips, and the same {departures} at {stops}."]
}

// Pairs off equal items, and returns those that are left over.
fn unmatched<T: Ordered + Copy + Owned>(
  take old_items: List<T>,
  take new_items: List<T>,
) -> List<(Side, T)> {
  claim if result.is_empty() { is_permutation(old_items, new_items) }

  old_items.sort()
  new_items.sort()
  var left_over = List<(Side, T)>(), old_at = 0, new_at = 0
  while old_at < old_items.size and new_at < new_items.size {
    invariant if left_over.is_empty() {
      old_at == new_at and old_items[..old_at] == new_items[..new_at]
    }

    if old_items[old_at] == new_items[new_at] {
      old_at += 1
      new_at += 1
    } else if old_items[old_at] < new_items[new_at] {
      left_over.push((:old_only, old_items[old_at]))
      old_at += 1
    } else {
      left_over.push((:new_only, new_items[new_at]))
      new_at += 1
    }
  }

  for item in old_items[old_at..] { left_over.push((:old_only, item)) }
  for item in new_items[new_at..] { left_over.push((:new_only, item)) }
  left_over
}
