// What closing stops does to a pack's trips. This is written from README.md, for claims alone.
part of closures

pub spec fn has_stops(trips: [Trip], names: [Text]) -> Bool {
  every name in names {
    any trip in trips { calls_at(trip, name) }
  }
}

spec fn calls_at(trip: Trip, stop: Text) -> Bool {
  any call in trip.calls { call.stop == stop }
}

pub spec fn is_set_of(stops: Set<Text>, names: [Text]) -> Bool {
  every stop: Text { stops.has(stop) == names.has(stop) }
}

// Each trip has one part, with its day, its line and just its open calls, in their order.
pub spec fn are_open_parts(parts: [Trip], trips: [Trip], closed: Set<Text>) -> Bool {
  parts.size == trips.size and every at, trip in trips { is_open_part(parts[at], trip, closed) }
}

spec fn is_open_part(open: Trip, whole: Trip, closed: Set<Text>) -> Bool {
  open.day == whole.day and open.line == whole.line and open.calls == open_calls(whole, closed)
}

spec fn open_calls(trip: Trip, closed: Set<Text>) -> [Call] {
  trip.calls.filter(call => not closed.has(call.stop))
}

pub spec fn is_long_enough(trip: Trip, closed: Set<Text>) -> Bool {
  open_calls(trip, closed).size >= 2
}
