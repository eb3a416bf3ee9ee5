// Takes the calls at closed stops out of the trips that `fit` has chosen.
part closures_rules

import system
import ./timetable { Call, Trip, time_text }

pub type BadClosure = no_such_stop(Text) | too_short(Trip)

pub BadClosure is Shown {
  fn text(self) -> LogLine {
    system.unquoted_line(match self {
      :no_such_stop(name) => "the timetable has no stop \"{name}\""
      :too_short(trip) => "--closed {short_trip_reason(trip)}"
    })
  }
}

pub fn short_trip_reason(trip: Trip) -> Text {
  start = trip.calls[0]
  which = "{trip.day} {time_text(start.minute)} line {trip.line} from {start.stop}"
  "would leave a trip with fewer than two stops: {which}"
}

// The stops with these names. Some trip has to call at each.
pub fn stops_named(trips: [Trip], names: [Text]) -> Set<Text> {
  claim succeeds == has_stops(trips, names)
  claim if succeeds { is_set_of(result, names) }

  var unseen = Set.of(names)
  for at, trip in trips {
    invariant every stop: Text {
      unseen.has(stop) == (names.has(stop) and not any seen in trips[..at] { calls_at(seen, stop) })
    }

    if unseen.is_empty() { break }
    for call in trip.calls { _ = unseen.swap_remove(call.stop) }
  }

  for name in names {
    if unseen.has(name) { fail BadClosure.no_such_stop(name) }
  }

  Set.of(names)
}

// A pack can't hold what would be left of such a trip.
pub fn is_short(trip: Trip, closed: Set<Text>) -> Bool {
  claim result == not is_long_enough(trip, closed)

  not closed.is_empty() and trip.calls.count(call => not closed.has(call.stop)) < 2
}

// All of the trips, with just their open calls. It fails rather than lose one.
pub fn skip_stops(take trips: List<Trip>, closed: Set<Text>) -> List<Trip> {
  claim succeeds == every trip in old trips { is_long_enough(trip, closed) }
  claim if succeeds { are_open_parts(result, old trips, closed) }

  // Whoever waits at an open stop gets the same bus, at the same minute, with the same boarding
  // rule.
  claim if succeeds {
    every at, trip in old trips {
      result[at].day == trip.day
        and every call in trip.calls { closed.has(call.stop) or result[at].calls.has(call) }
    }
  }

  if closed.is_empty() { return trips }

  var parts = List<Trip>()
  for trip in take trips {
    if is_short(trip, closed) { fail BadClosure.too_short(trip) }
    Trip { day, line, calls } = take trip
    parts.push(Trip { day, line, calls: calls.into_filtered(call => not closed.has(call.stop)) })
  }

  parts
}
