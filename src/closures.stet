// Takes the calls at closed stops out of the trips that `fit` has chosen.
part closures_rules

import system
import ./timetable { Call, Trip, time_text }

pub type BadClosure = no_such_stop(Text) | too_short(Trip)

pub BadClosure is Shown {
  fn text(self) -> LogLine {
    system.unquoted_line(match self {
      :no_such_stop(name) => "the timetable has no stop \"{name}\""
      :too_short(trip) => {
        start = trip.calls[0]
        which = "{trip.day} {time_text(start.minute)} line {trip.line} from {start.stop}"
        "--closed would leave a trip with fewer than two stops: {which}"
      }
    })
  }
}

// The stops with these names. Some trip has to call at each.
pub fn stops_named(trips: [Trip], names: [Text]) -> Set<Text> {
  claim succeeds == has_stops(trips, names)
  claim if succeeds { is_set_of(result, names) }

  var unseen = Set.of(names)
  for at, trip in trips {
    invariant every stop: Text {
      unseen.has(stop) == (names.has(stop) and not any seen in trips[..at] { calls_at(seen, stop) })
    }

    if unseen.is_empty() { break }
    for call in trip.calls { _ = unseen.swap_remove(call.stop) }
  }

  for name in names {
    if unseen.has(name) { fail BadClosure.no_such_stop(name) }
  }

  Set.of(names)
}

// All of the trips, with just their open calls. It fails rather than lose one.
pub fn skip_stops(take trips: List<Trip>, closed: Set<Text>) -> List<Trip> {
  claim succeeds == every trip in old trips { open_calls(trip, closed).size >= 2 }
  claim if succeeds { are_open_parts(result, old trips, closed) }

  // Whoever waits at an open stop gets the same bus, at the same minute, with the same boarding
  // rule.
  claim if succeeds {
    every at, trip in old trips {
      result[at].day == trip.day
        and every call in trip.calls { closed.has(call.stop) or result[at].calls.has(call) }
    }
  }

  for trip in trips {
    if trip.calls.count(call => not closed.has(call.stop)) < 2 { fail BadClosure.too_short(trip) }
  }

  packable_parts(trips, closed)
}

// This leaves out a trip that's too short for a pack, so it's for measuring and not for saving.
// Such a trip mustn't cause a refusal if its date doesn't fit anyway.
pub fn packable_parts(take trips: List<Trip>, closed: Set<Text>) -> List<Trip> {
  claim are_open_parts(result, long_enough(old trips, closed), closed)

  if closed.is_empty() { return trips }

  var parts = List<Trip>()
  for trip in take trips {
    Trip { day, line, calls } = take trip
    open = calls.into_filtered(call => not closed.has(call.stop))
    if open.size >= 2 { parts.push(Trip { day, line, calls: open }) }
  }

  parts
}
