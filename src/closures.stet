// Takes the calls at closed stops out of the trips that `fit` has chosen.
import system
import ./timetable { Trip, time_text }

pub type BadClosure = no_such_stop(Text) | too_short(Trip)

pub BadClosure is Shown {
  fn text(self) -> LogLine {
    system.unquoted_line(match self {
      :no_such_stop(name) => "the timetable has no stop \"{name}\""
      :too_short(trip) => {
        start = trip.calls[0]
        which = "{trip.day} {time_text(start.minute)} line {trip.line} from {start.stop}"
        "--closed would leave a trip with fewer than two stops: {which}"
      }
    })
  }
}

// The stops with these names. Some trip has to call at each.
pub fn stops_named(trips: [Trip], names: [Text]) -> Set<Text> {
  var unseen = Set.of(names)
  for trip in trips {
    if unseen.is_empty() { break }
    for call in trip.calls { _ = unseen.swap_remove(call.stop) }
  }

  for name in names {
    if unseen.has(name) { fail BadClosure.no_such_stop(name) }
  }

  Set.of(names)
}

// All of the trips, with just their open calls. It fails rather than lose one.
pub fn skip_stops(take trips: List<Trip>, closed: Set<Text>) -> List<Trip> {
  for trip in trips {
    if trip.calls.count(call => not closed.has(call.stop)) < 2 { fail BadClosure.too_short(trip) }
  }

  packable_parts(trips, closed)
}

// This leaves out a trip that's too short for a pack, so it's for measuring and not for saving.
// Such a trip mustn't cause a refusal if its date doesn't fit anyway.
pub fn packable_parts(take trips: List<Trip>, closed: Set<Text>) -> List<Trip> {
  if closed.is_empty() { return trips }

  var parts = List<Trip>()
  for trip in take trips {
    Trip { day, line, calls } = take trip
    open = calls.into_filtered(call => not closed.has(call.stop))
    if open.size >= 2 { parts.push(Trip { day, line, calls: open }) }
  }

  parts
}
