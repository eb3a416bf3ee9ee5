// Chooses the trips that `fit` puts in a pack. They stay whole, and in the timetable's order.
import system
import ./timetable { Trip }

pub data NoSuchLine { name: Text }

pub NoSuchLine is Shown {
  fn text(self) -> LogLine {
    "the timetable has no line \"{system.unquoted_line(@name)}\""
  }
}

// With no names, all lines are chosen.
pub fn on_lines(take trips: List<Trip>, names: [Text]) -> List<Trip> {
  for name in names {
    if not trips.any(trip => trip.line == name) { fail NoSuchLine { name } }
  }

  trips.retain(trip => names.is_empty() or names.has(trip.line))
  trips
}
