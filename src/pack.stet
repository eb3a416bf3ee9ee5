// Factors trips into the parts that a pack can share. FORMAT.md says what each part means.
import ./intervals { Series }
import ./sharing { Place }
import ./timetable { Minute, Trip }

// Boarding belongs to the pattern, so routes that differ only in boarding never share one.
pub data PatternStop { stop: Text, can_board: Bool }

pub data Group {
  day: Text,
  line: Text,
  stop_count: Size,
  pattern: Place,
  profile: Place,
  series: List<Series>,
}

pub data Pack {
  patterns: List<List<PatternStop>>,
  profiles: List<List<Minute>>,
  groups: List<Group>,
}

pub fn Pack.of(trips: [Trip]) -> Pack {
  alike = starts_by_shape(trips).entry_list()
  patterns = sharing.share(alike.map(entry => entry.key.route))
  profiles = sharing.share(alike.map(entry => entry.key.legs))

  var groups = List<Group>()
  for at, entry in alike {
    shape = entry.key
    groups.push(Group {
      day: shape.day,
      line: shape.line,
      stop_count: shape.route.size,
      pattern: patterns.places[at],
      profile: profiles.places[at],
      series: intervals.cover(entry.value),
    })
  }

  Pack { patterns: patterns.wholes, profiles: profiles.wholes, groups }
}

// All that there is to a trip, apart from when it starts.
data Shape { day: Text, line: Text, route: List<PatternStop>, legs: List<Minute> }

fn Shape.of(trip: Trip) -> Shape {
  calls = trip.calls
  Shape {
    day: trip.day,
    line: trip.line,
    route: calls.map(call => PatternStop { stop: call.stop, can_board: call.can_board }),
    legs: List.filled_by(calls.size - 1, at => calls[at + 1].minute - calls[at].minute),
  }
}

fn starts_by_shape(trips: [Trip]) -> Map<Shape, List<Minute>> {
  var starts = Map<Shape, List<Minute>>()
  for trip in trips {
    starts.get_or_insert(Shape.of(trip), []).push(trip.calls[0].minute)
  }

  starts
}
