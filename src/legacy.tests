// These tests call the real Go code.
import ./samples { Sketch, sketched_trips, trip }

test "the old reader reads what the old writer wrote" (sketches: List<Sketch>) {
  trips = sketched_trips(sketches)
  expect Reader.open(Legacy.write(trips)).trips() == trips
}

test "the old reader lists stops and their departures" {
  reader = Reader.open(Legacy.write([trip("Töölö Kamppi! Ruoholahti", [1438, 1442, 1450])]))
  expect reader.stops() == ["Kamppi", "Ruoholahti", "Töölö"]
  expect reader.departures("Kamppi") == [
    Departure {
      day: "weekday",
      minute: 1442,
      line: "55",
      destination: "Ruoholahti",
      can_board: false,
    },
  ]
}

test "the old reader says why it refuses a file" {
  expect Reader.open("trip,line") fails glue.LibraryError { message: "it isn't a timetable pack" }
}
