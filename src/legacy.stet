// The old writer and reader, which are in Go. legacy.go answers the port.
import glue
import ./timetable { Departure, Trip }

// The old reader, with one pack open.
pub foreign type Reader

pub port Legacy {
  // Returns a pack that lists every trip separately.
  write(trips: [Trip]) readonly -> List<u8>

  Reader.open(file: [u8]) readonly -> Reader fails glue.LibraryError
  Reader.stops(self) readonly -> List<Text>
  Reader.departures(self, stop: Str) readonly -> List<Departure>
  Reader.trips(self) readonly -> List<Trip>
}
