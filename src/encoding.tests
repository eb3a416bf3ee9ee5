// These tests give our bytes to the real Go reader.
import ./legacy { Legacy, Reader }
import ./samples { Sketch, departures_from, have_same_items, sketched_trips, trip }
import ./timetable { Call, Minute, Trip }

fn expect_exact_and_no_larger(trips: [Trip]) {
  file = encode(Pack.of(trips))
  reader = Reader.open(file)
  expect have_same_items(reader.trips(), trips)
  expect file.size <= Legacy.write(trips).size

  // The comparison can't see a slip that the reader makes in both packs.
  stops = Set.of(trips.flat_map(one => one.calls.map(call => call.stop))).keys().sorted()
  expect reader.stops() == stops
  for stop in stops {
    expect have_same_items(reader.departures(stop), departures_from(stop, trips))
  }
}

test "trips with much in common read back" (sketches: List<Sketch>) {
  expect_exact_and_no_larger(sketched_trips(sketches))
}

type SomeCalls = List<Call> where it.size >= 2

test "trips with any names and minutes read back" (drawn: List<(Text, Text, SomeCalls)>) {
  expect_exact_and_no_larger(drawn.map(((day, line, calls)) => {
    Trip { day, line, calls: calls.sorted_by(call => call.minute) }
  }))
}

test "trips with nothing in common read back, when indexes take two bytes" {
  expect_exact_and_no_larger(
    List.filled_by(300, n => trip("A{n} B{n}!", [n, 2 * n], "day {n}", "{n}"))
  )
}

test "Saturday's 24:10 and Sunday's 00:10 stay apart" {
  expect_exact_and_no_larger([
    trip("A B", [1430, 1445], day: "saturday"),
    trip("A B", [1450, 1465], day: "saturday"),
    trip("A B", [10, 25], day: "sunday"),
    trip("A B", [10, 25], day: "saturday"),
  ])
}

test "a partial route keeps its own boarding rules, whatever the full route's are" {
  full = trip("A {each("B", "B!")} {each("C", "C!")} D", [0, 1, 2, 3])
  partial = trip("{each("B", "B!")} {each("C", "C!")}", [11, 12])
  expect_exact_and_no_larger([full, partial])
}

test "a series may run to the format's last minute" {
  expect_exact_and_no_larger([trip("A B", [0, 5]), trip("A B", [65_530, 65_535])])
}

test "trips with much in common read back when they end at the last minute" (
  sketches: List<Sketch>,
) {
  trips = sketched_trips(sketches)
  end = trips.flat_map(one => one.calls.map(call => call.minute)).max() else 0
  expect_exact_and_no_larger(trips.map(one => {
    Trip {
      ..one,
      calls: one.calls.map(call => Call { ..call, minute: call.minute + (65_535 - end) }),
    }
  }))
}

test "a single trip gets the same bytes as from the old writer" {
  trips = [trip("Töölö Kamppi! Ääninen Töölö", [1438, 1438, 1700, 1701])]
  expect encode(Pack.of(trips)) == Legacy.write(trips)
}

test "a pack that shares everything, worked by hand from FORMAT.md" {
  trips = [
    trip("A B! C", [1430, 1432, 1437], "d", "7"),
    trip("A B! C", [1450, 1452, 1457], "d", "7"),
    trip("B! C", [60, 65], "d", "7"),
  ]
  parts: List<List<u8>> = [
    ['B', 'S', 'T', 'P', 1],
    [1, 1, 'd', 1, 1, '7', 3, 1, 'A', 1, 'B', 1, 'C'],
    [1, 3, 0, 3, 4],  // the pattern
    [1, 2, 2, 5],     // the profile
    [2],
    [0, 0, 3, 0, 0, 0, 0, 1, 0x96, 0x0b, 2, 20],  // the whole route, at 23:50 and 24:10
    [0, 0, 2, 0, 1, 0, 1, 1, 60, 1],              // from B on, at 01:00
    [0xec, 0xf0, 0x0b, 0x66],                     // the checksum, from zlib
  ]
  expect encode(Pack.of(trips)) == parts.flat_map(part => part)
}
