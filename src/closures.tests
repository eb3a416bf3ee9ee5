import ./samples { trip }

fn closed(names: Str) -> Set<Text> { Set.of(names.words().map(name => "{name}")) }

test "a bus drives past a closed stop each time, wherever it is in the trip" {
  whole = trip("A B C! B D", [1438, 1440, 1443, 1443, 1450])
  (names, expected) = each(
    ("", whole),
    ("E", whole),
    ("A", trip("B C! B D", [1440, 1443, 1443, 1450])),
    ("B", trip("A C! D", [1438, 1443, 1450])),
    ("D", trip("A B C! B", [1438, 1440, 1443, 1443])),
    ("A B", trip("C! D", [1443, 1450])),
    ("A C D", trip("B B", [1440, 1443])),
  )
  expect skip_stops([whole], closed(names)) == [expected]
}

test "trips that differ only at a closed stop are still two buses" {
  trips = [trip("A B C", [0, 2, 5]), trip("A B! C", [0, 3, 5])]
  expect skip_stops(trips, closed("B")) == [trip("A C", [0, 5]), trip("A C", [0, 5])]
}

test "a trip with one open call, or none, is refused" {
  (long, short) = (trip("C D E", [0, 2, 5]), trip("A B A", [0, 3, 6]))
  stops = closed(each("A E", "A B E"))
  expect skip_stops([long, short], stops) fails :too_short(_)
  expect skip_stops([long], stops) == [trip("C D", [0, 2])]
}

test "a stop is closed by its exact name, however often that's given" {
  trips = [trip("A B", [0, 5]), trip("B C", [0, 5])]
  expect stops_named(trips, ["C", "A", "C"]) == closed("A C")
  expect stops_named(trips, []).is_empty()
  expect stops_named(trips, ["A", each("c", "C ", "", "A,B", "55")]) fails :no_such_stop(_)
}
