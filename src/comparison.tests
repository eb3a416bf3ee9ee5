import ./legacy { Legacy }
import ./samples { Few, Sketch, have_same_items, sketched_trips, trip }
import ./timetable { Trip }

fn compare(old_trips: [Trip], new_trips: [Trip]) -> Comparison {
  Comparison.of(Reader.open(Legacy.write(old_trips)), Reader.open(Legacy.write(new_trips)))
}

test "the order of trips doesn't matter" {
  trips = [trip("A B C", [0, 1, 2]), trip("B A", [5, 6])]
  expect compare(trips, trips.reversed()).report()
    == ["Both packs have the same trips, and the same 3 departures at 3 stops."]
}

test "a change in boarding is reported at its stop" {
  expect compare([trip("A! B", [1450, 1455])], [trip("A B", [1450, 1455])]).differences == [
    "- from A: weekday 24:10 line 55 to B (no boarding)",
    "+ from A: weekday 24:10 line 55 to B",
    "- trip: weekday line 55, A 24:10 (no boarding), B 24:15",
    "+ trip: weekday line 55, A 24:10, B 24:15",
  ]
}

test "any other change to a departure is reported at its stop" {
  original = trip("A B", [1450, 1455])
  changed: List<Trip> = each(
    [],
    [original, original],
    [original, trip("X Y", [0, 1])],
    [trip("A B", [1451, 1455])],
    [trip("A B", [10, 15])],
    [trip("A C", [1450, 1455])],
    [trip("A B", [1450, 1455], day: "sunday")],
    [trip("A B", [1450, 1455], line: "56")],
  )
  expect compare([original], changed).differences.any(line => line.contains(" from "))
}

test "a later arrival at the last stop is a difference" {
  expect compare([trip("A B", [0, 5])], [trip("A B", [0, 6])]).differences.size == 2
}

test "two trips that swap their ends are a difference, though the departures are the same" {
  overtaking = [trip("A B C", [0, 9, 10]), trip("A B C", [1, 5, 6])]
  in_order = [trip("A B C", [0, 5, 6]), trip("A B C", [1, 9, 10])]
  expect compare(overtaking, in_order).differences.size == 4
}

test "packs are the same just when their trips are" (
  shared: List<Sketch>,
  old_only: Sketch?,
  new_only: Sketch?,
) {
  var old_trips = sketched_trips(shared), new_trips = old_trips.reversed()
  if old_only is some(sketch) { old_trips += sketched_trips([sketch]) }
  if new_only is some(sketch) { new_trips += sketched_trips([sketch]) }
  expect compare(old_trips, new_trips).is_same() == have_same_items(old_trips, new_trips)
}

test "a departure that the reader loses is a difference, though the trips are the same" {
  trips = [trip("A B", [0, 5])]
  Reader.departures.answer_next([])
  expect compare(trips, trips).differences == ["+ from A: weekday 00:00 line 55 to B"]
}

test "what's left over is each side's surplus" (olds: List<Few>, news: List<Few>, item: Few) {
  surplus = olds.count(one => one == item) - news.count(one => one == item)
  left_over = unmatched(olds, news)
  expect left_over.count(one => one == (:old_only, item)) == max(surplus, 0)
  expect left_over.count(one => one == (:new_only, item)) == max(-surplus, 0)
}
