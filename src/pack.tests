import ./samples { trip }

// The numbers of patterns, profiles and groups.
fn Pack.counts(self) -> (Int, Int, Int) { (@patterns.size, @profiles.size, @groups.size) }

test "a series runs on through midnight" {
  pack = Pack.of([trip("A B", [1420, 1425]), trip("A B", [1440, 1445]), trip("A B", [1460, 1465])])
  expect pack.counts() == (1, 1, 1)
  expect pack.groups[0].series == [Series { first: 1420, count: 3, interval: 20 }]
}

test "a short trip uses part of the full route's pattern and profile" {
  pack = Pack.of([trip("B C", [0, 3]), trip("A B C D", [10, 12, 15, 19])])
  expect pack.counts() == (1, 1, 2)
  expect pack.groups[0].pattern == Place { index: 0, offset: 1 }
  expect pack.groups[0].profile == Place { index: 0, offset: 1 }
}

test "a slower trip shares the pattern, and has its own profile" {
  expect Pack.of([trip("A B C", [0, 2, 5]), trip("A B C", [10, 12, 16])]).counts() == (1, 2, 2)
}

test "a trip with other boarding rules shares the profile, and has its own pattern" {
  expect Pack.of([trip("A B C", [0, 2, 5]), trip("B! C", [12, 15])]).counts() == (2, 1, 2)
}

test "other days and lines share both, in groups of their own" {
  trips = [
    trip("A B", [0, 2]),
    trip("A B", [10, 12], day: "sunday"),
    trip("A B", [20, 22], line: "7"),
  ]
  expect Pack.of(trips).counts() == (1, 1, 3)
}
