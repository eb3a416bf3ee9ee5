fn every_few(interval: Minute, first: Minute, count: Size) -> Series {
  Series { first, count, interval }
}

fn expand(all_series: [Series]) -> List<Minute> {
  all_series.flat_map(series => {
    List.filled_by(series.count, repeat => Minute(series.first + repeat * series.interval))
  })
}

test "each part of the day gets a series" {
  day = [
    every_few(10, 360, 19),
    every_few(15, 555, 24),
    every_few(10, 910, 18),
    every_few(30, 1110, 16),
  ]
  expect cover(expand(day).reversed()) == day
}

test "uneven minutes past each hour get a series each" {
  day = [every_few(60, 365, 18), every_few(60, 380, 18)]
  expect cover(expand(day)) == day
}

test "a missing trip isn't filled in" {
  expect cover([0, 10, 20, 40, 50]) == [every_few(10, 0, 3), every_few(10, 40, 2)]
}

test "a trip that's a minute off isn't moved" {
  expect cover([0, 10, 20, 31]) == [every_few(10, 0, 3), every_few(1, 31, 1)]
}

test "two trips in the same minute both stay" {
  expect cover([0, 10, 10, 20]) == [every_few(10, 0, 3), every_few(1, 10, 1)]
}

test "the ends of the range" {
  expect cover([]).is_empty()
  expect cover([65_535, 0]) == [every_few(65_535, 0, 2)]
  expect cover(expand([every_few(1, 0, 65_536)])) == [every_few(1, 0, 65_536)]
}

type NearMidnight = Minute where 1430 <= it <= 1450

test "the series have exactly the starts" (crowded: List<NearMidnight>, scattered: List<Minute>) {
  starts = crowded.map(minute => Minute(minute)) + scattered
  series = cover_by(starts, each(Strategy.all))
  expect expand(series).sorted() == starts.sorted()
  expect series.all(one => one.count >= 1 and one.interval >= 1)
}
