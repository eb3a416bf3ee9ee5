// Finds regular intervals among the minutes when some trips start.
import ./timetable { Minute, last_minute }

pub data Series { first: Minute, count: Size, interval: Minute }

// How many of the series' trips start at this minute.
pub spec fn Series.trips_at(self, minute: Int) -> Int {
  range_list(0, @count).count(repeat => @first + repeat * @interval == minute)
}

pub spec fn Series.last_start(self) -> Int { @first + (@count - 1) * @interval }

// It has a trip, and moves forward. A single trip's interval isn't stored, and is always 1.
pub spec fn Series.is_valid(self) -> Bool {
  if @count == 1 { @interval == 1 } else { @count > 1 and @interval >= 1 }
}

pub spec fn Series.ends_among(self, starts: [Minute]) -> Bool {
  @is_valid() and is_start(@last_start(), starts)
}

spec fn is_start(minute: Int, starts: [Minute]) -> Bool {
  0 <= minute <= last_minute and starts.has(Minute(minute))
}

// Returns series that have each of the starts as often as it's given, and no other.
//
// It makes two greedy tries and keeps the better one, which may not be the fewest possible.
pub fn cover(starts: [Minute]) -> List<Series> {
  claim every minute: Minute {
    result.sum(series => series.trips_at(minute)) == starts.count_of(minute)
  }

  claim every series in result { series.ends_among(starts) }

  by_nearest = cover_by(starts, :nearest)
  by_longest = cover_by(starts, :longest)
  if by_longest.size < by_nearest.size { by_longest } else { by_nearest }
}

// How to choose a series' interval.
type Strategy =
  | nearest  // The gap to the next start, which suits an interval that changes during the day.
  | longest  // The gap that reaches the most starts, which suits "at 05 and 20 past each hour".

fn cover_by(starts: [Minute], strategy: Strategy) -> List<Series> {
  claim every minute: Minute {
    result.sum(series => series.trips_at(minute)) == starts.count_of(minute)
  }

  claim every series in result { series.ends_among(starts) }

  var uncovered = Uncovered.of(starts), series = List<Series>()
  minutes = Set.of(starts).keys().sorted()
  for at, first in minutes {
    invariant every minute: Minute {
      series.sum(one => one.trips_at(minute)) + uncovered.count(minute) == starts.count_of(minute)
    }

    invariant every earlier in minutes[..at] { uncovered.count(earlier) == 0 }
    invariant every one in series { one.ends_among(starts) }
    invariant uncovered.is_among(starts)

    while uncovered.has(first) {
      invariant every minute: Minute {
        series.sum(one => one.trips_at(minute)) + uncovered.count(minute) == starts.count_of(minute)
      }

      invariant every earlier in minutes[..at] { uncovered.count(earlier) == 0 }
      invariant every one in series { one.ends_among(starts) }
      invariant uncovered.is_among(starts)

      interval = match strategy {
        :nearest => uncovered.interval_to_nearest(first, minutes[at + 1..])
        :longest => uncovered.interval_of_longest(first, minutes[at + 1..])
      }

      prove every later in minutes[at + 1..] { later > first }
      prove (interval else 1) >= 1

      // With no later start left, any interval gives a series of one.
      taken = uncovered.take_series(first, interval else 1)
      prove taken.ends_among(starts)
      series.push(taken)
    }
  }

  // No start is left over, since each was among the minutes.
  prove every minute: Minute { uncovered.count(minute) == 0 } by { cases minutes.has(minute) }
  series
}

// How many trips start at each minute, and aren't in a series yet.
type Uncovered { counts: Map<Int, Size> }

spec fn Uncovered.is_among(self, starts: [Minute]) -> Bool {
  every minute, _ in @counts { is_start(minute, starts) }
}

fn Uncovered.of(starts: [Minute]) -> Uncovered {
  claim every minute: Minute { result.count(minute) == starts.count_of(minute) }
  claim result.is_among(starts)

  var counts = Map<Int, Size>()
  for start in starts { counts.get_or_insert(start, 0) += 1 }
  Uncovered { counts }
}

fn Uncovered.count(self, minute: Int) -> Int { @counts.get(minute) else 0 }

fn Uncovered.has(self, minute: Int) -> Bool { @count(minute) > 0 }

// A series ends at the first gap, so a poor choice of interval only costs bytes.
fn Uncovered.take_series(edit self, first: Minute, interval: Minute) -> Series {
  claim every start: Int {
    @count(start) + result.trips_at(start) == (old self).count(start)
  }

  claim result.interval == interval
  claim every minute, _ in @counts { (old @counts).has(minute) }
  claim if (old self).has(first) { result.count >= 1 and (old @counts).has(result.last_start()) }
  claim if interval > 0 and (old self).has(first + interval) { result.count != 1 }

  var count: Size = 0, minute = Int(first)
  while @has(minute) {
    invariant minute == first + count * interval
    invariant every known, _ in @counts { (old @counts).has(known) }
    invariant if count == 0 { identical(self, old self) } else { (old self).has(minute - interval) }

    // Each start that leaves the counts joins the series.
    invariant every start: Int {
      @count(start) + Series { first, count, interval }.trips_at(start) == (old self).count(start)
    }

    @counts[minute] = @count(minute) - 1
    count += 1
    minute += interval
  }

  Series { first, count, interval }
}

fn Uncovered.interval_to_nearest(self, first: Minute, later: [Minute]) -> Minute? {
  claim if result is some(interval) { later.has(first + interval) and @has(first + interval) }

  second = try later.first_where(minute => @has(minute))
  second - first
}

fn Uncovered.interval_of_longest(self, first: Minute, later: [Minute]) -> Minute? {
  claim if result is some(interval) { later.has(first + interval) and @has(first + interval) }

  last = try later.last()
  var best: Minute? = none, best_count = 1
  for second in later {
    interval = second - first

    // From here on, the intervals are too wide to fit a longer series in.
    if first + best_count * interval > last { break }

    var count = 1
    while @has(first + count * interval) { count += 1 }
    if count > best_count {
      best = interval
      best_count = count
    }
  }

  best
}
