// Finds how many dates a pack can cover within a size.
part coverage_rules

import time { Date }
import ./closures
import ./selection { Period }
import ./timetable { Trip }
import ./writers { pack_size }

// `obstacle` is what keeps out the next date, if the timetable has one.
pub data Coverage { period: Period, obstacle: Obstacle? }

pub type Obstacle = too_large(size: Int) | short_trip(Trip)

// Covers all that can be covered, or else ends on a date that fits where one more wouldn't. If an
// obstacle keeps out even the first date, it fails with that.
//
// One more date can make a pack smaller, so this never infers one size from another. It closes in
// from a period that was found to fit and a longer one that was found not to.
pub fn Coverage.find(trips: [Trip], closed: Set<Text>, wanted: Period, max_bytes: Int) -> Coverage {
  claim if succeeds { result.is_full(trips, closed, wanted, max_bytes) }

  longest = Coverage.longest(trips, closed, wanted)
  var long_size = measure(trips, closed, longest.period)
  if long_size <= max_bytes { return longest }

  periods = candidates(trips, longest.period)
  first_size = if periods.size == 1 { long_size } else { measure(trips, closed, periods[0]) }
  if first_size > max_bytes { fail Obstacle.too_large(first_size) }

  var short = 0, long = periods.size - 1
  while long - short > 1 {
    // The two never meet, so they end up as neighbors.
    invariant 0 <= short < long < periods.size
    invariant long_size > max_bytes and was_measured(trips, closed, periods[long], long_size)

    guess = (short + long) / 2
    size = measure(trips, closed, periods[guess])
    if size <= max_bytes {
      short = guess
    } else {
      long = guess
      long_size = size
    }
  }

  proof one_more_date(trips, periods[short], periods[long])
  Coverage { period: periods[short], obstacle: :too_large(long_size) }
}

// What a pack of any size could cover. No trip is ever dropped, so it ends before a short one.
fn Coverage.longest(trips: [Trip], closed: Set<Text>, wanted: Period) -> Coverage {
  claim if succeeds { result.is_longest(trips, closed, wanted) }

  short_trips = wanted.covered(trips.filter(trip => closures.is_short(trip, closed)))
  earliest = short_trips.min_by(selection.service_date)
    else return Coverage { period: wanted, obstacle: none }

  date = selection.service_date(earliest)
  if date <= wanted.first { fail Obstacle.short_trip(earliest) }
  period = Period { first: wanted.first, last: shifted(date, -1) }
  Coverage { period, obstacle: :short_trip(earliest) }
}

fn measure(trips: [Trip], closed: Set<Text>, period: Period) -> Int {
  pack_size(closures.skip_stops(period.covered(trips), closed))
}

// A date with no trips adds nothing to a pack, so a shorter period is only worth trying if it ends
// on the eve of a service day. The shortest comes first.
fn candidates(trips: [Trip], wanted: Period) -> List<Period> {
  claim result.last() == wanted
  claim every period in result { period.first == wanted.first }
  claim every at in 1..result.size {
    result[at - 1].last < wanted.last and adds_one_date(trips, result[at - 1], result[at])
  }

  later = later_service_dates(wanted, trips)
  later.map(date => Period { first: wanted.first, last: shifted(date, -1) }) + [wanted]
}

fn later_service_dates(period: Period, trips: [Trip]) -> List<Date> {
  claim every date in result {
    period.first < date <= period.last and any trip in trips { time.parsed_date(trip.day) == date }
  }

  claim every trip in trips {
    if time.parsed_date(trip.day) is some(date) and period.first < date <= period.last {
      result.has(date)
    }
  }

  claim every at, date in result {
    every earlier in 0..at { time.epoch_day(result[earlier]) < time.epoch_day(date) }
  }

  later = trips.map(selection.service_date).filter(date => period.first < date <= period.last)
  dates = Set.of(later).keys().sorted()
  prove every at, date in dates {
    every earlier in 0..at { dates[earlier] != date }
  }

  dates
}

fn shifted(date: Date, days: Int) -> Date {
  claim time.epoch_day(result) == time.epoch_day(date) + days

  date.plus_days(days) else panic("it's among the timetable's dates")
}

pub fn Coverage.next_date(self) -> Date { shifted(@period.last, 1) }
