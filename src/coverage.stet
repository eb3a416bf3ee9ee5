// Finds how many dates a pack can cover. A date is kept out if the pack would be too large with it,
// or if it has a short trip, which is one with fewer than two open calls.
part coverage_rules

import time { Date }
import ./closures
import ./selection { Period }
import ./timetable { Trip }
import ./writers { pack_size }

// The chosen lines' trips, which are still whole, and the stops that are closed.
pub data Network { trips: List<Trip>, closed: Set<Text> }

// The trips of the period's pack, both when it's measured and when it's saved. They're chosen while
// they're whole, since one may still be running only to a closed stop.
pub fn Network.trips_for(self, period: Period) -> List<Trip> {
  closures.skip_stops(period.covered(@trips), @closed)
}

fn Network.measure(self, period: Period) -> Int { pack_size(@trips_for(period)) }

// `obstacle` is what keeps out the next date, if the timetable has one.
pub data Coverage { period: Period, obstacle: Obstacle? }

pub type Obstacle = too_large(size: Int) | short_trip(Trip)

pub fn Coverage.next_date(self) -> Date { shifted(@period.last, 1) }

// Covers all that can be covered, or else ends on a date that fits where one more wouldn't. If an
// obstacle keeps out even the first date, it fails with that.
//
// One more date can make a pack smaller, so this never infers one size from another. It closes in
// from a period that was found to fit and a longer one that was found not to.
pub fn Coverage.find(network: Network, wanted: Period, max_bytes: Int) -> Coverage {
  claim if succeeds { result.ends_only_at_obstacle(network, wanted, max_bytes) }

  longest = Coverage.longest(network, wanted)
  longest_size = network.measure(longest.period)
  if longest_size <= max_bytes { return longest }

  periods = candidates(network.trips, longest.period)
  first_size = if periods.size == 1 { longest_size } else { network.measure(periods[0]) }
  if first_size > max_bytes { fail Obstacle.too_large(first_size) }

  var fits = 0, over = periods.size - 1, over_size = longest_size
  while over - fits > 1 {
    // The two never meet, so they end up as neighbors.
    invariant 0 <= fits < over < periods.size
    invariant over_size > max_bytes and was_measured(network, periods[over], over_size)

    guess = (fits + over) / 2
    size = network.measure(periods[guess])
    if size <= max_bytes {
      fits = guess
    } else {
      over = guess
      over_size = size
    }
  }

  proof one_more_date(network.trips, periods[fits], periods[over])
  Coverage { period: periods[fits], obstacle: :too_large(over_size) }
}

// What a pack of any size could cover. No trip is ever dropped, so it ends before a short one.
fn Coverage.longest(network: Network, wanted: Period) -> Coverage {
  claim if succeeds { result.is_longest(network, wanted) }

  short_trips =
    wanted.covered(network.trips.filter(trip => closures.is_short(trip, network.closed)))
  earliest = short_trips.min_by(selection.service_date)
    else return Coverage { period: wanted, obstacle: none }

  date = selection.service_date(earliest)
  if date <= wanted.first { fail Obstacle.short_trip(earliest) }
  period = Period { first: wanted.first, last: shifted(date, -1) }
  Coverage { period, obstacle: :short_trip(earliest) }
}

// A date with no trips adds nothing to a pack, so an earlier end is only worth trying if it's the
// eve of a service day. The earliest comes first.
fn candidates(trips: [Trip], longest: Period) -> List<Period> {
  claim result.last() == longest
  claim every period in result { period.first == longest.first }
  claim every at in 1..result.size {
    result[at - 1].last < longest.last and adds_one_date(trips, result[at - 1], result[at])
  }

  later = later_service_dates(longest, trips)
  later.map(date => Period { first: longest.first, last: shifted(date, -1) }) + [longest]
}

fn later_service_dates(period: Period, trips: [Trip]) -> List<Date> {
  claim every date in result {
    period.first < date <= period.last and any trip in trips { time.parsed_date(trip.day) == date }
  }

  claim every trip in trips {
    if time.parsed_date(trip.day) is some(date) and period.first < date <= period.last {
      result.has(date)
    }
  }

  claim every at, date in result {
    every earlier in 0..at { time.epoch_day(result[earlier]) < time.epoch_day(date) }
  }

  later = trips.map(selection.service_date).filter(date => period.first < date <= period.last)
  dates = Set.of(later).keys().sorted()
  prove every at, date in dates {
    every earlier in 0..at { dates[earlier] != date }
  }

  dates
}

fn shifted(date: Date, days: Int) -> Date {
  claim time.epoch_day(result) == time.epoch_day(date) + days

  date.plus_days(days) else panic("it's among the timetable's dates")
}
