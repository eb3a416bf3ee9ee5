// Chooses the trips that `fit` puts in a pack. They stay whole, and in the timetable's order.
part selection_rules

import system
import time { Date }
import ./timetable { Trip }

pub type BadChoice = no_such_line(Text) | not_a_date(Text) | outside(Date, Period)

pub BadChoice is Shown {
  fn text(self) -> LogLine {
    system.unquoted_line(match self {
      :no_such_line(name) => "the timetable has no line \"{name}\""
      :not_a_date(day) => "--from needs real dates, written YYYY-MM-DD, and \"{day}\" isn't one"
      :outside(date, dates) => "{date} is outside the timetable's dates, {dates.description()}"
    })
  }
}

// With no names, all lines are chosen.
pub fn on_lines(take trips: List<Trip>, names: [Text]) -> List<Trip> {
  claim succeeds == has_lines(old trips, names)
  claim if succeeds { result == trips_on(old trips, names) }
  claim if succeeds and (old trips).size > 0 { result.size > 0 }

  for name in names {
    if not trips.any(trip => trip.line == name) { fail BadChoice.no_such_line(name) }
  }

  trips.retain(trip => names.is_empty() or names.has(trip.line))
  trips
}

// Whole dates, including both of these.
pub data Period { first: Date, last: Date } where first <= last

pub fn Period.description(self) -> Text { "{@first} to {@last}" }

const minutes_per_day = 24 * 60

// The period from this date through the timetable's final one.
pub fn Period.rest_of(trips: [Trip], from: Str) -> Period {
  require trips.size > 0
  claim if succeeds { result.is_rest_of(trips, from) }

  first = parse_date(from)
  dates = trips.map(trip => parse_date(trip.day)).sorted()
  whole = Period { first: dates[0], last: dates[dates.size - 1] }
  if not (whole.first <= first <= whole.last) { fail BadChoice.outside(first, whole) }
  Period { first, last: whole.last }
}

fn parse_date(day: Str) -> Date { Date.parse(day) else fail BadChoice.not_a_date(day) }

// The trips of its service days, and those of earlier ones that are still running as it begins.
pub fn Period.covered(self, trips: [Trip]) -> List<Trip> {
  claim result == trips_in(trips, self)

  trips.filter(trip => @covers(trip))
}

fn Period.covers(self, trip: Trip) -> Bool {
  claim result == belongs_in(trip, self)

  // No bus that calls anywhere during these dates is left out, whatever its service day.
  claim every call in trip.calls {
    if is_during(trip.day, call.minute, self) { result }
  }

  date = service_date(trip)
  arrival = trip.calls[trip.calls.size - 1].minute
  date <= @last and arrival >= time.days_between(date, @first) * minutes_per_day
}

// A trip that's still running from before isn't the period's own.
pub fn Period.has_own_trip(self, trips: [Trip]) -> Bool {
  trips.any(trip => @first <= service_date(trip) <= @last)
}

pub fn service_date(trip: Trip) -> Date {
  Date.parse(trip.day) else panic("Period.rest_of has checked every day")
}
