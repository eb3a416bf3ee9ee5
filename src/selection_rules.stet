// Which trips belong in a pack from `fit`. This is written from README.md, for claims alone.
part of selection

pub spec fn has_lines(trips: [Trip], names: [Text]) -> Bool {
  every name in names {
    any trip in trips { trip.line == name }
  }
}

pub spec fn trips_on(trips: [Trip], names: [Text]) -> [Trip] {
  if names.size == 0 { trips } else { trips.filter(trip => names.has(trip.line)) }
}

pub spec fn trips_in(trips: [Trip], period: Period) -> [Trip] {
  trips.filter(trip => belongs_in(trip, period))
}

pub spec fn belongs_in(trip: Trip, period: Period) -> Bool {
  date = time.parsed_date(trip.day) else return false
  days_before = time.epoch_day(period.first) - time.epoch_day(date)
  if days_before <= 0 { return date <= period.last }
  trip.calls.last() is some(arrival) and arrival.minute >= 1440 * days_before
}

pub spec fn has_service_in(trips: [Trip], period: Period) -> Bool {
  any trip in trips {
    time.parsed_date(trip.day) is some(date) and period.first <= date <= period.last
  }
}

// Whether this minute of this service day falls on one of the period's dates, by the calendar.
spec fn is_during(day: [u8], minute: Int, period: Period) -> Bool {
  date = time.parsed_date(day) else return false
  time.epoch_day(period.first)
    <= time.epoch_day(date) + minute / 1440
    <= time.epoch_day(period.last)
}

// Every day is a date, and the period runs from one that's within them to the final one.
pub spec fn Period.is_rest_of(self, trips: [Trip], from: [u8]) -> Bool {
  time.parsed_date(from) == @first
    and every trip in trips { time.parsed_date(trip.day) is some(date) and date <= @last }
    and any trip in trips { time.parsed_date(trip.day) == @last }
    and any trip in trips { time.parsed_date(trip.day) is some(date) and date <= @first }
}
