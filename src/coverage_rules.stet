// The terms of the search's claims.
part of coverage

// It has all of the wanted dates, or the next one has a short trip, or the pack with that date was
// found to be too large.
pub spec fn Coverage.ends_only_at_obstacle(
  self,
  network: Network,
  wanted: Period,
  max_bytes: Int,
) -> Bool {
  last Coverage.longest(_, _) returned longest
    and longest.is_longest(network, wanted)
    and match @obstacle {
      some(:too_large(size)) => {
        @period.first == wanted.first
          and @period.last < longest.period.last
          and was_too_large(network, longest.period, max_bytes)
          and was_measured(network, with_next_date(@period), size)
          and size > max_bytes
      }
      else => self == longest
    }
}

// None of its trips is short. It has all of the wanted dates, or the next one has a short trip.
spec fn Coverage.is_longest(self, network: Network, wanted: Period) -> Bool {
  every trip in network.trips {
    if selection.belongs_in(trip, @period) { closures.is_long_enough(trip, network.closed) }
  }
    and match @obstacle {
      none => @period == wanted
      some(:too_large(_)) => false
      some(:short_trip(trip)) => {
        @period.first == wanted.first
          and @period.last < wanted.last
          and network.trips.has(trip)
          and not closures.is_long_enough(trip, network.closed)
          and time.parsed_date(trip.day) is some(date)
          and time.epoch_day(date) == time.epoch_day(@period.last) + 1
      }
    }
}

spec fn was_measured(network: Network, period: Period, size: Int) -> Bool {
  any pack_size(packed) returned found { are_packed_for(packed, network, period) and found == size }
}

spec fn was_too_large(network: Network, period: Period, max_bytes: Int) -> Bool {
  any pack_size(packed) returned size {
    are_packed_for(packed, network, period) and size > max_bytes
  }
}

spec fn are_packed_for(packed: [Trip], network: Network, period: Period) -> Bool {
  closures.are_open_parts(packed, selection.trips_in(network.trips, period), network.closed)
}

spec fn with_next_date(period: Period) -> Period {
  next = time.date_of_epoch_day(time.epoch_day(period.last) + 1)
  Period { first: period.first, last: next }
}

spec fn is_dated_by(trip: Trip, day_number: Int) -> Bool {
  time.parsed_date(trip.day) is some(date) and time.epoch_day(date) <= day_number
}

// Of the dates that the extended period adds, only the first has trips.
spec fn adds_one_date(trips: [Trip], period: Period, extended: Period) -> Bool {
  every trip in trips {
    is_dated_by(trip, time.epoch_day(extended.last))
      == is_dated_by(trip, time.epoch_day(period.last) + 1)
  }
}

proof fn one_more_date(trips: [Trip], period: Period, extended: Period) {
  require period.first == extended.first, adds_one_date(trips, period, extended)
  claim selection.trips_in(trips, with_next_date(period)) == selection.trips_in(trips, extended)

  time.date_round_trip_from_day(time.epoch_day(period.last) + 1)
  prove every trip in trips {
    selection.belongs_in(trip, with_next_date(period)) == selection.belongs_in(trip, extended)
  }
}
