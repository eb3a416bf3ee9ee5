// Factors trips into the parts that a pack can share. FORMAT.md says what each part means.
part pack_lemmas

import ./intervals { Series }
import ./sharing { Place }
import ./timetable { Minute, Trip, last_minute }

// Boarding belongs to the pattern, so routes that differ only in boarding never share one.
pub data PatternStop { stop: Text, can_board: Bool }

pub data Group {
  day: Text,
  line: Text,
  stop_count: Size,
  pattern: Place,
  profile: Place,
  series: List<Series>,
}

pub data Pack {
  patterns: List<List<PatternStop>>,
  profiles: List<List<Minute>>,
  groups: List<Group>,
}

// How many times a reader finds this trip in the pack. This and `fits` are written from FORMAT.md,
// and share nothing with the code that makes a pack.
pub spec fn Pack.times_listed(self, trip: Trip) -> Int {
  @groups.sum(group => group.times_listed(@patterns, @profiles, trip))
}

spec fn Group.times_listed(
  self,
  patterns: [List<PatternStop>],
  profiles: [List<Minute>],
  trip: Trip,
) -> Int {
  if not @fits(patterns, profiles, trip) { return 0 }
  @series.sum(series => series.trips_at(trip.calls[0].minute))
}

// Whether the trip has the group's day, line, stops, boarding rules and running times.
spec fn Group.fits(
  self,
  patterns: [List<PatternStop>],
  profiles: [List<Minute>],
  trip: Trip,
) -> Bool {
  calls = trip.calls
  @is_within(patterns, profiles)
    and trip.day == @day
    and trip.line == @line
    and calls.size == @stop_count
    and every at in 0..calls.size {
      calls[at].stop == patterns[@pattern.index][@pattern.offset + at].stop
        and calls[at].can_board == patterns[@pattern.index][@pattern.offset + at].can_board
    }
    and every at in 0..calls.size - 1 {
      calls[at + 1].minute == calls[at].minute + profiles[@profile.index][@profile.offset + at]
    }
}

spec fn Group.is_within(self, patterns: [List<PatternStop>], profiles: [List<Minute>]) -> Bool {
  @stop_count >= 2
    and @pattern.index < patterns.size
    and @pattern.offset + @stop_count <= patterns[@pattern.index].size
    and @profile.index < profiles.size
    and @profile.offset + @stop_count - 1 <= profiles[@profile.index].size
}

// Whether the pack keeps FORMAT.md's limits. `times_listed` can't see a series that breaks them,
// since an empty one lists nothing, and a Trip has no minute past the last.
pub spec fn Pack.keeps_limits(self) -> Bool {
  every group in @groups { group.keeps_limits(@patterns, @profiles) }
}

spec fn Group.keeps_limits(self, patterns: [List<PatternStop>], profiles: [List<Minute>]) -> Bool {
  if not @is_within(patterns, profiles) { return false }
  legs = profiles[@profile.index][@profile.offset..@profile.offset + @stop_count - 1]
  every series in @series {
    series.is_valid() and series.last_start() + legs.sum() <= last_minute
  }
}

pub fn Pack.of(trips: [Trip]) -> Pack {
  // Any trip at all is in the pack as often as it's in the timetable.
  claim every trip: Trip { result.times_listed(trip) == trips.count_of(trip) }
  claim result.keeps_limits()

  alike = starts_by_shape(trips).entry_list()
  patterns = sharing.share(alike.map(entry => entry.key.route))
  profiles = sharing.share(alike.map(entry => entry.key.legs))

  var groups = List<Group>()
  for at, entry in alike {
    invariant every group in groups { group.keeps_limits(patterns.wholes, profiles.wholes) }
    invariant every trip: Trip {
      groups.sum(group => group.times_listed(patterns.wholes, profiles.wholes, trip))
        == alike[..at].sum(done => times_among(done.key, done.value, trip))
    }

    shape = entry.key
    group = Group {
      day: shape.day,
      line: shape.line,
      stop_count: shape.route.size,
      pattern: patterns.places[at],
      profile: profiles.places[at],
      series: intervals.cover(entry.value),
    }

    prove every trip: Trip {
      group.fits(patterns.wholes, profiles.wholes, trip) == shape.fits(trip)
    } by {
      group_fits_as_its_shape(group, patterns.wholes, profiles.wholes, shape, trip)
    }

    groups.push(group)
  }

  Pack { patterns: patterns.wholes, profiles: profiles.wholes, groups }
}

// All that there is to a trip, apart from when it starts.
type Shape { day: Text, line: Text, route: List<PatternStop>, legs: List<Minute> }
  claim @route.size >= 2 and @legs.size == @route.size - 1

fn Shape.of(trip: Trip) -> Shape {
  claim result.fits(trip)

  calls = trip.calls
  Shape {
    day: trip.day,
    line: trip.line,
    route: calls.map(call => PatternStop { stop: call.stop, can_board: call.can_board }),
    legs: List.filled_by(calls.size - 1, at => calls[at + 1].minute - calls[at].minute),
  }
}

fn starts_by_shape(trips: [Trip]) -> Map<Shape, List<Minute>> {
  claim every trip: Trip {
    result.entry_list().sum(entry => times_among(entry.key, entry.value, trip))
      == trips.count_of(trip)
  }

  claim every shape, starts in result { shape.ends_in_time(starts) }

  var starts = Map<Shape, List<Minute>>()
  for at, trip in trips {
    invariant every other: Trip {
      starts.entry_list().sum(entry => times_among(entry.key, entry.value, other))
        == trips[..at].count_of(other)
    }

    invariant every shape, minutes in starts { shape.ends_in_time(minutes) }

    shape = Shape.of(trip)
    proof legs_add_up(shape, trip, shape.legs.size)
    prove every other: Trip {
      (other == trip) == (shape.fits(other) and other.calls[0].minute == trip.calls[0].minute)
    } by {
      shape_and_start_settle_trip(shape, trip, other)
    }

    starts.get_or_insert(shape, []).push(trip.calls[0].minute)
  }

  starts
}
