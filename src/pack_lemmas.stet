// The proof that a pack has exactly its timetable's trips goes by way of their shapes.
part of pack

spec fn Shape.fits(self, trip: Trip) -> Bool {
  calls = trip.calls
  trip.day == @day
    and trip.line == @line
    and calls.size == @route.size
    and calls.size == @legs.size + 1
    and every at in 0..calls.size {
      calls[at].stop == @route[at].stop and calls[at].can_board == @route[at].can_board
    }
    and every at in 0..calls.size - 1 { calls[at + 1].minute == calls[at].minute + @legs[at] }
}

// How many of the trips that have this shape and these starts are equal to `trip`.
spec fn times_among(shape: Shape, starts: [Minute], trip: Trip) -> Int {
  if shape.fits(trip) { starts.count_of(trip.calls[0].minute) } else { 0 }
}

spec fn Shape.ends_in_time(self, starts: [Minute]) -> Bool {
  every start in starts { start + @legs.sum() <= last_minute }
}

proof fn legs_add_up(shape: Shape, trip: Trip, count: Int) {
  require shape.fits(trip), 0 <= count <= shape.legs.size
  claim trip.calls[0].minute + shape.legs[..count].sum() == trip.calls[count].minute
}

proof fn shape_and_start_settle_trip(shape: Shape, trip: Trip, other: Trip) {
  require shape.fits(trip)
  claim (other == trip) == (shape.fits(other) and other.calls[0].minute == trip.calls[0].minute)

  if shape.fits(other) and other.calls[0].minute == trip.calls[0].minute {
    prove every at in 0..trip.calls.size { other.calls[at] == trip.calls[at] }
  }
}

proof fn group_fits_as_its_shape(
  group: Group,
  patterns: [List<PatternStop>],
  profiles: [List<Minute>],
  shape: Shape,
  trip: Trip,
) {
  require group.day == shape.day, group.line == shape.line, group.stop_count == shape.route.size
  require sharing.is_at(patterns, group.pattern, shape.route)
  require sharing.is_at(profiles, group.profile, shape.legs)
  claim group.fits(patterns, profiles, trip) == shape.fits(trip)
}
