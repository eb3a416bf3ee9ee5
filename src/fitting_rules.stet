// The terms of the claims on `fit`'s choice of trips.
part of fitting

// These are the trips on the chosen lines, and with `--from`, for the dates that were chosen, one
// of which is a trip's own service day. They lack only their calls at closed stops.
pub spec fn is_choice(
  trips: [Trip],
  covered: Coverage?,
  all_trips: [Trip],
  options: FitOptions,
) -> Bool {
  chosen = selection.trips_on(all_trips, options.lines)
  selection.has_lines(all_trips, options.lines)
    and closures.has_stops(all_trips, options.closed)
    and last closures.stops_named(_, _) returned closed
    and closures.is_set_of(closed, options.closed)
    and match options.from {
      none => covered is none and closures.are_open_parts(trips, chosen, closed)
      some(from) => {
        network = Network { trips: chosen, closed }
        covered is some(found)
          and last Period.rest_of(_, _) returned wanted
          and wanted.is_rest_of(all_trips, from)
          and is_choice_of_dates(trips, found, network, wanted, options.max_bytes)
      }
    }
}

spec fn is_choice_of_dates(
  trips: [Trip],
  found: Coverage,
  network: Network,
  wanted: Period,
  max_bytes: Int,
) -> Bool {
  closures.are_open_parts(trips, selection.trips_in(network.trips, found.period), network.closed)
    and selection.has_service_in(trips, found.period)
    and found.ends_only_at_obstacle(network, wanted, max_bytes)
}
