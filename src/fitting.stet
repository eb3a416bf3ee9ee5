// The steps of `fit`, from a timetable's trips to the pack that's to be saved. Their order decides
// which refusal comes first.
part fitting_messages, fitting_rules

import cli
import system
import time { Date }
import ./closures
import ./coverage { Coverage, Network, Obstacle }
import ./selection { Period }
import ./timetable { Trip }
import ./writers { FilePair }

pub data FitOptions {
  max_bytes: ByteLimit,  // the size of the largest pack that fits
  lines: List<Text>,     // choose a line, in place of all of them
  from: Text?,           // cover the whole dates that fit, from this one (YYYY-MM-DD)
  closed: List<Text>,    // leave out every call at this stop
}

pub type ByteLimit = Int where it >= 1, "has to be at least 1"

pub FitOptions is cli.Cli {
  max_bytes as "--max-bytes N",
  lines as "--line NAME",
  from as "--from DATE",
  closed as "--closed STOP"
}

// Why there's no pack to save, though the timetable has the lines, stops and date that were named.
pub type Misfit =
  | too_large(size: Int, max_bytes: Int)
  | first_date_too_large(date: Date, size: Int)
  | no_trips(Coverage)

// The Coverage is none without `--from`.
pub fn make_pack(take all_trips: List<Trip>, options: FitOptions) -> (FilePair, Coverage?) {
  (trips, covered) = choose_trips(all_trips, options)
  pair = FilePair.of(trips)
  size = pair.to_save().size
  if size > options.max_bytes { fail Misfit.too_large(size, options.max_bytes) }
  (pair, covered)
}

pub fn choose_trips(take all_trips: List<Trip>, options: FitOptions) -> (List<Trip>, Coverage?) {
  claim if succeeds { is_choice(result.0, result.1, old all_trips, options) }
  claim if succeeds and (old all_trips).size > 0 { result.0.size > 0 }

  closed = closures.stops_named(all_trips, options.closed)
  wanted = options.from.map(from => Period.rest_of(all_trips, from))
  chosen = selection.on_lines(all_trips, options.lines)
  match wanted {
    none => (closures.skip_stops(chosen, closed), none)
    some(period) => choose_dates(Network { trips: chosen, closed }, period, options.max_bytes)
  }
}

fn choose_dates(network: Network, wanted: Period, max_bytes: Int) -> (List<Trip>, Coverage) {
  claim if succeeds {
    is_choice_of_dates(result.0, result.1, network, wanted, max_bytes)
  }

  found = Coverage.find(network, wanted, max_bytes) catch Obstacle(obstacle) {
    match obstacle {
      :too_large(size) => fail Misfit.first_date_too_large(wanted.first, size)
      :short_trip(trip) => fail closures.BadClosure.too_short(trip)
    }
  }

  trips = network.trips_for(found.period)
  if not found.period.has_own_trip(trips) { fail Misfit.no_trips(found) }
  (trips, found)
}
