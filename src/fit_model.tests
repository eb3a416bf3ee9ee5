// Tries `fit` on drawn weeks of trips, against a slow, plain model.
import server/scenarios { CommandResult, read_file_bytes, run_command, write_file }
import ./closures
import ./samples { Few, Sketch, csv_text, sketched_trips, trip }
import ./scenes { run_over_earlier_pack, with_timetable }
import ./timetable { Call, Trip }
import ./writers

const week: List<Text> = [
  "2028-02-26", "2028-02-27", "2028-02-28", "2028-02-29", "2028-03-01", "2028-03-02", "2028-03-03",
]

type DayOfWeek = Int where 0 <= it <= 6

// A sketch's trips run around the midnight that ends this day, or else the next one.
data DatedSketch { sketch: Sketch, day: DayOfWeek, is_a_day_late: Bool }

fn DatedSketch.trips(self) -> List<Trip> {
  var trips = sketched_trips([@sketch])
  for edit one in trips {
    one.day = week[@day]
    if @is_a_day_late {
      one.calls = one.calls.map(call => Call { ..call, minute: call.minute + 1440 })
    }
  }

  trips
}

// The trips of a pack that covers these days of the week, worked out without a calendar.
fn trips_during(trips: [Trip], first: Int, last: Int) -> List<Trip> {
  trips.filter(one => {
    day = week.find(one.day) else panic("every trip is in the week")
    is_running = one.calls.any(call => call.minute >= 1440 * (first - day))
    first <= day <= last or day < first and is_running
  })
}

fn has_service(trips: [Trip], first: Int, last: Int) -> Bool {
  trips.any(one => week[first..last + 1].has(one.day))
}

// The trips that keep two or more rows when those at the closed stops are deleted.
fn without_stops(trips: [Trip], closed: [Text]) -> List<Trip> {
  trips.filter_map(one => {
    calls = one.calls.filter(call => not closed.has(call.stop))
    if calls.size < 2 { none } else { Trip { ..one, calls } }
  })
}

fn short_trips(trips: [Trip], closed: [Text]) -> List<Trip> {
  trips.filter(one => without_stops([one], closed).is_empty())
}

data FitRequest { is_one_line: Bool, start: Few, limit_day: DayOfWeek, is_a_byte_short: Bool }

fn expect_fit_matches_model(trips: [Trip], request: FitRequest, closed: [Text]) {
  FitRequest { is_one_line, start, limit_day, is_a_byte_short } = request
  days = trips.filter_map(one => week.find(one.day)).sorted()
  final = days[days.size - 1]
  first = min(days[0] + start, final)
  chosen = trips.filter(other => not is_one_line or other.line == trips[0].line)

  // No pack reaches a day with a short trip. So this is before `first` if that day's pack has one.
  var reach = final
  while reach >= first and not short_trips(trips_during(chosen, first, reach), closed).is_empty() {
    reach -= 1
  }

  blockers = short_trips(trips_during(chosen, first, reach + 1), closed)

  // The limit is at the edge of some date's size, where a slip is likeliest.
  sizes = List.filled_by(week.size, last => {
    writers.pack_size(without_stops(trips_during(chosen, first, last), closed))
  })

  limit = sizes[limit_day] - if is_a_byte_short { 1 } else { 0 }
  valid_ends = List.filled_by(reach + 1 - first, at => first + at).filter(day => {
    if sizes[reach] <= limit { return day == reach }
    sizes[first] <= limit and day < reach and sizes[day] <= limit < sizes[day + 1]
  })

  with_timetable(csv_text(trips), () => {
    lines = if is_one_line { "--line {trips[0].line}" } else { "" }
    stops = closed.map(stop => "--closed {stop}").join(" ")
    fitted =
      run_over_earlier_pack("fit", "--max-bytes {limit} --from {week[first]} {lines} {stops}")
    named =
      blockers.map(closures.short_trip_reason).first_where(text => fitted.stderr.contains(text))
    if fitted.exit_code != 0 {
      expect valid_ends.is_empty() or not has_service(chosen, first, valid_ends[0])
      expect reach >= first or named is not none
      expect fitted.exit_code == 2
      return
    }

    last = valid_ends.first_where(day => fitted.stderr.contains("to {week[day]}."))
      else panic("fit ended on a wrong date")
    covered = trips_during(chosen, first, last)
    served = without_stops(covered, closed)
    expect served.size == covered.size and has_service(served, first, last)

    write_file("part.csv", csv_text(served))
    var summary = run_command("write part.csv part.pack").stderr
    summary.add("Covers {week[first]} to {week[last]}.\n")
    if last < reach {
      summary.add(
        "Covering {week[last + 1]} too would take {sizes[last + 1].with_commas()} bytes.\n"
      )
    } else if last < final {
      summary.add("Covering {week[last + 1]} too {named else panic("fit named no short trip")}.\n")
    }

    expect fitted == CommandResult { stderr: summary }
    expect read_file_bytes("vehicle.pack") == read_file_bytes("part.pack")
  })
}

test "fit saves what write would for just the covered trips, or has a reason to refuse" (
  one: DatedSketch,
  others: List<DatedSketch>,
  request: FitRequest,
) with scenarios {
  expect_fit_matches_model(([one] + others).flat_map(sketch => sketch.trips()), request, [])
}

const closable: List<Text> = ["A", "B", "C", "D"]

test "fit --closed saves what write would for just the open stops, or has a reason to refuse" (
  one: DatedSketch,
  others: List<DatedSketch>,
  request: FitRequest,
  closed_at: [Few; 2],
  allows_short_trips: Bool,
) with scenarios {
  sketches = [one] + others

  // Only its last stop, which may be closed, keeps each of these running at midnight.
  last_buses = sketches.map(sketch => {
    trip("A E B F C D", [1435, 1436, 1437, 1438, 1439, 1440], week[sketch.day])
  })

  closed = closed_at.map(at => closable[at])

  // Many weeks have a trip that's too short, so without this we'd mostly test refusals.
  trips = sketches
    .flat_map(sketch => sketch.trips())
    .filter(other => allows_short_trips or not without_stops([other], closed).is_empty())
  expect_fit_matches_model(trips + last_buses, request, closed)
}

// The size that `fit` says it would need, to save a pack at all or to cover one more date.
fn quoted_size(message: Str) -> Int? {
  rest = try (message.cut_text("alone needs ").1 else message.cut_text("would take ").1)
  rest.cut(' ').0.replace(",", "").to_int()
}

test "more room never turns a saved pack into a refusal, and a quoted size covers its date" (
  one: DatedSketch,
  others: List<DatedSketch>,
  closed_at: Few,
) with scenarios {
  // The first date can always be covered, so that there's a saved pack to lose.
  opening = trip("A B C D", [420, 425, 430, 435], "2028-02-25")
  trips = ([one] + others).flat_map(sketch => sketch.trips()) + [opening]
  command = "fit in.csv out.pack --from {opening.day} --closed {closable[closed_at]} --max-bytes"
  with_timetable(csv_text(trips), () => {
    var message = run_command("{command} 1").stderr, covered = ""
    while quoted_size(message) is some(size) {
      fitted = run_command("{command} {size}")
      expect fitted.exit_code == 0

      message = fitted.stderr
      covers = message.lines()[2]
      expect covers.starts_with("Covers") and covers > covered
      covered = covers
    }

    expect run_command("{command} {Int.max_value()}") == CommandResult { stderr: message }
  })
}
