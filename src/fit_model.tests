// Tries `fit` on drawn weeks of trips, against a slow, plain model.
import server/scenarios { CommandResult, read_file_bytes, run_command, write_file }
import ./legacy { Legacy }
import ./samples { Few, Sketch, csv_text, sketched_trips, trip }
import ./scenes { run_over_earlier_pack, with_timetable }
import ./timetable { Call, Trip, time_text }
import ./writers

const week: List<Text> = [
  "2028-02-26", "2028-02-27", "2028-02-28", "2028-02-29", "2028-03-01", "2028-03-02", "2028-03-03",
]

// What one run of `fit --from` is asked for. Its days are positions in `week`, so that the model
// needs no calendar.
data Job { trips: List<Trip>, line: Text?, closed: List<Text>, first: Int }

// A day on which the pack may end, and what `fit` says if it does.
data Ending { last: Int, report: Text }

// This is the model. There may be several answers, as several dates may fit where the next one
// wouldn't, and a date may have several short trips.
fn Job.allowed_endings(self, max_bytes: Int) -> List<Ending> {
  reach = @reach() else return []
  if @size_through(reach) <= max_bytes {
    if reach == @final_day() { return [@ending(reach, none)] }
    return @short_trips_through(reach + 1).map(one => @ending(reach, short_trip_note(one)))
  }

  if @size_through(@first) > max_bytes { return [] }

  var endings = List<Ending>()
  for last in @first..reach {
    next_size = @size_through(last + 1)
    if @size_through(last) <= max_bytes < next_size {
      endings.push(@ending(last, "would take {next_size.with_commas()} bytes"))
    }
  }

  endings
}

// The latest day that a pack with no short trip can end on.
fn Job.reach(self) -> Int? {
  for last in reverse @first..=@final_day() {
    if @short_trips_through(last).is_empty() { return last }
  }

  none
}

fn Job.ending(self, last: Int, note: Text?) -> Ending {
  var report = "Covers {week[@first]} to {week[last]}.\n"
  if note is some(reason) { report.add("Covering {week[last + 1]} too {reason}.\n") }
  Ending { last, report }
}

fn short_trip_note(one: Trip) -> Text {
  "would leave a trip with fewer than two stops: "
    + "{one.day} {time_text(one.calls[0].minute)} line {one.line} from {one.calls[0].stop}"
}

// These still have their calls at closed stops.
fn Job.trips_through(self, last: Int) -> List<Trip> {
  @trips.filter(one => {
    day = day_of(one)
    is_running = one.calls.any(call => call.minute >= 1440 * (@first - day))
    (@line is none or @line == one.line) and (@first <= day <= last or day < @first and is_running)
  })
}

fn Job.short_trips_through(self, last: Int) -> List<Trip> {
  @trips_through(last).filter(one => is_short(one, @closed))
}

fn Job.has_service_through(self, last: Int) -> Bool {
  @trips_through(last).any(one => day_of(one) >= @first)
}

fn Job.size_through(self, last: Int) -> Int {
  saved_size(without_stops(@trips_through(last), @closed))
}

fn Job.final_day(self) -> Int { @trips.map(day_of).max() else panic("every job has a trip") }

fn day_of(one: Trip) -> Int { week.find(one.day) else panic("every trip is in the week") }

fn open_calls(one: Trip, closed: [Text]) -> List<Call> {
  one.calls.filter(call => not closed.has(call.stop))
}

fn is_short(one: Trip, closed: [Text]) -> Bool { open_calls(one, closed).size < 2 }

fn without_stops(trips: [Trip], closed: [Text]) -> List<Trip> {
  require not trips.any(one => is_short(one, closed))

  trips.map(one => Trip { ..one, calls: open_calls(one, closed) })
}

fn saved_size(trips: [Trip]) -> Int {
  min(Legacy.write(trips).size, writers.factored_file(trips).size)
}

fn expect_fit_matches_model(job: Job, max_bytes: Int) {
  endings = job.allowed_endings(max_bytes)
  with_timetable(csv_text(job.trips), () => {
    fitted = run_over_earlier_pack("fit", "--max-bytes {max_bytes} {job.options()}")
    if fitted.exit_code == 0 {
      expect_allowed_pack(job, endings, fitted)
    } else {
      expect_allowed_refusal(job, endings, fitted)
    }
  })
}

fn Job.options(self) -> Text {
  var options = "--from {week[@first]}"
  if @line is some(name) { options.add(" --line {name}") }
  for stop in @closed { options.add(" --closed {stop}") }
  options
}

fn expect_allowed_pack(job: Job, endings: [Ending], fitted: CommandResult) {
  ending = endings.first_where(allowed => fitted.stderr.ends_with(allowed.report))
    else panic("fit ended on a wrong date, or gave a wrong reason")
  expect job.has_service_through(ending.last)

  write_file("part.csv", csv_text(without_stops(job.trips_through(ending.last), job.closed)))
  summary = run_command("write part.csv part.pack").stderr
  expect fitted == CommandResult { stderr: summary + ending.report }
  expect read_file_bytes("vehicle.pack") == read_file_bytes("part.pack")
}

fn expect_allowed_refusal(job: Job, endings: [Ending], fitted: CommandResult) {
  expect fitted.exit_code == 2
  expect endings.is_empty() or not job.has_service_through(endings[0].last)

  blockers = job.short_trips_through(job.first)
  expect blockers.is_empty() or blockers.any(one => fitted.stderr.contains(short_trip_note(one)))
}

type DayOfWeek = Int where 0 <= it <= 6

// A sketch's trips run around the midnight that ends this day, or else the next one.
data DatedSketch { sketch: Sketch, day: DayOfWeek, is_a_day_late: Bool }

fn DatedSketch.trips(self) -> List<Trip> {
  var trips = sketched_trips([@sketch])
  for edit one in trips {
    one.day = week[@day]
    if @is_a_day_late {
      one.calls = one.calls.map(call => Call { ..call, minute: call.minute + 1440 })
    }
  }

  trips
}

data JobSketch { is_one_line: Bool, start: Few, limit_day: DayOfWeek, is_a_byte_under: Bool }

fn JobSketch.job(self, trips: [Trip], closed: [Text]) -> Job {
  days = trips.map(day_of).sorted()
  first = min(days[0] + @start, days[days.size - 1])
  Job { trips, line: if @is_one_line { trips[0].line } else { none }, closed, first }
}

// The limit is at the edge of some date's size, where a slip is likeliest. A date past a short trip
// has no pack, so we go by its other trips.
fn JobSketch.max_bytes(self, job: Job) -> Int {
  packable = job.trips_through(@limit_day).filter(one => not is_short(one, job.closed))
  saved_size(without_stops(packable, job.closed)) - if @is_a_byte_under { 1 } else { 0 }
}

test "fit saves what write would for just the covered trips, or has a reason to refuse" (
  one: DatedSketch,
  others: List<DatedSketch>,
  request: JobSketch,
) with scenarios {
  job = request.job(([one] + others).flat_map(sketch => sketch.trips()), [])
  expect_fit_matches_model(job, request.max_bytes(job))
}

const closable: List<Text> = ["A", "B", "C", "D"]

test "fit --closed saves what write would for just the open stops, or has a reason to refuse" (
  one: DatedSketch,
  others: List<DatedSketch>,
  request: JobSketch,
  closed_at: [Few; 2],
  allows_short_trips: Bool,
) with scenarios {
  sketches = [one] + others

  // Only its last stop, which may be closed, keeps each of these running at midnight.
  last_buses = sketches.map(sketch => {
    trip("A E B F C D", [1435, 1436, 1437, 1438, 1439, 1440], week[sketch.day])
  })

  closed = closed_at.map(at => closable[at])

  // Many weeks have a trip that's too short, so without this we'd mostly test refusals.
  trips = sketches
    .flat_map(sketch => sketch.trips())
    .filter(other => allows_short_trips or not is_short(other, closed))
  job = request.job(trips + last_buses, closed)
  expect_fit_matches_model(job, request.max_bytes(job))
}

// The size that `fit` says it would need, to save a pack at all or to cover one more date.
fn quoted_size(message: Str) -> Int? {
  rest = try (message.cut_text("alone needs ").1 else message.cut_text("would take ").1)
  rest.cut(' ').0.replace(",", "").to_int()
}

test "more room never turns a saved pack into a refusal, and a quoted size covers its date" (
  one: DatedSketch,
  others: List<DatedSketch>,
  closed_at: Few,
) with scenarios {
  // The first date can always be covered, so that there's a saved pack to lose.
  opening = trip("A B C D", [420, 425, 430, 435], "2028-02-25")
  trips = ([one] + others).flat_map(sketch => sketch.trips()) + [opening]
  command = "fit in.csv out.pack --from {opening.day} --closed {closable[closed_at]} --max-bytes"
  with_timetable(csv_text(trips), () => {
    var message = run_command("{command} 1").stderr, covered = ""
    while quoted_size(message) is some(size) {
      fitted = run_command("{command} {size}")
      expect fitted.exit_code == 0

      message = fitted.stderr
      covers = message.lines()[2]
      expect covers.starts_with("Covers") and covers > covered
      covered = covers
    }

    expect run_command("{command} {Int.max_value()}") == CommandResult { stderr: message }
  })
}
