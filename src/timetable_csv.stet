// Reads a timetable from CSV, which has a row for each stop of each trip.
import csv
import ./timetable { Call, Trip }

type Name = Text where not it.is_blank(), "can't be blank"

data Row { trip: Name, day: Name, line: Name, stop: Name, time: Text, boarding: Text }
Row is csv.Csv

pub table Problem | message: LogLine {
  bad_time        | "the time isn't HH:MM, from 00:00 to 1092:15"
  bad_boarding    | "boarding isn't yes or no"
  day_changes     | "the trip's earlier rows have another service day"
  line_changes    | "the trip's earlier rows have another line"
  goes_back       | "the trip goes back in time (after midnight, write 24:05 for 00:05)"
  one_stop        | "the trip has only one stop"
}

pub data BadRow { line_number: Int, problem: Problem }

pub BadRow is Shown {
  fn text(self) -> LogLine { "line {@line_number}: {@problem.message}" }
}

// A trip that may have more rows to come.
type Draft { line_number: Int, day: Text, line: Text, calls: List<Call> = [] }

// A trip's rows are in the order of its stops, but other trips' rows may come between them.
pub fn parse(text: Str) -> List<Trip> {
  var reader = csv.named_reader(text, ','), drafts = Map<Text, Draft>()
  while reader.next() {
    row = reader.decode<Row>()
    line_number = reader.line
    edit draft =
      drafts.get_or_insert_by(row.trip, () => Draft { line_number, day: row.day, line: row.line })
    draft.add(row) catch problem { fail BadRow { line_number, problem } }
  }

  var trips = List<Trip>()
  for _, draft in take drafts { trips.push(draft.finish()) }
  trips
}

// There's no default, since a blank cell mustn't permit boarding.
table parse_boarding(text: Str) -> Bool? {
  "yes" => true
  "no"  => false
  else  => none
}

fn Draft.add(edit self, row: Row) {
  minute = timetable.parse_time(row.time) else fail Problem.bad_time
  can_board = parse_boarding(row.boarding) else fail Problem.bad_boarding
  if row.day != @day { fail Problem.day_changes }
  if row.line != @line { fail Problem.line_changes }
  if @calls.last() is some(previous) and minute < previous.minute { fail Problem.goes_back }

  @calls.push(Call { stop: row.stop, minute, can_board })
}

fn Draft.finish(take self) -> Trip {
  Draft { line_number, day, line, calls } = take self
  if calls.size < 2 { fail BadRow { line_number, problem: :one_stop } }

  // allow(slow-guard): it runs once for each trip.
  Trip { day, line, calls }
}
