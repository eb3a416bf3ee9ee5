// Reads a timetable from CSV, which has a row for each stop of each trip.
part timetable_csv_lemmas

import csv
import ./timetable { Call, Trip, has_no_repeats }
import ./timetable_rows { Cells, cells_of, describes, rows_of, rows_with, spell_trip, trip_ids }

pub table Problem | message: LogLine {
  bad_time        | "the time isn't HH:MM, from 00:00 to 1092:15"
  bad_boarding    | "boarding isn't yes or no"
  day_changes     | "the trip's earlier rows have another service day"
  line_changes    | "the trip's earlier rows have another line"
  goes_back       | "the trip goes back in time (after midnight, write 24:05 for 00:05)"
  repeats         | "the row repeats its trip's previous one"
  one_stop        | "the trip has only one stop"
}

pub data BadRow { line_number: Int, problem: Problem }

pub BadRow is Shown {
  fn text(self) -> LogLine { "line {@line_number}: {@problem.message}" }
}

// A trip that may have more rows to come.
type Draft { line_number: Int, day: Text, line: Text, calls: List<Call> = [] }

// A trip's rows are in the order of its stops, but other trips' rows may come between them.
pub fn parse(text: Str) -> List<Trip> {
  claim if succeeds { describes(text, result) }
  claim if succeeds {
    every trip in result { has_no_repeats(trip.calls) }
  }

  drafts = read_drafts(text)
  var trips = List<Trip>()
  for _, draft in take drafts { trips.push(draft.finish()) }
  trips
}

fn read_drafts(text: Str) -> Map<Text, Draft> {
  claim if succeeds { are_drafts_of(result, rows_of(text)) }

  var reader = csv.named_reader(text, ','), drafts = Map<Text, Draft>()
  spec header = as_bytes(reader.names)
  proof csv.table_splits_at_first_record(reader.names, csv.without_bom(text, true), ',')
  spec var done = List<Cells>()
  while reader.next() {
    invariant as_bytes(reader.names) == header,
      reader.separator_byte() == ',',
      not reader.is_exact()
    invariant rows_of(text) == done + rows_left(header, reader.remaining())
    invariant are_drafts_of(drafts, done)

    row = Row.of(reader)
    add_row(edit drafts, row, reader.line, proof_only(done))
    spec done += [row.cells()]
  }

  drafts
}

fn add_row(
  edit drafts: Map<Text, Draft>,
  row: Row,
  line_number: Int,
  earlier: ProofOnly<List<Cells>>,
) {
  proved require are_drafts_of(drafts, earlier), row.cells().has_every_name()
  claim if succeeds { are_drafts_of(drafts, earlier + [row.cells()]) }

  edit draft =
    drafts.get_or_insert_by(row.trip, () => Draft { line_number, day: row.day, line: row.line })
  draft.add(row) catch problem { fail BadRow { line_number, problem } }
}

type Row { trip: Str, day: Str, line: Str, stop: Str, time: Str, boarding: Str }

// A proof can't see which cell `reader.decode` puts in which field, so we take them by name.
fn Row.of(reader: csv.Reader) -> Row {
  claim if succeeds {
    result.cells() == cells_of(as_bytes(reader.names), as_bytes(reader.row))
  }

  Row {
    trip: name_in(reader, "trip"),
    day: name_in(reader, "day"),
    line: name_in(reader, "line"),
    stop: name_in(reader, "stop"),
    time: cell_in(reader, "time"),
    boarding: cell_in(reader, "boarding"),
  }
}

fn name_in(reader: csv.Reader, column: Literal) -> Str {
  name = cell_in(reader, column)
  if name.is_blank() {
    fail csv.RecordError { column, line: reader.line, message: "can't be blank" }
  }

  name
}

fn cell_in(reader: csv.Reader, column: Literal) -> Str {
  claim if succeeds {
    result.bytes == timetable_rows.cell(as_bytes(reader.names), as_bytes(reader.row), column)
  }

  reader.get(column) else fail csv.RecordError {
    column,
    line: reader.line,
    message: "there's no column with this name",
    hint: "the header has '{reader.names.join("', '")}'",
  }
}

// There's no default, since a blank cell mustn't permit boarding.
table parse_boarding(text: Str) -> Bool? {
  "yes" => true
  "no"  => false
  else  => none
}

fn Draft.add(edit self, row: Row) {
  proved require row.cells().has_every_name()
  claim @day == old @day and @line == old @line
  claim if succeeds {
    @calls.last() is some(call)
      and @calls == old @calls + [call]
      and row.cells().spells(@day, @line, call)
      and (old @calls).last() != call
  }

  minute = timetable.parse_time(row.time) else fail Problem.bad_time
  can_board = parse_boarding(row.boarding) else fail Problem.bad_boarding
  if row.day != @day { fail Problem.day_changes }
  if row.line != @line { fail Problem.line_changes }
  if @calls.last() is some(previous) and minute < previous.minute { fail Problem.goes_back }

  call = Call { stop: row.stop, minute, can_board }
  if @calls.last() == call { fail Problem.repeats }
  @calls.push(call)
}

fn Draft.finish(take self) -> Trip {
  Draft { line_number, day, line, calls } = take self
  if calls.size < 2 { fail BadRow { line_number, problem: :one_stop } }

  // allow(slow-guard): it runs once for each trip.
  Trip { day, line, calls }
}
