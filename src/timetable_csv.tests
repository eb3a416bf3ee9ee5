import random
import ./samples { Sketch, have_same_items, csv_header, csv_text, sketched_trips, trip }

test "a timetable reads back from its rows" (sketches: List<Sketch>) {
  trips = sketched_trips(sketches)
  expect parse(csv_text(trips)) == trips
}

test "columns are found by name, and the rows of trips may be mixed" {
  text = """
    stop,time,boarding,note,line,day,trip
    A,23:58,yes,,55,weekday,late
    A,00:30,yes,,55,weekday,early
    "B,1",24:03,no,"set down, only",55,weekday,late
    C,00:30,yes,,55,weekday,early
    """
  expect parse(text) == [trip("A B,1!", [1438, 1443]), trip("A C", [30, 30])]
}

type Name = Text where not it.is_blank()

// Claims say nothing about a file that's refused, so this shows that a valid one isn't.
test "a file is accepted with any names, however its rows are mixed" (
  sketches: List<Sketch>,
  name: Name,
  seed: u64,
) {
  trips = sketched_trips(sketches).map(one => {
    calls = one.calls.map(call => Call { ..call, stop: name + call.stop })
    Trip { day: name + one.day, line: name + one.line, calls }
  })

  var turns = List<Int>(), rng = random.new(seed)
  for id, one in trips { turns.grow_by(one.calls.size, id) }
  rng.shuffle(edit turns)

  var out = csv.Writer.for_programs(','), written = List.filled(trips.size, 0)
  out.write_row(["boarding", "time", "stop", "line", "day", "trip"])
  for id in turns {
    one = trips[id]
    call = one.calls[written[id]]
    written[id] += 1
    boarding = if call.can_board { "yes" } else { "no" }
    out.write_row([
      boarding,
      timetable.time_text(call.minute),
      call.stop,
      one.line,
      one.day,
      "{id}",
    ])
  }

  expect have_same_items(parse("\u{feff}{out.take_text()}"), trips)
}

test "a bad row is refused with its line" {
  (row, problem) = each(
    ("1,sat,55,B,24:60,yes", Problem.bad_time),
    ("1,sat,55,B,24:03,", Problem.bad_boarding),
    ("1,sun,55,B,00:03,yes", Problem.day_changes),
    ("1,sat,56,B,24:03,yes", Problem.line_changes),
    ("1,sat,55,B,00:03,yes", Problem.goes_back),
    ("1,sat,55,A,23:58,yes", Problem.repeats),
    ("2,sat,55,B,24:03,yes", Problem.one_stop),
  )
  text = "{csv_header}1,sat,55,A,23:58,yes\n{row}\n1,sat,55,C,24:09,no\n"
  expect parse(text) fails BadRow { line_number: 3, problem: found } and found == problem
}

test "twin buses aren't repeats, nor are rows that differ only in stop, minute or boarding" {
  rows = """
    1,friday,7,A,07:00,yes
    2,friday,7,A,07:00,yes
    1,friday,7,B,07:05,yes
    2,friday,7,B,07:05,yes
    3,friday,8,A,08:00,yes
    3,friday,8,B,08:00,yes
    3,friday,8,A,08:00,yes
    3,friday,8,A,08:02,yes
    3,friday,8,C,08:06,no
    3,friday,8,C,08:06,yes
    3,friday,8,D,08:10,yes
    """
  twin = trip("A B", [420, 425], "friday", "7")
  expect parse("{csv_header}{rows}")
    == [twin, twin, trip("A B A A C! C D", [480, 480, 480, 482, 486, 486, 490], "friday", "8")]
}

test "a blank name or a missing column is refused" {
  expect parse("{csv_header}1,sat,55, ,23:58,yes\n") fails csv.RecordError { column: "stop", .. }
  expect parse("trip,day,line,stop,time\n1,sat,55,A,23:58\n") fails csv.RecordError {
    column: "boarding",
    ..,
  }
}

test "each name has to be filled in" {
  (row, column) = each(
    (",sat,55,A,7:00,yes", "trip"),
    ("1,,55,A,7:00,yes", "day"),
    ("1,sat,,A,7:00,yes", "line"),
    ("1,sat,55,,7:00,yes", "stop"),
  )
  expect parse("{csv_header}{row}") fails csv.RecordError(e)
    and "{e}" == "{column}: can't be blank, on line 2"
}

test "a missing column's message shows the header" {
  expect parse("trip,Day\n1,sat\n") fails csv.RecordError(e)
    and "{e}" == "day: there's no column with this name (the header has 'trip', 'Day'), on line 2"
}

test "a file that was cut short in its last row is refused, if boarding is the last column" {
  text = "{csv_header}1,sat,55,A,7:00,yes\n1,sat,55,B,7:05,yes\n1,sat,55,C,7:10,yes"
  expect parse(text.first_bytes(text.size - each(1..19))) fails _
}
