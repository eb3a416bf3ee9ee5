import ./samples { Sketch, csv_header, csv_text, sketched_trips, trip }

test "a timetable reads back from its rows" (sketches: List<Sketch>) {
  trips = sketched_trips(sketches)
  expect parse(csv_text(trips)) == trips
}

test "columns are found by name, and the rows of trips may be mixed" {
  text = """
    stop,time,boarding,note,line,day,trip
    A,23:58,yes,,55,weekday,late
    A,00:30,yes,,55,weekday,early
    "B,1",24:03,no,"set down, only",55,weekday,late
    C,00:30,yes,,55,weekday,early
    """
  expect parse(text) == [trip("A B,1!", [1438, 1443]), trip("A C", [30, 30])]
}

test "a bad row is refused with its line" {
  (row, problem) = each(
    ("1,sat,55,B,24:60,yes", Problem.bad_time),
    ("1,sat,55,B,24:03,", Problem.bad_boarding),
    ("1,sun,55,B,00:03,yes", Problem.day_changes),
    ("1,sat,56,B,24:03,yes", Problem.line_changes),
    ("1,sat,55,B,00:03,yes", Problem.goes_back),
    ("2,sat,55,B,24:03,yes", Problem.one_stop),
  )
  text = "{csv_header}1,sat,55,A,23:58,yes\n{row}\n1,sat,55,C,24:09,no\n"
  expect parse(text) fails BadRow { line_number: 3, problem: found } and found == problem
}

test "a blank name or a missing column is refused" {
  expect parse("{csv_header}1,sat,55, ,23:58,yes\n") fails csv.RecordError { column: "stop", .. }
  expect parse("trip,day,line,stop,time\n1,sat,55,A,23:58\n") fails csv.RecordError {
    column: "boarding",
    ..,
  }
}
