// Timetables for the other modules' tests.
import time { Date }
import ./timetable { Call, Departure, Minute, Trip, time_text }

// Makes a trip from its stops, as in "A B! C", where boarding is forbidden at B.
pub fn trip(stops: Str, minutes: [Int], day: Str = "weekday", line: Str = "55") -> Trip {
  var calls = List<Call>()
  for at, word in stops.words().list() {
    calls.push(Call {
      stop: word.trim_suffix("!"),
      minute: Minute(minutes[at]),
      can_board: not word.ends_with("!"),
    })
  }

  Trip { day, line, calls }
}

pub fn date(text: Str) -> Date { Date.parse(text) else panic("a test names real dates") }

// Three lines over six dates, with night buses that reach the first of January, or just miss it.
pub fn new_year() -> List<Trip> {
  [
    trip("A B C", [1465, 1470, 1480], "2026-12-30", "55N"),
    trip("A B C", [2870, 2875, 2885], "2026-12-30", "55N"),
    trip("A B C", [1424, 1429, 1439], "2026-12-31", "55"),
    trip("A B! C", [1425, 1430, 1440], "2026-12-31", "55N"),
    trip("B D", [1450, 1460], "2026-12-31", "7"),
    trip("A B C", [420, 425, 435], "2027-01-01", "55"),
    trip("A B C", [450, 455, 465], "2027-01-01", "55"),
    trip("B D", [480, 490], "2027-01-02", "7"),
    trip("B C", [545, 555], "2027-01-03", "55"),
    trip("A B! C", [1465, 1470, 1480], "2027-01-03", "55N"),
    trip("A B C", [420, 425, 435], "2027-01-04", "55"),
  ]
}

pub type Few = Int where 0 <= it <= 3

// Some trips along one road, which loops back to B. A sketch has few choices, so that generated
// ones often share a route, part of one, their running times or a start.
pub data Sketch {
  is_sunday: Bool,
  is_night_line: Bool,
  first_stop: Few,
  more_stops: Few,
  forbidden_at: Few?,
  delayed_after: Few?,
  start: Few,
  interval: Few,
  repeats: Few,
}

const road: List<Text> = ["A", "B", "C", "D", "B", "C", "E", "F"]
const running_times: List<Int> = [2, 0, 3, 2, 0, 200, 1, 1]

// The first trip leaves between 23:50 and 24:05.
fn Sketch.trip(self, repeat: Int) -> Trip {
  var calls = List<Call>(), minute = 1430 + 5 * (@start + repeat * @interval)
  for at in 0..@more_stops + 2 {
    stop = road[@first_stop + at]
    calls.push(Call { stop, minute: Minute(minute), can_board: @forbidden_at != at })
    minute += running_times[@first_stop + at] + if @delayed_after == at { 1 } else { 0 }
  }

  day = if @is_sunday { "sunday" } else { "weekday" }
  Trip { day, line: if @is_night_line { "55N" } else { "55" }, calls }
}

pub fn sketched_trips(sketches: [Sketch]) -> List<Trip> {
  sketches.flat_map(sketch => List.filled_by(sketch.repeats + 1, repeat => sketch.trip(repeat)))
}

// What leaves a stop, worked out without a pack.
pub fn departures_from(stop: Str, trips: [Trip]) -> List<Departure> {
  var departures = List<Departure>()
  for one in trips {
    last = one.calls.size - 1
    for call in one.calls[..last] {
      if call.stop != stop { continue }
      departures.push(Departure {
        day: one.day,
        minute: call.minute,
        line: one.line,
        destination: one.calls[last].stop,
        can_board: call.can_board,
      })
    }
  }

  departures
}

pub fn have_same_items<T: Equal>(first: [T], second: [T]) -> Bool {
  first.size == second.size
    and first.all(
      item => first.count(other => other == item) == second.count(other => other == item)
    )
}

pub const csv_header = "trip,day,line,stop,time,boarding\n"

pub fn csv_text(trips: [Trip]) -> Text {
  var text: Text = csv_header
  for id, one in trips {
    for call in one.calls {
      boarding = if call.can_board { "yes" } else { "no" }
      text.add("{id},{one.day},{one.line},{call.stop},{time_text(call.minute)},{boarding}\n")
    }
  }

  text
}
