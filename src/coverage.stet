// Finds how many dates a pack can cover within a size.
import system
import time { Date }
import ./selection { Period }
import ./timetable { Trip }
import ./writers { pack_size }

// `next_size` is that of the pack with one more date, if the timetable has one.
pub data Coverage { period: Period, next_size: Int? }

pub type Misfit = first_date_too_large(Date, Int) | no_trips(Coverage)

pub Misfit is Shown {
  fn text(self) -> LogLine {
    system.unquoted_line(match self {
      :first_date_too_large(date, size) =>
        "the pack for {date} alone needs {size.with_commas()} bytes"
      :no_trips(found) => {
        reason = "the pack for {found.period.description()} would have no trips"
        if found.next_date_note() is some(note) { "{reason}. {note}" } else { reason }
      }
    })
  }
}

// Covers all that's wanted, or else ends on a date that fits where one more wouldn't.
//
// One more date can make a pack smaller, so this never infers one size from another. It closes in
// from a period that was found to fit and a longer one that was found not to.
pub fn Coverage.find(trips: [Trip], wanted: Period, max_bytes: Int) -> Coverage {
  var long_size = pack_size(wanted.covered(trips))
  if long_size <= max_bytes { return Coverage { period: wanted, next_size: none } }

  periods = candidates(trips, wanted)
  first_size = pack_size(periods[0].covered(trips))
  if first_size > max_bytes { fail Misfit.first_date_too_large(wanted.first, first_size) }

  var short = 0, long = periods.size - 1
  while long - short > 1 {
    guess = (short + long) / 2
    size = pack_size(periods[guess].covered(trips))
    if size <= max_bytes {
      short = guess
    } else {
      long = guess
      long_size = size
    }
  }

  Coverage { period: periods[short], next_size: long_size }
}

// A date with no trips adds nothing to a pack, so a shorter period is only worth trying if it ends
// on the eve of a service day. The shortest comes first.
fn candidates(trips: [Trip], wanted: Period) -> List<Period> {
  dates = Set.of(trips.map(selection.service_date)).keys()
  later = dates.filter(date => date > wanted.first).sorted()
  later.map(date => Period { first: wanted.first, last: shifted(date, -1) }) + [wanted]
}

fn shifted(date: Date, days: Int) -> Date {
  date.plus_days(days) else panic("it's among the timetable's dates")
}

pub fn Coverage.report(self) -> Text {
  covers = "Covers {@period.description()}."
  if @next_date_note() is some(note) { "{covers}\n{note}" } else { covers }
}

fn Coverage.next_date_note(self) -> Text? {
  size = try @next_size
  "Covering {shifted(@period.last, 1)} too would take {size.with_commas()} bytes."
}
