// A timetable is a list of trips, in no particular order. Two trips may be alike in every way.

// Minutes count from the midnight that begins the service day, and go on past the next one. The
// format gives them 16 bits.
pub type Minute = u16
pub const last_minute = 65_535

// A trip's visit to a stop.
pub data Call { stop: Text, minute: Minute, can_board: Bool }

pub data Trip { day: Text, line: Text, calls: List<Call> }
  where calls.size >= 2 and every i in 1..calls.size { calls[i - 1].minute <= calls[i].minute }

// No call is the same as the one before it. This isn't a rule of Trip, since closing a stop can
// bring two such calls together, and an existing pack may have them.
pub spec fn has_no_repeats(calls: [Call]) -> Bool {
  every at in 1..calls.size { calls[at] != calls[at - 1] }
}

// A trip, as it's seen from a stop that it leaves.
pub data Departure { day: Text, minute: Minute, line: Text, destination: Text, can_board: Bool }

pub Call is Ordered
pub Trip is Ordered
pub Departure is Ordered

pub fn Departure.description(self) -> Text {
  "{@day} {time_text(@minute)} line {@line} to {@destination}{boarding_note(@can_board)}"
}

pub fn Trip.description(self) -> Text {
  calls = @calls.map(call => "{call.stop} {time_text(call.minute)}{boarding_note(call.can_board)}")
  "{@day} line {@line}, {calls.join(", ")}"
}

fn boarding_note(can_board: Bool) -> Str {
  if can_board { "" } else { " (no boarding)" }
}

// Whether the text is hours, a colon and two digits of minutes, which come to this minute.
pub spec fn spells_minute(text: [u8], minute: Int) -> Bool {
  colon = text.size - 3
  if colon < 1 or text[colon] != ':' { return false }
  (hours, minutes) = (text[..colon], text[colon + 1..])
  are_digits(hours)
    and are_digits(minutes)
    and value_of_digits(minutes, 10) < 60
    and minute == 60 * value_of_digits(hours, 10) + value_of_digits(minutes, 10)
}

spec fn are_digits(text: [u8]) -> Bool {
  every byte in text { '0' <= byte <= '9' }
}

// Reads a time such as 7:05, 07:05 or 24:10.
pub fn parse_time(text: Str) -> Minute? {
  // The hours never start again at midnight, and every time that fits in a pack is accepted.
  claim if result is some(minute) { spells_minute(text, minute) }
  claim every minute: Minute {
    if spells_minute(text, minute) { result == minute }
  }

  (hour_digits, some(minute_digits)) = text.cut(':') else return none
  hours = try u16.of(try hour_digits.parse_digits(10))
  minutes = try minute_digits.parse_digits(10)
  if minute_digits.size != 2 or minutes >= 60 { return none }
  Minute.of(Int(hours) * 60 + Int(minutes))
}

pub fn time_text(minute: Minute) -> Text {
  "{Int(minute / 60).zero_pad(2)}:{Int(minute % 60).zero_pad(2)}"
}
