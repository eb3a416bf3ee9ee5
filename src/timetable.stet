// A timetable is a list of trips, in no particular order. Two trips may be alike in every way.

// Minutes count from the midnight that begins the service day, and go on past the next one. The
// format gives them 16 bits.
pub type Minute = u16

// A trip's visit to a stop.
pub data Call { stop: Text, minute: Minute, can_board: Bool }

pub data Trip { day: Text, line: Text, calls: List<Call> }
  where calls.size >= 2 and every i in 1..calls.size { calls[i - 1].minute <= calls[i].minute }

// A trip, as it's seen from a stop that it leaves.
pub data Departure { day: Text, minute: Minute, line: Text, destination: Text, can_board: Bool }
