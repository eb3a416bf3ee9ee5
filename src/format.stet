// A reader of packs, for claims alone. It's written from FORMAT.md, and shares nothing with the
// code that writes them. The reader of each part gives its value and the bytes that follow it, or
// none if the bytes don't start with such a part.
import crc
import leb128
import ./intervals { Series }
import ./pack { Group, Pack, PatternStop }
import ./sharing { Place }
import ./timetable { Minute, Trip, last_minute }

// Whether the file is a valid pack that has each of these trips as often as it's given, and no
// other.
pub spec fn lists_exactly(file: [u8], trips: [Trip]) -> Bool {
  opaque

  pack = read(file) else return false
  pack.keeps_limits() and every trip: Trip { pack.times_listed(trip) == trips.count_of(trip) }
}

pub spec fn read(file: [u8]) -> Pack? {
  end = file.size - 4
  if end < 5 or file[..5] != "BSTP\x01".bytes { return none }
  if little_endian(file[end..]) != crc.crc32_of(0, file[..end]) { return none }
  body(file[5..end])
}

pub spec fn body(bytes: [u8]) -> Pack? {
  (days, after_days) = try names(bytes)
  (lines, after_lines) = try names(after_days)
  (stops, after_stops) = try names(after_lines)
  (patterns, after_patterns) = try pattern_list(after_stops, stops)
  (profiles, after_profiles) = try list(after_patterns, profile)
  (groups, rest) = try group_list(after_profiles, days, lines)
  if rest.size > 0 or not fit(patterns) or not fit(profiles) { return none }
  Pack { patterns, profiles, groups }
}

pub spec fn number(bytes: [u8], largest: Int) -> (Int, [u8])? {
  size = leb128.end(bytes, 0)
  value = Int(leb128.first(bytes))
  if size == 0 or value > largest { return none }
  (value, bytes[size..])
}

pub spec fn list<T: Exact>(bytes: [u8], item: fn([u8]) -> (T, [u8])?) -> (List<T>, [u8])? {
  (count, rest) = try number(bytes, largest_list)
  items(rest, count, item)
}

pub spec fn items<T: Exact>(
  bytes: [u8],
  count: Int,
  item: fn([u8]) -> (T, [u8])?,
) -> (List<T>, [u8])? {
  decreases max(count, 0)
  claim if result is some((found, _)) { found.size == max(count, 0) }

  if count <= 0 { return ([], bytes) }
  (first, after_first) = try item(bytes)
  (others, rest) = try items(after_first, count - 1, item)
  ([first] + others, rest)
}

pub spec fn names(bytes: [u8]) -> (List<Text>, [u8])? {
  (found, rest) = try list(bytes, name)
  if any at in 1..found.size { found[at - 1] >= found[at] } { return none }
  (found, rest)
}

pub spec fn name(bytes: [u8]) -> (Text, [u8])? {
  (size, rest) = try number(bytes, largest_list)
  if size > rest.size or not is_utf8(rest[..size]) { return none }
  (rest[..size], rest[size..])
}

pub spec fn pattern_list(bytes: [u8], stops: [Text]) -> (List<List<PatternStop>>, [u8])? {
  list(bytes, next => pattern(next, stops))
}

pub spec fn pattern(bytes: [u8], stops: [Text]) -> (List<PatternStop>, [u8])? {
  list(bytes, next => pattern_stop(next, stops))
}

pub spec fn pattern_stop(bytes: [u8], stops: [Text]) -> (PatternStop, [u8])? {
  (code, rest) = try number(bytes, 2 * stops.size - 1)
  (stop, is_forbidden) = (stops[code / 2], code % 2 == 1)
  if stop.size > largest_list { return none }
  (PatternStop { stop, can_board: not is_forbidden }, rest)
}

pub spec fn profile(bytes: [u8]) -> (List<Minute>, [u8])? { list(bytes, minutes) }

pub spec fn minutes(bytes: [u8]) -> (Minute, [u8])? {
  (value, rest) = try number(bytes, last_minute)
  (Minute(value), rest)
}

pub spec fn group_list(bytes: [u8], days: [Text], lines: [Text]) -> (List<Group>, [u8])? {
  list(bytes, next => group(next, days, lines))
}

pub spec fn group(bytes: [u8], days: [Text], lines: [Text]) -> (Group, [u8])? {
  (day, after_day) = try number(bytes, days.size - 1)
  (line, after_line) = try number(after_day, lines.size - 1)
  (stop_count, after_count) = try number(after_line, largest_size)
  (in_pattern, after_pattern) = try place(after_count)
  (in_profile, after_profile) = try place(after_pattern)
  (starts, rest) = try list(after_profile, series)
  if days[day].size > largest_list or lines[line].size > largest_list { return none }

  found = Group {
    day: days[day],
    line: lines[line],
    stop_count,
    pattern: in_pattern,
    profile: in_profile,
    series: starts,
  }

  (found, rest)
}

pub spec fn place(bytes: [u8]) -> (Place, [u8])? {
  (index, after_index) = try number(bytes, largest_size)
  (offset, rest) = try number(after_index, largest_size)
  (Place { index, offset }, rest)
}

// A series of one trip has no interval in the file, and we take it to be 1.
pub spec fn series(bytes: [u8]) -> (Series, [u8])? {
  (first, after_first) = try minutes(bytes)
  (count, after_count) = try number(after_first, largest_size)
  if count <= 1 { return (Series { first, count, interval: 1 }, after_count) }
  (interval, rest) = try minutes(after_count)
  (Series { first, count, interval }, rest)
}

// These are the limits of what a Pack can hold, and aren't part of the format.
pub const largest_list = 1 << 48
pub const largest_size = 1 << 56

spec fn fit<T: Exact>(lists: [List<T>]) -> Bool {
  lists.size <= largest_list and every one in lists { one.size <= largest_list }
}
