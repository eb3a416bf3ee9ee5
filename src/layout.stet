// The bytes that stand for each part of a pack, for claims alone. round_trip.stet proves that they
// read back.
import crc
import leb128
import ./intervals { Series }
import ./pack { Group, Pack, PatternStop }
import ./sharing { Place }
import ./timetable { Minute }

pub spec data Names { days: List<Text>, lines: List<Text>, stops: List<Text> }

// Whether the lists are in order, and have every name that the pack uses.
pub spec fn Names.cover(self, pack: Pack) -> Bool {
  is_in_order(@days)
    and is_in_order(@lines)
    and is_in_order(@stops)
    and every group in pack.groups { @days.has(group.day) and @lines.has(group.line) }
    and every pattern in pack.patterns {
      every entry in pattern { @stops.has(entry.stop) }
    }
}

pub spec fn is_in_order(names: [Text]) -> Bool {
  every at in 1..names.size { names[at - 1] < names[at] }
}

pub spec fn file(pack: Pack, names: Names) -> [u8] {
  contents = "BSTP\x01".bytes + body(pack, names)
  checksum = crc.crc32_of(0, contents)
  contents
    + [u8.wrap(checksum), u8.wrap(checksum >> 8), u8.wrap(checksum >> 16), u8.wrap(checksum >> 24)]
}

pub spec fn body(pack: Pack, names: Names) -> [u8] {
  list(names.days, name)
    + list(names.lines, name)
    + list(names.stops, name)
    + list(pack.patterns, one => pattern(one, names.stops))
    + list(pack.profiles, profile)
    + list(pack.groups, one => group(one, names.days, names.lines))
}

pub spec fn list<T: Exact>(items: [T], item: fn(T) -> [u8]) -> [u8] {
  leb128.encoding(items.size) + items.flat_map(item)
}

pub spec fn name(text: Text) -> [u8] { leb128.encoding(text.size) + text.bytes }

pub spec fn index_of(names: [Text], text: Text) -> Int { names.find(text) else names.size }

pub spec fn pattern(entries: [PatternStop], stops: [Text]) -> [u8] {
  list(entries, entry => pattern_stop(entry, stops))
}

pub spec fn pattern_stop(entry: PatternStop, stops: [Text]) -> [u8] {
  leb128.encoding(2 * index_of(stops, entry.stop) + if entry.can_board { 0 } else { 1 })
}

pub spec fn profile(legs: [Minute]) -> [u8] { list(legs, leg => leb128.encoding(leg)) }

pub spec fn group(one: Group, days: [Text], lines: [Text]) -> [u8] {
  leb128.encoding(index_of(days, one.day))
    + leb128.encoding(index_of(lines, one.line))
    + leb128.encoding(one.stop_count)
    + place(one.pattern)
    + place(one.profile)
    + list(one.series, series)
}

pub spec fn place(one: Place) -> [u8] { leb128.encoding(one.index) + leb128.encoding(one.offset) }

pub spec fn series(one: Series) -> [u8] {
  leb128.encoding(one.first)
    + leb128.encoding(one.count)
    + if one.count > 1 { leb128.encoding(one.interval) } else { [] }
}
