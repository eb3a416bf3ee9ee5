// Proves that format.stet reads back what layout.stet lays out, a part at a time.
import crc
import leb128
import ./format { largest_list }
import ./intervals { Series }
import ./layout { Names }
import ./pack { Group, Pack, PatternStop }
import ./sharing { Place }
import ./timetable { Minute, last_minute }

pub proof fn file_reads_back(pack: Pack, names: Names) {
  require names.cover(pack), pack.keeps_limits()
  require are_texts(names.days), are_texts(names.lines), are_texts(names.stops)
  claim format.read(layout.file(pack, names)) == pack

  body_reads_back(pack, names)
  file = layout.file(pack, names)
  contents = "BSTP\x01".bytes + layout.body(pack, names)
  checksum = crc.crc32_of(0, contents)
  prove file[..file.size - 4] == contents
  prove file[5..file.size - 4] == layout.body(pack, names)
  checksum_reads_back(checksum, file[file.size - 4..])
}

// This is true of any names that the program can hold, but a proof's lists have no limits.
pub spec fn are_texts(all: [Text]) -> Bool {
  all.size <= largest_list and every one in all { one.size <= largest_list and is_utf8(one) }
}

proof fn checksum_reads_back(n: u32, bytes: [u8]) {
  require bytes == [u8.wrap(n), u8.wrap(n >> 8), u8.wrap(n >> 16), u8.wrap(n >> 24)]
  claim little_endian(bytes) == n
}

proof fn body_reads_back(pack: Pack, names: Names) {
  require names.cover(pack), pack.keeps_limits()
  require are_texts(names.days), are_texts(names.lines), are_texts(names.stops)
  claim format.body(layout.body(pack, names)) == pack

  groups = layout.list(pack.groups, one => layout.group(one, names.days, names.lines))
  from_profiles = layout.list(pack.profiles, layout.profile) + groups
  from_patterns =
    layout.list(pack.patterns, one => layout.pattern(one, names.stops)) + from_profiles
  from_stops = layout.list(names.stops, layout.name) + from_patterns
  from_lines = layout.list(names.lines, layout.name) + from_stops
  prove layout.body(pack, names) == layout.list(names.days, layout.name) + from_lines
  names_read_back(names.days, from_lines)
  names_read_back(names.lines, from_stops)
  names_read_back(names.stops, from_patterns)
  patterns_read_back(pack.patterns, names.stops, from_profiles)
  profiles_read_back(pack.profiles, groups)
  groups_read_back(pack.groups, names.days, names.lines)
}

proof fn number_reads_back(n: Int, largest: Int, rest: [u8]) {
  require 0 <= n <= largest, n < 1 << 64
  claim format.number(leb128.encoding(n) + rest, largest) == (n, rest)
}

// Any bytes at all, where a `List<u8>` would have a largest size.
spec data Rest { bytes: List<u8> }

proof fn list_reads_back<T: Exact>(
  items: [T],
  write: fn(T) -> [u8],
  read: fn([u8]) -> (T, [u8])?,
  rest: [u8],
) {
  require items.size <= largest_list
  require every item in items {
    every after: Rest {
      identical(read(write(item) + after.bytes), some((item, after.bytes)))
    }
  }

  claim identical(format.list(layout.list(items, write) + rest, read), some((items, rest)))

  items_read_back(items, write, read, rest)
}

proof fn items_read_back<T: Exact>(
  items: [T],
  write: fn(T) -> [u8],
  read: fn([u8]) -> (T, [u8])?,
  rest: [u8],
) {
  require every item in items {
    every after: Rest {
      identical(read(write(item) + after.bytes), some((item, after.bytes)))
    }
  }

  decreases items.size
  claim identical(format.items(items.flat_map(write) + rest, items.size, read), some((items, rest)))

  if items.size > 0 {
    others = Rest { bytes: items[1..].flat_map(write) + rest }
    prove items.flat_map(write) + rest == write(items[0]) + others.bytes
    prove identical(read(write(items[0]) + others.bytes), some((items[0], others.bytes)))
    items_read_back(items[1..], write, read, rest)
  }
}

proof fn names_read_back(names: [Text], rest: [u8]) {
  require layout.is_in_order(names), are_texts(names)
  claim format.names(layout.list(names, layout.name) + rest) == (names, rest)

  list_reads_back(names, layout.name, format.name, rest)
}

proof fn patterns_read_back(patterns: [List<PatternStop>], stops: [Text], rest: [u8]) {
  require are_texts(stops), patterns.size <= largest_list
  require every pattern in patterns {
    pattern.size <= largest_list and every entry in pattern { stops.has(entry.stop) }
  }

  claim format.pattern_list(layout.list(patterns, one => layout.pattern(one, stops)) + rest, stops)
    == (patterns, rest)

  prove every pattern in patterns {
    every after: Rest {
      format.pattern(layout.pattern(pattern, stops) + after.bytes, stops) == (pattern, after.bytes)
    }
  } by {
    pattern_reads_back(pattern, stops, after.bytes)
  }

  list_reads_back(
    patterns,
    one => layout.pattern(one, stops),
    next => format.pattern(next, stops),
    rest,
  )
}

proof fn pattern_reads_back(pattern: [PatternStop], stops: [Text], rest: [u8]) {
  require are_texts(stops),
    pattern.size <= largest_list,
    every entry in pattern { stops.has(entry.stop) }
  claim format.pattern(layout.pattern(pattern, stops) + rest, stops) == (pattern, rest)

  list_reads_back(
    pattern,
    entry => layout.pattern_stop(entry, stops),
    next => format.pattern_stop(next, stops),
    rest,
  )
}

proof fn profiles_read_back(profiles: [List<Minute>], rest: [u8]) {
  require profiles.size <= largest_list, every profile in profiles { profile.size <= largest_list }
  claim format.list(layout.list(profiles, layout.profile) + rest, format.profile)
    == (profiles, rest)

  prove every profile in profiles {
    every after: Rest {
      format.profile(layout.profile(profile) + after.bytes) == (profile, after.bytes)
    }
  } by {
    profile_reads_back(profile, after.bytes)
  }

  list_reads_back(profiles, layout.profile, format.profile, rest)
}

proof fn profile_reads_back(profile: [Minute], rest: [u8]) {
  require profile.size <= largest_list
  claim format.profile(layout.profile(profile) + rest) == (profile, rest)

  list_reads_back(profile, leg => leb128.encoding(leg), format.minutes, rest)
}

proof fn groups_read_back(groups: [Group], days: [Text], lines: [Text]) {
  require are_texts(days), are_texts(lines), groups.size <= largest_list
  require every group in groups {
    days.has(group.day)
      and lines.has(group.line)
      and every series in group.series { series.is_valid() }
  }

  claim format.group_list(layout.list(groups, one => layout.group(one, days, lines)), days, lines)
      is some((found, rest))
    and found == groups
    and rest.size == 0

  prove every group in groups {
    every after: Rest {
      format.group(layout.group(group, days, lines) + after.bytes, days, lines)
        == (group, after.bytes)
    }
  } by {
    group_reads_back(group, days, lines, after.bytes)
  }

  list_reads_back(
    groups,
    one => layout.group(one, days, lines),
    next => format.group(next, days, lines),
    [],
  )
}

proof fn group_reads_back(group: Group, days: [Text], lines: [Text], rest: [u8]) {
  require are_texts(days), are_texts(lines), days.has(group.day), lines.has(group.line)
  require every series in group.series { series.is_valid() }
  claim format.group(layout.group(group, days, lines) + rest, days, lines) == (group, rest)

  (day, line) = (layout.index_of(days, group.day), layout.index_of(lines, group.line))
  from_series = layout.list(group.series, layout.series) + rest
  from_profile = layout.place(group.profile) + from_series
  from_pattern = layout.place(group.pattern) + from_profile
  from_count = leb128.encoding(group.stop_count) + from_pattern
  from_line = leb128.encoding(line) + from_count
  prove layout.group(group, days, lines) + rest == leb128.encoding(day) + from_line
  number_reads_back(day, days.size - 1, from_line)
  number_reads_back(line, lines.size - 1, from_count)
  number_reads_back(group.stop_count, format.largest_size, from_pattern)
  place_reads_back(group.pattern, from_profile)
  place_reads_back(group.profile, from_series)
  prove every series in group.series {
    every after: Rest {
      format.series(layout.series(series) + after.bytes) == (series, after.bytes)
    }
  } by {
    series_reads_back(series, after.bytes)
  }

  list_reads_back(group.series, layout.series, format.series, rest)
}

proof fn place_reads_back(place: Place, rest: [u8]) {
  claim format.place(layout.place(place) + rest) == (place, rest)
}

proof fn series_reads_back(series: Series, rest: [u8]) {
  require series.is_valid()
  claim format.series(layout.series(series) + rest) == (series, rest)

  from_interval = if series.count > 1 { leb128.encoding(series.interval) + rest } else { rest }
  number_reads_back(series.count, format.largest_size, from_interval)
}
