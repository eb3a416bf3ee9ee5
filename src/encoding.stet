// Writes a pack's bytes, as FORMAT.md lays them out.
import crc
import leb128
import ./intervals { Series }
import ./format
import ./layout
import ./round_trip
import ./pack { Group, Pack, PatternStop }
import ./sharing { Place }
import ./timetable { Minute }

// A pack of any version begins with this.
pub const signature = "BSTP"

const header = "{signature}\x01"

pub fn encode(pack: Pack) -> List<u8> {
  claim any names: layout.Names { names.cover(pack) and result == layout.file(pack, names) }

  claim if pack.keeps_limits() { format.read(result) == pack }

  days = NameTable.of(pack.groups.map(group => group.day))
  lines = NameTable.of(pack.groups.map(group => group.line))
  stops = NameTable.of(pack.patterns.flat_map(pattern => pattern.map(entry => entry.stop)))
  spec names = layout.Names { days: days.names, lines: lines.names, stops: stops.names }
  prove names.cover(pack)

  var out = Encoder { bytes: header.bytes }
  out.names(days)
  out.names(lines)
  out.names(stops)
  out.patterns(pack.patterns, stops)
  out.profiles(pack.profiles)
  out.groups(pack.groups, days, lines)
  prove out.bytes == header.bytes + layout.body(pack, names)

  checksum = crc.crc32(0, out.bytes)
  out.bytes.put_le32(checksum)
  proof if pack.keeps_limits() { round_trip.file_reads_back(pack, names) }
  out.bytes
}

// Has each name once.
type NameTable { names: List<Text>, indexes: Map<Text, Int> }
  claim layout.is_in_order(@names)
  claim every name, index in @indexes { index == layout.index_of(@names, name) }

fn NameTable.of(used: [Text]) -> NameTable {
  claim every name in used { result.names.has(name) }

  names = Set.of(used).keys().sorted()
  var indexes = Map<Text, Int>()
  for index, name in names { indexes[name] = index }
  NameTable { names, indexes }
}

fn NameTable.index_of(self, name: Str) -> Int {
  @indexes.get(name) else panic("the table was made from the pack's names")
}

type Encoder { bytes: List<u8> }

fn Encoder.number(edit self, number: Int) { leb128.put(edit @bytes, u64(number)) }

fn Encoder.names(edit self, table: NameTable) {
  claim @bytes == old @bytes + layout.list(table.names, layout.name)

  @number(table.names.size)
  spec start = @bytes
  for at, name in table.names {
    invariant @bytes == start + table.names[..at].flat_map(layout.name)

    @number(name.size)
    @bytes.extend(name)
  }
}

fn Encoder.patterns(edit self, patterns: [List<PatternStop>], stops: NameTable) {
  claim @bytes
    == old @bytes + layout.list(patterns, pattern => layout.pattern(pattern, stops.names))

  @number(patterns.size)
  for pattern in patterns { @pattern(pattern, stops) }
}

fn Encoder.pattern(edit self, pattern: [PatternStop], stops: NameTable) {
  claim @bytes == old @bytes + layout.pattern(pattern, stops.names)

  @number(pattern.size)
  spec start = @bytes
  for at, entry in pattern {
    invariant @bytes
      == start + pattern[..at].flat_map(done => layout.pattern_stop(done, stops.names))

    @number(2 * stops.index_of(entry.stop) + if entry.can_board { 0 } else { 1 })
  }
}

fn Encoder.profiles(edit self, profiles: [List<Minute>]) {
  claim @bytes == old @bytes + layout.list(profiles, profile => layout.profile(profile))

  @number(profiles.size)
  spec start = @bytes
  for at, profile in profiles {
    invariant @bytes == start + profiles[..at].flat_map(done => layout.profile(done))

    @profile(profile)
  }
}

fn Encoder.profile(edit self, profile: [Minute]) {
  claim @bytes == old @bytes + layout.profile(profile)

  @number(profile.size)
  spec start = @bytes
  for at, leg in profile {
    invariant @bytes == start + profile[..at].flat_map(done => leb128.encoding(done))

    @number(leg)
  }
}

fn Encoder.groups(edit self, groups: [Group], days: NameTable, lines: NameTable) {
  claim @bytes
    == old @bytes + layout.list(groups, group => layout.group(group, days.names, lines.names))

  @number(groups.size)
  spec start = @bytes
  for at, group in groups {
    invariant @bytes
      == start + groups[..at].flat_map(done => layout.group(done, days.names, lines.names))

    @group(group, days, lines)
  }
}

fn Encoder.group(edit self, group: Group, days: NameTable, lines: NameTable) {
  claim @bytes == old @bytes + layout.group(group, days.names, lines.names)

  @number(days.index_of(group.day))
  @number(lines.index_of(group.line))
  @number(group.stop_count)
  @place(group.pattern)
  @place(group.profile)
  @number(group.series.size)
  spec start = @bytes
  for at, series in group.series {
    invariant @bytes == start + group.series[..at].flat_map(layout.series)

    @series(series)
  }
}

fn Encoder.place(edit self, place: Place) {
  claim @bytes == old @bytes + layout.place(place)

  @number(place.index)
  @number(place.offset)
}

fn Encoder.series(edit self, series: Series) {
  claim @bytes == old @bytes + layout.series(series)

  @number(series.first)
  @number(series.count)
  if series.count > 1 { @number(series.interval) }
}
