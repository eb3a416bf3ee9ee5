// Writes a pack's bytes, as FORMAT.md lays them out.
import crc
import leb128
import ./pack { Group, Pack }

const header = "BSTP\x01"

pub fn encode(pack: Pack) -> List<u8> {
  var out = Encoder { bytes: header.bytes }
  days = out.names(pack.groups.map(group => group.day))
  lines = out.names(pack.groups.map(group => group.line))
  stops = out.names(pack.patterns.flat_map(pattern => pattern.map(entry => entry.stop)))

  out.number(pack.patterns.size)
  for pattern in pack.patterns {
    out.number(pattern.size)
    for entry in pattern {
      out.number(2 * stops.index_of(entry.stop) + if entry.can_board { 0 } else { 1 })
    }
  }

  out.number(pack.profiles.size)
  for profile in pack.profiles {
    out.number(profile.size)
    for leg in profile { out.number(leg) }
  }

  out.number(pack.groups.size)
  for group in pack.groups { out.group(group, days, lines) }

  checksum = crc.crc32(0, out.bytes)
  out.bytes.put_le32(checksum)
  out.bytes
}

type NameTable { indexes: Map<Text, Int> }

fn NameTable.index_of(self, name: Str) -> Int {
  @indexes.get(name) else panic("the table was made from the pack's names")
}

type Encoder { bytes: List<u8> }

fn Encoder.number(edit self, number: Int) { leb128.put(edit @bytes, u64(number)) }

// Writes each name once.
fn Encoder.names(edit self, names: [Text]) -> NameTable {
  in_order = Set.of(names).keys().sorted()
  var indexes = Map<Text, Int>()
  @number(in_order.size)
  for index, name in in_order {
    indexes[name] = index
    @number(name.size)
    @bytes.extend(name)
  }

  NameTable { indexes }
}

fn Encoder.group(edit self, group: Group, days: NameTable, lines: NameTable) {
  @number(days.index_of(group.day))
  @number(lines.index_of(group.line))
  @number(group.stop_count)
  for place in [group.pattern, group.profile] {
    @number(place.index)
    @number(place.offset)
  }

  @number(group.series.size)
  for series in group.series {
    @number(series.first)
    @number(series.count)
    if series.count > 1 { @number(series.interval) }
  }
}
