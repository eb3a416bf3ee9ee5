// What a CSV file says about trips. This is written from README.md, for claims alone.
import csv
import ./timetable { Call, Trip, spells_minute }

pub spec data Cells {
  trip: List<u8>,
  day: List<u8>,
  line: List<u8>,
  stop: List<u8>,
  time: List<u8>,
  boarding: List<u8>,
}

// There's one trip for each id in the file, and it has just the rows with that id, in their order.
pub spec fn describes(text: [u8], trips: [Trip]) -> Bool {
  opaque

  rows = rows_of(text)
  ids = trip_ids(rows)
  trips.size == ids.size and every at, trip in trips {
    spell_trip(rows_with(rows, ids[at]), trip.day, trip.line, trip.calls)
  }
}

pub spec fn spell_trip(rows: [Cells], day: [u8], line: [u8], calls: [Call]) -> Bool {
  rows.size == calls.size and every at, row in rows { row.spells(day, line, calls[at]) }
}

pub spec fn Cells.spells(self, day: [u8], line: [u8], call: Call) -> Bool {
  @has_every_name()
    and @day == day
    and @line == line
    and @stop == call.stop.bytes
    and spells_minute(@time, call.minute)
    and @boarding == if call.can_board { "yes".bytes } else { "no".bytes }
}

// The cells of a missing column count as empty.
pub spec fn Cells.has_every_name(self) -> Bool {
  @trip.size > 0 and @day.size > 0 and @line.size > 0 and @stop.size > 0
}

pub spec fn rows_with(rows: [Cells], id: [u8]) -> [Cells] { rows.filter(row => row.trip == id) }

// Each id once, in the order of their first rows.
pub spec fn trip_ids(rows: [Cells]) -> [List<u8>] {
  claim every row in rows { result.has(row.trip) }

  last = rows.last() else return []
  earlier = trip_ids(rows[..rows.size - 1])
  if earlier.has(last.trip) { earlier } else { earlier + [last.trip] }
}

// All of the rows below the header.
pub spec fn rows_of(text: [u8]) -> [Cells] {
  table = csv.table_of(csv.without_bom(text, true), ',')
  header = table.first() else return []
  table[1..].map(row => cells_of(header, row))
}

pub spec fn cells_of(header: [List<u8>], row: [List<u8>]) -> Cells {
  Cells {
    trip: cell(header, row, "trip"),
    day: cell(header, row, "day"),
    line: cell(header, row, "line"),
    stop: cell(header, row, "stop"),
    time: cell(header, row, "time"),
    boarding: cell(header, row, "boarding"),
  }
}

pub spec fn cell(header: [List<u8>], row: [List<u8>], column: [u8]) -> [u8] {
  at = header.find_where(name => name == column) else return []
  row.get(at) else []
}
