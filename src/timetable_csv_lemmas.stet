// What the drafts have to do with the rows that have been read so far.
part of timetable_csv

spec fn as_bytes(cells: [Text]) -> [List<u8>] { cells.map(cell => cell.bytes) }

spec fn Row.cells(self) -> Cells {
  Cells { trip: @trip, day: @day, line: @line, stop: @stop, time: @time, boarding: @boarding }
}

spec fn rows_left(header: [List<u8>], rest: [u8]) -> [Cells] {
  csv.table_of(rest, ',').map(row => cells_of(header, row))
}

spec fn are_drafts_of(drafts: Map<Text, Draft>, rows: [Cells]) -> Bool {
  drafts.entry_list().map(entry => entry.key.bytes) == trip_ids(rows)
    and every id, draft in drafts {
      spell_trip(rows_with(rows, id), draft.day, draft.line, draft.calls)
        and has_no_repeats(draft.calls)
    }
}
