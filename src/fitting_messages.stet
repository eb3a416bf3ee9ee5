// What `fit` says of a pack's size and dates.
part of fitting

pub Misfit is Shown {
  fn text(self) -> LogLine {
    system.unquoted_line(match self {
      :too_large(size, max_bytes) =>
        "the pack needs {size.with_commas()} bytes, but --max-bytes is {max_bytes.with_commas()}"
      :first_date_too_large(date, size) =>
        "the pack for {date} alone needs {size.with_commas()} bytes"
      :no_trips(covered) => {
        reason = "the pack for {covered.period.description()} would have no trips"
        if next_date_note(covered) is some(note) { "{reason}. {note}" } else { reason }
      }
    })
  }
}

pub fn report(covered: Coverage) -> List<Text> {
  covers = "Covers {covered.period.description()}."
  if next_date_note(covered) is some(note) { [covers, note] } else { [covers] }
}

fn next_date_note(covered: Coverage) -> Text? {
  reason = match try covered.obstacle {
    :too_large(size) => "would take {size.with_commas()} bytes"
    :short_trip(trip) => closures.short_trip_reason(trip)
  }

  "Covering {covered.next_date()} too {reason}."
}
