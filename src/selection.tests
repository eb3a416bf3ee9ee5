import ./samples { date, trip }

fn ends_at(minute: Int, day: Str) -> Trip { trip("A B", [0, minute], day) }

test "a period covers its own service days, and the earlier trips that are still running" {
  period = Period { first: date("2028-03-01"), last: date("2028-03-02") }
  (day, minute, is_covered) = each(
    ("2028-03-01", 0, true),
    ("2028-03-02", 65_535, true),
    ("2028-03-03", 0, false),
    ("2028-02-29", 1439, false),
    ("2028-02-29", 1440, true),
    ("2028-02-28", 2879, false),
    ("2028-02-28", 2880, true),
    ("2028-01-16", 45 * 1440, true),
    ("2028-01-15", 65_535, false),
    ("0001-01-01", 65_535, false),
    ("9999-12-31", 0, false),
  )
  expect period.covers(ends_at(minute, day)) == is_covered
}

test "a period starts on any of the timetable's dates, and ends on its final one" {
  trips = ["2027-01-03", "2027-01-05", "2026-12-31", "2027-01-04"].map(day => ends_at(3000, day))
  whole = Period { first: date("2026-12-31"), last: date("2027-01-05") }

  for from in ["2026-12-31", "2027-01-01", "2027-01-05"] {
    expect Period.rest_of(trips, from) == Period { first: date(from), last: whole.last }
  }

  for from in ["2026-12-30", "2027-01-06"] {
    expect Period.rest_of(trips, from) fails :outside(_, _)
  }
}

test "the first date and every service day have to be real dates" {
  bad = each(
    "friday",
    "2027-02-29",
    "2100-02-29",
    "2027-13-01",
    "2027-1-01",
    "2027-01-01 ",
    "20270101",
  )
  good = ends_at(5, "2027-01-01")
  expect Period.rest_of([good], bad) fails :not_a_date(_)
  expect Period.rest_of([good, ends_at(5, bad)], good.day) fails :not_a_date(_)
}
