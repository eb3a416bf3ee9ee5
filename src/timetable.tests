expect parse_time("7:05") == 425 and time_text(425) == "07:05"
expect parse_time("24:10") == 1450 and time_text(1450) == "24:10"

test "every minute's text reads back" {
  for minute in 0..=65_535 {
    expect parse_time(time_text(Minute(minute))) == Minute(minute)
  }
}

test "what isn't a whole minute that fits in a pack is refused" {
  text = each(
    "",
    "7",
    "7:",
    ":05",
    "7:5",
    "7:60",
    "7.05",
    "-1:00",
    "7:05:30",
    " 7:05",
    "1092:16",
    "99999999999999999999:00",
  )
  expect parse_time(text) is none
}
