// `fit`'s options, its choice of lines and its limit on size.
import server/scenarios { CommandResult, read_file_bytes, run_command }
import ./samples { csv_text, new_year, trip }
import ./scenes { expect_fit_refuses, line55, run_over_earlier_pack, with_timetable }

test "fit does what write does, if no line is chosen and the pack just fits" with scenarios {
  with_timetable(line55, () => {
    expect run_command("fit in.csv a --max-bytes 133") == run_command("write in.csv b")
    expect read_file_bytes("a") == read_file_bytes("b")
    expect_fit_refuses("--max-bytes 132", "the pack needs 133 bytes, but --max-bytes is 132")
  })
}

test "fit needs a size that's a whole number, and at least 1" with scenarios {
  size = each("", "--max-bytes 0", "--max-bytes -1", "--max-bytes 999.5", "--max-bytes 1k")
  with_timetable(line55, () => {
    refused = run_command("fit in.csv out.pack {size}")
    expect refused.exit_code == 2 and refused.stderr.lines()[0].contains("--max-bytes")
    expect read_file_bytes("out.pack") is none
  })
}

test "fit refuses a second size or first date, even an equal one" with scenarios {
  (options, repeated) = each(
    ("--max-bytes 100 --max-bytes 999", "--max-bytes"),
    ("--max-bytes 20 --max-bytes 999", "--max-bytes"),
    ("--max-bytes=999 --line 55 --max-bytes 999", "--max-bytes"),
    ("--max-bytes 999 --from 2027-01-01 --from 2027-01-02", "--from"),
    ("--from 2027-01-01 --max-bytes 999 --from=2027-01-01", "--from"),
  )
  with_timetable(csv_text(new_year()), () => {
    refused = run_over_earlier_pack("fit", options)
    expect refused.exit_code == 2 and refused.stderr.contains("{repeated} was given twice")
  })
}

test "fit keeps all trips of the chosen lines, whatever their days are called" with scenarios {
  trips = [
    trip("A B C", [420, 425, 435], "friday", "55"),
    trip("A B! C", [1465, 1470, 1480], "friday", "55N"),
    trip("B C", [1500, 1510], "saturday", "55N"),
  ]
  lines = each("--line 55N", "--line 55N --line 55N")
  with_timetable(csv_text(trips), () => {
    fitted = run_command("fit in.csv out.pack --max-bytes 73 {lines}")
    expect fitted.exit_code == 0
      and fitted.stdout == ""
      and fitted.stderr.contains("Wrote 73 bytes")
    expect run_command("departures out.pack B") == CommandResult {
      stdout: "friday 24:30 line 55N to C (no boarding)\nsaturday 25:00 line 55N to C\n",
    }
  })
}

test "fit names a line that the timetable doesn't have" with scenarios {
  line = each("5", "55n", "55,55N")
  with_timetable(line55, () => {
    expect_fit_refuses(
      "--max-bytes 999 --line 55 --line {line}",
      "the timetable has no line \"{line}\"",
    )
  })
}

test "fit refuses a bad row on a line that wasn't chosen" with scenarios {
  with_timetable("{line55}9,friday,7,A,7:00,yes\n", () => {
    expect_fit_refuses(
      "--max-bytes 999 --line 55",
      "\"in.csv\": line 40: the trip has only one stop",
    )
  })
}

test "fit refuses for a stop first, and then a date, a line, a short trip and the size"
    with scenarios {
  short = "--closed would leave a trip with fewer than two stops: 2026-12-31 24:10 line 7 from B"
  (options, reason) = each(
    ("--line 9 --from 2027-01-05 --closed Z", "the timetable has no stop \"Z\""),
    ("--line 9 --closed Z", "the timetable has no stop \"Z\""),
    (
      "--line 9 --from 2027-01-05 --closed D",
      "2027-01-05 is outside the timetable's dates, 2026-12-30 to 2027-01-04",
    ),
    ("--line 9 --line 7 --from 2027-01-01 --closed D", "the timetable has no line \"9\""),
    ("--line 9 --line 7 --closed D", "the timetable has no line \"9\""),
    ("--line 7 --from 2027-01-01 --closed D", short),
    ("--line 7 --closed D", short),
  )
  with_timetable(csv_text(new_year()), () => expect_fit_refuses("--max-bytes 1 {options}", reason))
}
