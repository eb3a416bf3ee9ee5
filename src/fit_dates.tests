// The dates that `fit --from` covers.
import server/scenarios { CommandResult, read_file_bytes, run_command, write_file }
import ./legacy { Legacy }
import ./samples { csv_text, new_year, trip }
import ./scenes { expect_fit_refuses, with_timetable }

test "fit covers the whole dates that fit, and keeps last night's buses" with scenarios {
  command = "fit in.csv out.pack --line 55 --line 55N --from 2027-01-01"
  summary = """
    Both packs have the same trips, and the same 11 departures at 3 stops.
    Wrote 139 bytes, where the old writer takes 178.
    Covers 2027-01-01 to 2027-01-03.
    Covering 2027-01-04 too would take 161 bytes.

    """
  through_second = """
    2026-12-30 47:55 line 55N to C
    2026-12-31 23:50 line 55N to C (no boarding)
    2027-01-01 07:05 line 55 to C
    2027-01-01 07:35 line 55 to C

    """
  third = "2027-01-03 09:05 line 55 to C\n2027-01-03 24:30 line 55N to C (no boarding)\n"
  with_timetable(csv_text(new_year()), () => {
    expect run_command("{command} --max-bytes 139") == CommandResult { stderr: summary }
    expect run_command("departures out.pack B").stdout == "{through_second}{third}"

    expect run_command("{command} --max-bytes 138").stderr.ends_with(
      "Covers 2027-01-01 to 2027-01-02.\nCovering 2027-01-03 too would take 139 bytes.\n"
    )
    expect run_command("departures out.pack B").stdout == through_second

    expect run_command("{command} --max-bytes 161").stderr
      .ends_with("Covers 2027-01-01 to 2027-01-04.\n")
  })
}

test "fit covers every date if that fits, though the first date alone wouldn't" with scenarios {
  stops = "ABCDEFGHIJKLMNOPQRST".char_list().map(letter => "{letter}")
  parts = List.filled_by(10, at => trip(stops[at..at + 10].join(" "), [0; 10], "2027-01-01"))
  with_timetable(csv_text(parts), () => {
    expect_fit_refuses(
      "--max-bytes 250 --from 2027-01-01",
      "the pack for 2027-01-01 alone needs 287 bytes",
    )

    write_file("in.csv", csv_text(parts + [trip(stops.join(" "), [0; 20], "2027-01-02")]))
    expect run_command("fit in.csv out.pack --max-bytes 250 --from 2027-01-01").stderr
      .ends_with("Covers 2027-01-01 to 2027-01-02.\n")
  })
}

test "fit crosses the longest gap between dates" with scenarios {
  trips = [trip("A B", [0, 5], "0000-01-01"), trip("A B", [0, 5], "9999-12-31")]
  command = "fit in.csv out.pack --from 0000-01-01"
  with_timetable(csv_text(trips), () => {
    expect run_command("{command} --max-bytes 68").stderr
      .ends_with("Covers 0000-01-01 to 9999-12-30.\nCovering 9999-12-31 too would take 69 bytes.\n")
    expect run_command("{command} --max-bytes 69").stderr.ends_with("to 9999-12-31.\n")
  })
}

test "fit says why it can't start from a date" with scenarios {
  outside = "is outside the timetable's dates, 2026-12-30 to 2027-01-04"
  with_timetable(csv_text(new_year()), () => {
    expect_fit_refuses(
      "--max-bytes 105 --line 55 --line 55N --from 2027-01-01",
      "the pack for 2027-01-01 alone needs 106 bytes",
    )
    expect_fit_refuses("--max-bytes 999 --line 7 --from 2026-12-29", "2026-12-29 {outside}")
    expect_fit_refuses("--max-bytes 999 --line 7 --from 2027-01-05", "2027-01-05 {outside}")
    expect_fit_refuses(
      "--max-bytes 999 --line 7 --from 2027-01-03",
      "the pack for 2027-01-03 to 2027-01-04 would have no trips",
    )
    expect_fit_refuses(
      "--max-bytes 40 --line 55N --from 2027-01-02",
      "the pack for 2027-01-02 to 2027-01-02 would have no trips. "
        + "Covering 2027-01-03 too would take 54 bytes.",
    )
  })
}

test "fit names a day that isn't a date, even on a line that wasn't chosen" with scenarios {
  trips = [trip("A B", [420, 425], "2027-02-28", "55"), trip("B D", [480, 490], "2027-02-29", "7")]
  (from, bad) = each(("2027-02-28", "2027-02-29"), ("2027-2-28", "2027-2-28"))
  with_timetable(csv_text(trips), () => {
    expect_fit_refuses(
      "--max-bytes 1000 --line 55 --from {from}",
      "--from needs real dates, written YYYY-MM-DD, and \"{bad}\" isn't one",
    )
  })
}

test "fit refuses a pack with only last night's buses" with scenarios {
  trips = [
    trip("A B C", [1430, 1445, 1455], "2027-01-10", "7"),
    trip("C D", [420, 425], "2027-01-12", "8"),
  ]
  with_timetable(csv_text(trips), () => {
    expect_fit_refuses(
      "--max-bytes 999 --line 7 --from 2027-01-11",
      "the pack for 2027-01-11 to 2027-01-12 would have no trips",
    )
    expect_fit_refuses(
      "--max-bytes 82 --from 2027-01-11",
      "the pack for 2027-01-11 to 2027-01-11 would have no trips. "
        + "Covering 2027-01-12 too would take 83 bytes.",
    )
    expect_fit_refuses(
      "--max-bytes 51 --from 2027-01-11",
      "the pack for 2027-01-11 alone needs 52 bytes",
    )
    expect_fit_refuses(
      "--max-bytes 1 --from 2027-01-11 --closed A --closed B",
      "--closed would leave a trip with fewer than two stops: 2027-01-10 23:50 line 7 from A",
    )
    expect run_command("fit in.csv out.pack --max-bytes 83 --from 2027-01-11").exit_code == 0
    expect run_command("departures out.pack B").stdout == "2027-01-10 24:05 line 7 to C\n"
  })
}

test "fit doesn't say that it covers any dates if the packs differ" with scenarios {
  wrong = Legacy.write([trip("A B", [0, 6], "2027-01-01")])
  for _ in 0..2 { Legacy.write.answer_next(wrong) }  // One is measured, and the other compared.
  with_timetable(csv_text([trip("A B", [0, 5], "2027-01-01")]), () => {
    fitted = run_command("fit in.csv out.pack --max-bytes 999 --from 2027-01-01")
    expect fitted.exit_code == 1 and fitted.stderr.ends_with("so it wasn't saved\n")
    expect read_file_bytes("out.pack") is none
  })
}
