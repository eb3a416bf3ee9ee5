// The stops that `fit --closed` leaves out, and then the trips that it leaves short.
import server/scenarios { CommandResult, read_file_bytes, run_command, write_file }
import ./legacy { Legacy }
import ./samples { csv_header, csv_text, new_year, trip }
import ./scenes { expect_fit_refuses, file_refusal, with_timetable }

test "fit leaves out closed stops on every line and day, and each time round a loop"
    with scenarios {
  trips = [
    trip("A B C D E", [420, 424, 427, 433, 438], "friday", "55"),
    trip("A B! C D E", [435, 439, 442, 448, 453], "friday", "55"),
    trip("B C! D", [1438, 1443, 1449], "friday", "55N"),
    trip("A B C B C A", [540, 542, 545, 549, 554, 560], "saturday", "8"),
    trip("F G C D", [480, 483, 486, 490], "friday", "7"),
  ]
  options = "--line 55 --line 55N --line 8 --closed B --closed E --closed B --closed G"
  from_c = """
    friday 07:07 line 55 to D
    friday 07:22 line 55 to D
    friday 24:03 line 55N to D (no boarding)
    saturday 09:05 line 8 to A
    saturday 09:14 line 8 to A

    """
  with_timetable(csv_text(trips), () => {
    fitted = run_command("fit in.csv out.pack --max-bytes 1000 {options}")
    expect fitted.exit_code == 0 and fitted.stdout == ""
    expect fitted.stderr.contains("the same 8 departures at 3 stops.\nWrote")
    expect run_command("departures out.pack C") == CommandResult { stdout: from_c }
    expect run_command("departures out.pack B")
      == file_refusal("out.pack", "it has no stop named B")

    expect_fit_refuses("--max-bytes 1000 --closed Kumpula", "the timetable has no stop \"Kumpula\"")
  })
}

test "more dates fit without a closed stop, and a bus that's bound for it is kept" with scenarios {
  trips = [
    trip("A C! D Koskela", [1425, 1430, 1436, 1442], "2027-01-10", "55N"),
    trip("A C D Koskela", [1410, 1415, 1421, 1427], "2027-01-10"),
    trip("A C D Koskela", [420, 425, 431, 437], "2027-01-11"),
    trip("A C D Koskela", [430, 435, 441, 447], "2027-01-12"),
    trip("A C D Koskela", [440, 445, 451, 457], "2027-01-13"),
  ]
  command = "fit in.csv out.pack --max-bytes 105 --from 2027-01-11"
  from_c = """
    2027-01-10 23:50 line 55N to D (no boarding)
    2027-01-11 07:05 line 55 to D
    2027-01-12 07:15 line 55 to D

    """
  with_timetable(csv_text(trips), () => {
    expect run_command("{command}").stderr.contains("Covers 2027-01-11 to 2027-01-11.")

    fitted = run_command("{command} --closed Koskela")
    expect fitted.exit_code == 0 and fitted.stdout == ""
    expect fitted.stderr.ends_with(
      "to 2027-01-12.\nCovering 2027-01-13 too would take 127 bytes.\n"
    )
    expect run_command("departures out.pack C") == CommandResult { stdout: from_c }
    expect run_command("departures out.pack D") == CommandResult {}
  })
}

test "a pack may repeat a call, if it's an existing one or a stop between them is closed"
    with scenarios {
  board = CommandResult { stdout: "weekday 07:00 line 55 to C\n".repeat(2) }
  existing = Legacy.write([trip("A A C", [420, 420, 425])])
  with_timetable(csv_text([trip("A B A C", [420, 420, 420, 425])]), () => {
    write_file("old.pack", existing)
    expect run_command("departures old.pack A") == board
    expect run_command("fit in.csv new.pack --max-bytes 999 --closed B").exit_code == 0
    expect run_command("compare old.pack new.pack").exit_code == 0
  })
}

test "a trip keeps its place in the timetable's order, even if its first row is closed"
    with scenarios {
  closed_row = "1,friday,7,A,7:00,yes\n"
  first = "1,friday,7,B,7:05,yes\n1,friday,7,C,7:10,yes\n"
  second = "2,friday,8,D,7:01,yes\n2,friday,8,E,7:03,yes\n"
  with_timetable("{csv_header}{closed_row}{second}{first}", () => {
    write_file("in_order.csv", "{csv_header}{first}{second}")
    write_file("row_deleted.csv", "{csv_header}{second}{first}")
    expect run_command("fit in.csv out.pack --max-bytes 999 --closed A").exit_code == 0
    expect run_command("write in_order.csv in_order.pack").exit_code == 0
    expect run_command("write row_deleted.csv row_deleted.pack").exit_code == 0
    expect read_file_bytes("out.pack") == read_file_bytes("in_order.pack")
    expect read_file_bytes("out.pack") != read_file_bytes("row_deleted.pack")
  })
}

test "fit refuses a bad row at a closed stop" with scenarios {
  rows = "1,friday,55,A,07:00,yes\n1,friday,55,B,07:04,maybe\n1,friday,55,C,07:07,yes\n"
  with_timetable("{csv_header}{rows}", () => {
    expect_fit_refuses(
      "--max-bytes 1000 --closed B",
      "\"in.csv\": line 3: boarding isn't yes or no",
    )
  })
}

test "fit refuses a trip with too few open stops, but only if the pack would have it"
    with scenarios {
  reason = "--closed would leave a trip with fewer than two stops: 2026-12-31 24:10 line 7 from B"
  with_timetable(csv_text(new_year()), () => {
    expect_fit_refuses("--max-bytes 999 --closed D", reason)
    expect_fit_refuses("--max-bytes 999 --closed D --closed B", reason)
    expect_fit_refuses("--max-bytes 999 --closed D --from 2027-01-01", reason)
    for choice in ["--line 55", "--from 2027-01-03"] {
      command = "fit in.csv out.pack --max-bytes 999 {choice}"
      fitted = run_command("{command} --closed D")
      expect fitted.exit_code == 0 and fitted == run_command("{command}")
    }
  })
}

test "fit ends before a date with a short trip, however much room there is" with scenarios {
  trips = [
    trip("C D", [420, 425], "2027-01-10", "8"),
    trip("C D", [420, 425], "2027-01-11", "8"),
    trip("A B", [420, 425], "2027-01-11", "7"),
    trip("C D", [420, 425], "2027-01-12", "8"),
  ]
  ending = "Covers 2027-01-10 to 2027-01-10.\nCovering 2027-01-11 too would leave a trip with "
    + "fewer than two stops: 2027-01-11 07:00 line 7 from A.\n"
  options = "--max-bytes {each(70, 69, 999)} --from 2027-01-10 --closed B"
  with_timetable(csv_text(trips[..each(3, 4)]), () => {
    fitted = run_command("fit in.csv out.pack {options}")
    expect fitted.exit_code == 0 and fitted.stdout == "" and fitted.stderr.ends_with(ending)
    expect run_command("departures out.pack C").stdout == "2027-01-10 07:00 line 8 to D\n"
  })
}

test "a short trip blocks its own date and those it runs into, whatever the limit" with scenarios {
  trips = [
    trip("A B C", [420, 425, 435], "2026-12-31"),
    trip("A B C", [420, 425, 435], "2027-01-02"),
    trip("B C", [1430, 1440], "2027-01-02"),
    trip("A B C", [420, 425, 435], "2027-01-04"),
  ]
  options = "--max-bytes {each(20, 999)} --closed C"
  reason = "would leave a trip with fewer than two stops: 2027-01-02 23:50 line 55 from B"
  with_timetable(csv_text(trips), () => {
    for from in ["", "--from 2027-01-02", "--from 2027-01-03"] {
      expect_fit_refuses("{options} {from}", "--closed {reason}")
    }

    expect_fit_refuses(
      "{options} --from 2027-01-01",
      "the pack for 2027-01-01 to 2027-01-01 would have no trips. "
        + "Covering 2027-01-02 too {reason}.",
    )

    command = "fit in.csv out.pack --max-bytes 999 --closed C"
    expect run_command("{command} --from 2026-12-31").stderr
      .ends_with("to 2027-01-01.\nCovering 2027-01-02 too {reason}.\n")
    expect run_command("{command} --from 2027-01-04").stderr.ends_with("to 2027-01-04.\n")
  })
}

test "a short trip's names can't control the terminal, or add a line" with scenarios {
  rows = "1,2027-01-01,7,A,7:00,yes\n1,2027-01-01,7,C,7:05,yes\n"
    + "2,2027-01-02,7,\"A\x1b[8m\nZ\",7:00,yes\n2,2027-01-02,7,B,7:05,yes\n"
  with_timetable("{csv_header}{rows}", () => {
    expect run_command("fit in.csv out.pack --max-bytes 999 --from 2027-01-01 --closed B").stderr
      .ends_with("line 7 from A\u{fffd}[8m\u{fffd}Z.\n")
  })
}
