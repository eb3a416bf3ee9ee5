// These tests run the real main on a simulated machine, with the real Go code.
import file_details
import server/scenarios {
  CommandResult, check_all_or_nothing, check_concurrent, main_host, read_file, read_file_bytes,
  run_command, write_file,
}
import ./samples { Few, Sketch, csv_header, csv_text, departures_from, sketched_trips, trip }
import ./scenes {
  each_saving_command, earlier_pack, expect_fit_refuses, file_refusal, line55,
  run_over_earlier_pack, with_timetable,
}
import ./timetable { Call }
import ./writers

const from_kumpula = """
  friday 06:36 line 55 to Koskela
  friday 07:13 line 55 to Koskela
  friday 07:28 line 55 to Koskela
  friday 07:43 line 55 to Koskela
  friday 07:58 line 55 to Koskela
  friday 24:08 line 55N to Koskela (no boarding)
  friday 24:38 line 55N to Koskela (no boarding)
  friday 25:08 line 55N to Koskela (no boarding)

  """

test "the old writer's pack has the timetable's departures" with scenarios {
  with_timetable(line55, () => {
    expect run_command("write-old in.csv old.pack") == CommandResult {}
    expect run_command("departures old.pack Kumpula") == CommandResult { stdout: from_kumpula }
    expect run_command("departures old.pack Koskela") == CommandResult {}
    expect run_command("departures old.pack Oulu")
      == file_refusal("old.pack", "it has no stop named Oulu")
  })
}

test "a bad timetable leaves the pack that was there" with scenarios {
  (text, reason) = each(
    ("", "it has no trips"),
    (csv_header, "it has no trips"),
    ("{csv_header}1,sat,55,A,7:00,yes\n", "line 2: the trip has only one stop"),
  )
  with_timetable(text, () => {
    expect run_over_earlier_pack(each_saving_command()) == file_refusal("in.csv", reason)
  })
}

test "an export that repeats its rows is refused" with scenarios {
  (text, line_number) = each(
    (csv_text([trip("A A B B", [420, 420, 425, 425])]), 3),
    (
      "{csv_header}1,friday,7,A,07:00,yes\n2,friday,8,C,07:00,yes\n1,friday,7,A,7:00,yes\n"
        + "2,friday,8,D,07:05,yes\n1,friday,7,B,07:05,yes\n",
      4,
    ),
  )
  command = each_saving_command()
  options = if command.starts_with("fit") { "--closed A" } else { "" }
  with_timetable(text, () => {
    expect run_over_earlier_pack(command, options)
      == file_refusal("in.csv", "line {line_number}: the row repeats its trip's previous one")
  })
}

test "a wrong command line exits with 2, and saves nothing" with scenarios {
  arguments = each("write in.csv", "write in.csv out.pack extra", "pack in.csv out.pack")
  with_timetable(line55, () => {
    expect run_command("{arguments}").exit_code == 2
    expect read_file_bytes("out.pack") is none
    expect read_file("in.csv") == line55
  })
}

test "the wrong file is refused" with scenarios {
  with_timetable(line55, () => {
    expect run_command("write-old x out.pack") == file_refusal("x", "no such file or folder")
    expect run_command("{each_saving_command()} in.csv ./in.csv")
      == file_refusal("./in.csv", "the pack would replace the timetable")
    expect run_command("departures in.csv A") == file_refusal("in.csv", "it isn't a timetable pack")
  })
}

test "a target that's the timetable is refused first, and any other one last" with scenarios {
  command = each_saving_command()
  with_timetable(line55, () => {
    write_file("bad.csv", csv_header)
    expect run_command("{command} bad.csv bad.csv")
      == file_refusal("bad.csv", "the pack would replace the timetable")
    expect run_command("{command} bad.csv in.csv") == file_refusal("bad.csv", "it has no trips")
    expect run_command("fit in.csv bad.csv --max-bytes 1").stderr.contains("needs 133 bytes")
  })
}

test "a pack doesn't replace another timetable" with scenarios {
  january = csv_text([trip("A B", [480, 485], "2027-01-11", "7")])
  command = each_saving_command()
  with_timetable(line55, () => {
    write_file("feb.csv", csv_text([trip("A B", [420, 425], "2027-02-01", "7")]))
    write_file("jan.csv", january)
    expect run_command("{command} feb.csv jan.csv")
      == file_refusal("jan.csv", "it isn't a pack, so it wasn't replaced")
    expect read_file("jan.csv") == january

    write_file("empty.pack", "")
    expect run_command("{command} jan.csv empty.pack").exit_code == 0
    expect run_command("departures empty.pack A").stdout == "2027-01-11 08:00 line 7 to B\n"
  })
}

test "a file is replaced just if it's empty or begins as a pack does" with scenarios {
  (contents, is_replaced) = each(
    ("", true),
    ("BSTP", true),
    ("BSTP\x02 and then anything", true),
    ("\n", false),
    ("BST", false),
    ("BSTQ\x01", false),
    ("bstp\x01", false),
    (" BSTP\x01", false),
  )
  command = each_saving_command()
  with_timetable(line55, () => {
    write_file("out.pack", contents)
    ended = run_command("{command} in.csv out.pack")
    if is_replaced {
      expect ended.exit_code == 0 and ended == run_command("{command} in.csv fresh.pack")
      expect read_file_bytes("out.pack") == read_file_bytes("fresh.pack")
    } else {
      expect ended == file_refusal("out.pack", "it isn't a pack, so it wasn't replaced")
      expect read_file("out.pack") == contents
    }
  })
}

test "a file that can be written but not read isn't replaced" with scenarios {
  contents = each("", earlier_pack, line55)
  with_timetable(line55, () => {
    write_file("out.pack", contents)
    main_host().run_function(() => file_details.chmod("out.pack", 0o200))
    expect run_command("{each_saving_command()} in.csv out.pack")
      == file_refusal("out.pack", "access is denied")
    expect read_file("out.pack") == contents
  })
}

test "compare exits with 1 and lists what differs" with scenarios {
  differences = """
    + from Kumpula: sunday 09:00 line 55 to Koskela
    + trip: sunday line 55, Kumpula 09:00, Koskela 09:05 (no boarding)

    """
  with_timetable(line55, () => {
    write_file("more.csv", "{line55}9,sunday,55,Kumpula,9:00,yes\n9,sunday,55,Koskela,9:05,no\n")
    expect run_command("write-old in.csv a") == CommandResult {}
    expect run_command("write-old more.csv b") == CommandResult {}
    expect run_command("compare a b") == CommandResult { exit_code: 1, stdout: differences }
    expect run_command("compare a a").exit_code == 0
  })
}

test "write saves a smaller pack with the same departures" with scenarios {
  same = "Both packs have the same trips, and the same 30 departures at 5 stops.\n"
  with_timetable(line55, () => {
    expect run_command("write in.csv new.pack")
      == CommandResult { stderr: "{same}Wrote 133 bytes, where the old writer takes 253.\n" }
    expect run_command("departures new.pack Kumpula") == CommandResult { stdout: from_kumpula }
    expect run_command("write-old in.csv old.pack") == CommandResult {}
    expect run_command("compare old.pack new.pack") == CommandResult { stdout: same }
  })
}

test "an untidy export is packed exactly, and one changed boarding rule shows" with scenarios {
  export = """
    \u{feff}stop,time,note,boarding,line,day,trip
    "B, 2",0:18,,yes,55,sunday,c
    A,23:50,,yes,55N,saturday,a
    A,24:10,,yes,55N,saturday,b
    "B, 2",24:18,set down only,no,55N,saturday,b
    "B, 2",23:58,set down only,no,55N,saturday,a
    C,24:03,,yes,55N,saturday,a
    C,0:23,,yes,55,sunday,c
    C,24:23,,yes,55N,saturday,b

    """
  changed = """
    trip,day,line,stop,time,boarding
    1,saturday,55N,A,23:50,yes
    1,saturday,55N,"B, 2",23:58,no
    1,saturday,55N,C,24:03,yes
    2,saturday,55N,A,24:10,yes
    2,saturday,55N,"B, 2",24:18,yes
    2,saturday,55N,C,24:23,yes
    3,sunday,55,"B, 2",00:18,yes
    3,sunday,55,C,00:23,yes

    """
  from_b = """
    saturday 23:58 line 55N to C (no boarding)
    saturday 24:18 line 55N to C (no boarding)
    sunday 00:18 line 55 to C

    """
  differences = """
    + from B, 2: saturday 24:18 line 55N to C (no boarding)
    - from B, 2: saturday 24:18 line 55N to C
    + trip: saturday line 55N, A 24:10, B, 2 24:18 (no boarding), C 24:23
    - trip: saturday line 55N, A 24:10, B, 2 24:18, C 24:23

    """
  same = "Both packs have the same trips, and the same 5 departures at 3 stops.\n"
  with_timetable(export.replace("\n", "\r\n"), () => {
    written = run_command("write in.csv new.pack")
    expect written.exit_code == 0 and written.stdout == ""
    expect written.stderr.contains("Wrote 79 bytes") and read_file_bytes("new.pack")?.size == 79
    expect_fit_refuses("--max-bytes 78", "the pack needs 79 bytes, but --max-bytes is 78")
    expect run_command("departures new.pack 'B, 2'") == CommandResult { stdout: from_b }

    write_file("changed.csv", changed)
    expect run_command("write-old changed.csv old.pack") == CommandResult {}
    expect run_command("compare old.pack new.pack")
      == CommandResult { exit_code: 1, stdout: differences }
    expect run_command("compare new.pack new.pack") == CommandResult { stdout: same }
  })
}

test "a stop's departures are the timetable's, by day and then by time" (
  first: Sketch,
  others: List<Sketch>,
) with scenarios {
  trips = sketched_trips([first] + others)
  stop = trips[0].calls[0].stop
  expected = departures_from(stop, trips)
    .sorted_by(one => (one.day[..], one.minute, one.line[..], one.destination[..], one.can_board))
  with_timetable(csv_text(trips), () => {
    expect run_command("write in.csv out.pack").exit_code == 0
    expect run_command("departures out.pack {stop}")
      == CommandResult { stdout: expected.map(one => "{one.description()}\n").join("") }
  })
}

test "names that differ in case or spaces are different stops" with scenarios {
  rows = "1,sat,7,A,7:00,yes\n1,sat,7,a,7:01,yes\n1,sat,7,A ,7:02,yes\n"
  with_timetable("{csv_header}{rows}", () => {
    expect run_command("write in.csv out.pack").stderr.contains("2 departures at 3 stops")
    expect run_command("departures out.pack A")
      == CommandResult { stdout: "sat 07:00 line 7 to A \n" }
  })
}

test "a name can't control the terminal, or add a line" with scenarios {
  with_timetable("{csv_header}1,sat,7,A,7:00,yes\n1,sat,7,\"B\x1b[2J\nC\",7:01,yes\n", () => {
    expect run_command("write in.csv out.pack").exit_code == 0
    expect run_command("departures out.pack A")
      == CommandResult { stdout: "sat 07:00 line 7 to B\u{fffd}[2J\u{fffd}C\n" }
  })
}

test "a pack that differs from the old writer's isn't saved" with scenarios {
  Legacy.write.answer_next(Legacy.write([trip("A B", [0, 6])]))
  with_timetable(csv_text([trip("A B", [0, 5])]), () => {
    expect run_over_earlier_pack("write") == CommandResult {
      exit_code: 1,
      stdout: "+ trip: weekday line 55, A 00:00, B 00:05\n- trip: weekday line 55, A 00:00, B 00:06\n",
      stderr: "stoppack: the new pack differs from the old writer's, so it wasn't saved\n",
    }
  })
}

test "the old writer's pack isn't saved when it's smaller for having lost a trip" with scenarios {
  trips = [trip("A B", [0, 5]), trip("C D", [1450, 1455])]
  Legacy.write.answer_next(Legacy.write(trips[..each(1, 0)]))
  with_timetable(csv_text(trips), () => {
    expect run_over_earlier_pack(each("write", "fit --max-bytes 999")).exit_code == 1
  })
}

test "whatever fails, the pack is the earlier one or the new one" with scenarios {
  with_timetable(line55, () => {
    expect run_command("write-old in.csv out.pack") == CommandResult {}
    check_all_or_nothing("{each("write", "fit --max-bytes 999")} in.csv out.pack")
  })
}

table Concurrent | arguments: Str {
  write          | "write in.csv out.pack"
  fit            | "fit in.csv out.pack --max-bytes 999 --line 55N"
  write_old      | "write-old in.csv out.pack"
  departures     | "departures out.pack Kumpula"
}

test "two commands at once act as if one ran after the other" (
  first: Concurrent,
  second: Concurrent,
) with scenarios {
  with_timetable(line55, () => check_concurrent(first.arguments, second.arguments))
}

test "fit does what write does, if no line is chosen and the pack just fits" with scenarios {
  with_timetable(line55, () => {
    expect run_command("fit in.csv a --max-bytes 133") == run_command("write in.csv b")
    expect read_file_bytes("a") == read_file_bytes("b")
    expect_fit_refuses("--max-bytes 132", "the pack needs 133 bytes, but --max-bytes is 132")
  })
}

test "fit keeps all trips of the chosen lines, whatever their days are called" with scenarios {
  trips = [
    trip("A B C", [420, 425, 435], "friday", "55"),
    trip("A B! C", [1465, 1470, 1480], "friday", "55N"),
    trip("B C", [1500, 1510], "saturday", "55N"),
  ]
  lines = each("--line 55N", "--line 55N --line 55N")
  with_timetable(csv_text(trips), () => {
    fitted = run_command("fit in.csv out.pack --max-bytes 73 {lines}")
    expect fitted.exit_code == 0
      and fitted.stdout == ""
      and fitted.stderr.contains("Wrote 73 bytes")
    expect run_command("departures out.pack B") == CommandResult {
      stdout: "friday 24:30 line 55N to C (no boarding)\nsaturday 25:00 line 55N to C\n",
    }
  })
}

test "fit names a line that the timetable doesn't have" with scenarios {
  line = each("5", "55n", "55,55N")
  with_timetable(line55, () => {
    expect_fit_refuses(
      "--max-bytes 999 --line 55 --line {line}",
      "the timetable has no line \"{line}\"",
    )
  })
}

test "fit refuses a bad row on a line that wasn't chosen" with scenarios {
  with_timetable("{line55}9,friday,7,A,7:00,yes\n", () => {
    expect_fit_refuses(
      "--max-bytes 999 --line 55",
      "\"in.csv\": line 40: the trip has only one stop",
    )
  })
}

test "fit needs a size that's a whole number, and at least 1" with scenarios {
  size = each("", "--max-bytes 0", "--max-bytes -1", "--max-bytes 999.5", "--max-bytes 1k")
  with_timetable(line55, () => {
    refused = run_command("fit in.csv out.pack {size}")
    expect refused.exit_code == 2 and refused.stderr.lines()[0].contains("--max-bytes")
    expect read_file_bytes("out.pack") is none
  })
}

test "fit refuses a second size or first date, even an equal one" with scenarios {
  (options, repeated) = each(
    ("--max-bytes 100 --max-bytes 999", "--max-bytes"),
    ("--max-bytes 20 --max-bytes 999", "--max-bytes"),
    ("--max-bytes=999 --line 55 --max-bytes 999", "--max-bytes"),
    ("--max-bytes 999 --from 2027-01-01 --from 2027-01-02", "--from"),
    ("--from 2027-01-01 --max-bytes 999 --from=2027-01-01", "--from"),
  )
  with_timetable(csv_text(new_year()), () => {
    refused = run_over_earlier_pack("fit", options)
    expect refused.exit_code == 2 and refused.stderr.contains("{repeated} was given twice")
  })
}

test "fit refuses for a stop first, and then a date, a line, a short trip and the size"
    with scenarios {
  short = "--closed would leave a trip with fewer than two stops: 2026-12-31 24:10 line 7 from B"
  (options, reason) = each(
    ("--line 9 --from 2027-01-05 --closed Z", "the timetable has no stop \"Z\""),
    ("--line 9 --closed Z", "the timetable has no stop \"Z\""),
    (
      "--line 9 --from 2027-01-05 --closed D",
      "2027-01-05 is outside the timetable's dates, 2026-12-30 to 2027-01-04",
    ),
    ("--line 9 --line 7 --from 2027-01-01 --closed D", "the timetable has no line \"9\""),
    ("--line 9 --line 7 --closed D", "the timetable has no line \"9\""),
    ("--line 7 --from 2027-01-01 --closed D", short),
    ("--line 7 --closed D", short),
  )
  with_timetable(csv_text(new_year()), () => expect_fit_refuses("--max-bytes 1 {options}", reason))
}

fn new_year() -> List<Trip> {
  [
    trip("A B C", [1465, 1470, 1480], "2026-12-30", "55N"),
    trip("A B C", [2870, 2875, 2885], "2026-12-30", "55N"),
    trip("A B C", [1424, 1429, 1439], "2026-12-31", "55"),
    trip("A B! C", [1425, 1430, 1440], "2026-12-31", "55N"),
    trip("B D", [1450, 1460], "2026-12-31", "7"),
    trip("A B C", [420, 425, 435], "2027-01-01", "55"),
    trip("A B C", [450, 455, 465], "2027-01-01", "55"),
    trip("B D", [480, 490], "2027-01-02", "7"),
    trip("B C", [545, 555], "2027-01-03", "55"),
    trip("A B! C", [1465, 1470, 1480], "2027-01-03", "55N"),
    trip("A B C", [420, 425, 435], "2027-01-04", "55"),
  ]
}

test "fit covers the whole dates that fit, and keeps last night's buses" with scenarios {
  command = "fit in.csv out.pack --line 55 --line 55N --from 2027-01-01"
  summary = """
    Both packs have the same trips, and the same 11 departures at 3 stops.
    Wrote 139 bytes, where the old writer takes 178.
    Covers 2027-01-01 to 2027-01-03.
    Covering 2027-01-04 too would take 161 bytes.

    """
  through_second = """
    2026-12-30 47:55 line 55N to C
    2026-12-31 23:50 line 55N to C (no boarding)
    2027-01-01 07:05 line 55 to C
    2027-01-01 07:35 line 55 to C

    """
  third = "2027-01-03 09:05 line 55 to C\n2027-01-03 24:30 line 55N to C (no boarding)\n"
  with_timetable(csv_text(new_year()), () => {
    expect run_command("{command} --max-bytes 139") == CommandResult { stderr: summary }
    expect run_command("departures out.pack B").stdout == "{through_second}{third}"

    expect run_command("{command} --max-bytes 138").stderr.ends_with(
      "Covers 2027-01-01 to 2027-01-02.\nCovering 2027-01-03 too would take 139 bytes.\n"
    )
    expect run_command("departures out.pack B").stdout == through_second

    expect run_command("{command} --max-bytes 161").stderr
      .ends_with("Covers 2027-01-01 to 2027-01-04.\n")
  })
}

test "fit says why it can't start from a date" with scenarios {
  outside = "is outside the timetable's dates, 2026-12-30 to 2027-01-04"
  with_timetable(csv_text(new_year()), () => {
    expect_fit_refuses(
      "--max-bytes 105 --line 55 --line 55N --from 2027-01-01",
      "the pack for 2027-01-01 alone needs 106 bytes",
    )
    expect_fit_refuses("--max-bytes 999 --line 7 --from 2026-12-29", "2026-12-29 {outside}")
    expect_fit_refuses("--max-bytes 999 --line 7 --from 2027-01-05", "2027-01-05 {outside}")
    expect_fit_refuses(
      "--max-bytes 999 --line 7 --from 2027-01-03",
      "the pack for 2027-01-03 to 2027-01-04 would have no trips",
    )
    expect_fit_refuses(
      "--max-bytes 40 --line 55N --from 2027-01-02",
      "the pack for 2027-01-02 to 2027-01-02 would have no trips. "
        + "Covering 2027-01-03 too would take 54 bytes.",
    )
  })
}

test "fit refuses a pack with only last night's buses" with scenarios {
  trips = [
    trip("A B C", [1430, 1445, 1455], "2027-01-10", "7"),
    trip("C D", [420, 425], "2027-01-12", "8"),
  ]
  with_timetable(csv_text(trips), () => {
    expect_fit_refuses(
      "--max-bytes 999 --line 7 --from 2027-01-11",
      "the pack for 2027-01-11 to 2027-01-12 would have no trips",
    )
    expect_fit_refuses(
      "--max-bytes 82 --from 2027-01-11",
      "the pack for 2027-01-11 to 2027-01-11 would have no trips. "
        + "Covering 2027-01-12 too would take 83 bytes.",
    )
    expect_fit_refuses(
      "--max-bytes 51 --from 2027-01-11",
      "the pack for 2027-01-11 alone needs 52 bytes",
    )
    expect_fit_refuses(
      "--max-bytes 1 --from 2027-01-11 --closed A --closed B",
      "--closed would leave a trip with fewer than two stops: 2027-01-10 23:50 line 7 from A",
    )
    expect run_command("fit in.csv out.pack --max-bytes 83 --from 2027-01-11").exit_code == 0
    expect run_command("departures out.pack B").stdout == "2027-01-10 24:05 line 7 to C\n"
  })
}

test "fit names a day that isn't a date, even on a line that wasn't chosen" with scenarios {
  trips = [trip("A B", [420, 425], "2027-02-28", "55"), trip("B D", [480, 490], "2027-02-29", "7")]
  (from, bad) = each(("2027-02-28", "2027-02-29"), ("2027-2-28", "2027-2-28"))
  with_timetable(csv_text(trips), () => {
    expect_fit_refuses(
      "--max-bytes 1000 --line 55 --from {from}",
      "--from needs real dates, written YYYY-MM-DD, and \"{bad}\" isn't one",
    )
  })
}

test "fit covers every date if that fits, though the first date alone wouldn't" with scenarios {
  stops = "ABCDEFGHIJKLMNOPQRST".char_list().map(letter => "{letter}")
  parts = List.filled_by(10, at => trip(stops[at..at + 10].join(" "), [0; 10], "2027-01-01"))
  with_timetable(csv_text(parts), () => {
    expect_fit_refuses(
      "--max-bytes 250 --from 2027-01-01",
      "the pack for 2027-01-01 alone needs 287 bytes",
    )

    write_file("in.csv", csv_text(parts + [trip(stops.join(" "), [0; 20], "2027-01-02")]))
    expect run_command("fit in.csv out.pack --max-bytes 250 --from 2027-01-01").stderr
      .ends_with("Covers 2027-01-01 to 2027-01-02.\n")
  })
}

test "fit doesn't say that it covers any dates if the packs differ" with scenarios {
  wrong = Legacy.write([trip("A B", [0, 6], "2027-01-01")])
  for _ in 0..2 { Legacy.write.answer_next(wrong) }  // One is measured, and the other compared.
  with_timetable(csv_text([trip("A B", [0, 5], "2027-01-01")]), () => {
    fitted = run_command("fit in.csv out.pack --max-bytes 999 --from 2027-01-01")
    expect fitted.exit_code == 1 and fitted.stderr.ends_with("so it wasn't saved\n")
    expect read_file_bytes("out.pack") is none
  })
}

test "fit crosses the longest gap between dates" with scenarios {
  trips = [trip("A B", [0, 5], "0000-01-01"), trip("A B", [0, 5], "9999-12-31")]
  command = "fit in.csv out.pack --from 0000-01-01"
  with_timetable(csv_text(trips), () => {
    expect run_command("{command} --max-bytes 68").stderr
      .ends_with("Covers 0000-01-01 to 9999-12-30.\nCovering 9999-12-31 too would take 69 bytes.\n")
    expect run_command("{command} --max-bytes 69").stderr.ends_with("to 9999-12-31.\n")
  })
}

test "fit leaves out closed stops on every line and day, and each time round a loop"
    with scenarios {
  trips = [
    trip("A B C D E", [420, 424, 427, 433, 438], "friday", "55"),
    trip("A B! C D E", [435, 439, 442, 448, 453], "friday", "55"),
    trip("B C! D", [1438, 1443, 1449], "friday", "55N"),
    trip("A B C B C A", [540, 542, 545, 549, 554, 560], "saturday", "8"),
    trip("F G C D", [480, 483, 486, 490], "friday", "7"),
  ]
  options = "--line 55 --line 55N --line 8 --closed B --closed E --closed B --closed G"
  from_c = """
    friday 07:07 line 55 to D
    friday 07:22 line 55 to D
    friday 24:03 line 55N to D (no boarding)
    saturday 09:05 line 8 to A
    saturday 09:14 line 8 to A

    """
  with_timetable(csv_text(trips), () => {
    fitted = run_command("fit in.csv out.pack --max-bytes 1000 {options}")
    expect fitted.exit_code == 0 and fitted.stdout == ""
    expect fitted.stderr.contains("the same 8 departures at 3 stops.\nWrote")
    expect run_command("departures out.pack C") == CommandResult { stdout: from_c }
    expect run_command("departures out.pack B")
      == file_refusal("out.pack", "it has no stop named B")

    expect_fit_refuses("--max-bytes 1000 --closed Kumpula", "the timetable has no stop \"Kumpula\"")
  })
}

test "more dates fit without a closed stop, and a bus that's bound for it is kept" with scenarios {
  trips = [
    trip("A C! D Koskela", [1425, 1430, 1436, 1442], "2027-01-10", "55N"),
    trip("A C D Koskela", [1410, 1415, 1421, 1427], "2027-01-10"),
    trip("A C D Koskela", [420, 425, 431, 437], "2027-01-11"),
    trip("A C D Koskela", [430, 435, 441, 447], "2027-01-12"),
    trip("A C D Koskela", [440, 445, 451, 457], "2027-01-13"),
  ]
  command = "fit in.csv out.pack --max-bytes 105 --from 2027-01-11"
  from_c = """
    2027-01-10 23:50 line 55N to D (no boarding)
    2027-01-11 07:05 line 55 to D
    2027-01-12 07:15 line 55 to D

    """
  with_timetable(csv_text(trips), () => {
    expect run_command("{command}").stderr.contains("Covers 2027-01-11 to 2027-01-11.")

    fitted = run_command("{command} --closed Koskela")
    expect fitted.exit_code == 0 and fitted.stdout == ""
    expect fitted.stderr.ends_with(
      "to 2027-01-12.\nCovering 2027-01-13 too would take 127 bytes.\n"
    )
    expect run_command("departures out.pack C") == CommandResult { stdout: from_c }
    expect run_command("departures out.pack D") == CommandResult {}
  })
}

test "a pack may repeat a call, if it's an existing one or a stop between them is closed"
    with scenarios {
  board = CommandResult { stdout: "weekday 07:00 line 55 to C\n".repeat(2) }
  existing = Legacy.write([trip("A A C", [420, 420, 425])])
  with_timetable(csv_text([trip("A B A C", [420, 420, 420, 425])]), () => {
    write_file("old.pack", existing)
    expect run_command("departures old.pack A") == board
    expect run_command("fit in.csv new.pack --max-bytes 999 --closed B").exit_code == 0
    expect run_command("compare old.pack new.pack").exit_code == 0
  })
}

test "a trip keeps its place in the timetable's order, even if its first row is closed"
    with scenarios {
  closed_row = "1,friday,7,A,7:00,yes\n"
  first = "1,friday,7,B,7:05,yes\n1,friday,7,C,7:10,yes\n"
  second = "2,friday,8,D,7:01,yes\n2,friday,8,E,7:03,yes\n"
  with_timetable("{csv_header}{closed_row}{second}{first}", () => {
    write_file("in_order.csv", "{csv_header}{first}{second}")
    write_file("row_deleted.csv", "{csv_header}{second}{first}")
    expect run_command("fit in.csv out.pack --max-bytes 999 --closed A").exit_code == 0
    expect run_command("write in_order.csv in_order.pack").exit_code == 0
    expect run_command("write row_deleted.csv row_deleted.pack").exit_code == 0
    expect read_file_bytes("out.pack") == read_file_bytes("in_order.pack")
    expect read_file_bytes("out.pack") != read_file_bytes("row_deleted.pack")
  })
}

test "fit refuses a bad row at a closed stop" with scenarios {
  rows = "1,friday,55,A,07:00,yes\n1,friday,55,B,07:04,maybe\n1,friday,55,C,07:07,yes\n"
  with_timetable("{csv_header}{rows}", () => {
    expect_fit_refuses(
      "--max-bytes 1000 --closed B",
      "\"in.csv\": line 3: boarding isn't yes or no",
    )
  })
}

test "fit refuses a trip with too few open stops, but only if the pack would have it"
    with scenarios {
  reason = "--closed would leave a trip with fewer than two stops: 2026-12-31 24:10 line 7 from B"
  with_timetable(csv_text(new_year()), () => {
    expect_fit_refuses("--max-bytes 999 --closed D", reason)
    expect_fit_refuses("--max-bytes 999 --closed D --closed B", reason)
    expect_fit_refuses("--max-bytes 999 --closed D --from 2027-01-01", reason)
    for choice in ["--line 55", "--from 2027-01-03"] {
      command = "fit in.csv out.pack --max-bytes 999 {choice}"
      fitted = run_command("{command} --closed D")
      expect fitted.exit_code == 0 and fitted == run_command("{command}")
    }
  })
}

test "a short trip blocks its own date and those it runs into, whatever the limit" with scenarios {
  trips = [
    trip("A B C", [420, 425, 435], "2026-12-31"),
    trip("A B C", [420, 425, 435], "2027-01-02"),
    trip("B C", [1430, 1440], "2027-01-02"),
    trip("A B C", [420, 425, 435], "2027-01-04"),
  ]
  options = "--max-bytes {each(20, 999)} --closed C"
  reason = "would leave a trip with fewer than two stops: 2027-01-02 23:50 line 55 from B"
  with_timetable(csv_text(trips), () => {
    for from in ["", "--from 2027-01-02", "--from 2027-01-03"] {
      expect_fit_refuses("{options} {from}", "--closed {reason}")
    }

    expect_fit_refuses(
      "{options} --from 2027-01-01",
      "the pack for 2027-01-01 to 2027-01-01 would have no trips. "
        + "Covering 2027-01-02 too {reason}.",
    )

    command = "fit in.csv out.pack --max-bytes 999 --closed C"
    expect run_command("{command} --from 2026-12-31").stderr
      .ends_with("to 2027-01-01.\nCovering 2027-01-02 too {reason}.\n")
    expect run_command("{command} --from 2027-01-04").stderr.ends_with("to 2027-01-04.\n")
  })
}

test "a short trip's names can't control the terminal, or add a line" with scenarios {
  rows = "1,2027-01-01,7,A,7:00,yes\n1,2027-01-01,7,C,7:05,yes\n"
    + "2,2027-01-02,7,\"A\x1b[8m\nZ\",7:00,yes\n2,2027-01-02,7,B,7:05,yes\n"
  with_timetable("{csv_header}{rows}", () => {
    expect run_command("fit in.csv out.pack --max-bytes 999 --from 2027-01-01 --closed B").stderr
      .ends_with("line 7 from A\u{fffd}[8m\u{fffd}Z.\n")
  })
}

test "fit ends before a date with a short trip, however much room there is" with scenarios {
  trips = [
    trip("C D", [420, 425], "2027-01-10", "8"),
    trip("C D", [420, 425], "2027-01-11", "8"),
    trip("A B", [420, 425], "2027-01-11", "7"),
    trip("C D", [420, 425], "2027-01-12", "8"),
  ]
  ending = "Covers 2027-01-10 to 2027-01-10.\nCovering 2027-01-11 too would leave a trip with "
    + "fewer than two stops: 2027-01-11 07:00 line 7 from A.\n"
  options = "--max-bytes {each(70, 69, 999)} --from 2027-01-10 --closed B"
  with_timetable(csv_text(trips[..each(3, 4)]), () => {
    fitted = run_command("fit in.csv out.pack {options}")
    expect fitted.exit_code == 0 and fitted.stdout == "" and fitted.stderr.ends_with(ending)
    expect run_command("departures out.pack C").stdout == "2027-01-10 07:00 line 8 to D\n"
  })
}

const week: List<Text> = [
  "2028-02-26", "2028-02-27", "2028-02-28", "2028-02-29", "2028-03-01", "2028-03-02", "2028-03-03",
]

type DayOfWeek = Int where 0 <= it <= 6

// A sketch's trips run around the midnight that ends this day, or else the next one.
data DatedSketch { sketch: Sketch, day: DayOfWeek, is_a_day_late: Bool }

fn DatedSketch.trips(self) -> List<Trip> {
  var trips = sketched_trips([@sketch])
  for edit one in trips {
    one.day = week[@day]
    if @is_a_day_late {
      one.calls = one.calls.map(call => Call { ..call, minute: call.minute + 1440 })
    }
  }

  trips
}

// The trips of a pack that covers these days of the week, worked out without a calendar.
fn trips_during(trips: [Trip], first: Int, last: Int) -> List<Trip> {
  trips.filter(one => {
    day = week.find(one.day) else panic("every trip is in the week")
    is_running = one.calls.any(call => call.minute >= 1440 * (first - day))
    first <= day <= last or day < first and is_running
  })
}

fn has_service(trips: [Trip], first: Int, last: Int) -> Bool {
  trips.any(one => week[first..last + 1].has(one.day))
}

// The trips that keep two or more rows when those at the closed stops are deleted.
fn without_stops(trips: [Trip], closed: [Text]) -> List<Trip> {
  trips.filter_map(one => {
    calls = one.calls.filter(call => not closed.has(call.stop))
    if calls.size < 2 { none } else { Trip { ..one, calls } }
  })
}

fn short_trips(trips: [Trip], closed: [Text]) -> List<Trip> {
  trips.filter(one => without_stops([one], closed).is_empty())
}

data FitRequest { is_one_line: Bool, start: Few, limit_day: DayOfWeek, is_a_byte_short: Bool }

fn expect_fit_matches_model(trips: [Trip], request: FitRequest, closed: [Text]) {
  FitRequest { is_one_line, start, limit_day, is_a_byte_short } = request
  days = trips.filter_map(one => week.find(one.day)).sorted()
  final = days[days.size - 1]
  first = min(days[0] + start, final)
  chosen = trips.filter(other => not is_one_line or other.line == trips[0].line)

  // No pack reaches a day with a short trip. So this is before `first` if that day's pack has one.
  var reach = final
  while reach >= first and not short_trips(trips_during(chosen, first, reach), closed).is_empty() {
    reach -= 1
  }

  blockers = short_trips(trips_during(chosen, first, reach + 1), closed)

  // The limit is at the edge of some date's size, where a slip is likeliest.
  sizes = List.filled_by(week.size, last => {
    writers.pack_size(without_stops(trips_during(chosen, first, last), closed))
  })

  limit = sizes[limit_day] - if is_a_byte_short { 1 } else { 0 }
  valid_ends = List.filled_by(reach + 1 - first, at => first + at).filter(day => {
    if sizes[reach] <= limit { return day == reach }
    sizes[first] <= limit and day < reach and sizes[day] <= limit < sizes[day + 1]
  })

  with_timetable(csv_text(trips), () => {
    lines = if is_one_line { "--line {trips[0].line}" } else { "" }
    stops = closed.map(stop => "--closed {stop}").join(" ")
    fitted =
      run_over_earlier_pack("fit", "--max-bytes {limit} --from {week[first]} {lines} {stops}")
    named =
      blockers.map(closures.short_trip_reason).first_where(text => fitted.stderr.contains(text))
    if fitted.exit_code != 0 {
      expect valid_ends.is_empty() or not has_service(chosen, first, valid_ends[0])
      expect reach >= first or named is not none
      expect fitted.exit_code == 2
      return
    }

    last = valid_ends.first_where(day => fitted.stderr.contains("to {week[day]}."))
      else panic("fit ended on a wrong date")
    covered = trips_during(chosen, first, last)
    served = without_stops(covered, closed)
    expect served.size == covered.size and has_service(served, first, last)

    write_file("part.csv", csv_text(served))
    var summary = run_command("write part.csv part.pack").stderr
    summary.add("Covers {week[first]} to {week[last]}.\n")
    if last < reach {
      summary.add(
        "Covering {week[last + 1]} too would take {sizes[last + 1].with_commas()} bytes.\n"
      )
    } else if last < final {
      summary.add("Covering {week[last + 1]} too {named else panic("fit named no short trip")}.\n")
    }

    expect fitted == CommandResult { stderr: summary }
    expect read_file_bytes("vehicle.pack") == read_file_bytes("part.pack")
  })
}

test "fit saves what write would for just the covered trips, or has a reason to refuse" (
  one: DatedSketch,
  others: List<DatedSketch>,
  request: FitRequest,
) with scenarios {
  expect_fit_matches_model(([one] + others).flat_map(sketch => sketch.trips()), request, [])
}

const closable: List<Text> = ["A", "B", "C", "D"]

test "fit --closed saves what write would for just the open stops, or has a reason to refuse" (
  one: DatedSketch,
  others: List<DatedSketch>,
  request: FitRequest,
  closed_at: [Few; 2],
  allows_short_trips: Bool,
) with scenarios {
  sketches = [one] + others

  // Only its last stop, which may be closed, keeps each of these running at midnight.
  last_buses = sketches.map(sketch => {
    trip("A E B F C D", [1435, 1436, 1437, 1438, 1439, 1440], week[sketch.day])
  })

  closed = closed_at.map(at => closable[at])

  // Many weeks have a trip that's too short, so without this we'd mostly test refusals.
  trips = sketches
    .flat_map(sketch => sketch.trips())
    .filter(other => allows_short_trips or not without_stops([other], closed).is_empty())
  expect_fit_matches_model(trips + last_buses, request, closed)
}

// The size that `fit` says it would need, to save a pack at all or to cover one more date.
fn quoted_size(message: Str) -> Int? {
  rest = try (message.cut_text("alone needs ").1 else message.cut_text("would take ").1)
  rest.cut(' ').0.replace(",", "").to_int()
}

test "more room never turns a saved pack into a refusal, and a quoted size covers its date" (
  one: DatedSketch,
  others: List<DatedSketch>,
  closed_at: Few,
) with scenarios {
  // The first date can always be covered, so that there's a saved pack to lose.
  opening = trip("A B C D", [420, 425, 430, 435], "2028-02-25")
  trips = ([one] + others).flat_map(sketch => sketch.trips()) + [opening]
  command = "fit in.csv out.pack --from {opening.day} --closed {closable[closed_at]} --max-bytes"
  with_timetable(csv_text(trips), () => {
    var message = run_command("{command} 1").stderr, covered = ""
    while quoted_size(message) is some(size) {
      fitted = run_command("{command} {size}")
      expect fitted.exit_code == 0

      message = fitted.stderr
      covers = message.lines()[2]
      expect covers.starts_with("Covers") and covers > covered
      covered = covers
    }

    expect run_command("{command} {Int.max_value()}") == CommandResult { stderr: message }
  })
}
