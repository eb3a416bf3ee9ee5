// The command line, and packs that are written, compared and read back. saving.tests has what a
// save may replace, and the files that begin with fit have that command.
import server/scenarios { CommandResult, read_file, read_file_bytes, run_command, write_file }
import ./samples { Sketch, csv_header, csv_text, departures_from, sketched_trips }
import ./scenes { each_saving_command, expect_fit_refuses, file_refusal, line55, with_timetable }

const from_kumpula = """
  friday 06:36 line 55 to Koskela
  friday 07:13 line 55 to Koskela
  friday 07:28 line 55 to Koskela
  friday 07:43 line 55 to Koskela
  friday 07:58 line 55 to Koskela
  friday 24:08 line 55N to Koskela (no boarding)
  friday 24:38 line 55N to Koskela (no boarding)
  friday 25:08 line 55N to Koskela (no boarding)

  """

test "a wrong command line exits with 2, and saves nothing" with scenarios {
  arguments = each("write in.csv", "write in.csv out.pack extra", "pack in.csv out.pack")
  with_timetable(line55, () => {
    expect run_command("{arguments}").exit_code == 2
    expect read_file_bytes("out.pack") is none
    expect read_file("in.csv") == line55
  })
}

test "the old writer's pack has the timetable's departures" with scenarios {
  with_timetable(line55, () => {
    expect run_command("write-old in.csv old.pack") == CommandResult {}
    expect run_command("departures old.pack Kumpula") == CommandResult { stdout: from_kumpula }
    expect run_command("departures old.pack Koskela") == CommandResult {}
    expect run_command("departures old.pack Oulu")
      == file_refusal("old.pack", "it has no stop named Oulu")
  })
}

test "write saves a smaller pack with the same departures" with scenarios {
  same = "Both packs have the same trips, and the same 30 departures at 5 stops.\n"
  with_timetable(line55, () => {
    expect run_command("write in.csv new.pack")
      == CommandResult { stderr: "{same}Wrote 133 bytes, where the old writer takes 253.\n" }
    expect run_command("departures new.pack Kumpula") == CommandResult { stdout: from_kumpula }
    expect run_command("write-old in.csv old.pack") == CommandResult {}
    expect run_command("compare old.pack new.pack") == CommandResult { stdout: same }
  })
}

test "an untidy export is packed exactly, and one changed boarding rule shows" with scenarios {
  export = """
    \u{feff}stop,time,note,boarding,line,day,trip
    "B, 2",0:18,,yes,55,sunday,c
    A,23:50,,yes,55N,saturday,a
    A,24:10,,yes,55N,saturday,b
    "B, 2",24:18,set down only,no,55N,saturday,b
    "B, 2",23:58,set down only,no,55N,saturday,a
    C,24:03,,yes,55N,saturday,a
    C,0:23,,yes,55,sunday,c
    C,24:23,,yes,55N,saturday,b

    """
  changed = """
    trip,day,line,stop,time,boarding
    1,saturday,55N,A,23:50,yes
    1,saturday,55N,"B, 2",23:58,no
    1,saturday,55N,C,24:03,yes
    2,saturday,55N,A,24:10,yes
    2,saturday,55N,"B, 2",24:18,yes
    2,saturday,55N,C,24:23,yes
    3,sunday,55,"B, 2",00:18,yes
    3,sunday,55,C,00:23,yes

    """
  from_b = """
    saturday 23:58 line 55N to C (no boarding)
    saturday 24:18 line 55N to C (no boarding)
    sunday 00:18 line 55 to C

    """
  differences = """
    + from B, 2: saturday 24:18 line 55N to C (no boarding)
    - from B, 2: saturday 24:18 line 55N to C
    + trip: saturday line 55N, A 24:10, B, 2 24:18 (no boarding), C 24:23
    - trip: saturday line 55N, A 24:10, B, 2 24:18, C 24:23

    """
  same = "Both packs have the same trips, and the same 5 departures at 3 stops.\n"
  with_timetable(export.replace("\n", "\r\n"), () => {
    written = run_command("write in.csv new.pack")
    expect written.exit_code == 0 and written.stdout == ""
    expect written.stderr.contains("Wrote 79 bytes") and read_file_bytes("new.pack")?.size == 79
    expect_fit_refuses("--max-bytes 78", "the pack needs 79 bytes, but --max-bytes is 78")
    expect run_command("departures new.pack 'B, 2'") == CommandResult { stdout: from_b }

    write_file("changed.csv", changed)
    expect run_command("write-old changed.csv old.pack") == CommandResult {}
    expect run_command("compare old.pack new.pack")
      == CommandResult { exit_code: 1, stdout: differences }
    expect run_command("compare new.pack new.pack") == CommandResult { stdout: same }
  })
}

test "compare exits with 1 and lists what differs" with scenarios {
  differences = """
    + from Kumpula: sunday 09:00 line 55 to Koskela
    + trip: sunday line 55, Kumpula 09:00, Koskela 09:05 (no boarding)

    """
  with_timetable(line55, () => {
    write_file("more.csv", "{line55}9,sunday,55,Kumpula,9:00,yes\n9,sunday,55,Koskela,9:05,no\n")
    expect run_command("write-old in.csv a") == CommandResult {}
    expect run_command("write-old more.csv b") == CommandResult {}
    expect run_command("compare a b") == CommandResult { exit_code: 1, stdout: differences }
    expect run_command("compare a a").exit_code == 0
  })
}

test "a stop's departures are the timetable's, by day and then by time" (
  first: Sketch,
  others: List<Sketch>,
) with scenarios {
  trips = sketched_trips([first] + others)
  stop = trips[0].calls[0].stop
  expected = departures_from(stop, trips)
    .sorted_by(one => (one.day[..], one.minute, one.line[..], one.destination[..], one.can_board))
  with_timetable(csv_text(trips), () => {
    expect run_command("write in.csv out.pack").exit_code == 0
    expect run_command("departures out.pack {stop}")
      == CommandResult { stdout: expected.map(one => "{one.description()}\n").join("") }
  })
}

test "names that differ in case or spaces are different stops" with scenarios {
  rows = "1,sat,7,A,7:00,yes\n1,sat,7,a,7:01,yes\n1,sat,7,A ,7:02,yes\n"
  with_timetable("{csv_header}{rows}", () => {
    expect run_command("write in.csv out.pack").stderr.contains("2 departures at 3 stops")
    expect run_command("departures out.pack A")
      == CommandResult { stdout: "sat 07:00 line 7 to A \n" }
  })
}

test "a name can't control the terminal, or add a line" with scenarios {
  with_timetable("{csv_header}1,sat,7,A,7:00,yes\n1,sat,7,\"B\x1b[2J\nC\",7:01,yes\n", () => {
    expect run_command("write in.csv out.pack").exit_code == 0
    expect run_command("departures out.pack A")
      == CommandResult { stdout: "sat 07:00 line 7 to B\u{fffd}[2J\u{fffd}C\n" }
  })
}

test "the wrong file is refused" with scenarios {
  with_timetable(line55, () => {
    expect run_command("write-old x out.pack") == file_refusal("x", "no such file or folder")
    expect run_command("{each_saving_command()} in.csv ./in.csv")
      == file_refusal("./in.csv", "the pack would replace the timetable")
    expect run_command("departures in.csv A") == file_refusal("in.csv", "it isn't a timetable pack")
  })
}
