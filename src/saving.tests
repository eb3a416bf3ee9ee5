// What keeps a command from saving its pack, and what a save may replace.
import file_details
import server/scenarios {
  CommandResult, check_all_or_nothing, check_concurrent, main_host, read_file, read_file_bytes,
  run_command, write_file,
}
import ./legacy { Legacy }
import ./samples { csv_header, csv_text, trip }
import ./scenes {
  each_saving_command, earlier_pack, file_refusal, line55, run_over_earlier_pack, with_timetable,
}

test "a bad timetable leaves the pack that was there" with scenarios {
  (text, reason) = each(
    ("", "it has no trips"),
    (csv_header, "it has no trips"),
    ("{csv_header}1,sat,55,A,7:00,yes\n", "line 2: the trip has only one stop"),
  )
  with_timetable(text, () => {
    expect run_over_earlier_pack(each_saving_command()) == file_refusal("in.csv", reason)
  })
}

test "an export that repeats its rows is refused" with scenarios {
  (text, line_number) = each(
    (csv_text([trip("A A B B", [420, 420, 425, 425])]), 3),
    (
      "{csv_header}1,friday,7,A,07:00,yes\n2,friday,8,C,07:00,yes\n1,friday,7,A,7:00,yes\n"
        + "2,friday,8,D,07:05,yes\n1,friday,7,B,07:05,yes\n",
      4,
    ),
  )
  command = each_saving_command()
  options = if command.starts_with("fit") { "--closed A" } else { "" }
  with_timetable(text, () => {
    expect run_over_earlier_pack(command, options)
      == file_refusal("in.csv", "line {line_number}: the row repeats its trip's previous one")
  })
}

test "a pack that differs from the old writer's isn't saved" with scenarios {
  Legacy.write.answer_next(Legacy.write([trip("A B", [0, 6])]))
  with_timetable(csv_text([trip("A B", [0, 5])]), () => {
    expect run_over_earlier_pack("write") == CommandResult {
      exit_code: 1,
      stdout: "+ trip: weekday line 55, A 00:00, B 00:05\n- trip: weekday line 55, A 00:00, B 00:06\n",
      stderr: "stoppack: the new pack differs from the old writer's, so it wasn't saved\n",
    }
  })
}

test "the old writer's pack isn't saved when it's smaller for having lost a trip" with scenarios {
  trips = [trip("A B", [0, 5]), trip("C D", [1450, 1455])]
  Legacy.write.answer_next(Legacy.write(trips[..each(1, 0)]))
  with_timetable(csv_text(trips), () => {
    expect run_over_earlier_pack(each("write", "fit --max-bytes 999")).exit_code == 1
  })
}

test "a target that's the timetable is refused first, and any other one last" with scenarios {
  command = each_saving_command()
  with_timetable(line55, () => {
    write_file("bad.csv", csv_header)
    expect run_command("{command} bad.csv bad.csv")
      == file_refusal("bad.csv", "the pack would replace the timetable")
    expect run_command("{command} bad.csv in.csv") == file_refusal("bad.csv", "it has no trips")
    expect run_command("fit in.csv bad.csv --max-bytes 1").stderr.contains("needs 133 bytes")
  })
}

test "a pack doesn't replace another timetable" with scenarios {
  january = csv_text([trip("A B", [480, 485], "2027-01-11", "7")])
  command = each_saving_command()
  with_timetable(line55, () => {
    write_file("feb.csv", csv_text([trip("A B", [420, 425], "2027-02-01", "7")]))
    write_file("jan.csv", january)
    expect run_command("{command} feb.csv jan.csv")
      == file_refusal("jan.csv", "it isn't a pack, so it wasn't replaced")
    expect read_file("jan.csv") == january

    write_file("empty.pack", "")
    expect run_command("{command} jan.csv empty.pack").exit_code == 0
    expect run_command("departures empty.pack A").stdout == "2027-01-11 08:00 line 7 to B\n"
  })
}

test "a file is replaced just if it's empty or begins as a pack does" with scenarios {
  (contents, is_replaced) = each(
    ("", true),
    ("BSTP", true),
    ("BSTP\x02 and then anything", true),
    ("\n", false),
    ("BST", false),
    ("BSTQ\x01", false),
    ("bstp\x01", false),
    (" BSTP\x01", false),
  )
  command = each_saving_command()
  with_timetable(line55, () => {
    write_file("out.pack", contents)
    ended = run_command("{command} in.csv out.pack")
    if is_replaced {
      expect ended.exit_code == 0 and ended == run_command("{command} in.csv fresh.pack")
      expect read_file_bytes("out.pack") == read_file_bytes("fresh.pack")
    } else {
      expect ended == file_refusal("out.pack", "it isn't a pack, so it wasn't replaced")
      expect read_file("out.pack") == contents
    }
  })
}

test "a file that can be written but not read isn't replaced" with scenarios {
  contents = each("", earlier_pack, line55)
  with_timetable(line55, () => {
    write_file("out.pack", contents)
    main_host().run_function(() => file_details.chmod("out.pack", 0o200))
    expect run_command("{each_saving_command()} in.csv out.pack")
      == file_refusal("out.pack", "access is denied")
    expect read_file("out.pack") == contents
  })
}

test "whatever fails, the pack is the earlier one or the new one" with scenarios {
  with_timetable(line55, () => {
    expect run_command("write-old in.csv out.pack") == CommandResult {}
    check_all_or_nothing("{each("write", "fit --max-bytes 999")} in.csv out.pack")
  })
}

table Concurrent | arguments: Str {
  write          | "write in.csv out.pack"
  fit            | "fit in.csv out.pack --max-bytes 999 --line 55N"
  write_old      | "write-old in.csv out.pack"
  departures     | "departures out.pack Kumpula"
}

test "two commands at once act as if one ran after the other" (
  first: Concurrent,
  second: Concurrent,
) with scenarios {
  with_timetable(line55, () => check_concurrent(first.arguments, second.arguments))
}
