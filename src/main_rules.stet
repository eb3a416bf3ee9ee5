// The terms of main's claims. Each is about the calls that this run has made so far.
part of main

// The path is the target's, which was found not to be the timetable itself.
spec fn is_target(path: Path, source: Path, target: Path) -> Bool {
  path == target
    and any io.is_same_file(first, second) returned false { first == source and second == path }
}

// The path leads to nothing whose bytes a save could replace, or else what was read there shows
// that it's empty or a pack. That's false of a file that wasn't read, which might hold anything.
spec fn has_only_a_pack_to_lose(path: Path) -> Bool {
  has_no_contents(path) or every contents: List<u8> {
    if io.holds(path.display(), contents) { contents.size == 0 or contents.starts_with("BSTP") }
  }
}

spec fn has_no_contents(path: Path) -> Bool {
  last io.stat(looked_at) returned found
    and looked_at == path
    and if found is some(stat) { stat.kind is :folder | :pipe | :socket | :char_device }
}

spec fn is_write_old() -> Bool {
  any cli.read<Command>(_, _, _, _, _) returned command { command is :write_old(_, _) }
}

spec fn is_old_pack(file: [u8]) -> Bool {
  any Legacy.write(_) returned written { file == written }
}

// The file lists exactly the trips that the old writer was last given, unless the old writer's is
// smaller and takes its place.
spec fn is_new_pack(file: [u8]) -> Bool {
  last Legacy.write(trips) returned reference and any writers.factored_file(_) returned factored {
    format.lists_exactly(factored, trips)
      and file == if factored.size <= reference.size { factored } else { reference }
  }
}

// The file is one of two that were found to be the same: the old writer's, and one that lists
// exactly the trips. The claim on `compare_written` says what that comparison shows.
spec fn was_checked(file: [u8]) -> Bool {
  last Legacy.write(trips) returned reference and any writers.factored_file(_) returned exact {
    format.lists_exactly(exact, trips)
      and (file == reference or file == exact)
      and last compare_written(pair) returned found
      and pair.old_file == reference
      and pair.factored == exact
      and found.is_same()
  }
}

// These are all of the trips that were in the file, which had at least one.
spec fn are_trips_of(trips: [Trip], source: Path) -> Bool {
  any io.read_text(path, _) returned text {
    path == source and timetable_rows.describes(text, trips) and trips.size > 0
  }
}

// These are the trips that the options choose from the file's, and there's at least one.
spec fn were_asked_for(trips: [Trip], source: Path, options: FitOptions) -> Bool {
  last fitting.choose_trips(all_trips, _) returned choice
    and are_trips_of(all_trips, source)
    and fitting.is_choice(trips, choice.1, all_trips, options)
    and trips.size > 0
}

spec fn were_compared(old_pack: cli.File, new_pack: cli.File) -> Bool {
  any io.read(old_path, _) returned old_file {
    any io.read(new_path, _) returned new_file {
      old_path == old_pack.path() and new_path == new_pack.path() and read_alike(old_file, new_file)
    }
  }
}

// The old reader opened both files, and found the same trips and departures in them.
spec fn read_alike(old_file: [u8], new_file: [u8]) -> Bool {
  any Reader.open(first) returned old_pack {
    any Reader.open(second) returned new_pack {
      first == old_file and second == new_file and comparison.were_read_alike(old_pack, new_pack)
    }
  }
}
