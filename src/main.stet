part main_rules

import cli
import io
import printf
import ./comparison { Comparison }
import ./fitting { FitOptions }
import ./format
import ./legacy { Legacy, Reader }
import ./storage { BadFile, Target, open_pack, read_timetable }
import ./timetable { Trip }
import ./timetable_rows
import ./writers { FilePair }

// Writes timetable packs for vehicle computers, and reads them as a vehicle does.
type Command =
  | write(timetable: cli.File, pack: cli.File)  // write a small pack, checked against the old one
  | fit(timetable: cli.File, pack: cli.File, FitOptions)  // write a pack for a vehicle's memory
  | write_old(timetable: cli.File, pack: cli.File)  // write a pack with the old writer
  | compare(old_pack: cli.File, new_pack: cli.File)  // list the differences between two packs
  | departures(pack: cli.File, stop: Text)  // list what leaves a stop

Command is cli.Cli

table Outcome  | exit_code: u8 {
  done         | 0
  packs_differ | 1
  failed       | 2
}

// Except by `fit`, the old writer is given all of the trips in the timetable that was named.
claim before Legacy.write(trips) {
  any cli.read<Command>(_, _, _, _, _) returned command {
    command is :fit(_, _, _)
      or command is :write(source, _) | :write_old(source, _) and are_trips_of(trips, source.path())
  }
}

// Nothing is saved but the file that `write`, `fit` or `write-old` names.
claim before io.save(path, _) {
  any cli.read<Command>(_, _, _, _, _) returned command {
    command is :write(source, target) | :fit(source, target, _) | :write_old(source, target)
      and is_target(path, source.path(), target.path())
  }
}

// A save destroys nothing but a pack. There's only one, so it can't hide what the file held.
claim before io.save(path, _) { has_only_a_pack_to_lose(path) and not io.save called }

// `write-old` saves the old writer's bytes, and the others the factored ones, unless they're more.
claim before io.save(_, saved) {
  if is_write_old() { is_old_pack(saved) } else { is_new_pack(saved) }
}

// Whichever they save, the old reader finds the same in it as in a pack with exactly the trips.
claim before io.save(_, saved) { is_write_old() or was_checked(saved) }

// `fit` never saves more bytes than it was allowed.
claim before io.save(_, saved) {
  every cli.read<Command>(_, _, _, _, _) returned command {
    if command is :fit(_, _, options) { saved.size <= options.max_bytes }
  }
}

// The trips in its pack are just those that were asked for, and there's at least one.
claim before io.save(_, _) {
  every cli.read<Command>(_, _, _, _, _) returned command {
    if command is :fit(source, _, options) {
      last Legacy.write(trips) returned _ and were_asked_for(trips, source.path(), options)
    }
  }
}

// None of them calls at a closed stop.
claim before io.save(_, _) {
  every cli.read<Command>(_, _, _, _, _) returned command {
    if command is :fit(_, _, options) {
      last Legacy.write(trips) returned _ and every trip in trips {
        every call in trip.calls { not options.closed.has(call.stop) }
      }
    }
  }
}

// A pack is synced as it's saved, and there's no other way to change a file.
claim before io.save(_, _, is_durable) { is_durable }
claim never uses files except [files.read, io.save]

pub fn main() -> u8 {
  // A script can rely on the exit code 0.
  claim if result == 0 {
    any cli.read<Command>(_, _, _, _, _) returned command {
      match command {
        :write(_, _) | :fit(_, _, _) | :write_old(_, _) => io.save returned _
        :compare(old_pack, new_pack) => were_compared(old_pack, new_pack)
        :departures(_, _) => true
      }
    }
  }

  // The pack may be going to standard output, so a run that saves one prints nothing there.
  claim if io.save called { io.printed() == "".bytes }

  command = cli.read<Command>("stoppack", reject_repeats: true) catch e { return cli.report(e) }
  outcome = run(command) catch e { return io.report(Outcome.failed.exit_code, "stoppack: {e}") }
  outcome.exit_code
}

fn run(command: Command) -> Outcome {
  match command {
    :write(source, target) => return write(source.path(), target.path())
    :fit(source, target, options) => return fit(source.path(), target.path(), options)
    :write_old(source, target) => write_old(source.path(), target.path())
    :compare(old_pack, new_pack) => return compare(old_pack.path(), new_pack.path())
    :departures(file, stop) => print_departures(file.path(), stop)
  }

  :done
}

fn write(source: Path, pack_path: Path) -> Outcome {
  claim if succeeds and result == :done { io.save returned _ }

  target = Target.apart_from(source, pack_path)
  pair = FilePair.of(read_timetable(source))
  save_checked(target, pair)
}

fn fit(source: Path, pack_path: Path, options: FitOptions) -> Outcome {
  target = Target.apart_from(source, pack_path)
  (pair, covered) = fitting.make_pack(read_timetable(source), options)
  outcome = save_checked(target, pair)
  if outcome == :done and covered is some(dates) { print_summary(fitting.report(dates)) }
  outcome
}

fn save_checked(target: Target, pair: FilePair) -> Outcome {
  claim if succeeds and result == :done { io.save returned _ }

  compared = compare_written(pair)
  if not compared.is_same() {
    print_report(compared)
    Log.line("stoppack: the new pack differs from the old writer's, so it wasn't saved")
    return :packs_differ
  }

  saved = pair.to_save()
  target.save(saved)
  print_summary(compared.report())
  (old_size, saved_size) = (pair.old_file.size.with_commas(), saved.size.with_commas())
  io.print_error("Wrote {saved_size} bytes, where the old writer takes {old_size}.")
  :done
}

fn compare_written(pair: FilePair) -> Comparison {
  claim if result.is_same() { read_alike(pair.old_file, pair.factored) }

  Comparison.of(Reader.open(pair.old_file), Reader.open(pair.factored)) catch e {
    panic("the old reader refused a pack that was just made: {e.message}")
  }
}

fn write_old(source: Path, pack_path: Path) {
  target = Target.apart_from(source, pack_path)
  target.save(Legacy.write(read_timetable(source)))
}

fn compare(old_path: Path, new_path: Path) -> Outcome {
  compared = Comparison.of(open_pack(old_path), open_pack(new_path))
  print_report(compared)
  if compared.is_same() { :done } else { :packs_differ }
}

fn print_departures(path: Path, stop: Str) {
  reader = open_pack(path)
  if not reader.stops().has(stop) { fail BadFile { path, reason: "it has no stop named {stop}" } }
  for departure in reader.departures(stop).sorted() { print(departure.description()) }
}

fn print_report(compared: Comparison) {
  for line in compared.report() { print(line) }
}

fn print(line: Str) { Console.print(printable(line)) }

// This goes to standard error, since the pack may be going to standard output.
fn print_summary(lines: [Text]) {
  for line in lines { io.print_error(printable(line)) }
}

// Names come from files, and mustn't be able to control the terminal.
fn printable(line: Str) -> Text { printf.replace_control_chars(line) }
