// Reads timetables and packs from their files, and guards the one file that a command saves.
import io
import system
import ./encoding { signature }
import ./legacy { Reader }
import ./timetable { Trip }
import ./timetable_csv

pub data BadFile { path: Path, reason: Text }

pub BadFile is Shown {
  fn text(self) -> LogLine { "{@path}: {system.unquoted_line(@reason)}" }
}

pub fn read_timetable(path: Path) -> List<Trip> {
  text = io.read_text(path)
  trips = timetable_csv.parse(text) catch e { fail BadFile { path, reason: "{e}" } }

  // An export that failed mustn't leave the vehicles with an empty pack.
  if trips.is_empty() { fail BadFile { path, reason: "it has no trips" } }
  trips
}

pub fn open_pack(path: Path) -> Reader {
  file = io.read(path)
  Reader.open(file) catch e { fail BadFile { path, reason: e.message } }
}

// Where a pack is to be saved. It's guarded twice: `apart_from` protects the timetable before any
// work is done, and `save` protects every other file that isn't a pack.
pub type Target { path: Path }

pub fn Target.apart_from(source: Path, path: Path) -> Target {
  if io.is_same_file(source, path) {
    fail BadFile { path, reason: "the pack would replace the timetable" }
  }

  Target { path }
}

// The file isn't read until now, since an export may have arrived there while the pack was made.
pub fn Target.save(self, pack: [u8]) {
  if holds_other_data(@path) {
    fail BadFile { path: @path, reason: "it isn't a pack, so it wasn't replaced" }
  }

  io.save(@path, pack)
}

// Whether the path leads to stored bytes that don't begin as a pack does.
fn holds_other_data(path: Path) -> Bool {
  stat = io.stat(path) else return false

  // These store none, and a read could wait forever. A save sends the pack on, or is refused.
  if stat.kind is :folder | :pipe | :socket | :char_device { return false }

  // A disk's stated size is 0, so only a read shows that a file is empty.
  file = io.open(path)
  file.read_exact(0, 1) is not none and file.read_exact(0, signature.size) != signature.bytes
}
