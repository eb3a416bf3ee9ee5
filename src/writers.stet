// The two files that can stand for some trips: the old writer's, and the factored one.
import ./encoding
import ./format
import ./legacy { Legacy }
import ./pack { Pack }
import ./timetable { Trip }

// The size of the file that `write` would save.
pub fn pack_size(trips: [Trip]) -> Int {
  (old_file, factored) = both_files(trips)
  smaller_file(old_file, factored).size
}

pub fn both_files(trips: [Trip]) -> (List<u8>, List<u8>) {
  (Legacy.write(trips), factored_file(trips))
}

// An offset far into a long profile can take more bytes than sharing that profile saves.
pub fn smaller_file(old_file: [u8], factored: [u8]) -> [u8] {
  claim result.size <= old_file.size

  if factored.size > old_file.size { old_file } else { factored }
}

pub fn factored_file(trips: [Trip]) -> List<u8> {
  claim format.lists_exactly(result, trips)

  encoding.encode(Pack.of(trips))
}
