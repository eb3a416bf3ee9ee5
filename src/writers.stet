// The two files that can stand for some trips: the old writer's, and the factored one.
import ./encoding
import ./format
import ./legacy { Legacy }
import ./pack { Pack }
import ./timetable { Trip }

pub type FilePair {
  pub readonly old_file: List<u8>,
  pub readonly factored: List<u8>,
  saves_old_file: Bool,
}
  claim @saves_old_file == (@factored.size > @old_file.size)

pub fn FilePair.of(trips: [Trip]) -> FilePair {
  old_file = Legacy.write(trips)
  factored = factored_file(trips)

  // An offset far into a long profile can take more bytes than sharing that profile saves.
  saves_old_file = factored.size > old_file.size
  FilePair { old_file, factored, saves_old_file }
}

pub fn FilePair.to_save(self) -> [u8] {
  claim result.size <= @old_file.size

  if @saves_old_file { @old_file } else { @factored }
}

// The size of the file that `write` would save.
pub fn pack_size(trips: [Trip]) -> Int { FilePair.of(trips).to_save().size }

pub fn factored_file(trips: [Trip]) -> List<u8> {
  claim format.lists_exactly(result, trips)

  encoding.encode(Pack.of(trips))
}
