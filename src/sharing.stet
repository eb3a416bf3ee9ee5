// Stores sequences so that one which is part of another takes no room. It serves both for stop
// patterns and for running time profiles.
import ./fingerprints { Fingerprints }

pub data Place { index: Size, offset: Size }

// `places` says where each of the sequences that were given is in `wholes`.
pub data Sharing<T> { wholes: List<List<T>>, places: List<Place> }

pub spec fn is_at<T: Exact>(wholes: [List<T>], place: Place, part: [T]) -> Bool {
  place.index < wholes.size
    and place.offset + part.size <= wholes[place.index].size
    and wholes[place.index][place.offset..place.offset + part.size] == part
}

// Keeps just the sequences that aren't part of a longer one, and each of those once.
pub fn share<T: Key + Copy + Owned>(sequences: [List<T>]) -> Sharing<T> {
  claim result.places.size == sequences.size
  claim every at, sequence in sequences { is_at(result.wholes, result.places[at], sequence) }

  wanted = Set.of(sequences)
  sizes = Set.of(sequences.map(sequence => sequence.size))
  var wholes = List<List<T>>(), found = Map<List<T>, Place>()

  // Looking a part up takes time in its size, so we first ask how many of the sequences that are
  // still missing have its fingerprint.
  var digits = Map<T, u64>(), missing = Map<u64, Int>()
  for sequence in wanted {
    missing.increment(Fingerprints.of(sequence, edit digits).whole())
  }

  // The longest come first, so a sequence has been found by its turn if it's part of any other.
  for whole in wanted.keys().sorted_by(sequence => -sequence.size) {
    invariant every known, place in found { is_at(wholes, place, known) }

    if found.has(whole) { continue }
    index = wholes.size
    wholes.push(whole)
    prints = Fingerprints.of(whole, edit digits)
    for size in sizes {
      for offset in 0..whole.size - size + 1 {
        fingerprint = prints.part(offset, size)
        if (missing.get(fingerprint) else 0) == 0 { continue }

        part = whole[offset..offset + size]
        if wanted.has(part) and not found.has(part) {
          found[part] = Place { index, offset }
          missing[fingerprint] -= 1
        }
      }
    }
  }

  places = sequences.map(sequence => found.get(sequence) else panic("each is part of itself"))
  Sharing { wholes, places }
}
