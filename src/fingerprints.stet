// Hashes any part of a sequence in constant time. Equal parts have equal fingerprints, and others
// seldom do.

const base: u64 = 0x9e37_79b9_7f4a_7c15  // Any large odd number would do.

// `prefixes[n]` is the number that has the first n items as its digits, wrapped to 64 bits, and
// `powers[n]` is the base to the power of n.
pub type Fingerprints { prefixes: List<u64>, powers: List<u64> }

// `digits` gives each item a number. Sequences that are to be compared have to share it.
pub fn Fingerprints.of<T: Key + Copy + Owned>(
  sequence: [T],
  edit digits: Map<T, u64>,
) -> Fingerprints {
  var prefixes: List<u64> = [0], powers: List<u64> = [1]
  for at, item in sequence {
    unused = u64(digits.size + 1)
    prefixes.push(prefixes[at] *% base +% digits.get_or_insert(item, unused))
    powers.push(powers[at] *% base)
  }

  Fingerprints { prefixes, powers }
}

pub fn Fingerprints.part(self, offset: Int, size: Int) -> u64 {
  @prefixes[offset + size] -% @prefixes[offset] *% @powers[size]
}

pub fn Fingerprints.whole(self) -> u64 { @part(0, @prefixes.size - 1) }
