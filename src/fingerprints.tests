test "a part has the same fingerprint wherever it is" (
  head: List<u8>,
  middle: List<u8>,
  tail: List<u8>,
) {
  var digits = Map<u8, u64>()
  alone = Fingerprints.of(middle, edit digits)
  within = Fingerprints.of(head + middle + tail, edit digits)
  expect within.part(head.size, middle.size) == alone.whole()
}

test "another item, order or size gives another fingerprint" {
  var digits = Map<u8, u64>(), seen = Set<u64>()
  words = ["", "a", "b", "aa", "ab", "ba", "aab"]
  for word in words { seen.add(Fingerprints.of(word.bytes, edit digits).whole()) }
  expect seen.size == words.size
}
