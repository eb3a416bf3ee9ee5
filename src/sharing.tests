fn share_words(words: [Text]) -> Sharing<u8> { share(words.map(word => copy word.bytes)) }

test "a start, a middle, an end and a repeat are all found in the whole" {
  sharing = share_words(["ab", "cd", "abcde", "de", "abcde"])
  expect sharing.wholes == [copy "abcde".bytes]
  expect sharing.places.map(place => place.offset) == [0, 2, 0, 3, 0]
}

test "a sequence that skips an item, or runs the other way, is kept apart" {
  expect share_words(["abc", "ac", "cb"]).wholes.size == 3
}

test "sequences with the same fingerprint are told apart, and both are found" {
  // These are the Thue-Morse words, which collide in any odd base.
  var first: Text = "a", second: Text = "b"
  for _ in 0..11 { (first, second) = (first + second, second + first) }

  var digits = Map<u8, u64>()
  both = Fingerprints.of((first + second).bytes, edit digits)
  expect both.part(0, first.size) == both.part(first.size, second.size)

  expect share_words([first, second]).wholes.size == 2
  expect share_words([first, second, "{first}-{second}"]).wholes.size == 1
}

type Word = List<Bool> where 1 <= it.size <= 6

test "just the sequences that aren't inside others are kept" (drawn: List<Word>) {
  words = drawn.map(word => word.map(bit => if bit { "1" } else { "0" }).join(""))
  longest =
    Set.of(words).filter(word => not words.any(other => other != word and other.contains(word)))
  sharing = share_words(words)
  expect sharing.wholes.size == longest.size
  for at, word in words {
    place = sharing.places[at]
    expect sharing.wholes[place.index][place.offset..].starts_with(word)
  }
}
