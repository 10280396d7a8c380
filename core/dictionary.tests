fn check_numbers(spellings: [Text]) -> Dictionary {
  var dictionary = Dictionary.new(), expected = Map<Text, WordId>()
  for batch in [spellings[..spellings.size / 2], spellings] {
    for spelling in batch {
      expect (dictionary.find(spelling) is not none) == expected.has(spelling)
    }

    for at, word in dictionary.find_or_add_all(batch.map(spelling => spelling[..])) {
      expect word == expected.get_or_insert(batch[at], WordId(expected.size))
      expect dictionary.spelling(word) == batch[at] and dictionary.find(batch[at]) == word
    }
  }

  dictionary
}

test "spellings are numbered as a Map would number them" (spellings: List<Text>) {
  _ = check_numbers(spellings)
}

test "spellings that differ in one byte, or only in length, are different words" {
  filler = each("a", "\0")
  var spellings = List<Text>()
  for size in 0..=longest_keyed + 2 {
    spellings.push(filler.repeat(size))
    for at in 0..size {
      spellings.push("{filler.repeat(at)}b{filler.repeat(size - at - 1)}")
    }
  }

  _ = check_numbers(spellings)
}

test "spellings that all want one slot are still found" {
  colliding =
    List.filled_by(20_000, n => "w{n}").filter(word => key_of(word.bytes).slot(0, 256) == 255)
  expect check_numbers(colliding[..40]).lookup.overflow.size > 0
}
