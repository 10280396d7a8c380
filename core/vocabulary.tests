import random

test "a vocabulary holds what a Set would" (seed: u64) {
  var rng = random.new(seed), vocabulary = Vocabulary.new(), expected = Set<WordId>()
  word_count = rng.between(1, 2000)
  for _ in 0..8 {
    limit = rng.between(1, word_count)
    words = List.filled_by(rng.below(60), _ => WordId(rng.below(rng.between(1, limit))))
    match rng.below(5) {
      0 => for word in words + rng.sample(expected.keys(), 5) {
        vocabulary.remove(word)
        _ = expected.swap_remove(word)
      }
      1 => {
        numbers = List.filled_by(word_count, word => WordId((word + limit) % word_count))
        vocabulary.renumber(numbers)
        expected = Set.of(expected.map(word => numbers[word]))
      }
      else => {
        vocabulary.add_all(words, word_count)
        expected.extend(words)
      }
    }

    expect vocabulary.count() == expected.size
  }

  for word in 0..word_count {
    expect vocabulary.has(WordId(word)) == expected.has(WordId(word))
  }
}
