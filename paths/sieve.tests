import random
import ../core/entries { Shelf }
import ../core/vocabulary { Vocabulary }

test "the sieve finds just the unknown words, however they're spread" (seed: u64) {
  var rng = random.new(seed), listed = List<Entry>(), word: u32 = 0
  (widest_gap, known_share) = (1 << rng.below(11), rng.float())
  for _ in 0..rng.below(300) {
    listed.push(Entry { word, count: rng.choice([u32(1), 1, 1, 2, 9, 70_000]) else 1 })
    word += u32(rng.between(1, widest_gap))
  }

  var vocabulary = Vocabulary.new(), sieve = Sieve.new(), shelf = Shelf.new()
  shelf.add(listed)
  vocabulary.add_all(listed.filter(_ => rng.chance(known_share)).map(entry => entry.word), word)
  memory = Memory.new(word, vocabulary, 10)
  expected = listed.filter(entry => not vocabulary.has(entry.word))
  total = expected.sum(entry => Int(entry.count))
  for limit in [total, Int.max_value()] {
    expect sieve.sift(shelf.entries(0), memory, limit) == total
    expect sieve.found().sorted_by(entry => entry.word) == expected
  }
}
