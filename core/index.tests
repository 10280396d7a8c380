import random
import ./entries { Entry, Shelf }
import ./upkeep

test "the index has the plain counts, for a vocabulary or for one word" (seed: u64) {
  var rng = random.new(seed)
  words = rng.between(1, 300)
  texts = List.filled_by(rng.below(140), _ => {
    chosen = Set.of(List.filled_by(10, _ => WordId(rng.below(rng.between(1, words))))).keys()
    chosen.sorted().map(word => Entry { word, count: u32(rng.between(1, 1 << rng.below(20))) })
  })

  text_counts = List.filled_by(words, word => 1000 / (word + 1))
  expected_texts = rng.below(texts.size + 1)
  most_columns = upkeep.affordable_columns(expected_texts, text_counts.sum())
  var index = Index.new(text_counts, expected_texts, most_columns)
  var shelf = Shelf.new()
  at_once = rng.below(texts.size + 1)
  for entries in texts[..at_once] { shelf.add(entries) }
  index.add_texts(shelf, 0)
  for text in at_once..texts.size {
    shelf.add(texts[text])
    index.add_texts(shelf, text)
  }

  level = rng.below(words + 1)
  known =
    List.filled_by(words, word => WordId(word)).filter(word => (word < level) == rng.chance(0.8))
  var vocabulary = Vocabulary.new()
  vocabulary.add_all(known, words)

  expected = texts.map(
    entries => entries
      .filter(entry => not vocabulary.has(entry.word))
      .sum(entry => Int(entry.count))
  )
  expect index.count_unknown(vocabulary)[..texts.size].map(count => Int(count)) == expected

  marks = List.filled_by(index.counter_count(), _ => u32(rng.below(3)))
  asked = [0, WordId(rng.below(words))]
  var found = List.filled(2, List.filled(texts.size, u32(0)))
  index.each_marked(asked, marks, [0, 1], (at, text, count) => { found[at][text] += count })
  for at, word in asked {
    for text, entries in texts {
      count = entries.first_where(entry => entry.word == word)?.count else 0
      expect found[at][text] == if marks[text] > at { count } else { 0 }
    }
  }

  expect index.count_marked([0], marks) == [found[0].sum(count => Int(count))]
}
