part of library

// Counting a text by its words' numbers comes to the same as counting it by their spellings.
pub proof fn counts_by_spelling(
  library: Library,
  text: Int,
  by_number: fn(WordId) -> Bool,
  by_spelling: fn(Text) -> Bool,
) {
  require 0 <= text < library.given.size
  require every word: WordId {
    if word < library.dictionary.words.size {
      by_number(word) == by_spelling(library.dictionary.words[word])
    }
  }

  claim library.shelf.texts[text].all()
      .sum(entry => if by_number(entry.word) { entry.count } else { 0 })
    == count_where(library.given[text], by_spelling)

  listed = library.listed[text]
  sums.same_sums(library.shelf.texts[text].all(), listed, by_number)
}

pub proof fn lengths_agree(library: Library, text: Int) {
  require 0 <= text < library.given.size
  claim library.texts[text].length
    == length_of(library.given[text])
    == sums.total(library.shelf.texts[text].all())

  counts_by_spelling(library, text, _ => true, _ => true)
}

spec fn are_numbers_for(listed: [Entry], given: [(Text, Int)], words: [Text]) -> Bool {
  opaque
  listed.size == given.size and every at, entry in listed {
    entry.word < words.size and words[entry.word] == given[at].0 and entry.count == given[at].1
  }
}

spec fn is_shelved(listed: [Entry], runs: Runs, length: Int) -> Bool {
  opaque
  same_counts(runs.all(), listed) and sums.total(listed) == length
}

proof fn numbers_are_replaced(
  listed: [Entry],
  given: [(Text, Int)],
  before: [Text],
  after: [Text],
  numbers: [WordId],
) {
  require are_numbers_for(listed, given, before), dictionary.is_renumbered(after, before, numbers)
  claim are_numbers_for(renumbering.renumbered(listed, numbers), given, after)
}

proof fn shelved_again(listed: [Entry], before: Runs, after: Runs, length: Int, numbers: [WordId]) {
  require is_shelved(listed, before, length), renumbering.is_rewritten(after, before, numbers)
  claim is_shelved(renumbering.renumbered(listed, numbers), after, length), is_merged(after)

  renumbering.renumbering_keeps_counts(before.all(), listed, numbers)
}

proof fn spelled_counts_agree(library: Library, text: Int, counts: [(Text, Int)], word: Text) {
  spec words = library.dictionary.words

  require 0 <= text < library.given.size
  require are_numbers_for(library.shelf.texts[text].all(), counts, words)

  claim count_of_spelling(counts, word) == count_of_spelling(library.given[text], word)

  counts_by_spelling(library, text, number => words.get(number) == word, other => other == word)
}
