part of library

// Counting a text by its words' numbers comes to the same as counting it by their spellings.
pub proof fn counts_by_spelling(
  library: Library,
  text: Int,
  by_number: fn(WordId) -> Bool,
  by_spelling: fn(Text) -> Bool,
) {
  require 0 <= text < library.given.size
  require every word: WordId {
    if word < library.dictionary.words.size {
      by_number(word) == by_spelling(library.dictionary.words[word])
    }
  }

  claim library.shelf.texts[text].all()
      .sum(entry => if by_number(entry.word) { entry.count } else { 0 })
    == count_where(library.given[text], by_spelling)

  listed = library.listed[text]
  given = library.given[text]
  prove are_numbers_for(listed, given, library.dictionary.words)
  prove is_shelved(listed, library.shelf.texts[text], library.texts[text].length)
  sums.same_sums(library.shelf.texts[text].all(), listed, by_number)
  prove every at, entry in listed {
    by_number(entry.word) == by_spelling(given[at].0) and entry.count == given[at].1
  }

  prove every n in 0..=listed.size {
    listed[..n].sum(entry => if by_number(entry.word) { entry.count } else { 0 })
      == given[..n].sum(item => if by_spelling(item.0) { item.1 } else { 0 })
  }
}

pub proof fn lengths_agree(library: Library, text: Int) {
  require 0 <= text < library.given.size
  claim library.texts[text].length
    == length_of(library.given[text])
    == sums.total(library.shelf.texts[text].all())

  counts_by_spelling(library, text, _ => true, _ => true)
  prove is_shelved(library.listed[text], library.shelf.texts[text], library.texts[text].length)
  sums.same_total(library.shelf.texts[text].all(), library.listed[text])
}

spec fn are_numbers_for(listed: [Entry], given: [(Text, Int)], words: [Text]) -> Bool {
  opaque
  listed.size == given.size and every at, entry in listed {
    entry.word < words.size and words[entry.word] == given[at].0 and entry.count == given[at].1
  }
}

spec fn is_shelved(listed: [Entry], runs: Runs, length: Int) -> Bool {
  opaque
  same_counts(runs.all(), listed) and sums.total(listed) == length
}

proof fn numbers_are_kept(listed: [Entry], given: [(Text, Int)], before: [Text], after: [Text]) {
  require are_numbers_for(listed, given, before), before.is_prefix_of(after)
  claim are_numbers_for(listed, given, after)
}

proof fn numbers_are_replaced(
  listed: [Entry],
  given: [(Text, Int)],
  before: [Text],
  after: [Text],
  numbers: [WordId],
) {
  require are_numbers_for(listed, given, before), dictionary.is_renumbered(after, before, numbers)
  claim are_numbers_for(renumbering.renumbered(listed, numbers), given, after)
}

proof fn shelved_again(listed: [Entry], before: Runs, after: Runs, length: Int, numbers: [WordId]) {
  require is_shelved(listed, before, length), renumbering.is_rewritten(after, before, numbers)
  claim is_shelved(renumbering.renumbered(listed, numbers), after, length), is_merged(after)

  renumbering.renumbering_keeps_counts(before.all(), listed, numbers)
}
