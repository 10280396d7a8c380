part of learners

pub proof fn knows_by_number(vocabulary: Vocabulary, words: [Text]) {
  require dictionary.are_different(words)
  claim every word: WordId {
    if word < words.size {
      knows(vocabulary, words, words[word]) == vocabulary.holds(word)
    }
  }
}

pub proof fn new_words_are_unknown(vocabulary: Vocabulary, before: [Text], after: [Text]) {
  require is_within(vocabulary, before.size), before.is_prefix_of(after)
  claim every spelling: Text {
    knows(vocabulary, after, spelling) == knows(vocabulary, before, spelling)
  }
}

pub proof fn renumbering_keeps_words(
  was: Vocabulary,
  now: Vocabulary,
  before: [Text],
  after: [Text],
  numbers: [WordId],
) {
  require now.is_renumbered(was, numbers), dictionary.is_renumbered(after, before, numbers)
  claim is_within(now, after.size)
  claim every spelling: Text { knows(now, after, spelling) == knows(was, before, spelling) }
}

pub proof fn teaching_adds_words(
  was: Vocabulary,
  now: Vocabulary,
  words: [Text],
  taught: [WordId],
  spellings: [Text],
) {
  require every word: WordId { now.holds(word) == (was.holds(word) or taught.has(word)) }
  require taught.size == spellings.size,
    every at, word in taught { word < words.size and words[word] == spellings[at] }
  claim every spelling: Text {
    knows(now, words, spelling) == (knows(was, words, spelling) or spellings.has(spelling))
  }
}

pub proof fn forgetting_takes_one_word(
  was: Vocabulary,
  now: Vocabulary,
  words: [Text],
  lost: WordId,
) {
  require dictionary.are_different(words), lost < words.size
  require every word: WordId { now.holds(word) == (was.holds(word) and word != lost) }
  claim every spelling: Text {
    knows(now, words, spelling) == (knows(was, words, spelling) and spelling != words[lost])
  }
}
