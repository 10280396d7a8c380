part of index

// What's left of a word's count after its column's share.
spec fn rest_of(entries: [Entry], word: WordId, common: Int) -> Int {
  count_in(entries, word) - columns.share_of(count_in(entries, word), word, common)
}

spec fn has_the_rest(lists: Postings, texts: [Runs], common: Int) -> Bool {
  every word: WordId {
    every text: Size {
      lists.count(word, text) == rest_of(text_at(texts, text), word, common)
    }
  }
}

spec fn has_posted(
  after: Postings,
  before: Postings,
  entries: [Entry],
  text: Int,
  common: Int,
) -> Bool {
  every word: WordId {
    every other: Size {
      after.count(word, other)
        == if other == text { rest_of(entries, word, common) } else { before.count(word, other) }
    }
  }
}

proof fn parts_add_up(index: Index, words: [WordId], text: Size) {
  claim count_of_words(text_at(index.texts, text), words)
    == index.columns.sum(words.filter(word => word < index.columns.word_count), text)
      + words.sum(word => index.postings.count(word, text))

  if words.size > 0 { parts_add_up(index, words[..words.size - 1], text) }
}

proof fn corrections_add_up(
  entries: [Entry],
  vocabulary: Vocabulary,
  start: Int,
  end: Int,
  missing: [WordId],
  known: [WordId],
) {
  spec raised =
    moved(left_to_count(entries, vocabulary, start, end), 1, count_of_words(entries, missing))

  require start <= end, tail_of(entries, 0) < 1 << 32
  require every word: WordId {
    missing.count_of(word) == Int(word < start and not vocabulary.holds(word))
  }

  require every word: WordId {
    known.count_of(word) == Int(word >= end and vocabulary.holds(word))
  }

  claim moved(raised, minus_one, count_of_words(entries, known))
    == sums.total(entries) - sums.known_in(entries, vocabulary)

  sums.listed_words_add_up(entries, missing, word => word < start and not vocabulary.holds(word))
  sums.listed_words_add_up(entries, known, word => word >= end and vocabulary.holds(word))
  prove left_to_count(entries, vocabulary, start, end)
      + count_of_words(entries, missing)
      - count_of_words(entries, known)
    == sums.total(entries) - sums.known_in(entries, vocabulary)
}

proof fn marked_parts_add_up(index: Index, word: WordId, marks: [u32]) {
  require index.texts.size <= marks.size <= 1 << 56
  claim met_in(index.texts, marks, word)
    == marked_sum(marks, marks.size, text => index.columns.count(word, text))
      + index.postings.marked_count(word, marks)

  prove every end in 0..=marks.size {
    marked_sum(
      marks,
      min(end, index.texts.size),
      text => count_in(text_at(index.texts, text), word),
    )
      == marked_sum(marks, end, text => index.columns.count(word, text))
        + marked_sum(marks, end, text => index.postings.count(word, text))
  }
}
