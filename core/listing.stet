// A text as its caller lists it, by spellings and counts, for claims.

// A word whose count is 0 isn't in the text.
pub spec fn present(counts: [(Text, Int)]) -> [(Text, Int)] { counts.filter(item => item.1 > 0) }

pub spec fn count_where(counts: [(Text, Int)], is_counted: fn(Text) -> Bool) -> Int {
  counts.sum(item => if is_counted(item.0) { item.1 } else { 0 })
}

pub spec fn length_of(counts: [(Text, Int)]) -> Int { counts.sum(item => item.1) }

pub spec fn is_valid(counts: [(Text, Int)]) -> Bool {
  (every item in counts { item.1 >= 0 }) and 0 < length_of(counts) <= 0xffff_ffff
}

pub spec fn count_of_spelling(counts: [(Text, Int)], word: Text) -> Int {
  count_where(counts, other => other == word)
}

// The order doesn't matter, a word that's listed twice is added up, and a count of 0 adds nothing.
pub spec fn are_same_counts(a: [(Text, Int)], b: [(Text, Int)]) -> Bool {
  every word: Text { count_of_spelling(a, word) == count_of_spelling(b, word) }
}

pub proof fn absent_words_add_nothing(counts: [(Text, Int)]) {
  require every item in counts { item.1 >= 0 }
  claim are_same_counts(present(counts), counts)

  if counts.size > 0 { absent_words_add_nothing(counts[..counts.size - 1]) }
}
