part of repeats

pub proof fn same_counts_weigh_the_same(a: [(Text, Int)], b: [(Text, Int)]) {
  require are_same_counts(a, b)
  decreases a.size + b.size
  claim weight(a) == weight(b)

  if (a.last() else b.last()) is some((word, _)) {
    one_word_is_taken_out(a, word)
    one_word_is_taken_out(b, word)
    same_counts_weigh_the_same(without(a, word), without(b, word))
  }
}

spec fn without(counts: [(Text, Int)], word: Text) -> [(Text, Int)] {
  counts.filter(item => item.0 != word)
}

proof fn one_word_is_taken_out(counts: [(Text, Int)], word: Text) {
  claim weight(counts)
    == weight(without(counts, word)) + count_of_spelling(counts, word) * word_weight(word)
  claim every other: Text {
    count_of_spelling(without(counts, word), other)
      == if other == word { 0 } else { count_of_spelling(counts, other) }
  }

  if counts.size > 0 { one_word_is_taken_out(counts[..counts.size - 1], word) }
}
