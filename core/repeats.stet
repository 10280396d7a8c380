// Tells when a text is one that a library already has.
import ./library { count_where }

pub spec fn times_in(counts: [(Text, Int)], word: Text) -> Int {
  count_where(counts, other => other == word)
}

// The order doesn't matter, a word that's listed twice is added up, and a count of 0 adds nothing.
pub spec fn are_same_counts(a: [(Text, Int)], b: [(Text, Int)]) -> Bool {
  every word: Text { times_in(a, word) == times_in(b, word) }
}
