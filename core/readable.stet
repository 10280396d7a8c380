// What it is to read a text with a glossary, for claims. These go by spellings, and by any choice
// of words, so they share nothing with how a glossary is made.
part proofs/readable

import ./commonest { count_among, top, top_words }
import ./dictionary { Dictionary, WordId }
import ./entries { Entry }
import ./library { Library, counts_by_spelling, lengths_agree }
import ./listing { count_where, length_of }
import ./sums { count_in, has_no_repeats, text_at, total }
import ./threshold { Threshold }
import ./word_lists { WordCount }

pub spec fn count_with(counts: [(Text, Int)], is_known: fn(Text) -> Bool, glossed: [Text]) -> Int {
  count_where(counts, word => is_known(word) or glossed.has(word))
}

pub spec fn words_of(glossary: [WordCount]) -> [Text] { glossary.map(item => item.word) }

// Any list of words, however long.
pub spec data Choice { words: List<Text> }

// Some choice of at most `limit` words would bring the text to the threshold.
pub spec fn is_readable(
  counts: [(Text, Int)],
  is_known: fn(Text) -> Bool,
  threshold: Threshold,
  limit: Int,
) -> Bool {
  opaque
  any choice: Choice {
    choice.words.size <= limit
      and threshold.is_met(count_with(counts, is_known, choice.words), length_of(counts))
  }
}

// Each word is listed once, with its count in the text.
pub spec fn has_counts(glossary: [WordCount], counts: [(Text, Int)]) -> Bool {
  glossary.all_distinct(item => item.word)
    and every item in glossary { item.count == count_where(counts, word => word == item.word) }
}

// It has no known word, it's enough, and no shorter choice of words is.
pub spec fn is_own_glossary(
  glossary: [WordCount],
  counts: [(Text, Int)],
  is_known: fn(Text) -> Bool,
  threshold: Threshold,
) -> Bool {
  has_counts(glossary, counts)
    and (every item in glossary { not is_known(item.word) })
    and threshold.is_met(count_with(counts, is_known, words_of(glossary)), length_of(counts))
    and not is_readable(counts, is_known, threshold, glossary.size - 1)
}
