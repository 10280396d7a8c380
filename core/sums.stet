// Sums over a text's entries, for claims.
import ./dictionary { WordId }
import ./entries { Entry, Runs }
import ./vocabulary { Vocabulary }

// A list of counters has some spare ones at its end, which stand for empty texts.
pub spec fn text_at(texts: [Runs], text: Int) -> [Entry] {
  if 0 <= text < texts.size { texts[text].all() } else { [] }
}

pub spec fn total(entries: [Entry]) -> Int {
  claim result >= 0

  entries.sum(entry => entry.count)
}

pub spec fn count_in(entries: [Entry], word: Int) -> Int {
  claim 0 <= result <= total(entries)

  entries.sum(entry => if entry.word == word { entry.count } else { 0 })
}

// A word that's listed twice counts twice.
pub spec fn count_of_words(entries: [Entry], words: [WordId]) -> Int {
  words.sum(word => count_in(entries, word))
}

pub spec fn known_in(entries: [Entry], vocabulary: Vocabulary) -> Int {
  claim 0 <= result <= total(entries)

  entries.sum(entry => if vocabulary.holds(entry.word) { entry.count } else { 0 })
}

// The counters have each text's running words that aren't in the vocabulary.
pub spec fn are_unknown(counters: [u32], texts: [Runs], vocabulary: Vocabulary) -> Bool {
  texts.size <= counters.size and every text, runs in texts {
    counters[text] == total(runs.all()) - known_in(runs.all(), vocabulary)
  }
}

pub spec fn same_counts(a: [Entry], b: [Entry]) -> Bool {
  every word: WordId { count_in(a, word) == count_in(b, word) }
}

// There's one entry for each distinct word, in the order of their numbers.
pub spec fn is_ordered(entries: [Entry]) -> Bool {
  every j in 0..entries.size {
    every i in 0..j { entries[i].word < entries[j].word }
  }
}

pub spec fn is_merged(runs: Runs) -> Bool {
  opaque
  is_ordered(runs.singles) and is_ordered(runs.pairs) and has_no_repeats(runs.all())
}

// This is true of each text of a library that's been numbered.
pub spec fn is_text(runs: Runs) -> Bool { is_merged(runs) and total(runs.all()) < 1 << 32 }

pub spec fn has_no_repeats(entries: [Entry]) -> Bool { entries.all_distinct(entry => entry.word) }

pub proof fn same_sums(a: [Entry], b: [Entry], is_counted: fn(WordId) -> Bool) {
  require same_counts(a, b)
  claim a.sum(entry => if is_counted(entry.word) { entry.count } else { 0 })
    == b.sum(entry => if is_counted(entry.word) { entry.count } else { 0 })

  smaller_sums(a, b, is_counted)
  smaller_sums(b, a, is_counted)
}

pub proof fn smaller_sums(a: [Entry], b: [Entry], is_counted: fn(WordId) -> Bool) {
  require every word: WordId { count_in(a, word) <= count_in(b, word) }
  claim a.sum(entry => if is_counted(entry.word) { entry.count } else { 0 })
    <= b.sum(entry => if is_counted(entry.word) { entry.count } else { 0 })

  smaller_sums_below(a, b, is_counted, 1 << 32)
}

proof fn smaller_sums_below(a: [Entry], b: [Entry], is_counted: fn(WordId) -> Bool, end: Int) {
  require 0 <= end <= 1 << 32, every word: WordId { count_in(a, word) <= count_in(b, word) }
  decreases end
  claim sum_below(a, is_counted, end) <= sum_below(b, is_counted, end)

  if end > 0 {
    smaller_sums_below(a, b, is_counted, end - 1)
    one_more_word(a, is_counted, WordId(end - 1))
  }
}

spec fn sum_below(entries: [Entry], is_counted: fn(WordId) -> Bool, end: Int) -> Int {
  entries.sum(entry => if entry.word < end and is_counted(entry.word) { entry.count } else { 0 })
}

proof fn one_more_word(entries: [Entry], is_counted: fn(WordId) -> Bool, word: WordId) {
  claim sum_below(entries, is_counted, word + 1)
    == sum_below(entries, is_counted, word)
      + if is_counted(word) { count_in(entries, word) } else { 0 }
}

pub proof fn runs_keep_counts(entries: [Entry]) {
  claim same_counts(Runs.of(entries).all(), entries)
}

pub proof fn runs_keep_order(entries: [Entry]) {
  require is_ordered(entries)
  claim is_merged(Runs.of(entries))

  permutation_distinct(Runs.of(entries).all(), entries, entry => entry.word)
}

pub proof fn word_is_new(entries: [Entry], at: Int) {
  require has_no_repeats(entries), 0 <= at < entries.size
  claim count_in(entries[..at], entries[at].word) == 0
  claim every word: WordId {
    count_in(entries[..at + 1], word)
      == if word == entries[at].word { entries[at].count } else { count_in(entries[..at], word) }
  }
}

pub proof fn counts_are_whole(entries: [Entry]) {
  require has_no_repeats(entries)
  claim every entry in entries { entry.count == count_in(entries, entry.word) }

  if entries.size > 0 { counts_are_whole(entries[..entries.size - 1]) }
}

pub proof fn listed_words_add_up(entries: [Entry], words: [WordId], is_listed: fn(WordId) -> Bool) {
  require every word: WordId { words.count_of(word) == Int(is_listed(word)) }
  claim count_of_words(entries, words)
    == entries.sum(entry => if is_listed(entry.word) { entry.count } else { 0 })

  if entries.last() is some(last) {
    listed_words_add_up(entries[..entries.size - 1], words, is_listed)
    one_more_entry(entries[..entries.size - 1], last, words)
  }
}

proof fn one_more_entry(entries: [Entry], last: Entry, words: [WordId]) {
  claim count_of_words(entries + [last], words)
    == count_of_words(entries, words) + words.count_of(last.word) * last.count

  if words.size > 0 { one_more_entry(entries, last, words[..words.size - 1]) }
}
