// The order in which a glossary takes its words, with its ties, for claims. `words` has the
// spelling of each number.
import ./entries { Entry }
import ./sums { total }
import ./threshold { Threshold }

pub spec fn is_ahead(a: Entry, b: Entry, words: [Text]) -> Bool {
  a.count > b.count
    or (a.count == b.count
      and a.word < words.size
      and b.word < words.size
      and words[a.word] < words[b.word])
}

pub spec fn is_ranked(entries: [Entry], words: [Text]) -> Bool {
  opaque
  every j in 0..entries.size {
    every i in 0..j { is_ahead(entries[i], entries[j], words) }
  }
}

pub spec fn count_ahead(entries: [Entry], entry: Entry, words: [Text]) -> Int {
  entries.sum(other => if is_ahead(other, entry, words) { other.count } else { 0 })
}

// A reader's glossary gets as far as this word, since the unknown ones ahead of it aren't enough.
pub spec fn is_reached(
  entry: Entry,
  unknown: [Entry],
  words: [Text],
  length: Int,
  threshold: Threshold,
) -> Bool {
  unknown.has(entry)
    and not threshold.is_met(length - total(unknown) + count_ahead(unknown, entry, words), length)
}

pub proof fn earlier_words_are_ahead(ranked: [Entry], words: [Text], at: Int) {
  require is_ranked(ranked, words), 0 <= at < ranked.size
  claim every other in ranked[..at] { is_ahead(other, ranked[at], words) }
  claim every other in ranked[at..] { not is_ahead(other, ranked[at], words) }
}

proof fn earlier_words_add_up(ranked: [Entry], entries: [Entry], words: [Text], at: Int) {
  require is_ranked(ranked, words), is_permutation(ranked, entries), 0 <= at < ranked.size
  claim count_ahead(entries, ranked[at], words) == total(ranked[..at])

  earlier_words_are_ahead(ranked, words, at)
}

pub proof fn reached_words_come_first(
  ranked: [Entry],
  unknown: [Entry],
  words: [Text],
  size: Int,
  length: Int,
  threshold: Threshold,
) {
  require is_ranked(ranked, words), is_permutation(ranked, unknown), 0 <= size <= ranked.size
  require threshold.is_met(length - total(unknown) + total(ranked[..size]), length)
  claim every entry in unknown {
    if is_reached(entry, unknown, words, length, threshold) { ranked[..size].has(entry) }
  }

  prove every at in size..ranked.size {
    count_ahead(unknown, ranked[at], words) >= total(ranked[..size])
  } by {
    earlier_words_add_up(ranked, unknown, words, at)
  }
}
