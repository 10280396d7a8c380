part of memory

spec fn needed(bytes: [u8], exact: [Int], meetings: Int, word: WordId) -> Int {
  byte = bytes.get(word) else return meetings
  if byte < many { byte } else { exact.get(word) else many }
}

// A word that needed `before` meetings has had `met`, and has been listed if that was enough.
spec fn has_met(after: Int, before: Int, met: Int, times_listed: Int) -> Bool {
  after == max(before - met, 0) and times_listed == Int(after == 0) - Int(before == 0)
}

pub proof fn learning_lowers_counts(
  before: Memory,
  after: Memory,
  words: [WordId],
  entries: [Entry],
) {
  require after.has_learned(before, words)
  claim after.unknown_in(entries)
    == before.unknown_in(entries) - sums.count_of_words(entries, words)

  sums.listed_words_add_up(
    entries,
    words,
    word => after.needs(word) == 0 and before.needs(word) > 0,
  )
  prove every entry in entries { after.needs(entry.word) == 0 or before.needs(entry.word) > 0 }
}

pub proof fn learning_lowers_each(before: Memory, after: Memory, words: [WordId], texts: [Runs]) {
  require after.has_learned(before, words)
  claim after.knows_all_of(before)
  claim every text, runs in texts {
    before.unknown_in_each(texts)[text] - after.unknown_in_each(texts)[text]
      == sums.count_of_words(runs.all(), words)
      >= 0
  } by {
    learning_lowers_counts(before, after, words, runs.all())
  }
}

pub proof fn same_words_count_alike(before: Memory, after: Memory, texts: [Runs]) {
  require after.knows_same_as(before)
  claim after.unknown_in_each(texts) == before.unknown_in_each(texts)
}

pub proof fn unknown_words_keep_counts(memory: Memory, entries: [Entry]) {
  spec unknown = memory.unknown_of(entries)

  claim if sums.has_no_repeats(entries) { sums.has_no_repeats(unknown) }
  claim sums.total(unknown) == memory.unknown_in(entries)
  claim every word: WordId {
    count_in(unknown, word) == if memory.needs(word) > 0 { count_in(entries, word) } else { 0 }
  }

  if entries.size > 0 {
    unknown_words_keep_counts(memory, entries[..entries.size - 1])
  }
}

pub proof fn learning_shrinks_glossaries(
  before: Memory,
  after: Memory,
  entries: [Entry],
  limit: Int,
) {
  require after.knows_all_of(before), sums.has_no_repeats(entries), limit >= 0
  claim after.glossed_in(entries, limit) <= before.glossed_in(entries, limit)

  commonest.fewer_words_are_easier(after.unknown_of(entries), before.unknown_of(entries), limit)
}
