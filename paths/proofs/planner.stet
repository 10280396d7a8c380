part of planner

proof fn unknown_entries_are_whole(entries: [Entry], memory: Memory) {
  spec unknown = entries.filter(entry => memory.needs(entry.word) > 0)

  require sums.has_no_repeats(entries)

  claim sums.has_no_repeats(unknown), total(unknown) == memory.unknown_in(entries)
  claim every entry in entries { entry.count == count_in(entries, entry.word) }

  if entries.size > 0 {
    unknown_entries_are_whole(entries[..entries.size - 1], memory)
  }
}

proof fn some_word_is_missing(entries: [Entry], today: Memory, later: Memory, words: [WordId]) {
  require words == entries.filter(entry => today.needs(entry.word) > 0).map(entry => entry.word)
  require later.knows_all_of(today), later.unknown_in(entries) > 0
  claim any word in words { later.needs(word) > 0 }
}
