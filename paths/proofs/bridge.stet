part of bridge

// How often a text has the unknown words in all.
spec fn shown_by(text: [Entry], unknown: [Entry]) -> Int {
  unknown.sum(entry => count_in(text, entry.word))
}

proof fn each_word_is_shown_once(text: [Entry], unknown: [Entry], words: [WordId]) {
  require has_no_repeats(unknown), words == unknown.map(entry => entry.word)
  claim count_of_words(text, words) == shown_by(text, unknown) <= total(text)

  sums.listed_words_add_up(text, words, word => words.has(word))
}

// Each word takes at least `least_left` meetings, and is worth at most `most_count`.
proof fn teaching_takes_meetings(
  text: [Entry],
  unknown: [Entry],
  memory: Memory,
  most_count: Int,
  least_left: Int,
  words: Int,
) {
  require most_count >= 0, least_left >= 0
  require every entry in unknown {
    entry.count <= most_count and memory.needs(entry.word) >= least_left
  }

  decreases unknown.size
  claim shown_by(text, unknown) >= least_left * words
    or taught_by(text, unknown, memory) <= most_count * (words - 1)

  if unknown.size > 0 {
    teaching_takes_meetings(
      text,
      unknown[..unknown.size - 1],
      memory,
      most_count,
      least_left,
      words,
    )
    teaching_takes_meetings(
      text,
      unknown[..unknown.size - 1],
      memory,
      most_count,
      least_left,
      words - 1,
    )
  }
}

proof fn less_is_left(text: [Entry], unknown: [Entry], memory: Memory, limit: Int) {
  require has_no_repeats(unknown), limit >= 0
  claim top(left_by(text, unknown, memory), limit) <= top(unknown, limit)

  commonest.fewer_words_are_easier(left_by(text, unknown, memory), unknown, limit)
}

proof fn what_is_left_is_ranked(
  text: [Entry],
  ranked: [Entry],
  unknown: [Entry],
  memory: Memory,
  limit: Int,
) {
  require has_no_repeats(unknown), is_permutation(ranked, unknown), is_falling(ranked), limit >= 0
  claim total(first(left_by(text, ranked, memory), limit))
    == top(left_by(text, unknown, memory), limit)

  commonest.any_order_gives_top(
    left_by(text, ranked, memory),
    left_by(text, unknown, memory),
    limit,
  )
}

proof fn same_counts_leave_alike(a: [Entry], b: [Entry], unknown: [Entry], memory: Memory) {
  require every entry in unknown { count_in(a, entry.word) == count_in(b, entry.word) }
  claim left_by(a, unknown, memory) == left_by(b, unknown, memory)

  if unknown.size > 0 {
    same_counts_leave_alike(a, b, unknown[..unknown.size - 1], memory)
  }
}

proof fn one_text_adds(
  reader: Reader,
  memory: Memory,
  text: TextId,
  goal: TextId,
  unknown: [Entry],
) {
  spec taught = taught_by(reader.entries(text), unknown, memory)
  spec left = left_by(reader.entries(text), unknown, memory)

  require reader.remembers([], memory)
  require unknown == reader.entries(goal).filter(entry => memory.needs(entry.word) > 0)

  claim reader.count_known([text], goal) == reader.count_known([], goal) + taught
  claim reader.count_glossed([text], goal) == commonest.top(left, reader.glossary_limit)
  claim Int(text) < reader.texts.size or (taught == 0 and left == unknown)

  prove reader.unknown([text], goal) == left by {
    one_text_leaves(reader, memory, text, reader.entries(goal))
  }

  reading.memory_gives_coverage(reader, [], memory, goal)
  one_text_teaches(reader, memory, text, reader.entries(goal))
}

proof fn one_text_teaches(reader: Reader, memory: Memory, text: TextId, entries: [Entry]) {
  spec unknown = entries.filter(entry => memory.needs(entry.word) > 0)

  require reader.remembers([], memory)

  claim entries.sum(entry => if reader.knows([text], entry.word) { entry.count } else { 0 })
    == total(entries)
      - memory.unknown_in(entries)
      + taught_by(reader.entries(text), unknown, memory)

  if entries.size > 0 {
    one_text_teaches(reader, memory, text, entries[..entries.size - 1])
  }
}

proof fn one_text_leaves(reader: Reader, memory: Memory, text: TextId, entries: [Entry]) {
  require reader.remembers([], memory)
  claim entries.filter(entry => not reader.knows([text], entry.word))
    == left_by(reader.entries(text), memory.unknown_of(entries), memory)

  if entries.size > 0 {
    one_text_leaves(reader, memory, text, entries[..entries.size - 1])
  }
}
