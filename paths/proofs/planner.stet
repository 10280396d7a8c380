part of planner

proof fn some_word_is_missing(entries: [Entry], today: Memory, later: Memory, words: [WordId]) {
  require words == entries.filter(entry => today.needs(entry.word) > 0).map(entry => entry.word)
  require later.knows_all_of(today), later.unknown_in(entries) > 0
  claim any word in words { later.needs(word) > 0 }
}

proof fn readable_texts_are_open(reader: Reader, start: Search, excluded: [u32]) {
  require reader.remembers([], start.memory), start.follows(Rules.of(reader, excluded))
  require every mark in start.done { mark == 0 }
  claim every text: TextId {
    if Int(text) < reader.texts.size and reader.can_read([], text) {
      is_listed(excluded, Int(text)) or is_listed(start.seem_readable, Int(text))
    }
  } by {
    reading.memory_gives_coverage(reader, [], start.memory, text)
    open_texts_are_listed(start, Rules.of(reader, excluded))
  }
}

proof fn one_text_adds(
  reader: Reader,
  memory: Memory,
  text: TextId,
  goal: TextId,
  unknown: [Entry],
) {
  spec taught = bridge.taught_by(reader.entries(text), unknown, memory)
  spec left = bridge.left_by(reader.entries(text), unknown, memory)

  require reader.remembers([], memory)
  require unknown == reader.entries(goal).filter(entry => memory.needs(entry.word) > 0)

  claim reader.count_known([text], goal) == reader.count_known([], goal) + taught
  claim reader.count_glossed([text], goal) == commonest.top(left, reader.glossary_limit)
  claim Int(text) < reader.texts.size or (taught == 0 and left == unknown)

  prove reader.unknown([text], goal) == left by {
    one_text_leaves(reader, memory, text, reader.entries(goal))
  }

  reading.memory_gives_coverage(reader, [], memory, goal)
  one_text_teaches(reader, memory, text, reader.entries(goal))
}

proof fn one_text_teaches(reader: Reader, memory: Memory, text: TextId, entries: [Entry]) {
  spec unknown = entries.filter(entry => memory.needs(entry.word) > 0)

  require reader.remembers([], memory)

  claim entries.sum(entry => if reader.knows([text], entry.word) { entry.count } else { 0 })
    == total(entries)
      - memory.unknown_in(entries)
      + bridge.taught_by(reader.entries(text), unknown, memory)

  if entries.size > 0 {
    one_text_teaches(reader, memory, text, entries[..entries.size - 1])
  }
}

proof fn one_text_leaves(reader: Reader, memory: Memory, text: TextId, entries: [Entry]) {
  require reader.remembers([], memory)
  claim entries.filter(entry => not reader.knows([text], entry.word))
    == bridge.left_by(reader.entries(text), memory.unknown_of(entries), memory)

  if entries.size > 0 {
    one_text_leaves(reader, memory, text, entries[..entries.size - 1])
  }
}
