part of planner

proof fn some_word_is_missing(entries: [Entry], today: Memory, later: Memory, words: [WordId]) {
  require words == entries.filter(entry => today.needs(entry.word) > 0).map(entry => entry.word)
  require later.knows_all_of(today), later.unknown_in(entries) > 0
  claim any word in words { later.needs(word) > 0 }
}

proof fn readable_texts_are_open(reader: Reader, start: Search, excluded: [u32]) {
  require reader.remembers([], start.memory), start.follows(Rules.of(reader, excluded))
  require every mark in start.done { mark == 0 }
  claim every text: TextId {
    if Int(text) < reader.texts.size and reader.can_read([], text) {
      is_listed(excluded, Int(text)) or is_listed(start.seem_readable, Int(text))
    }
  } by {
    reading.memory_gives_coverage(reader, [], start.memory, text)
    open_texts_are_listed(start, Rules.of(reader, excluded))
  }
}
