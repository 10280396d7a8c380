// What a learner knows after reading some texts, for claims.
import ../core/commonest { top }
import ../core/dictionary { WordId }
import ../core/entries { Entry, Runs }
import ../core/glossary { GlossaryLimit }
import ../core/learners { Learner }
import ../core/library { Library, TextId }
import ../core/sums { count_in, text_at, total }
import ../core/threshold { Threshold }
import ../core/vocabulary { Vocabulary }
import ./memory { Meetings, Memory }

// The texts whose meetings a plan starts with: each that's listed as read, once, but not the goal.
pub spec fn credited(already_read: [TextId], goal: TextId) -> [TextId] {
  claim result.all_distinct(text => text)
  claim every text: TextId {
    result.has(text) == (already_read.has(text) and text != goal)
  }

  last = already_read.last() else return []
  others = credited(already_read[..already_read.size - 1], goal)
  if last == goal or others.has(last) { others } else { others + [last] }
}

// How often some of the texts have a word.
pub spec fn count_in_texts(texts: [Runs], chosen: [TextId], word: WordId) -> Int {
  claim result >= 0

  chosen.sum(text => count_in(text_at(texts, Int(text)), word))
}

pub spec data Reader {
  texts: List<Runs>,
  vocabulary: Vocabulary,
  threshold: Threshold,
  meetings: Meetings,
  earlier: List<TextId>,  // These were read before the path.
  glossary_limit: GlossaryLimit,
}

pub spec fn Reader.of(
  library: Library,
  learner: Learner,
  meetings: Meetings,
  earlier: [TextId],
  glossary_limit: GlossaryLimit,
) -> Reader {
  Reader {
    texts: library.shelf.texts,
    vocabulary: learner.vocabulary,
    threshold: learner.threshold,
    meetings,
    earlier,
    glossary_limit,
  }
}

pub spec fn Reader.entries(self, text: TextId) -> [Entry] { text_at(@texts, Int(text)) }

pub spec fn Reader.times_met(self, done: [TextId], word: WordId) -> Int {
  claim result >= 0

  count_in_texts(@texts, @earlier, word) + count_in_texts(@texts, done, word)
}

pub spec fn Reader.knows(self, done: [TextId], word: WordId) -> Bool {
  @vocabulary.holds(word) or @times_met(done, word) >= @meetings
}

pub spec fn Reader.count_known(self, done: [TextId], text: TextId) -> Int {
  opaque
  @entries(text).sum(entry => if @knows(done, entry.word) { entry.count } else { 0 })
}

pub spec fn Reader.unknown(self, done: [TextId], text: TextId) -> [Entry] {
  @entries(text).filter(entry => not @knows(done, entry.word))
}

// The most running words that a glossary within the limit could make up.
pub spec fn Reader.count_glossed(self, done: [TextId], text: TextId) -> Int {
  opaque
  top(@unknown(done, text), @glossary_limit)
}

pub spec fn Reader.can_read(self, done: [TextId], text: TextId) -> Bool {
  @threshold.is_met(@count_known(done, text) + @count_glossed(done, text), total(@entries(text)))
}

// No text comes twice, and each is readable after those before it.
pub spec fn Reader.can_read_in_turn(self, order: [TextId]) -> Bool {
  order.all_distinct(text => text) and every at, text in order { @can_read(order[..at], text) }
}

pub spec fn Reader.may_read(self, order: [TextId], goal: TextId, skip: [TextId]) -> Bool {
  @can_read_in_turn(order) and every text in order { text != goal and not skip.has(text) }
}

// The text may be read now, and would alone make the goal readable.
pub spec fn Reader.is_bridge(self, text: TextId, goal: TextId, skip: [TextId]) -> Bool {
  text != goal and not skip.has(text) and @can_read([], text) and @can_read([text], goal)
}

// The order has no more running words than any bridge and the goal.
pub spec fn Reader.is_short(self, order: [TextId], goal: TextId, skip: [TextId]) -> Bool {
  every text: TextId {
    if @is_bridge(text, goal, skip) {
      order.sum(other => total(@entries(other))) <= total(@entries(text)) + total(@entries(goal))
    }
  }
}

pub spec fn Reader.knows_no_more(self, done: [TextId], memory: Memory) -> Bool {
  every word: WordId { memory.needs(word) == 0 or not @knows(done, word) }
}

pub spec fn Reader.remembers(self, done: [TextId], memory: Memory) -> Bool {
  every word: WordId {
    memory.needs(word)
      == if @vocabulary.holds(word) { 0 } else { max(@meetings - @times_met(done, word), 0) }
  }
}

pub proof fn memory_gives_coverage(reader: Reader, done: [TextId], memory: Memory, text: TextId) {
  require reader.remembers(done, memory)
  claim reader.count_known(done, text)
    == total(reader.entries(text)) - memory.unknown_in(reader.entries(text))
  claim reader.unknown(done, text) == memory.unknown_of(reader.entries(text))
  claim reader.count_glossed(done, text)
    == memory.glossed_in(reader.entries(text), reader.glossary_limit)

  prove every entry in reader.entries(text) {
    reader.knows(done, entry.word) == (memory.needs(entry.word) == 0)
  }
}
