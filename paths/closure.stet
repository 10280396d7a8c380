// Why a search that has run out of texts has learned all that any order of reading could teach.
import ../core/commonest
import ../core/counters { is_listed }
import ../core/dictionary { WordId }
import ../core/entries { Entry, Runs }
import ../core/glossary { GlossaryLimit }
import ../core/library { TextId }
import ../core/marks { has_mark, met_in, one_mark_changes }
import ../core/readable
import ../core/sums { total }
import ../core/threshold { Threshold }
import ./memory { Meetings, Memory, unknown_words_keep_counts }
import ./reading { Reader, count_in_texts }

// What a search goes by.
pub spec data Rules {
  texts: List<Runs>,
  threshold: Threshold,
  meetings: Meetings,
  excluded: List<u32>,
  earlier: List<TextId> = [],  // The texts whose meetings the search starts with.
  glossary_limit: GlossaryLimit = 0,
}

pub spec fn Rules.of(reader: Reader, excluded: [u32]) -> Rules {
  Rules {
    texts: reader.texts,
    threshold: reader.threshold,
    meetings: reader.meetings,
    excluded,
    earlier: reader.earlier,
    glossary_limit: reader.glossary_limit,
  }
}

// How often a word has to be met in the search's own reading.
pub spec fn Rules.meetings_for(self, word: WordId) -> Int {
  @meetings - count_in_texts(@texts, @earlier, word)
}

pub spec fn knows_enough(
  entries: [Entry],
  memory: Memory,
  threshold: Threshold,
  limit: Int,
) -> Bool {
  known = total(entries) - memory.unknown_in(entries)
  threshold.is_met(known + memory.glossed_in(entries, limit), total(entries))
}

pub spec fn Rules.is_open(self, memory: Memory, text: Int) -> Bool {
  not is_listed(@excluded, text)
    and knows_enough(sums.text_at(@texts, text), memory, @threshold, @glossary_limit)
}

pub spec fn Rules.open_marks(self, memory: Memory) -> [u32] {
  opaque

  claim result.size == @texts.size
    and every text in 0..@texts.size { has_mark(result, text) == @is_open(memory, text) }

  range_list(0, @texts.size).map(text => if @is_open(memory, text) { u32(1) } else { 0 })
}

// All the texts that are open, taken together, teach no new word.
pub spec fn Rules.is_closed(self, memory: Memory) -> Bool {
  opaque
  every word: WordId {
    memory.needs(word) == 0 or met_in(@texts, @open_marks(memory), word) < @meetings_for(word)
  }
}

pub proof fn no_reading_goes_further(
  reader: Reader,
  excluded: [u32],
  memory: Memory,
  order: [TextId],
) {
  spec rules = Rules.of(reader, excluded)

  require every runs in reader.texts { sums.is_text(runs) }
  require rules.is_closed(memory), reader.knows_no_more([], memory)
  require reader.can_read_in_turn(order), every text in order { not is_listed(excluded, Int(text)) }

  claim reader.knows_no_more(order, memory)
  claim every text in order { rules.is_open(memory, Int(text)) }

  if order.last() is some(last) {
    earlier = order[..order.size - 1]
    no_reading_goes_further(reader, excluded, memory, earlier)
    memory_bounds_coverage(reader, earlier, memory, last)
    each_text_counts_once(reader, order, rules.open_marks(memory))
  }
}

pub proof fn memory_bounds_coverage(reader: Reader, done: [TextId], memory: Memory, text: TextId) {
  spec entries = reader.entries(text)

  require reader.knows_no_more(done, memory), sums.has_no_repeats(entries)

  claim reader.count_known(done, text) + reader.count_glossed(done, text)
    <= total(entries)
      - memory.unknown_in(entries)
      + memory.glossed_in(entries, reader.glossary_limit)

  readable.filter_keeps_counts(entries, word => reader.knows(done, word))
  unknown_words_keep_counts(memory, entries)
  commonest.fewer_words_are_easier(
    memory.unknown_of(entries),
    reader.unknown(done, text),
    reader.glossary_limit,
  )
  unfold reader.count_known(done, text)
  unfold reader.count_glossed(done, text)
}

proof fn each_text_counts_once(reader: Reader, order: [TextId], marks: [u32]) {
  require order.all_distinct(text => text), marks.size == reader.texts.size
  require every text in order { Int(text) >= marks.size or has_mark(marks, Int(text)) }
  decreases order.size
  claim every word: WordId {
    count_in_texts(reader.texts, order, word) <= met_in(reader.texts, marks, word)
  }

  if order.last() is some(last) {
    others = if Int(last) < marks.size { marks.with_item_at(Int(last), 0) } else { marks }
    each_text_counts_once(reader, order[..order.size - 1], others)
    one_mark_changes(reader.texts, marks, others, Int(last))
  }
}
