// Why a search that has run out of texts has learned all that any order of reading could teach.
import ../core/counters { is_listed }
import ../core/dictionary { WordId }
import ../core/entries { Runs }
import ../core/library { TextId }
import ../core/marks { has_mark, met_in, one_mark_changes }
import ../core/sums { total }
import ../core/threshold { Threshold }
import ./memory { Meetings, Memory }
import ./reading { Reader, times_in }

// What a search goes by.
pub spec data Rules {
  texts: List<Runs>,
  threshold: Threshold,
  meetings: Meetings,
  excluded: List<u32>,
  earlier: List<TextId> = [],  // The texts whose meetings the search starts with.
}

pub spec fn Rules.of(reader: Reader, excluded: [u32]) -> Rules {
  Rules {
    texts: reader.texts,
    threshold: reader.threshold,
    meetings: reader.meetings,
    excluded,
    earlier: reader.earlier,
  }
}

// How often a word has to be met in the search's own reading.
pub spec fn Rules.meetings_for(self, word: WordId) -> Int {
  @meetings - times_in(@texts, @earlier, word)
}

pub spec fn Rules.is_open(self, memory: Memory, text: Int) -> Bool {
  entries = sums.text_at(@texts, text)
  not is_listed(@excluded, text)
    and @threshold.is_met(total(entries) - memory.unknown_in(entries), total(entries))
}

pub spec fn Rules.open_marks(self, memory: Memory) -> [u32] {
  opaque

  claim result.size == @texts.size
    and every text in 0..@texts.size { has_mark(result, text) == @is_open(memory, text) }

  range_list(0, @texts.size).map(text => if @is_open(memory, text) { u32(1) } else { 0 })
}

// All the texts that are open, taken together, teach no new word.
pub spec fn Rules.is_closed(self, memory: Memory) -> Bool {
  opaque
  every word: WordId {
    memory.needs(word) == 0 or met_in(@texts, @open_marks(memory), word) < @meetings_for(word)
  }
}

pub proof fn no_reading_goes_further(
  reader: Reader,
  excluded: [u32],
  memory: Memory,
  order: [TextId],
) {
  spec rules = Rules.of(reader, excluded)

  require rules.is_closed(memory), reader.knows_no_more([], memory)
  require reader.can_read_in_turn(order), every text in order { not is_listed(excluded, Int(text)) }

  claim reader.knows_no_more(order, memory)
  claim every text in order { rules.is_open(memory, Int(text)) }

  if order.last() is some(last) {
    earlier = order[..order.size - 1]
    no_reading_goes_further(reader, excluded, memory, earlier)
    memory_bounds_coverage(reader, earlier, memory, last)
    each_text_counts_once(reader, order, rules.open_marks(memory))
  }
}

pub proof fn memory_bounds_coverage(reader: Reader, done: [TextId], memory: Memory, text: TextId) {
  require reader.knows_no_more(done, memory)
  claim reader.count_known(done, text)
    <= total(reader.entries(text)) - memory.unknown_in(reader.entries(text))
}

proof fn each_text_counts_once(reader: Reader, order: [TextId], marks: [u32]) {
  require order.all_distinct(text => text), marks.size == reader.texts.size
  require every text in order { Int(text) >= marks.size or has_mark(marks, Int(text)) }
  decreases order.size
  claim every word: WordId {
    times_in(reader.texts, order, word) <= met_in(reader.texts, marks, word)
  }

  if order.last() is some(last) {
    others = if Int(last) < marks.size { marks.with_item_at(Int(last), 0) } else { marks }
    each_text_counts_once(reader, order[..order.size - 1], others)
    one_mark_changes(reader.texts, marks, others, Int(last))
  }
}
