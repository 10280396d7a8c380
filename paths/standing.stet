// Where a learner stands with a text, going by what they know at some point of a plan.
import ../core/commonest
import ../core/entries { Entry }
import ../core/glossary { GlossaryLimit }
import ../core/library { Library, TextId }
import ../core/sums { has_no_repeats, text_at, total }
import ../core/threshold { Coverage, Threshold }
import ./memory { Memory, unknown_words_keep_counts }

pub data Standing { coverage: Coverage, unknown: List<Entry> }

pub spec fn Standing.is_for(self, entries: [Entry], memory: Memory) -> Bool {
  @unknown == memory.unknown_of(entries)
    and has_no_repeats(@unknown)
    and total(@unknown) == memory.unknown_in(entries)
    and @coverage.length == total(entries)
    and @coverage.known == total(entries) - total(@unknown)
}

pub fn Standing.new(library: Library, text: TextId, memory: Memory) -> Standing {
  spec entries = text_at(library.shelf.texts, Int(text))

  proved require library.is_numbered()
  claim result.is_for(entries, memory)

  unknown = library.shelf.entries(Int(text)).filter(entry => not memory.knows(entry.word))
  prove unknown == memory.unknown_of(entries)
  proof unknown_words_keep_counts(memory, entries)
  length = library.texts[text].length
  known = u32(length - unknown.sum(entry => Int(entry.count)))
  Standing { coverage: Coverage { known, length }, unknown }
}

pub fn Standing.can_read(self, threshold: Threshold, limit: GlossaryLimit) -> Bool {
  proved require has_no_repeats(@unknown)
  claim result
    == threshold.is_met(@coverage.known + commonest.top(@unknown, limit), @coverage.length)

  @coverage.shortfall(threshold) <= glossary.most_glossed(@unknown, limit)
}
