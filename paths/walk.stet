// Describes each step of a path. It counts each text afresh, and that count is proved, so no
// mistake in choosing or pruning the path can hand a learner a text that's too hard.
import ../core/commonest
import ../core/dictionary { Dictionary, WordId }
import ../core/glossary as glossing { GlossaryLimit }
import ../core/library { Library, TextId }
import ../core/readable
import ../core/sums { total }
import ../core/threshold { Coverage, Threshold }
import ../core/word_lists { WordCount }
import ./memory { Memory, unknown_words_keep_counts }
import ./reading { Reader }
import ./sieve { Sieve }

pub data Step {
  text: TextId,
  coverage: Coverage,  // This counts only the words that are known before the text is started.
  learned: List<Text>,  // The words that become known by its end, in the order of their bytes.
  glossary: List<WordCount> = [],  // It goes by the same words as the coverage.
}

// The coverage with the glossary counted as known.
pub fn Step.glossed_coverage(self) -> Coverage {
  claim result.known == @coverage.known + @glossary.sum(item => item.count),
    result.length == @coverage.length

  Coverage { ..@coverage, known: u32(@coverage.known + @glossary.sum(item => item.count)) }
}

// It's what the reader knows of the text after the earlier ones, and with a glossary that's enough.
pub spec fn is_coverage(coverage: Coverage, reader: Reader, done: [TextId], text: TextId) -> Bool {
  Int(text) < reader.texts.size
    and coverage.known == reader.count_known(done, text)
    and coverage.length == total(reader.entries(text))
    and reader.can_read(done, text)
}

// It's the reader's own glossary after the earlier texts, and it's within the limit.
pub spec fn is_glossary(
  glossary: [WordCount],
  dictionary: Dictionary,
  reader: Reader,
  done: [TextId],
  text: TextId,
) -> Bool {
  opaque
  glossary.size <= reader.glossary_limit
    and readable.is_choice(
      glossary,
      dictionary,
      reader.unknown(done, text),
      total(reader.entries(text)),
      reader.threshold,
    )
}

// It ends with the goal, has no text twice, and has no skipped text on the way.
pub spec fn is_route(order: [TextId], goal: TextId, skip: [TextId]) -> Bool {
  order.last() == goal
    and order.all_distinct(text => text)
    and every text in order { text == goal or not skip.has(text) }
}

pub fn check_route(order: [TextId], goal: TextId, skip: [TextId], text_count: Size) {
  claim is_route(order, goal, skip)

  if order.last() != goal { panic("the path doesn't end with its goal") }
  var is_used = List.filled(text_count, false)
  for next in order {
    if replace(edit is_used[Int(next)], true) { panic("the path has a text twice") }
  }

  if skip.any(text => text != goal and is_used[Int(text)]) { panic("the path has a skipped text") }
}

pub fn describe(
  library: Library,
  take memory: Memory,
  threshold: Threshold,
  limit: GlossaryLimit,
  order: [TextId],
  reader: ProofOnly<Reader>,
) -> List<Step> {
  proved require library.is_numbered(), reader.texts == library.shelf.texts
  proved require reader.threshold == threshold,
    reader.glossary_limit == limit,
    reader.remembers([], memory)
  claim result.size == order.size and every at, step in result {
    step.text == order[at]
      and is_coverage(step.coverage, reader, order[..at], order[at])
      and is_glossary(step.glossary, library.dictionary, reader, order[..at], order[at])
  }

  var sieve = Sieve.new()
  var learned = List<WordId>()
  var starts: List<Int> = [0]
  var steps = List<Step>()
  for at, text in order {
    invariant reader.remembers(order[..at], memory)
    invariant steps.size == at and every done, step in steps {
      step.text == order[done]
        and is_coverage(step.coverage, reader, order[..done], order[done])
        and is_glossary(step.glossary, library.dictionary, reader, order[..done], order[done])
    }

    if order.get(at + 1) is some(next) { library.shelf.entries(Int(next)).prefetch_most() }
    unknown = sieve.sift_all(library.shelf.entries(Int(text)), memory)
    length = library.texts[text].length
    coverage = Coverage { known: u32(length - unknown), length }
    proof reading.memory_gives_coverage(reader, order[..at], memory, text)
    proof unknown_words_keep_counts(memory, reader.entries(text))
    prove readable.unknown_in(library, Int(text), word => memory.knows(word))
      == reader.unknown(order[..at], text)
    glossary = glossing.choose(library, text, coverage, threshold, word => memory.knows(word))
    if glossary.size > limit { panic("a text on the path is too hard") }
    proof commonest.longer_makes_up_more(reader.unknown(order[..at], text), glossary.size, limit)
    steps.push(Step { text, coverage, learned: [], glossary })
    memory.meet(sieve.found(), edit learned)
    starts.push(learned.size)
  }

  spellings = spell(library, learned, starts)
  spec described = steps
  for at, words in take spellings {
    invariant steps.size == described.size and every other, step in steps {
      step.text == described[other].text
        and step.coverage == described[other].coverage
        and identical(step.glossary, described[other].glossary)
    }

    steps[at].learned = words
  }

  steps
}

// Spells and sorts the words between each start and the next.
fn spell(library: Library, learned: [WordId], starts: [Int]) -> List<List<Text>> {
  claim result.size == starts.size - 1

  var spellings = library.dictionary.spell_all(learned)
  List.filled_by(starts.size - 1, at => {
    edit words = spellings[starts[at]..starts[at + 1]]
    words.sort()
    words.map(word => copy word)
  })
}
