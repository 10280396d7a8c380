// Plans a learner's reading toward a hard text.
import ../core/dictionary { WordId }
import ../core/learners { Learner }
import ../core/library { Library, TextId, WordCount }
import ../core/threshold { Coverage, Threshold }
import ./ladder { Ladder }
import ./ladders { Ladders }
import ./memory { Meetings, Memory }
import ./prune
import ./route
import ./search { Search }
import ./sieve { Sieve }

// A path ends with the goal, so it has just one step if the learner can read that today.
pub type Plan = path(List<Step>) | unreachable(Gap)

pub data Step {
  text: TextId,
  coverage: Coverage,   // This counts only the words that are known before the text is started.
  learned: List<Text>,  // The words that become known by its end, in the order of their bytes.
}

// What would still keep a learner from the goal after all the reading that's open to them.
pub data Gap {
  coverage: Coverage,
  missing: List<WordCount>,  // The goal's words that would still be unknown, commonest first.
  words_to_teach: Size,  // Teaching this many from the start of `missing` makes the goal reachable.
}

pub fn plan(
  library: Library,
  ladders: Ladders,
  learner: Learner,
  goal: TextId,
  meetings: Meetings,
  skip: [TextId],
) -> Plan {
  excluded = (skip + [goal]).map(text => u32(Int(TextId.at(library.texts, Int(text)))))
  today = Memory.new(library.dictionary.word_count(), learner.vocabulary, meetings)
  if library.coverage(goal, word => today.knows(word)).meets(learner.threshold) {
    return :path(walk(library, today, learner.threshold, [u32(Int(goal))]))
  }

  unknown = library.shelf.entries(Int(goal)).filter(entry => not today.knows(entry.word))
  start = Search.new(library, today, learner.vocabulary, learner.threshold, excluded)
  shortcuts = ladders.find(learner.threshold, meetings)
  eventual = explore(library, shortcuts, copy start, unknown.map(entry => entry.word), excluded)
  if not library.coverage(goal, word => eventual.knows(word)).meets(learner.threshold) {
    return :unreachable(find_gap(library, eventual, learner.threshold, goal))
  }

  // There's no use in meeting a word that can't be met often enough.
  wanted = unknown.filter(entry => eventual.knows(entry.word))
  chosen = route.choose(library, start, wanted, u32(Int(goal)), meetings)
  needed = prune.needed_texts(library, today, chosen)
  :path(walk(library, today, learner.threshold, needed))
}

// Returns a memory that knows each of these words exactly if reading can teach it.
fn explore(
  library: Library,
  shortcuts: [Ladder],
  take search: Search,
  words: [WordId],
  excluded: [u32],
) -> Memory {
  // Reading soon teaches the rest of a seed that's nearly all known.
  first = shortcuts.find_last_where(
    ladder => 10 * ladder.missing_seed(search.memory).size < ladder.seed_size
  )
  for ladder in shortcuts[(first else 0)..] {
    seed = ladder.missing_seed(search.memory)
    known = search.read_toward(library, seed)
    if not seed.all(word => known.knows(word)) { return known }
    search = ladder.join(library, known, excluded)
  }

  search.read_toward(library, words)
}

// Describes each step. It counts each text afresh, so a mistake in the running totals that chose
// the path can't hand a learner a text that's too hard.
fn walk(library: Library, take memory: Memory, threshold: Threshold, order: [u32]) -> List<Step> {
  var sieve = Sieve.new(), learned = List<WordId>(), starts: List<Int> = [0]
  coverages = List.filled_by(order.size, at => {
    if order.get(at + 1) is some(next) { library.shelf.entries(next).prefetch_most() }
    unknown = sieve.sift_all(library.shelf.entries(order[at]), memory)
    length = library.index.lengths()[order[at]]
    coverage = Coverage { known: u32(length - unknown), length }
    if not coverage.meets(threshold) { panic("a text on the path is too hard") }
    memory.meet(sieve.found(), edit learned)
    starts.push(learned.size)
    coverage
  })

  var spellings = library.dictionary.spell_all(learned)
  List.filled_by(order.size, at => {
    edit words = spellings[starts[at]..starts[at + 1]]
    words.sort()
    Step { text: TextId(order[at]), coverage: coverages[at], learned: words.map(word => copy word) }
  })
}

fn find_gap(library: Library, memory: Memory, threshold: Threshold, goal: TextId) -> Gap {
  coverage = library.coverage(goal, word => memory.knows(word))
  missing = library.unknown_words(goal, word => memory.knows(word))
  var shortfall = threshold.words_needed(coverage.length) - coverage.known, words_to_teach: Size = 0
  while shortfall > 0 {
    shortfall -= missing[words_to_teach].count
    words_to_teach += 1
  }

  Gap { coverage, missing, words_to_teach }
}
