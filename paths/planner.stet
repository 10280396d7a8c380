// Plans a learner's reading toward a hard text.
import ../core/dictionary { WordId }
import ../core/entries { Entry }
import ../core/learners { Learner }
import ../core/library { Library, TextId, WordCount }
import ../core/threshold { Coverage, Threshold }
import ./ladder { Ladder }
import ./ladders { Ladders }
import ./memory { Meetings, Memory }
import ./prune { Kept }
import ./route
import ./search { Search }

// A path ends with the goal, so it has just one step if the learner can read that today.
pub type Plan = path(List<Step>) | unreachable(Gap)

pub data Step {
  text: TextId,
  coverage: Coverage,   // This counts only the words that are known before the text is started.
  learned: List<Text>,  // The words that become known by its end, in the order of their bytes.
}

// What would still keep a learner from the goal after all the reading that's open to them.
pub data Gap {
  coverage: Coverage,
  missing: List<WordCount>,  // The goal's words that would still be unknown, commonest first.
  words_to_teach: Size,  // Teaching this many from the start of `missing` makes the goal reachable.
}

pub fn plan(
  library: Library,
  ladders: Ladders,
  learner: Learner,
  goal: TextId,
  meetings: Meetings,
  skip: [TextId],
) -> Plan {
  excluded = (skip + [goal]).map(text => u32(Int(TextId.at(library.texts, Int(text)))))
  today = Memory.new(library.dictionary.word_count(), learner.vocabulary, meetings)
  if library.coverage(goal, word => today.knows(word)).meets(learner.threshold) {
    alone = prune.needed_texts(library, today, [
      route.Pick { text: u32(Int(goal)), margin: 0, meetings: [] },
    ])
    return :path(walk(library, today, learner.threshold, alone))
  }

  unknown = library.shelf.entries(Int(goal)).filter(entry => not today.knows(entry.word))
  start = Search.new(library, today, learner.vocabulary, learner.threshold, excluded)
  shortcuts = ladders.find(learner.threshold, meetings)
  eventual = explore(library, shortcuts, copy start, unknown.map(entry => entry.word), excluded)
  if not library.coverage(goal, word => eventual.knows(word)).meets(learner.threshold) {
    return :unreachable(find_gap(library, eventual, learner.threshold, goal))
  }

  // There's no use in meeting a word that can't be met often enough.
  wanted = unknown.filter(entry => eventual.knows(entry.word))
  chosen = route.choose(library, start, wanted, u32(Int(goal)), meetings)
  needed = prune.needed_texts(library, today, chosen)
  :path(walk(library, today, learner.threshold, needed))
}

// Returns a memory that knows each of these words exactly if reading can teach it.
fn explore(
  library: Library,
  shortcuts: [Ladder],
  take search: Search,
  words: [WordId],
  excluded: [u32],
) -> Memory {
  // Reading soon teaches the rest of a seed that's nearly all known.
  first = shortcuts.find_last_where(
    ladder => 10 * ladder.missing_seed(search.memory).size < ladder.seed_size
  )
  for ladder in shortcuts[(first else 0)..] {
    seed = ladder.missing_seed(search.memory)
    known = search.read_toward(library, seed)
    if not seed.all(word => known.knows(word)) { return known }
    search = ladder.join(library, known, excluded)
  }

  search.read_toward(library, words)
}

// Describes each step. It counts each text afresh, so a mistake in the running totals that chose
// the path can't hand a learner a text that's too hard.
fn walk(library: Library, take memory: Memory, threshold: Threshold, order: [Kept]) -> List<Step> {
  var room = List<Entry>(), learned = List<WordId>(), starts: List<Int> = [0]
  coverages = List.filled_by(order.size, at => {
    if order.get(at + 1) is some(next) {
      for line in 0..8 { next.uses.prefetch(4 * line) }
    }

    size = copy_unknown(order[at].uses, memory, edit room)
    length = library.index.lengths()[order[at].text]
    coverage = Coverage { known: u32(length - room[..size].sum(entry => Int(entry.count))), length }
    if not coverage.meets(threshold) { panic("a text on the path is too hard") }
    memory.meet(room[..size], edit learned)
    starts.push(learned.size)
    coverage
  })

  var spellings = library.dictionary.spell_all(learned)
  List.filled_by(order.size, at => {
    edit words = spellings[starts[at]..starts[at + 1]]
    words.sort()
    Step {
      text: TextId(order[at].text),
      coverage: coverages[at],
      learned: words.map(word => copy word),
    }
  })
}

// Returns how many entries it wrote.
fn copy_unknown(uses: [prune.Use], memory: Memory, edit room: List<Entry>) -> Size {
  room.grow_to(uses.size, Entry { word: 0, count: 0 })
  edit entries = room[..]
  left = memory.left[..]
  var size: Size = 0
  for used in uses {
    entries[size] = Entry { word: used.word, count: used.count }
    size += Int(left[used.word] != 0)
  }

  size
}

fn find_gap(library: Library, memory: Memory, threshold: Threshold, goal: TextId) -> Gap {
  coverage = library.coverage(goal, word => memory.knows(word))
  missing = library.unknown_words(goal, word => memory.knows(word))
  var shortfall = threshold.words_needed(coverage.length) - coverage.known, words_to_teach: Size = 0
  while shortfall > 0 {
    shortfall -= missing[words_to_teach].count
    words_to_teach += 1
  }

  Gap { coverage, missing, words_to_teach }
}
