// Plans a learner's reading toward a hard text.
import ../core/dictionary { WordId }
import ../core/learners { Learner }
import ../core/library { Library, TextId, WordCount }
import ../core/threshold { Coverage, Threshold }
import ./closure { Rules }
import ./ladder { Ladder }
import ./ladders { Ladders }
import ./memory { Meetings, Memory }
import ./prune
import ./reading { Reader }
import ./route
import ./search { Search }
import ./walk { Step }

// A path ends with the goal, so it has just one step if the learner can read that today.
pub type Plan = path(List<Step>) | unreachable(Gap)

// What would still keep a learner from the goal after all the reading that's open to them.
pub data Gap {
  coverage: Coverage,
  missing: List<WordCount>,  // The goal's words that would still be unknown, commonest first.
  words_to_teach: Size,  // Teaching this many from the start of `missing` makes the goal reachable.
}

pub fn plan(
  library: Library,
  ladders: Ladders,
  learner: Learner,
  goal: TextId,
  meetings: Meetings,
  skip: [TextId],
) -> Plan {
  spec reader = Reader.of(library, learner, meetings)

  proved require library.is_numbered()
  claim if result is :path(steps) {
    order = steps.map(step => step.text)
    walk.is_route(order, goal, skip) and every at, step in steps {
      walk.is_coverage(step.coverage, reader, order[..at], step.text)
    }
  }

  today = Memory.new(library.dictionary.word_count(), learner.vocabulary, meetings)
  match find_order(library, ladders, learner, today, goal, meetings, skip) {
    :found(order) => {
      walk.check_route(order, goal, skip, library.texts.size)
      steps = walk.describe(library, today, learner.threshold, order, proof_only(reader))
      prove steps.map(step => step.text) == order
      :path(steps)
    }
    :stuck(eventual) => :unreachable(find_gap(library, eventual, learner.threshold, goal))
  }
}

// If no order gets to the goal, this has what's known after all the reading that's open.
type Outcome = found(List<TextId>) | stuck(Memory)

fn find_order(
  library: Library,
  ladders: Ladders,
  learner: Learner,
  today: Memory,
  goal: TextId,
  meetings: Meetings,
  skip: [TextId],
) -> Outcome {
  excluded = (skip + [goal]).map(text => u32(Int(TextId.at(library.texts, Int(text)))))
  if library.coverage(goal, word => today.knows(word)).meets(learner.threshold) {
    return :found([goal])
  }

  unknown = library.shelf.entries(Int(goal)).filter(entry => not today.knows(entry.word))
  start = Search.new(library, today, learner.vocabulary, learner.threshold, excluded)
  shortcuts = ladders.find(learner.threshold, meetings)
  eventual = explore(
    library,
    shortcuts,
    copy start,
    unknown.map(entry => entry.word),
    excluded,
    proof_only(Rules.of(Reader.of(library, learner, meetings), excluded)),
  )
  if not library.coverage(goal, word => eventual.knows(word)).meets(learner.threshold) {
    return :stuck(eventual)
  }

  // There's no use in meeting a word that can't be met often enough.
  wanted = unknown.filter(entry => eventual.knows(entry.word))
  chosen = route.choose(library, start, wanted, u32(Int(goal)), meetings)
  :found(prune.needed_texts(library, today, chosen).map(text => TextId(text)))
}

// Returns a memory that knows each of these words exactly if reading can teach it.
fn explore(
  library: Library,
  shortcuts: [Ladder],
  take search: Search,
  words: [WordId],
  excluded: [u32],
  rules: ProofOnly<Rules>,
) -> Memory {
  // Reading soon teaches the rest of a seed that's nearly all known.
  first = shortcuts.find_last_where(
    ladder => 10 * ladder.missing_seed(search.memory).size < ladder.seed_size
  )
  for ladder in shortcuts[(first else 0)..] {
    seed = ladder.missing_seed(search.memory)
    known = search.read_toward(library, seed, rules)
    if not seed.all(word => known.knows(word)) { return known }
    search = ladder.join(library, known, excluded)
  }

  search.read_toward(library, words, rules)
}

fn find_gap(library: Library, memory: Memory, threshold: Threshold, goal: TextId) -> Gap {
  coverage = library.coverage(goal, word => memory.knows(word))
  missing = library.unknown_words(goal, word => memory.knows(word))
  var shortfall = threshold.words_needed(coverage.length) - coverage.known, words_to_teach: Size = 0
  while shortfall > 0 {
    shortfall -= missing[words_to_teach].count
    words_to_teach += 1
  }

  Gap { coverage, missing, words_to_teach }
}
