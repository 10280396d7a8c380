// Plans a learner's reading toward a hard text.
import ../core/learners { Learner }
import ../core/library { Document, Library, TextId, WordCount }
import ../core/threshold { Coverage, Threshold }
import ./memory { Meetings, Memory }
import ./prune
import ./route
import ./search { Search }

// A path ends with the goal, so it has just one step if the learner can read that today.
pub type Plan = path(List<Step>) | unreachable(Gap)

pub data Step {
  text: TextId,
  coverage: Coverage,   // This counts only the words that are known before the text is started.
  learned: List<Text>,  // The words that become known by its end, in the order of their bytes.
}

// What would still keep a learner from the goal after all the reading that's open to them.
pub data Gap {
  coverage: Coverage,
  missing: List<WordCount>,  // The goal's words that would still be unknown, commonest first.
  words_to_teach: Size,  // Teaching this many from the start of `missing` makes the goal reachable.
}

pub fn plan(
  library: Library,
  learner: Learner,
  goal: TextId,
  meetings: Meetings,
  skip: [TextId],
) -> Plan {
  today = Memory.new(library, learner.vocabulary, meetings)
  start = Search.new(library, today, learner, skip + [goal])
  var eventual = copy start
  if not start.can_read(goal) { eventual.read_everything(library) }
  if not eventual.can_read(goal) {
    return :unreachable(find_gap(library, eventual.memory, learner.threshold, library.texts[goal]))
  }

  order = route.choose(library, start, eventual.memory, goal)
  needed = prune.needed_texts(library, today, learner.threshold, order, goal)
  :path(walk(library, today, learner.threshold, needed + [goal]))
}

// Describes each step. It counts each text afresh, so a mistake in the running totals that chose
// the path can't hand a learner a text that's too hard.
fn walk(
  library: Library,
  take memory: Memory,
  threshold: Threshold,
  order: [TextId],
) -> List<Step> {
  var steps = List<Step>()
  for text in order {
    document = library.texts[text]
    coverage = memory.coverage(document)
    if not coverage.meets(threshold) { panic("a text on the path is too hard") }
    learned = memory.read_text(document).map(word => copy library.dictionary.spelling(word))
    steps.push(Step { text, coverage, learned: learned.sorted() })
  }

  steps
}

fn find_gap(library: Library, memory: Memory, threshold: Threshold, goal: Document) -> Gap {
  coverage = memory.coverage(goal)
  missing = library.word_counts(goal.entries.filter(entry => not memory.knows(entry.word)))
  var shortfall = threshold.words_needed(goal.length) - coverage.known, words_to_teach: Size = 0
  while shortfall > 0 {
    shortfall -= missing[words_to_teach].count
    words_to_teach += 1
  }

  Gap { coverage, missing, words_to_teach }
}
