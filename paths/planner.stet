// Plans a learner's reading toward a hard text.
part proofs/planner

import ../core/counters { is_listed }
import ../core/dictionary { WordId }
import ../core/entries { Entry }
import ../core/glossary { GlossaryLimit }
import ../core/learners { Learner }
import ../core/library { Library, TextId }
import ./bridge
import ./closure { Rules }
import ./gaps { Gap, is_gap_in, outlasts }
import ./history
import ./ladders { Ladders }
import ./memory { Meetings, Memory }
import ./prune
import ./reading { Reader, credited }
import ./route
import ./search { Search, open_texts_are_listed }
import ./shortcut
import ./sieve { Sieve }
import ./standing { Standing }
import ./walk { Step }

// A path ends with the goal, so it has just one step if the learner can read that today.
pub type Plan = path(List<Step>) | unreachable(Gap)

pub fn plan(
  library: Library,
  ladders: Ladders,
  learner: Learner,
  goal: TextId,
  meetings: Meetings,
  skip: [TextId],
  already_read: [TextId],
  limit: GlossaryLimit,
) -> Plan {
  spec reader = Reader.of(library, learner, meetings, credited(already_read, goal), limit)

  proved require library.is_numbered(), ladders.are_for(library)
  claim if result is :path(steps) {
    order = steps.map(step => step.text)
    walk.is_route(order, goal, skip + already_read) and every at, step in steps {
      walk.is_coverage(step.coverage, reader, order[..at], step.text)
        and walk.is_glossary(step.glossary, library.dictionary, reader, order[..at], step.text)
    }
  }

  claim if result is :path(steps) {
    reader.is_short(steps.map(step => step.text), goal, skip + already_read)
  }

  claim if result is :unreachable(gap) { is_gap_in(gap, library, learner.threshold, limit, goal) }
  claim if result is :unreachable(gap) {
    every order: List<TextId> {
      if reader.may_read(order, goal, skip + already_read) {
        outlasts(gap, library, reader, order, goal)
      }
    }
  }

  earlier = history.texts_to_credit(already_read, goal)
  unusable = skip + already_read
  var today = Memory.new(library.dictionary.word_count(), learner.vocabulary, meetings)
  _ = history.recall(edit today, library, earlier)
  match find_order(library, ladders, learner, today, goal, meetings, unusable, earlier, limit) {
    :found(order) => {
      walk.check_route(order, goal, unusable, library.texts.size)
      steps = walk.describe(library, today, learner.threshold, limit, order, proof_only(reader))
      :path(steps)
    }
    :stuck(gap) => :unreachable(gap)
  }
}

type Outcome = found(List<TextId>) | stuck(Gap)

fn find_order(
  library: Library,
  ladders: Ladders,
  learner: Learner,
  today: Memory,
  goal: TextId,
  meetings: Meetings,
  skip: [TextId],
  earlier: [TextId],
  limit: GlossaryLimit,
) -> Outcome {
  spec reader = Reader.of(library, learner, meetings, earlier, limit)

  proved require library.is_numbered(), ladders.are_for(library)
  proved require reader.remembers([], today)
  claim if result is :found(order) { reader.is_short(order, goal, skip) }
  claim if result is :stuck(gap) { is_gap_in(gap, library, learner.threshold, limit, goal) }
  claim if result is :stuck(gap) {
    every order: List<TextId> {
      if reader.may_read(order, goal, skip) { outlasts(gap, library, reader, order, goal) }
    }
  }

  excluded = numbers_of(library, skip + [goal])
  at_first = Standing.new(library, goal, today)
  if at_first.can_read(learner.threshold, limit) { return :found([goal]) }

  words = at_first.unknown.map(entry => entry.word)
  spec rules = Rules.of(reader, excluded)
  fresh = Memory.new(library.dictionary.word_count(), learner.vocabulary, meetings)
  var start = Search.new(library, fresh, learner.vocabulary, learner.threshold, excluded, limit)
  start.recall(library, earlier, proof_only(rules))
  var sieve = Sieve.new()
  start.confirm_all(library, edit sieve)
  prove start.follows(rules)

  shortcuts = ladders.find(learner.threshold, meetings, limit)
  eventual =
    shortcut.explore(library, shortcuts, copy start, words, excluded, earlier, proof_only(rules))
  at_last = Standing.new(library, goal, eventual)
  if not at_last.can_read(learner.threshold, limit) {
    gap = gaps.find(
      library,
      at_last,
      learner.threshold,
      limit,
      proof_only(goal),
      proof_only(eventual),
    )
    prove eventual.unknown_in(reader.entries(goal)) > 0
    proof some_word_is_missing(reader.entries(goal), today, eventual, words)
    prove rules.is_closed(eventual)
    prove every order: List<TextId> {
      if reader.may_read(order, goal, skip) { outlasts(gap, library, reader, order, goal) }
    } by {
      closure.no_reading_goes_further(reader, excluded, eventual, order)
      closure.memory_bounds_coverage(reader, order, eventual, goal)
    }

    return :stuck(gap)
  }

  // There's no use in meeting a word that can't be met often enough.
  wanted = at_first.unknown.filter(entry => eventual.knows(entry.word))
  chosen = route.choose(library, start, wanted, u32(Int(goal)), meetings)
  order = prune.needed_texts(library, today, chosen).map(text => TextId(text))
  proof reading.memory_gives_coverage(reader, [], today, goal)
  prove not reader.can_read([], goal)
  prove reader.remembers([], start.memory)
  proof readable_texts_are_open(reader, start, excluded)
  :found(
    bridge.shorten(library, order, start, goal, at_first, proof_only(reader), proof_only(skip))
  )
}

fn numbers_of(library: Library, texts: [TextId]) -> List<u32> {
  claim every text: TextId { texts.has(text) or not is_listed(result, Int(text)) }

  texts.map(text => u32(Int(TextId.at(library.texts, Int(text)))))
}
