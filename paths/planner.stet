// Plans a learner's reading toward a hard text.
part proofs/planner

import ../core/counters { is_listed }
import ../core/dictionary { WordId }
import ../core/entries { Entry }
import ../core/learners { Learner }
import ../core/library { Library, TextId }
import ./bridge
import ./closure { Rules }
import ./gaps { Gap, is_gap_in, outlasts }
import ./history
import ./ladders { Ladders }
import ./memory { Memory }
import ./prune
import ./reading { Reader }
import ./request { Request }
import ./route
import ./search { Search, open_texts_are_listed }
import ./shortcut
import ./sieve { Sieve }
import ./standing { Standing }
import ./walk { Step }

// A path ends with the goal, so it has just one step if the learner can read that today.
pub type Plan = path(List<Step>) | unreachable(Gap)

pub fn plan(library: Library, ladders: Ladders, request: Request) -> Plan {
  spec reader = request.reader(library)

  proved require library.is_numbered(), ladders.are_for(library)
  claim if result is :path(steps) {
    order = steps.map(step => step.text)
    walk.is_route(order, request.goal, request.unusable) and every at, step in steps {
      walk.is_coverage(step.coverage, reader, order[..at], step.text)
        and walk.is_glossary(step.glossary, library.dictionary, reader, order[..at], step.text)
    }
  }

  claim if result is :path(steps) {
    reader.is_short(steps.map(step => step.text), request.goal, request.unusable)
  }

  claim if result is :unreachable(gap) { is_final(gap, library, request) }

  Request { learner, goal, meetings, glossary_limit, .. } = request
  var today = Memory.new(library.dictionary.word_count(), learner.vocabulary, meetings)
  recalled = history.recall(edit today, library, request.earlier)
  match find_order(library, ladders, request, today, recalled) {
    :found(order) => {
      walk.check_route(order, goal, request.unusable, library.texts.size)
      steps =
        walk.describe(library, today, learner.threshold, glossary_limit, order, proof_only(reader))
      :path(steps)
    }
    :stuck(gap) => :unreachable(gap)
  }
}

// The gap is the goal's, and no reading that the request allows would narrow it.
pub spec fn is_final(gap: Gap, library: Library, request: Request) -> Bool {
  reader = request.reader(library)
  is_gap_in(gap, library, request.learner.threshold, request.glossary_limit, request.goal)
    and every order: List<TextId> {
      if reader.may_read(order, request.goal, request.unusable) {
        outlasts(gap, library, reader, order, request.goal)
      }
    }
}

type Outcome = found(List<TextId>) | stuck(Gap)

// `recalled` has the words that `today` knows from earlier reading, and not from the vocabulary.
fn find_order(
  library: Library,
  ladders: Ladders,
  request: Request,
  today: Memory,
  recalled: [WordId],
) -> Outcome {
  spec reader = request.reader(library)

  proved require library.is_numbered(), ladders.are_for(library), reader.remembers([], today)
  proved require search.knows_besides(today, request.learner.vocabulary, recalled)
  claim if result is :found(order) { reader.is_short(order, request.goal, request.unusable) }
  claim if result is :stuck(gap) { is_final(gap, library, request) }

  Request { learner, goal, meetings, glossary_limit, excluded, .. } = request
  Learner { vocabulary, threshold, .. } = learner

  // If the goal needs no glossary, counting its words is enough, and quicker than picking them out.
  if library.coverage(goal, word => today.knows(word)).meets(threshold) { return :found([goal]) }
  at_first = Standing.new(library, goal, today)
  if at_first.can_read(threshold, glossary_limit) { return :found([goal]) }

  spec rules = request.rules(library)
  var start = Search.new(library, today, vocabulary, threshold, excluded, glossary_limit, recalled)
  var sieve = Sieve.new()
  start.confirm_all(library, edit sieve)
  prove start.follows(rules)

  words = at_first.unknown.map(entry => entry.word)
  eventual = shortcut.explore(library, ladders, request, copy start, words)
  at_last = Standing.new(library, goal, eventual)
  if not at_last.can_read(threshold, glossary_limit) {
    gap = gaps.find(library, request, at_last, proof_only(eventual))
    prove eventual.unknown_in(reader.entries(goal)) > 0
    proof some_word_is_missing(reader.entries(goal), today, eventual, words)
    prove rules.is_closed(eventual)
    prove every order: List<TextId> {
      if reader.may_read(order, goal, request.unusable) {
        outlasts(gap, library, reader, order, goal)
      }
    } by {
      closure.no_reading_goes_further(reader, excluded, eventual, order)
      closure.memory_bounds_coverage(reader, order, eventual, goal)
    }

    return :stuck(gap)
  }

  // There's no use in meeting a word that can't be met often enough.
  wanted = at_first.unknown.filter(entry => eventual.knows(entry.word))
  chosen = route.choose(library, start, wanted, u32(Int(goal)), meetings)
  order = prune.needed_texts(library, today, chosen).map(text => TextId(text))
  proof reading.memory_gives_coverage(reader, [], today, goal)
  prove not reader.can_read([], goal)
  prove reader.remembers([], start.memory)
  proof readable_texts_are_open(reader, start, excluded)
  :found(bridge.shorten(library, request, order, start, at_first))
}
