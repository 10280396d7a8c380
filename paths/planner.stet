// Plans a learner's reading toward a hard text.
part proofs/planner

import ../core/commonest
import ../core/counters { is_listed }
import ../core/dictionary { WordId }
import ../core/entries { Entry }
import ../core/glossary { GlossaryLimit }
import ../core/learners { Learner }
import ../core/library { Library, TextId }
import ../core/sums { count_in, total }
import ../core/threshold { Coverage, Threshold }
import ../core/word_lists { WordCount }
import ./bridge
import ./closure { Rules, is_readable }
import ./history
import ./ladder { Ladder }
import ./ladders { Ladders, all_have }
import ./memory { Meetings, Memory, usual_meetings }
import ./prune
import ./reading { Reader, credited }
import ./route
import ./search { Search, are_countdowns, open_texts_are_listed }
import ./sieve { Sieve }
import ./standing { Standing }
import ./walk { Step }

// A path ends with the goal, so it has just one step if the learner can read that today.
pub type Plan = path(List<Step>) | unreachable(Gap)

// What would still keep a learner from the goal after all the reading that's open to them.
pub data Gap {
  coverage: Coverage,
  missing: List<WordCount>,  // The goal's words that would still be unknown, commonest first.
  words_to_teach: Size,  // Teaching this many from the start of `missing` makes the goal reachable.
}

// The missing words are the goal's, each once, and they're all that the coverage leaves out.
pub spec fn is_gap_in(
  gap: Gap,
  library: Library,
  threshold: Threshold,
  limit: GlossaryLimit,
  goal: TextId,
) -> Bool {
  entries = sums.text_at(library.shelf.texts, Int(goal))
  gap.adds_up(threshold, limit)
    and gap.coverage.length == total(entries)
    and every item in gap.missing {
      any word: WordId {
        library.dictionary.spells(word, item.word) and item.count == count_in(entries, word)
      }
    }
}

// No word is listed twice, the counts make up the length, and the words to teach are just enough,
// with a glossary of the words that follow them.
pub spec fn Gap.adds_up(self, threshold: Threshold, limit: GlossaryLimit) -> Bool {
  @missing.all_distinct(item => item.word)
    and @coverage.known + @missing.sum(item => item.count) == @coverage.length
    and 0 < @words_to_teach <= @missing.size - limit
    and @is_closed_by(@missing[..@words_to_teach + limit], threshold)
    and not @is_closed_by(@missing[..@words_to_teach + limit - 1], threshold)
}

pub spec fn Gap.is_closed_by(self, taught: [WordCount], threshold: Threshold) -> Bool {
  threshold.is_met(@coverage.known + taught.sum(item => item.count), @coverage.length)
}

// After these texts, the goal is still too hard, and each missing word is still unknown.
pub spec fn outlasts(
  gap: Gap,
  library: Library,
  reader: Reader,
  order: [TextId],
  goal: TextId,
) -> Bool {
  not reader.can_read(order, goal) and every item in gap.missing {
    any word: WordId {
      library.dictionary.spells(word, item.word) and not reader.knows(order, word)
    }
  }
}

pub fn plan(
  library: Library,
  ladders: Ladders,
  learner: Learner,
  goal: TextId,
  meetings: Meetings,
  skip: [TextId],
  already_read: [TextId],
  limit: GlossaryLimit,
) -> Plan {
  spec reader = Reader.of(library, learner, meetings, credited(already_read, goal), limit)

  proved require library.is_numbered(), ladders.are_for(library)
  claim if result is :path(steps) {
    order = steps.map(step => step.text)
    walk.is_route(order, goal, skip + already_read) and every at, step in steps {
      walk.is_coverage(step.coverage, reader, order[..at], step.text)
        and walk.is_glossary(step.glossary, library.dictionary, reader, order[..at], step.text)
    }
  }

  claim if result is :path(steps) {
    reader.is_short(steps.map(step => step.text), goal, skip + already_read)
  }

  claim if result is :unreachable(gap) { is_gap_in(gap, library, learner.threshold, limit, goal) }
  claim if result is :unreachable(gap) {
    every order: List<TextId> {
      if reader.may_read(order, goal, skip + already_read) {
        outlasts(gap, library, reader, order, goal)
      }
    }
  }

  earlier = history.texts_to_credit(already_read, goal)
  unusable = skip + already_read
  var today = Memory.new(library.dictionary.word_count(), learner.vocabulary, meetings)
  _ = history.recall(edit today, library, earlier)
  match find_order(library, ladders, learner, today, goal, meetings, unusable, earlier, limit) {
    :found(order) => {
      walk.check_route(order, goal, unusable, library.texts.size)
      steps = walk.describe(library, today, learner.threshold, limit, order, proof_only(reader))
      :path(steps)
    }
    :stuck(gap) => :unreachable(gap)
  }
}

type Outcome = found(List<TextId>) | stuck(Gap)

fn find_order(
  library: Library,
  ladders: Ladders,
  learner: Learner,
  today: Memory,
  goal: TextId,
  meetings: Meetings,
  skip: [TextId],
  earlier: [TextId],
  limit: GlossaryLimit,
) -> Outcome {
  spec reader = Reader.of(library, learner, meetings, earlier, limit)

  proved require library.is_numbered(), ladders.are_for(library)
  proved require reader.remembers([], today)
  claim if result is :found(order) { reader.is_short(order, goal, skip) }
  claim if result is :stuck(gap) { is_gap_in(gap, library, learner.threshold, limit, goal) }
  claim if result is :stuck(gap) {
    every order: List<TextId> {
      if reader.may_read(order, goal, skip) { outlasts(gap, library, reader, order, goal) }
    }
  }

  excluded = numbers_of(library, skip + [goal])
  at_first = Standing.new(library, goal, today)
  if at_first.can_read(learner.threshold, limit) { return :found([goal]) }

  words = at_first.unknown.map(entry => entry.word)
  spec rules = Rules.of(reader, excluded)
  fresh = Memory.new(library.dictionary.word_count(), learner.vocabulary, meetings)
  var start = Search.new(library, fresh, learner.vocabulary, learner.threshold, excluded, limit)
  start.recall(library, earlier, proof_only(rules))
  var sieve = Sieve.new()
  start.confirm_all(library, edit sieve)
  prove start.follows(rules)

  shortcuts = ladders.find(learner.threshold, meetings, limit)
  eventual = explore(library, shortcuts, copy start, words, excluded, earlier, proof_only(rules))
  at_last = Standing.new(library, goal, eventual)
  if not at_last.can_read(learner.threshold, limit) {
    gap = find_gap(
      library,
      at_last,
      learner.threshold,
      limit,
      proof_only(goal),
      proof_only(eventual),
    )
    prove eventual.unknown_in(reader.entries(goal)) > 0
    proof some_word_is_missing(reader.entries(goal), today, eventual, words)
    prove rules.is_closed(eventual)
    prove every order: List<TextId> {
      if reader.may_read(order, goal, skip) { outlasts(gap, library, reader, order, goal) }
    } by {
      closure.no_reading_goes_further(reader, excluded, eventual, order)
      closure.memory_bounds_coverage(reader, order, eventual, goal)
    }

    return :stuck(gap)
  }

  // There's no use in meeting a word that can't be met often enough.
  wanted = at_first.unknown.filter(entry => eventual.knows(entry.word))
  chosen = route.choose(library, start, wanted, u32(Int(goal)), meetings)
  order = prune.needed_texts(library, today, chosen).map(text => TextId(text))
  proof reading.memory_gives_coverage(reader, [], today, goal)
  prove not reader.can_read([], goal)
  prove reader.remembers([], start.memory)
  proof readable_texts_are_open(reader, start, excluded)
  :found(shorten(library, order, start, goal, at_first, proof_only(reader), proof_only(skip)))
}

// A greedy order may teach far more than the goal needs. This replaces it if one text would do, and
// is less to read.
fn shorten(
  library: Library,
  take order: List<TextId>,
  start: Search,
  goal: TextId,
  standing: Standing,
  reader: ProofOnly<Reader>,
  skip: ProofOnly<List<TextId>>,
) -> List<TextId> {
  spec texts = library.shelf.texts

  proved require library.is_numbered(),
    reader.texts == texts,
    reader.threshold == start.threshold,
    reader.glossary_limit == start.glossary_limit
  proved require reader.remembers([], start.memory), not reader.can_read([], goal)
  proved require standing.is_for(reader.entries(goal), start.memory)
  proved require are_countdowns(
    start.countdown,
    start.allowance,
    start.memory.unknown_in_each(texts),
  )
  proved require every text: TextId {
    if reader.is_bridge(text, goal, skip) and Int(text) < texts.size {
      is_listed(start.seem_readable, Int(text))
    }
  }

  claim reader.is_short(result, goal, skip)

  Standing { coverage, unknown } = standing
  shortfall = coverage.shortfall(start.threshold)
  proof reading.memory_gives_coverage(reader, [], start.memory, goal)
  prove coverage.length == total(reader.entries(goal))
    and coverage.known == reader.count_known([], goal)
  prove shortfall > commonest.top(unknown, start.glossary_limit)
  prove every text: TextId {
    if reader.is_bridge(text, goal, skip) {
      bridge.gained_by(reader.entries(text), unknown, start.memory, start.glossary_limit)
          >= shortfall
        and Int(text) < texts.size
    }
  } by {
    one_text_adds(reader, start.memory, text, goal, unknown)
  }

  on_the_way = length_of(library, order) - coverage.length
  shorter = bridge.shortest(library, start, unknown, shortfall, on_the_way)
  prove every text: TextId {
    if reader.is_bridge(text, goal, skip) {
      total(reader.entries(text))
        >= if shorter is some(best) { total(sums.text_at(texts, best)) } else { on_the_way }
    }
  } by {
    prove start.seem_readable.has(u32(Int(text)))
  }

  if shorter is some(text) { [TextId(text), goal] } else { order }
}

fn length_of(library: Library, order: [TextId]) -> Int {
  proved require library.is_numbered()
  claim result == order.sum(text => total(sums.text_at(library.shelf.texts, Int(text))))

  var length = 0
  for text in order { length += library.texts[text].length }
  length
}

fn numbers_of(library: Library, texts: [TextId]) -> List<u32> {
  claim every text: TextId { texts.has(text) or not is_listed(result, Int(text)) }

  texts.map(text => u32(Int(TextId.at(library.texts, Int(text)))))
}

// Returns a memory that knows each of these words exactly if reading can teach it.
fn explore(
  library: Library,
  shortcuts: [Ladder],
  take search: Search,
  words: [WordId],
  excluded: [u32],
  earlier: [TextId],
  rules: ProofOnly<Rules>,
) -> Memory {
  proved require library.is_numbered(),
    rules.texts == library.shelf.texts,
    rules.excluded == excluded,
    rules.earlier == earlier
  proved require all_have(shortcuts, rules.texts, rules.threshold), search.follows(rules)
  proved require (rules.meetings == usual_meetings and rules.glossary_limit == 0)
    or shortcuts.is_empty()
  claim result.knows_all_of(search.memory)
  claim rules.is_closed(result) or every word in words { result.needs(word) == 0 }

  spec today = search.memory

  // Reading soon teaches the rest of a seed that's nearly all known.
  first = shortcuts.find_last_where(
    ladder => 10 * ladder.missing_seed(search.memory).size < ladder.seed_size
  )
  for ladder in shortcuts[(first else 0)..] {
    // Joining a ladder gives another search that has missed nothing.
    invariant search.follows(rules) and search.memory.knows_all_of(today)

    seed = ladder.missing_seed(search.memory)
    known = search.read_toward(library, seed, rules)
    if not seed.all(word => known.knows(word)) { return known }

    // A ladder has only its own meetings with the words that aren't known yet.
    search = ladder.join(library, known, excluded)
    search.recall(library, earlier, rules)
  }

  search.read_toward(library, words, rules)
}

fn find_gap(
  library: Library,
  standing: Standing,
  threshold: Threshold,
  limit: GlossaryLimit,
  goal: ProofOnly<TextId>,
  memory: ProofOnly<Memory>,
) -> Gap {
  spec entries = sums.text_at(library.shelf.texts, Int(goal))

  proved require library.is_numbered(), standing.is_for(entries, memory)
  proved require not is_readable(entries, memory, threshold, limit)
  claim is_gap_in(result, library, threshold, limit, goal)
  claim every item in result.missing {
    any word: WordId {
      library.dictionary.spells(word, item.word) and memory.needs(word) > 0
    }
  }

  Standing { coverage, unknown } = standing
  proof sums.counts_are_whole(entries)
  ranked = word_lists.rank(library.dictionary, unknown)
  to_gloss = glossary.count_to_make_up(ranked, coverage.shortfall(threshold))
  proof commonest.any_order_gives_top(ranked, unknown, to_gloss)
  proof if to_gloss <= limit { commonest.longer_makes_up_more(unknown, to_gloss, limit) }
  missing = word_lists.spell(library.dictionary, ranked)
  prove missing[..to_gloss].sum(item => item.count) == total(ranked[..to_gloss])
  prove missing[..to_gloss - 1].sum(item => item.count) == total(ranked[..to_gloss - 1])
  prove to_gloss > limit and missing.all_distinct(item => item.word)
  prove coverage.length == total(entries)
    and coverage.known + missing.sum(item => item.count) == coverage.length
  prove every entry in ranked { entry.count == count_in(entries, entry.word) }
  gap = Gap { coverage, missing, words_to_teach: to_gloss - limit }
  prove gap.adds_up(threshold, limit)
  gap
}
