// Looks for a bridge, which is a text that the learner can read now, and that would alone make the
// goal readable.
part proofs/bridge

import ../core/commonest { first, is_falling, top }
import ../core/counters { is_listed }
import ../core/dictionary { WordId }
import ../core/entries { Entry }
import ../core/glossary { GlossaryLimit }
import ../core/library { Library, TextId }
import ../core/sums { count_in, count_of_words, has_no_repeats, text_at, total }
import ./memory { Memory }
import ./reading { Reader }
import ./request { Request }
import ./search { Search, are_countdowns }
import ./sieve { Sieve }
import ./standing { Standing }

// How many of the goal's unknown running words would be known after just this text.
pub spec fn taught_by(text: [Entry], unknown: [Entry], memory: Memory) -> Int {
  unknown.sum(entry => if memory.needs(entry.word) <= count_in(text, entry.word) {
    entry.count
  } else {
    0
  })
}

// The goal's words that would still be unknown after just this text.
pub spec fn left_by(text: [Entry], unknown: [Entry], memory: Memory) -> [Entry] {
  unknown.filter(entry => memory.needs(entry.word) > count_in(text, entry.word))
}

// What the text teaches, and the most that the goal's glossary could then make up.
pub spec fn gained_by(text: [Entry], unknown: [Entry], memory: Memory, limit: Int) -> Int {
  taught_by(text, unknown, memory) + top(left_by(text, unknown, memory), limit)
}

// A greedy order may teach far more than the goal needs. This replaces it if one text would do, and
// is less to read. The search's texts have to have been confirmed.
pub fn shorten(
  library: Library,
  request: Request,
  take order: List<TextId>,
  start: Search,
  standing: Standing,
) -> List<TextId> {
  spec texts = library.shelf.texts
  spec reader = request.reader(library)

  proved require library.is_numbered(),
    reader.threshold == start.threshold,
    reader.glossary_limit == start.glossary_limit
  proved require reader.remembers([], start.memory), not reader.can_read([], request.goal)
  proved require standing.is_for(reader.entries(request.goal), start.memory)
  proved require are_countdowns(
    start.countdown,
    start.allowance,
    start.memory.unknown_in_each(texts),
  )
  proved require every text: TextId {
    if reader.is_bridge(text, request.goal, request.unusable) and Int(text) < texts.size {
      is_listed(start.seem_readable, Int(text))
    }
  }

  claim reader.is_short(result, request.goal, request.unusable)

  goal = request.goal
  Standing { coverage, unknown } = standing
  shortfall = coverage.shortfall(start.threshold)
  proof reading.memory_gives_coverage(reader, [], start.memory, goal)
  prove coverage.length == total(reader.entries(goal))
    and coverage.known == reader.count_known([], goal)
  prove every text: TextId {
    if reader.is_bridge(text, goal, request.unusable) {
      gained_by(reader.entries(text), unknown, start.memory, start.glossary_limit) >= shortfall
        and Int(text) < texts.size
    }
  } by {
    one_text_adds(reader, start.memory, text, goal, unknown)
  }

  on_the_way = length_of(library, order) - coverage.length
  shorter = shortest(library, start, unknown, shortfall, on_the_way)
  prove every text: TextId {
    if reader.is_bridge(text, goal, request.unusable) {
      total(reader.entries(text))
        >= if shorter is some(best) { total(sums.text_at(texts, best)) } else { on_the_way }
    }
  } by {
    prove start.seem_readable.has(u32(Int(text)))
  }

  if shorter is some(text) { [TextId(text), goal] } else { order }
}

fn length_of(library: Library, order: [TextId]) -> Int {
  proved require library.is_numbered()
  claim result == order.sum(text => total(sums.text_at(library.shelf.texts, Int(text))))

  var length = 0
  for text in order { length += library.texts[text].length }
  length
}

// Returns the shortest bridge, if it has fewer running words than `length_to_beat`. A tie goes to
// the text that was added first. `shortfall` is how much of the goal's `unknown` entries it has to
// teach, or leave to the goal's glossary.
fn shortest(
  library: Library,
  start: Search,
  unknown: [Entry],
  shortfall: Int,
  length_to_beat: Int,
) -> u32? {
  spec texts = library.shelf.texts

  proved require library.is_numbered(), has_no_repeats(unknown)
  proved require every entry in unknown { start.memory.needs(entry.word) > 0 }
  proved require are_countdowns(
    start.countdown,
    start.allowance,
    start.memory.unknown_in_each(texts),
  )
  claim if result is some(best) { total(text_at(texts, best)) < length_to_beat }
  claim every text in start.seem_readable {
    if text < texts.size
        and gained_by(text_at(texts, text), unknown, start.memory, start.glossary_limit)
          >= shortfall {
      total(text_at(texts, text))
        >= if result is some(best) { total(text_at(texts, best)) } else { length_to_beat }
    }
  }

  // The goal's glossary can't make up more after a text than it could before.
  least = shortfall - glossary.most_glossed(unknown, start.glossary_limit)
  prove every runs in texts {
    gained_by(runs.all(), unknown, start.memory, start.glossary_limit) < shortfall
      or taught_by(runs.all(), unknown, start.memory) >= least
  } by {
    less_is_left(runs.all(), unknown, start.memory, start.glossary_limit)
  }

  ranked = glossary.contenders(unknown, start.glossary_limit)
  weights = weights_of(unknown, library.dictionary.word_count())
  shown = count_shown(library, unknown)
  fewest = fewest_meetings(unknown, start.memory, least)
  prove every text, runs in texts {
    shown[text] >= fewest or taught_by(runs.all(), unknown, start.memory) < least
  }

  lengths = library.index.lengths()
  prove library.index.cuts[0].has_texts(texts)
  prove every text, runs in texts { lengths[text] == total(runs.all()) }
  likely =
    start.seem_readable.filter(text => lengths[text] < length_to_beat and shown[text] >= fewest)
  var best: u32? = none, sieve = Sieve.new()
  for at, text in likely {
    invariant if best is some(found) { found < texts.size and lengths[found] < length_to_beat }
    invariant every other in likely[..at] {
      if other < texts.size
          and gained_by(text_at(texts, other), unknown, start.memory, start.glossary_limit)
            >= shortfall {
        best is some(found) and lengths[found] <= lengths[other]
      }
    }

    if best is some(rival) and (lengths[rival], rival) < (lengths[text], text) { continue }
    library.shelf.prefetch_ahead(likely, at)
    start.sift(library, text, edit sieve, proof_only(start.memory.unknown_in_each(texts)))
    taught = count_taught(sieve.found(), weights, start.memory, proof_only(unknown))
    prove every entry in unknown {
      count_in(sieve.listed(), entry.word) == count_in(text_at(texts, text), entry.word)
    }

    prove taught == taught_by(text_at(texts, text), unknown, start.memory)
    if taught < least { continue }
    if taught < shortfall {
      limit = start.glossary_limit
      glossed = count_glossed(ranked, sieve.found(), start.memory, limit, proof_only(unknown))
      proof same_counts_leave_alike(sieve.listed(), text_at(texts, text), unknown, start.memory)
      if taught + glossed < shortfall { continue }
    }

    best = text
  }

  best
}

// Returns each word's count in the entries.
fn weights_of(entries: [Entry], word_count: Size) -> List<u32> {
  claim every word, weight in result { weight == count_in(entries, word) }

  var weights = List.filled(word_count, u32(0))
  for entry in entries { weights[entry.word] += entry.count }
  weights
}

// Returns how often each text has these words in all.
fn count_shown(library: Library, unknown: [Entry]) -> List<u32> {
  spec texts = library.shelf.texts

  proved require library.is_numbered(), has_no_repeats(unknown)
  claim texts.size <= result.size
    and every text, runs in texts { result[text] == shown_by(runs.all(), unknown) }

  var shown = List.filled(library.index.counter_count(), u32(0))
  words = unknown.map(entry => entry.word)
  library.index.add_to(words, edit shown)
  prove every text, runs in texts { shown[text] == shown_by(runs.all(), unknown) } by {
    each_word_is_shown_once(runs.all(), unknown, words)
    unfold counters.moved(0, 1, count_of_words(runs.all(), words))
  }

  shown
}

// A text that has the unknown words less often than this can't be a bridge. That rules out most
// texts without looking at them.
fn fewest_meetings(unknown: [Entry], memory: Memory, shortfall: Int) -> i128 {
  claim every text: List<Entry> {
    shown_by(text, unknown) >= result or taught_by(text, unknown, memory) < shortfall
  }

  var most_count = 1, least_left = Int.max_value()
  for entry in unknown {
    most_count = max(most_count, Int(entry.count))
    least_left = min(least_left, memory.meetings_left(entry.word))
  }

  fewest_words = shortfall.ceil_div(most_count)
  prove every text: List<Entry> {
    shown_by(text, unknown) >= least_left * fewest_words
      or taught_by(text, unknown, memory) < shortfall
  } by {
    teaching_takes_meetings(text, unknown, memory, most_count, least_left, fewest_words)
  }

  i128(least_left) * fewest_words
}

// Goes by the text's words and not the goal's, of which a novel has many more.
fn count_taught(
  text: [Entry],
  weights: [u32],
  memory: Memory,
  unknown: ProofOnly<List<Entry>>,
) -> Int {
  proved require has_no_repeats(text), every entry in unknown { memory.needs(entry.word) > 0 }
  proved require every word, weight in weights { weight == count_in(unknown, word) }
  claim result == taught_by(text, unknown, memory)

  var taught = 0
  for at, entry in text {
    invariant taught == taught_by(text[..at], unknown, memory)

    if memory.meetings_left(entry.word) <= entry.count { taught += weights[entry.word] }
  }

  taught
}

// Returns the most that the goal's glossary could make up after a text. `ranked` has the goal's
// unknown words, commonest first.
fn count_glossed(
  ranked: [Entry],
  text: [Entry],
  memory: Memory,
  limit: GlossaryLimit,
  unknown: ProofOnly<List<Entry>>,
) -> Int {
  proved require has_no_repeats(text),
    has_no_repeats(unknown),
    every entry in unknown { memory.needs(entry.word) > 0 }
  proved require is_permutation(ranked, unknown), is_falling(ranked)
  claim result == top(left_by(text, unknown, memory), limit)

  var learned = Set<WordId>()
  for at, entry in text {
    invariant every word: WordId {
      memory.needs(word) == 0
        or learned.has(word) == (memory.needs(word) <= count_in(text[..at], word))
    }

    proof sums.word_is_new(text, at)
    if memory.meetings_left(entry.word) <= entry.count { learned.add(entry.word) }
  }

  spec left = left_by(text, ranked, memory)
  prove every entry in ranked { memory.needs(entry.word) > 0 }
  proof what_is_left_is_ranked(text, ranked, unknown, memory, limit)
  var glossed = 0, size = 0
  for at, entry in ranked {
    invariant size == left_by(text, ranked[..at], memory).size <= limit
    invariant glossed == total(left_by(text, ranked[..at], memory))

    prove left == left_by(text, ranked[..at], memory) + left_by(text, ranked[at..], memory)
    if size == limit { break }
    prove left_by(text, ranked[..at + 1], memory)
      == left_by(text, ranked[..at], memory) + if learned.has(entry.word) { [] } else { [entry] }
    if learned.has(entry.word) { continue }
    glossed += entry.count
    size += 1
  }

  glossed
}
