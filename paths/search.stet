// Explores what a learner could read, as each text opens the way to others.
//
// Reading never makes a text harder, so no choice is a dead end. A goal can be reached in some
// order exactly if it's readable after everything else that can be read, in any order.
part glossaries, proofs/search

import masks
import ../core/commonest
import ../core/counters { is_down, is_listed, list_texts, minus_one, moved }
import ../core/dictionary { WordId }
import ../core/entries { Entry, Runs }
import ../core/glossary { GlossaryLimit }
import ../core/library { Library, TextId }
import ../core/marks { has_mark, met_in }
import ../core/sums { count_of_words, is_text, text_at, total }
import ../core/threshold { Threshold }
import ../core/vocabulary { Vocabulary }
import ./closure { Rules }
import ./history
import ./margin { Margin }
import ./memory {
  Memory, learning_shrinks_glossaries, unknown_words_keep_counts, learning_lowers_each,
  same_words_count_alike, usual_meetings,
}
import ./reading { count_in_texts }
import ./sieve { Sieve }

// Texts go by their numbers here, since they index many lists.
pub data Search {
  memory: Memory,
  threshold: Threshold,
  glossary_limit: GlossaryLimit,
  // For each text, the unknown running words that the threshold and a glossary may allow.
  allowance: List<u32>,
  // For each text, one less than the running words left to learn. It wraps when the text comes to
  // seem readable, and starts again if `confirm` finds that it isn't.
  countdown: List<u32>,
  is_allowed: List<Bool>,
  // An allowed text is put here each time that its countdown wraps. With no glossary it's then
  // readable, and otherwise `confirm_all` has to decide.
  seem_readable: List<u32> = [],
  done: ProofOnly<List<u32>>,  // A mark for each text that's been read.
}

// The search hasn't missed a text or a meeting.
pub spec fn Search.follows(self, rules: Rules) -> Bool {
  @is_up_to_date(rules, @done)
    and has_met(@memory, rules, @done)
    and @threshold == rules.threshold
    and @glossary_limit == rules.glossary_limit
    and @allows_glossaries(rules.texts)
}

pub spec fn Search.is_up_to_date(self, rules: Rules, done: [u32]) -> Bool {
  unknown = @memory.unknown_in_each(rules.texts)
  @counts(rules, unknown) and @has_listed(rules, unknown, done)
}

pub spec fn Search.counts(self, rules: Rules, unknown: [Int]) -> Bool {
  are_allowances(@allowance, rules.texts, rules.threshold)
    and are_countdowns(@countdown, @allowance, unknown)
}

// Each text that's still to read is allowed, and is in `seem_readable` if it's readable.
pub spec fn Search.has_listed(self, rules: Rules, unknown: [Int], done: [u32]) -> Bool {
  unknown.size <= min(@is_allowed.size, @allowance.size) and every text, count in unknown {
    has_mark(done, text)
      or is_listed(rules.excluded, text)
      or (@is_allowed[text] and (count > @allowance[text] or is_listed(@seem_readable, text)))
  }
}

pub spec fn has_met(memory: Memory, rules: Rules, done: [u32]) -> Bool {
  rules.texts.size <= done.size and every word: WordId {
    memory.needs(word) == 0
      or memory.needs(word) + met_in(rules.texts, done, word) <= rules.meetings_for(word)
  }
}

// The memory knows the vocabulary, and each of these other words, which are listed once.
pub spec fn knows_besides(memory: Memory, vocabulary: Vocabulary, words: [WordId]) -> Bool {
  every word: WordId {
    words.count_of(word) == Int(memory.needs(word) == 0) - Int(vocabulary.holds(word))
  }
}

// The index counts by a vocabulary, so `recalled` has to list the memory's other known words.
pub simd fn Search.new(
  library: Library,
  take memory: Memory,
  vocabulary: Vocabulary,
  threshold: Threshold,
  excluded: [u32],
  glossary_limit: GlossaryLimit = 0,
  recalled: [WordId] = [],
) -> Search {
  spec texts = library.shelf.texts

  proved require library.is_numbered(), knows_besides(memory, vocabulary, recalled)
  claim result.threshold == threshold, result.glossary_limit == glossary_limit
  claim result.is_up_to_date(
    Rules { texts, threshold, meetings: memory.meetings, excluded },
    result.done,
  )

  claim result.allows_glossaries(texts), result.done.size == texts.size
  claim every word: WordId { met_in(texts, result.done, word) == 0 }
  claim identical(result.memory, memory), every mark in result.done { mark == 0 }

  var is_allowed = List.filled(library.texts.size, true)
  exclude(edit is_allowed, excluded)
  is_allowed.grow_to(library.index.counter_count(), false)

  allowance = first_allowances(library, threshold, glossary_limit)
  var countdown = library.index.count_unknown(vocabulary)
  spec by_vocabulary = countdown
  library.index.subtract_from(recalled, edit countdown)
  spec unknown = countdown
  prove every text, runs in texts { unknown[text] == memory.unknown_in(runs.all()) } by {
    vocabulary_counts_alike(runs.all(), vocabulary, recalled, memory)
    unfold moved(by_vocabulary[text], minus_one, count_of_words(runs.all(), recalled))
  }

  start_countdowns(edit countdown, allowance)
  var search = Search {
    memory,
    threshold,
    glossary_limit,
    allowance,
    countdown,
    is_allowed,
    done: proof_only(texts.map(_ => u32(0))),
  }

  proof marks.no_marks_meet_nothing(texts, search.done)
  search.list_wrapped(proof_only(search.memory.unknown_in_each(texts)))
  search
}

// Takes in the meetings of the texts that were read before the path, which a ladder doesn't have.
pub fn Search.recall(edit self, library: Library, earlier: [TextId], rules: ProofOnly<Rules>) {
  proved require library.is_numbered(), rules.texts == library.shelf.texts, rules.earlier == earlier
  proved require @follows(Rules { ..rules, earlier: [] })
  claim @follows(rules), @memory.knows_all_of(old @memory)
  claim every word: WordId {
    @memory.needs(word)
      == max((old @memory).needs(word) - count_in_texts(rules.texts, earlier, word), 0)
  }

  learned = history.recall(edit @memory, library, earlier)
  spec counted = self
  @learn(library, learned)
  proof recounting_catches_up(counted, self, old @memory, learned, rules, @done)
  proof learning_keeps_allowances(old self, self, rules.texts)
}

pub inline fn exclude(edit is_allowed: [Bool], excluded: [u32]) {
  claim every text, is_now in is_allowed {
    is_now == ((old is_allowed)[text] and not is_listed(excluded, text))
  }

  for next in excluded { is_allowed[next] = false }
}

inline fn allowance_of(threshold: Threshold, length: u32) -> u32 {
  claim is_allowance(result, threshold, length)

  u32(length - threshold.words_needed(length))
}

inline fn start_countdowns(edit counts: [u32], allowance: [u32]) {
  require counts.size == allowance.size
  claim every text, count in counts { count == countdown_for((old counts)[text], allowance[text]) }

  for text, edit count in counts { count = start_countdown(count, allowance[text]) }
}

inline fn start_countdown(unknown: u32, allowance: u32) -> u32 {
  claim result == countdown_for(unknown, allowance)

  unknown -% allowance -% 1
}

// Takes in the library's newest text.
pub fn Search.add_text(
  edit self,
  library: Library,
  threshold: Threshold,
  rules: ProofOnly<Rules>,
  done: ProofOnly<List<u32>>,
) {
  spec texts = library.shelf.texts
  spec next_rules = Rules { ..rules, texts }

  proved require library.is_numbered(),
    is_one_more(texts, rules.texts),
    rules.threshold == threshold
  proved require @memory.meetings == usual_meetings, @is_up_to_date(rules, done)
  claim @is_up_to_date(next_rules, done)
  claim every word: WordId { @memory.needs(word) == (old @memory).needs(word) }

  @memory.grow_to(library.dictionary.word_count())
  proof same_words_count_alike(old @memory, @memory, rules.texts)
  @allowance.grow_to(library.index.counter_count(), 0)
  @countdown.grow_to(library.index.counter_count(), 0)
  @is_allowed.grow_to(library.index.counter_count(), false)

  text = u32(library.texts.size - 1)
  unknown = count_unknown(library, TextId(text), @memory)
  prove @memory.unknown_in_each(texts) == (old @memory).unknown_in_each(rules.texts) + [unknown]
  @allowance[text] = allowance_of(threshold, library.texts[TextId(text)].length)
  @countdown[text] = start_countdown(unknown, @allowance[text])
  @is_allowed[text] = true
  if unknown <= @allowance[text] { @seem_readable.push(text) }
}

pub spec fn is_one_more(texts: [Runs], earlier: [Runs]) -> Bool {
  texts.last() is some(last) and texts == earlier + [last]
}

fn count_unknown(library: Library, text: TextId, known: Memory) -> u32 {
  claim Int(text) < library.texts.size
    and result == known.unknown_in(library.shelf.texts[Int(text)].all())

  library.shelf.entries(Int(text)).count_where(word => not known.knows(word))
}

// Adds each allowed text whose countdown has wrapped to `seem_readable`.
pub simd fn Search.list_wrapped(edit self, unknown: ProofOnly<List<Int>>) {
  require @countdown.size % 64 == 0,
    @allowance.size == @countdown.size,
    @is_allowed.size == @countdown.size
  proved require are_countdowns(@countdown, @allowance, unknown)
  claim every text, count in unknown {
    if @is_allowed[text] and 0 <= count <= @allowance[text] { is_listed(@seem_readable, text) }
  }

  for block in 0..@countdown.size / 64 {
    invariant every text in 0..64 * block {
      if @is_allowed[text] and has_wrapped(@countdown[text], @allowance[text]) {
        is_listed(@seem_readable, text)
      }
    }

    countdown = @countdown.chunk(block, 64)
    allowance = @allowance.chunk(block, 64)
    is_allowed = @is_allowed.chunk(block, 64)
    readable = masks.bitmask_x64(k => has_wrapped(countdown[k], allowance[k]))
    allowed = masks.bitmask_x64(k => is_allowed[k])

    list_texts(edit @seem_readable, readable & allowed, 64 * block)
  }
}

inline fn has_wrapped(countdown: u32, allowance: u32) -> Bool { ~countdown <= allowance }

pub fn Search.unknown_in(self, text: u32) -> u32 {
  claim every count: u32 {
    if @countdown[text] == countdown_for(count, @allowance[text]) { result == count }
  }

  @countdown[text] +% @allowance[text] +% 1
}

// How many more of a readable text's running words could be unknown, in a search with no glossary.
pub fn Search.spare_in(self, text: u32) -> u32 { @allowance[text] - @unknown_in(text) }

// Returns what's known after reading all that can be read, or as soon as it includes these words.
// The texts in `seem_readable` have to have been confirmed.
pub fn Search.read_toward(
  take self,
  library: Library,
  wanted: [WordId],
  rules: ProofOnly<Rules>,
) -> Memory {
  proved require library.is_numbered(), rules.texts == library.shelf.texts, @follows(rules)
  claim result.knows_all_of(@memory)
  claim rules.is_closed(result) or every word in wanted { result.needs(word) == 0 }

  spec at_first = @memory
  var sieve = Sieve.new(), learned = List<WordId>(), known: Size = 0
  while not @seem_readable.is_empty() and known < wanted.size {
    invariant @follows(rules)
      and @memory.knows_all_of(at_first)
      and knows_first(@memory, wanted, known)

    spec before = self
    texts = @take_confirmed()
    learned.clear()
    @read_texts(library, texts, wanted, edit known, edit sieve, edit learned, rules)
    proof learning_lowers_each(before.memory, @memory, learned, rules.texts)
    if known == wanted.size { return @memory }

    spec counted = self
    @learn(library, learned)
    proof recounting_catches_up(counted, self, before.memory, learned, rules, @done)
    proof learning_keeps_allowances(before, self, rules.texts)
    @confirm_all(library, edit sieve)
  }

  proof if @seem_readable.is_empty() { finished_search_is_closed(self, rules) }
  @memory
}

// The texts with much to learn go first, since they may be enough.
inline fn Search.take_confirmed(edit self) -> List<u32> {
  claim counters.keeps_listed(result, old @seem_readable)

  texts = @seem_readable.take()
  much = 2 * texts.sum(text => Int(@unknown_in(text))) / texts.size
  var first = List<u32>(), second = List<u32>()
  for at, next in texts {
    invariant counters.keeps_listed(first + second, texts[..at])

    if @unknown_in(next) > much { first.push(next) } else { second.push(next) }
  }

  first + second
}

// Reads the texts, but stops once all the wanted words are known. `known` counts those from the
// start.
inline fn Search.read_texts(
  edit self,
  library: Library,
  texts: [u32],
  wanted: [WordId],
  edit known: Size,
  edit sieve: Sieve,
  edit learned: List<WordId>,
  rules: ProofOnly<Rules>,
) {
  proved require library.is_numbered(), rules.texts == library.shelf.texts, learned.is_empty()
  proved require @counts(rules, @memory.unknown_in_each(rules.texts))
  proved require has_met(@memory, rules, @done), knows_first(@memory, wanted, known)
  claim has_met(@memory, rules, @done), knows_first(@memory, wanted, known)
  claim @memory.has_learned(old @memory, learned)
  claim known == wanted.size or are_marked(@done, old @done, texts)

  for at, text in texts {
    while known < wanted.size and @memory.knows(wanted[known]) { known += 1 }

    if known == wanted.size { return }
    library.shelf.prefetch_ahead(texts, at)
    proof learning_lowers_each(old @memory, @memory, learned, rules.texts)
    @sift(library, text, edit sieve, proof_only((old @memory).unknown_in_each(rules.texts)))
    @memory.meet(sieve.found(), edit learned)
    proof marks.one_mark_changes(rules.texts, @done, @done.with_item_at(text, 1), text)
    @done = proof_only(@done.with_item_at(text, 1))
  }
}

// The marks that were there still are, and these texts have one too.
pub spec fn are_marked(after: [u32], before: [u32], texts: [u32]) -> Bool {
  after.size == before.size and every text: Int {
    has_mark(after, text) == (has_mark(before, text) or is_listed(texts, text))
  }
}

// Finds a text's unknown words. The countdown may still have some that have since been learned.
pub inline fn Search.sift(
  self,
  library: Library,
  text: u32,
  edit sieve: Sieve,
  counted: ProofOnly<List<Int>>,
) {
  spec texts = library.shelf.texts

  proved require library.is_numbered(),
    are_countdowns(@countdown, @allowance, counted),
    counted.size == texts.size
  proved require every other, runs in texts {
    @memory.unknown_in(runs.all()) <= counted[other] <= total(runs.all())
  }

  claim text < texts.size and sieve.has_unknown(texts[text].all(), @memory)

  entries = library.shelf.entries(text)
  expected = @unknown_in(text)
  _ = sieve.sift(entries, @memory, expected)
}

// Counts again the texts that have these words, which the memory has just learned.
pub fn Search.learn(edit self, library: Library, words: [WordId]) {
  claim @has_recounted(old self, library.index.texts, words)

  if words.is_empty() { return }
  library.index.count_down(words, edit @countdown, edit @seem_readable)
  keep_allowed(edit @seem_readable, @is_allowed)
}

// Counts again the texts that have these words, which the memory knew before and now doesn't.
pub fn Search.forget(edit self, library: Library, words: [WordId], before: ProofOnly<Memory>) {
  spec texts = library.shelf.texts

  proved require library.is_numbered(), before.has_learned(@memory, words)
  proved require are_countdowns(@countdown, @allowance, before.unknown_in_each(texts))
  claim are_countdowns(@countdown, @allowance, @memory.unknown_in_each(texts))

  library.index.add_to(words, edit @countdown)
  proof learning_lowers_each(@memory, before, words, texts)
  prove every text, count in @memory.unknown_in_each(texts) {
    @countdown[text] == countdown_for(count, @allowance[text])
  } by {
    countdowns_move(
      before.unknown_in_each(texts)[text],
      @allowance[text],
      count_of_words(texts[text].all(), words),
    )
  }
}

// Learns all that another memory knows. It doesn't list the texts that become readable.
pub fn Search.learn_from(edit self, library: Library, known: Memory) {
  spec texts = library.shelf.texts

  proved require library.is_numbered(),
    are_countdowns(@countdown, @allowance, @memory.unknown_in_each(texts))
  claim are_countdowns(@countdown, @allowance, @memory.unknown_in_each(texts))
  claim every word: WordId {
    @memory.needs(word) == if known.needs(word) == 0 { 0 } else { (old @memory).needs(word) }
  }

  words = @memory.learn_from(known)
  library.index.subtract_from(words, edit @countdown)
  proof learning_lowers_each(old @memory, @memory, words, texts)
  prove every text, count in @memory.unknown_in_each(texts) {
    @countdown[text] == countdown_for(count, @allowance[text])
  } by {
    countdowns_move(
      (old @memory).unknown_in_each(texts)[text],
      @allowance[text],
      count_of_words(texts[text].all(), words),
    )
  }
}

inline fn keep_allowed(edit texts: List<u32>, is_allowed: [Bool]) {
  claim every text, is_kept in is_allowed {
    if is_kept and is_listed(old texts, text) { is_listed(texts, text) }
  }

  texts.retain(text => is_allowed[text])
}
