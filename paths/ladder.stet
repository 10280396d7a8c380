// Keeps the reading that's open to nearly everyone with a given threshold.
//
// A plan has to know what its learner could learn by reading all that they can. Once someone knows
// a few hundred of the commonest words, that comes out almost the same whoever they are. So a
// ladder does that reading once, in rounds, starting from just those "seed" words.
//
// A plan can't use the texts that it skips. It takes them out of the ladder, with each word that
// depended on them, each text that depended on those words, and so on. What's left can still be
// read in the ladder's order, so the plan's search goes on from there, and ends where it would have
// anyway.
part proofs/ladder

import ../core/counters { is_listed }
import ../core/dictionary { WordId }
import ../core/entries { Entry, Runs }
import ../core/library { Library }
import ../core/marks { met_in }
import ../core/sums { count_in, text_at }
import ../core/threshold { Threshold }
import ../core/vocabulary { Vocabulary }
import ./closure { Rules }
import ./memory { Memory, same_words_count_alike, usual_meetings }
import ./search { Search, are_marked, exclude, is_one_more, recounting_catches_up }
import ./sieve { Sieve }

const safe_risk = 12

// After this many rounds of one climb, nothing more is put off, since each round looks at all that
// is.
const patience = 300

const unread: u32 = 0
const no_round = u32.max_value()

pub type Ladder {
  pub readonly threshold: Threshold,
  pub readonly seed_size: Size,
  top: Search,  // As it is after the last round.
  round: Round = 0,
  // For each text, the round that reads it, and how many more running words could be unknown then.
  text_rounds: List<u32>,
  margins: List<u32>,
  // For each word, the round after which it counts as known, and its meetings by then, up to 255.
  word_rounds: List<u32>,
  meetings: List<u8>,
  most_in_one_text: List<u8>,  // The most of those meetings that any one text gave.
}

type Round = u32 where it != no_round

// What a climb needs as it goes.
type Climb {
  // The words that have been met often enough, but don't count as known yet.
  ripe: List<WordId> = [],
  sieve: Sieve = Sieve.new(),
}

// The ladder hasn't missed a text or a meeting. That its reading could really be done is only
// tested.
pub spec fn Ladder.has_texts(self, texts: [Runs]) -> Bool {
  opaque
  @is_partway(texts, [])
}

pub fn Ladder.new(library: Library, threshold: Threshold, seed_size: Size) -> Ladder {
  require seed_size <= library.dictionary.word_count()
  proved require library.is_numbered()
  claim result.has_texts(library.shelf.texts), result.threshold == threshold

  word_count = library.dictionary.word_count()
  seed = first_words(seed_size, word_count)
  top = Search.new(library, Memory.new(word_count, seed, usual_meetings), seed, threshold, [])
  var ladder = Ladder {
    threshold,
    seed_size,
    text_rounds: List.filled(library.index.counter_count(), unread),
    margins: List.filled(library.texts.size, 0),
    word_rounds: List.filled_by(word_count, word => if word < seed_size { 0 } else { no_round }),
    meetings: List.filled(word_count, 0),
    most_in_one_text: List.filled(word_count, 0),
    top,
  }

  proof marks.no_marks_meet_nothing(library.shelf.texts, ladder.text_rounds)
  ladder.climb(library)
  ladder
}

fn first_words(count: Size, word_count: Size) -> Vocabulary {
  claim every word: WordId { result.holds(word) == (word < count) }

  words = List.filled_by(count, word => WordId(word))

  var vocabulary = Vocabulary.new()
  vocabulary.add_all(words, word_count)
  vocabulary
}

pub fn Ladder.texts_read(self) -> Int { @text_rounds.count(round => round != unread) }

// Counts the words up to this number that the ladder doesn't teach.
pub fn Ladder.untaught(self, end: Size) -> Int {
  @word_rounds[..end].count(round => round == no_round)
}

// Takes in the library's newest text.
pub fn Ladder.add_text(edit self, library: Library, earlier: ProofOnly<List<Runs>>) {
  proved require library.is_numbered(),
    is_one_more(library.shelf.texts, earlier),
    @has_texts(earlier)
  claim @has_texts(library.shelf.texts)

  prove @is_partway(earlier, [])
  @text_rounds.grow_to(library.index.counter_count(), unread)

  proof marks.unmarked_text_adds_nothing(
    earlier,
    library.shelf.texts[earlier.size],
    old @text_rounds,
    @text_rounds,
  )
  @margins.push(0)
  @word_rounds.grow_to(library.dictionary.word_count(), no_round)
  @meetings.grow_to(library.dictionary.word_count(), 0)
  @most_in_one_text.grow_to(library.dictionary.word_count(), 0)
  @top.add_text(
    library,
    @threshold,
    proof_only(rules_for(earlier, @threshold)),
    proof_only(@text_rounds),
  )
  @climb(library)
}

// Reads all that can be read. Texts that are barely readable and words that are barely learned are
// put off while there are others, so that little depends on any one text.
fn Ladder.climb(edit self, library: Library) {
  spec all = library.shelf.texts

  proved require library.is_numbered(), @is_partway(all, [])
  claim @has_texts(all)

  var climb = Climb {}
  first_round = @round
  while not (@top.seem_readable.is_empty() and climb.ripe.is_empty()) {
    invariant @is_partway(all, climb.ripe)

    @round += 1
    is_hasty = @round - first_round > patience
    texts = @take_safest(is_hasty, not climb.ripe.is_empty())
    @read_texts(library, texts, edit climb)
    @teach(library, texts.is_empty() or is_hasty, edit climb)
  }
}

inline fn Ladder.take_safest(edit self, is_hasty: Bool, has_ripe_words: Bool) -> List<u32> {
  claim every text: Int {
    is_listed(old @top.seem_readable, text)
      == (is_listed(@top.seem_readable, text) or is_listed(result, text))
  }

  risks = @top.seem_readable.map(text => @risk_of(text))
  most_risk = if has_ripe_words { safe_risk } else { max(2 * (risks.min() else 0), safe_risk) }
  take_chosen(edit @top.seem_readable, risks.map(risk => is_hasty or risk <= most_risk))
}

inline fn Ladder.read_texts(edit self, library: Library, texts: [u32], edit climb: Climb) {
  spec all = library.shelf.texts
  spec unknown = (old @top.memory).unknown_in_each(all)

  proved require library.is_numbered(), @round != unread
  proved require @top.counts(rules_for(all, @threshold), unknown),
    @has_words(climb.ripe),
    @has_meetings(all)
  claim @top.memory.unknown_in_each(all) == unknown, @has_words(climb.ripe), @has_meetings(all)
  claim are_marked(@text_rounds, old @text_rounds, texts)

  for at, text in texts {
    invariant @top.memory.unknown_in_each(all) == unknown
      and @has_words(climb.ripe)
      and @has_meetings(all)
    invariant are_marked(@text_rounds, old @text_rounds, texts[..at])

    spec before = self
    library.shelf.prefetch_ahead(texts, at)
    @top.sift(library, text, edit climb.sieve, proof_only(unknown))
    @meet(climb.sieve.found(), edit climb.ripe)
    @text_rounds[text] = @round
    @margins[text] = @top.spare_in(text)
    proof same_words_count_alike(before.top.memory, @top.memory, all)
    proof marks.one_mark_changes(all, before.text_rounds, @text_rounds, text)
  }
}

// Counts meetings with words that aren't known, and leaves them so.
inline fn Ladder.meet(edit self, entries: [Entry], edit ripe: List<WordId>) {
  proved require @has_words(ripe), every entry in entries { @top.memory.needs(entry.word) > 0 }
  claim @has_words(ripe), @top.memory.knows_same_as(old @top.memory)
  claim every word: WordId {
    @met(word) == min((old self).met(word) + count_in(entries, word), 255)
  }

  for entry in entries {
    (before, count) = (@meetings[entry.word], u8(min(entry.count, 255)))
    after = before.saturating_add(count)
    @meetings[entry.word] = after
    @most_in_one_text[entry.word] = max(@most_in_one_text[entry.word], count)
    if before < usual_meetings <= after { ripe.push(entry.word) }
    @top.memory.set_meetings_left(entry.word, max(usual_meetings - Int(after), 1))
  }
}

// Has the ripe words count as known, or just those that don't depend on any one text.
inline fn Ladder.teach(edit self, library: Library, takes_all: Bool, edit climb: Climb) {
  spec all = library.shelf.texts

  proved require library.is_numbered(), @is_partway(all, climb.ripe)
  claim @is_partway(all, climb.ripe)

  is_safe =
    climb.ripe.map(word => takes_all or @meetings[word] - @most_in_one_text[word] > usual_meetings)
  words = take_chosen(edit climb.ripe, is_safe)

  set_rounds(edit @word_rounds, words, @round)
  @top.memory.learn(words)
  prove every word: WordId { words.has(word) == (words.count_of(word) > 0) }
  spec counted = @top
  @top.learn(library, words)
  proof recounting_catches_up(
    counted,
    @top,
    old @top.memory,
    words,
    rules_for(all, @threshold),
    @text_rounds,
  )
}

inline fn set_rounds(edit rounds: [u32], words: [WordId], round: u32) {
  claim every word: WordId {
    rounds.get(word) == if words.has(word) { round } else { (old rounds).get(word) }
  }

  for next in words { rounds[next] = round }
}

// A text is at risk if its margin is small beside the words that it could lose. A longer text has
// more of those, but even a short one may repeat a word many times.
fn Ladder.risk_of(self, text: u32) -> Int {
  (Int(@top.allowance[text]) + 40) / (Int(@top.spare_in(text)) + 1)
}

fn take_chosen(edit items: List<u32>, is_chosen: [Bool]) -> List<u32> {
  claim is_permutation(items + result, old items)

  all = items.take()
  var taken = List<u32>()
  for at, item in all {
    invariant is_permutation(items + taken, all[..at])

    if is_chosen[at] { taken.push(item) } else { items.push(item) }
  }

  taken
}

// Lists the words of the seed that aren't known.
pub fn Ladder.missing_seed(self, memory: Memory) -> List<WordId> {
  List.filled_by(@seed_size, word => WordId(word)).filter(word => not memory.knows(word))
}

// Returns the search of someone who knows the seed, after they've read all of the ladder that
// doesn't depend on the excluded texts.
pub simd fn Ladder.join(self, library: Library, known: Memory, excluded: [u32]) -> Search {
  spec all = library.shelf.texts
  spec rules = Rules { texts: all, threshold: @threshold, meetings: usual_meetings, excluded }

  proved require library.is_numbered(), @has_texts(all)
  claim result.follows(rules), result.memory.knows_all_of(known)

  prove @is_partway(all, [])
  var search = copy @top, rounds = copy @text_rounds
  search.memory.grow_to(library.dictionary.word_count())
  lost = @take_out(library, known, excluded, edit rounds, edit search.memory)
  proof same_words_count_alike(@top.memory, search.memory, all)

  // A word that isn't known in time for its round may well be by the top.
  spec before = search.memory
  forgotten = meet_again(
    edit search.memory,
    lost,
    library.index.count_marked(lost, rounds),
    proof_only(all),
    proof_only(rounds),
  )
  search.forget(library, forgotten, proof_only(before))
  search.learn_from(library, known)
  for text, edit is_allowed in search.is_allowed[..library.texts.size] {
    is_allowed = rounds[text] == unread
  }

  exclude(edit search.is_allowed, excluded)
  search.done = proof_only(rounds)
  search.list_wrapped(proof_only(search.memory.unknown_in_each(all)))
  search
}

// Gives each lost word just the meetings that it has left, and returns those that are now unknown.
inline fn meet_again(
  edit memory: Memory,
  lost: [WordId],
  met: [Int],
  texts: ProofOnly<List<Runs>>,
  rounds: ProofOnly<List<u32>>,
) -> List<WordId> {
  proved require has_had(memory, texts, rounds, []),
    every word: WordId { lost.count_of(word) <= Int(memory.needs(word) == 0) }
  proved require met.size == lost.size
    and every at, word in lost { met[at] == met_in(texts, rounds, word) }
  claim has_had(memory, texts, rounds, []), (old memory).has_learned(memory, result)

  var forgotten = List<WordId>()
  for at, next in lost {
    invariant every word: WordId { lost[at..].count_of(word) <= Int(memory.needs(word) == 0) }

    prove lost[at..] == [next] + lost[at + 1..]
    memory.set_meetings_left(next, max(usual_meetings - met[at], 0))
    if met[at] < usual_meetings { forgotten.push(next) }
  }

  forgotten
}

// Marks as unread the excluded texts and those that depend on them, and takes back their meetings
// with words that the ladder doesn't teach. Returns the words that depend on them.
simd fn Ladder.take_out(
  self,
  library: Library,
  known: Memory,
  excluded: [u32],
  edit rounds: [u32],
  edit memory: Memory,
) -> List<WordId> {
  spec all = library.shelf.texts

  proved require library.is_numbered(), @has_words([]), memory.knows_same_as(@top.memory)
  proved require has_had(memory, all, rounds, [])
  claim memory.knows_same_as(@top.memory), has_had(memory, all, rounds, [])
  claim every word: WordId { result.count_of(word) <= Int(memory.needs(word) == 0) }

  var margins = copy @margins, meetings = copy @meetings, sieve = Sieve.new(), lost = List<WordId>()
  var texts = unmark(edit rounds, excluded, proof_only(all))
  while not texts.is_empty() {
    invariant memory.knows_same_as(@top.memory)
      and @are_lost(lost, meetings)
      and has_had(memory, all, rounds, texts)

    first_lost = lost.size
    for at, text in texts {
      invariant memory.knows_same_as(@top.memory)
        and @are_lost(lost, meetings)
        and has_had(memory, all, rounds, texts[at..])

      if texts.get(at + 1) is some(later) { library.shelf.entries(later).prefetch_most() }
      _ = sieve.sift_all(library.shelf.entries(text), known)
      @take_back(sieve.found(), @text_rounds[text], edit memory, edit meetings, edit lost)
      prove texts[at..] == [text] + texts[at + 1..]
    }

    texts = unmark(
      edit rounds,
      @too_hard_without(library, lost[first_lost..], rounds, edit margins),
      proof_only(all),
    )
  }

  lost
}

// Takes back the meetings of a text that was read in this round.
inline fn Ladder.take_back(
  self,
  entries: [Entry],
  round: u32,
  edit memory: Memory,
  edit meetings: [u8],
  edit lost: List<WordId>,
) {
  proved require @has_words([]), memory.knows_same_as(@top.memory), @are_lost(lost, meetings)
  claim memory.knows_same_as(@top.memory), @are_lost(lost, meetings)
  claim every word: WordId {
    memory.needs(word) <= (old memory).needs(word) + count_in(entries, word)
  }

  for entry in entries { @word_rounds.prefetch(entry.word) }
  for at, Entry { word, count } in entries {
    invariant every other: WordId {
      memory.needs(other) <= (old memory).needs(other) + count_in(entries[..at], other)
    }

    if @word_rounds[word] == no_round {
      memory.set_meetings_left(word, memory.meetings_left(word) + count)
    } else if @word_rounds[word] >= round and meetings[word] >= usual_meetings {
      meetings[word] = u8(max(Int(meetings[word]) - count, 0))
      if meetings[word] < usual_meetings { lost.push(word) }
    }
  }
}

// Takes these words out of the margins of the texts that relied on them, and returns the texts that
// have no margin left. One may be listed more than once.
simd fn Ladder.too_hard_without(
  self,
  library: Library,
  words: [WordId],
  rounds: [u32],
  edit margins: [u32],
) -> List<u32> {
  var users = List<(u32, u32)>(), texts = List<u32>()
  library.index.each_marked(
    words,
    rounds,
    words.map(word => @word_rounds[word]),
    (_, text, count) => { users.push((text, count)) },
  )

  for (text, count) in users {
    if count <= margins[text] { margins[text] -= count } else { texts.push(text) }
  }

  texts
}

// Marks some texts as unread, and returns those that weren't.
inline fn unmark(edit rounds: [u32], texts: [u32], all: ProofOnly<List<Runs>>) -> List<u32> {
  claim every word: WordId {
    met_with(all, rounds, result, word) == met_in(all, old rounds, word)
  }

  var changed = List<u32>()
  for text in texts {
    spec before = rounds
    if replace(edit rounds[text], unread) != unread { changed.push(text) }
    proof marks.one_mark_changes(all, before, rounds, text)
  }

  changed
}
