// What a learner would know partway along a reading path.
part proofs/memory

import ../core/commonest
import ../core/dictionary { WordId }
import ../core/entries { Entry, Runs }
import ../core/sums { count_in }
import ../core/vocabulary { Vocabulary, is_set, push_words }

// How many times someone has to meet a word before they know it.
pub type Meetings = Int where it >= 1

pub const usual_meetings = 10

const many = 255

pub type Memory {
  // For each word, how many more times it has to be met, up to `many`. That's 0 if it's known.
  pub readonly left: List<u8>,
  // The whole number, for each word that has `many`.
  exactly_left: List<Int>,
  // A bit for each word that isn't known. A vector can be loaded from any word's item.
  pub readonly unknown_bits: List<u32>,
  pub readonly meetings: ProofOnly<Meetings>,  // What a word past the end of the lists needs.
}
  claim @left.size % 64 == 0 and @unknown_bits.size == @left.size / 32 + 16
  claim every word: WordId { is_marked(@unknown_bits, word) == (@left.get(word) != 0) }
  claim every exact in @exactly_left { exact >= many }

// How many more times a word has to be met.
pub spec fn Memory.needs(self, word: WordId) -> Int {
  claim result >= 0 and (result > 0) == is_marked(@unknown_bits, word)

  needed(@left, @exactly_left, @meetings, word)
}

pub spec fn Memory.unknown_in(self, entries: [Entry]) -> Int {
  claim 0 <= result <= sums.total(entries)

  entries.sum(entry => if @needs(entry.word) > 0 { entry.count } else { 0 })
}

pub spec fn Memory.unknown_of(self, entries: [Entry]) -> [Entry] {
  entries.filter(entry => @needs(entry.word) > 0)
}

// The most running words that a glossary within the limit could make up.
pub spec fn Memory.glossed_in(self, entries: [Entry], limit: Int) -> Int {
  commonest.top(@unknown_of(entries), limit)
}

// Each text's unknown running words.
pub spec fn Memory.unknown_in_each(self, texts: [Runs]) -> [Int] {
  opaque

  claim result.size == texts.size
    and every text, runs in texts { result[text] == @unknown_in(runs.all()) }

  texts.map(runs => @unknown_in(runs.all()))
}

pub spec fn Memory.knows_all_of(self, other: Memory) -> Bool {
  every word: WordId { @needs(word) == 0 or other.needs(word) > 0 }
}

pub spec fn Memory.knows_same_as(self, other: Memory) -> Bool {
  every word: WordId { (@needs(word) == 0) == (other.needs(word) == 0) }
}

// It knows what it did before, and also these words, which are each listed once.
pub spec fn Memory.has_learned(self, before: Memory, words: [WordId]) -> Bool {
  every word: WordId {
    words.count_of(word) == Int(@needs(word) == 0) - Int(before.needs(word) == 0)
  }
}

pub spec fn is_marked(bits: [u32], word: Int) -> Bool {
  word >= 32 * bits.size or (word >= 0 and has_bit(bits[word / 32], word % 32))
}

pub simd fn Memory.new(word_count: Size, vocabulary: Vocabulary, meetings: Meetings) -> Memory {
  claim result.meetings == meetings
  claim every word: WordId {
    result.needs(word) == if vocabulary.holds(word) { 0 } else { meetings }
  }

  at_first = u8(min(meetings, many))
  var left = List.filled(word_count.round_up(64), at_first)
  var unknown_bits = List.filled(left.size / 32 + 16, u32.max_value())
  prove every k in 0..32 { has_bit(u32.max_value(), k) }
  for at, bits in vocabulary.bits {
    invariant 64 * at <= left.size and every word, byte in left {
      byte == if word < 64 * at and is_set(vocabulary.bits, word) { 0 } else { at_first }
    }

    unknown_bits[2 * at] = ~u32.wrap(bits)
    unknown_bits[2 * at + 1] = ~u32(bits >> 32)
    spread(bits, at_first, edit left[64 * at..64 * at + 64])
  }

  exactly_left = List.filled(if meetings >= many { left.size } else { 0 }, meetings)
  var memory = Memory { left, exactly_left, unknown_bits, meetings: proof_only(meetings) }
  memory.learn(vocabulary.rare)
  memory
}

inline fn spread(bits: u64, at_first: u8, edit left: [u8]) {
  require left.size == 64
  claim every k, byte in left {
    byte == if has_bit(bits, k) { 0 } else { at_first }
  }

  for k in 0..64 {
    left[k] = if ((bits >> k) & 1) == 1 { 0 } else { at_first }
  }
}

// The new words need the usual number of meetings.
pub fn Memory.grow_to(edit self, word_count: Size) {
  claim if @meetings == usual_meetings {
    every word: WordId { @needs(word) == (old self).needs(word) }
  }

  @left.grow_to(word_count.round_up(64), usual_meetings)
  @unknown_bits.grow_to(@left.size / 32 + 16, u32.max_value())
}

// Learns all that another memory knows, and returns the words that are new.
pub fn Memory.learn_from(edit self, other: Memory) -> List<WordId> {
  require other.left.size == @left.size
  claim every word: WordId {
    @needs(word) == if other.needs(word) == 0 { 0 } else { (old self).needs(word) }
  }

  claim @has_learned(old self, result)

  var learned = List<WordId>()
  for at in 0..@left.size / 64 {
    invariant every word: WordId {
      learned.count_of(word) == Int(word < 64 * at and @needs(word) > 0 and other.needs(word) == 0)
    }

    (ours, theirs) = (@unknown_among(at), other.unknown_among(at))

    push_words(edit learned, ours & ~theirs, at)
  }

  @learn(learned)
  learned
}

// Returns the bits of the 64 words from 64 * at.
inline fn Memory.unknown_among(self, at: Size) -> u64 {
  claim every k in 0..64 { has_bit(result, k) == is_marked(@unknown_bits, 64 * at + k) }

  (low, high) = (@unknown_bits[2 * at], @unknown_bits[2 * at + 1])
  u64(low) | (u64(high) << 32)
}

pub fn Memory.learn(edit self, words: [WordId]) {
  claim every word: WordId {
    @needs(word) == if words.has(word) { 0 } else { (old self).needs(word) }
  }

  for next in words { @set_meetings_left(next, 0) }
}

pub fn Memory.knows(self, word: WordId) -> Bool {
  claim result == (@needs(word) == 0)

  @left.get(word) == 0
}

pub inline fn Memory.meetings_left(self, word: WordId) -> Int {
  claim result == @needs(word)

  load(@left, @exactly_left, word)
}

pub inline fn Memory.set_meetings_left(edit self, word: WordId, left: Int) {
  claim every other: WordId {
    @needs(other) == if other == word { left } else { (old self).needs(other) }
  }

  store(edit @left, edit @exactly_left, word, left)
  mark(edit @unknown_bits, word, left > 0)
}

// Meets some of a text's words, and lists those that become known.
pub fn Memory.meet(edit self, entries: [Entry], edit learned: List<WordId>) {
  claim every word: WordId {
    @needs(word) == max((old self).needs(word) - count_in(entries, word), 0)
  }

  claim every word: WordId {
    learned.count_of(word)
      == (old learned).count_of(word) + Int(@needs(word) == 0) - Int((old self).needs(word) == 0)
  }

  first = learned.size
  learned.grow_by(entries.size, 0)
  count = count_meetings(edit @left, edit @exactly_left, entries, edit learned[first..], @meetings)
  spec found = learned[first..][..count]
  learned.truncate(first + count)
  prove learned == old learned + found and learned[first..] == found
  unmark_all(edit @unknown_bits, learned[first..])
  prove every word: WordId {
    (@left.get(word) != 0) == (needed(@left, @exactly_left, @meetings, word) > 0)
  }
}

// Writes the words that become known at the start of `learned`, and returns how many there are.
inline fn count_meetings(
  edit bytes: [u8],
  edit exact: [Int],
  entries: [Entry],
  edit learned: [WordId],
  meetings: ProofOnly<Meetings>,
) -> Size {
  proved require every number in exact { number >= many }
  claim result <= learned.size and every number in exact { number >= many }
  claim every word: WordId {
    has_met(
      needed(bytes, exact, meetings, word),
      needed(old bytes, old exact, meetings, word),
      count_in(entries, word),
      learned[..result].count_of(word),
    )
  }

  var count: Size = 0
  for entry in entries {
    left = load(bytes, exact, entry.word)
    store(edit bytes, edit exact, entry.word, max(left - entry.count, 0))
    spec earlier = learned[..count]
    learned[count] = entry.word
    count += Int((0 < left) & (left <= entry.count))
    prove learned[..count] == if 0 < left <= entry.count { earlier + [entry.word] } else { earlier }
  }

  count
}

inline fn load(bytes: [u8], exact: [Int], word: WordId) -> Int {
  if exact.is_empty() or bytes[word] < many { bytes[word] } else { exact[word] }
}

inline fn store(edit bytes: [u8], edit exact: [Int], word: WordId, left: Int) {
  bytes[word] = u8(min(left, many))
  if left >= many { exact[word] = left }
}

inline fn unmark_all(edit bits: [u32], words: [WordId]) {
  claim every word: WordId {
    is_marked(bits, word) == (is_marked(old bits, word) and words.count_of(word) == 0)
  }

  for next in words { mark(edit bits, next, false) }
}

inline fn mark(edit bits: [u32], word: WordId, is_unknown: Bool) {
  claim every other: WordId {
    is_marked(bits, other) == if other == word { is_unknown } else { is_marked(old bits, other) }
  }

  bits[word / 32] = with_bit(bits[word / 32], Int(word % 32), is_unknown)
}

inline fn with_bit(bits: u32, position: Int, is_on: Bool) -> u32 {
  require 0 <= position < 32
  claim every k in 0..32 {
    has_bit(result, k) == if k == position { is_on } else { has_bit(bits, k) }
  } by bits

  (bits & ~(u32(1) << position)) | (u32(Int(is_on)) << position)
}
