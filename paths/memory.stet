// What a learner would know partway along a reading path.
import ../core/dictionary { WordId }
import ../core/entries { Entry }
import ../core/vocabulary { Vocabulary, each_bit }

// How many times someone has to meet a word before they know it.
pub type Meetings = Int where it >= 1

pub const usual_meetings = 10

const many = 255

pub type Memory {
  // For each word, how many more times it has to be met, up to `many`. That's 0 if it's known.
  pub readonly left: List<u8>,
  // The whole number, for each word that has `many`.
  exactly_left: List<Int>,
  // A bit for each word that isn't known. A vector can be loaded from any word's item.
  pub readonly unknown_bits: List<u32>,
}

pub simd fn Memory.new(word_count: Size, vocabulary: Vocabulary, meetings: Meetings) -> Memory {
  at_first = u8(min(meetings, many))
  var left = List.filled(word_count.round_up(64), at_first)
  var unknown_bits = List.filled(left.size / 32 + 16, u32.max_value())
  for at, bits in vocabulary.bits {
    unknown_bits[2 * at] = ~u32.wrap(bits)
    unknown_bits[2 * at + 1] = ~u32(bits >> 32)
    edit some_left = left.chunk(at, 64)
    for k in 0..64 {
      some_left[k] = if ((bits >> k) & 1) == 1 { 0 } else { at_first }
    }
  }

  exactly_left = List.filled(if meetings >= many { word_count } else { 0 }, meetings)
  var memory = Memory { left, exactly_left, unknown_bits }
  for word in vocabulary.rare { memory.set_meetings_left(word, 0) }
  memory
}

// The new words need the usual number of meetings.
pub fn Memory.grow_to(edit self, word_count: Size) {
  @left.grow_to(word_count.round_up(64), usual_meetings)
  @unknown_bits.grow_to(@left.size / 32 + 16, u32.max_value())
}

// Learns all that another memory knows, and returns the words that are new.
pub fn Memory.learn_from(edit self, other: Memory) -> List<WordId> {
  var learned = List<WordId>()
  for at, bits in @unknown_bits {
    each_bit(bits & ~other.unknown_bits[at], bit => learned.push(WordId(32 * at + bit)))
  }

  for word in learned { @set_meetings_left(word, 0) }
  learned
}

pub fn Memory.knows(self, word: WordId) -> Bool { @left[word] == 0 }

pub inline fn Memory.meetings_left(self, word: WordId) -> Int {
  if @exactly_left.is_empty() or @left[word] < many { @left[word] } else { @exactly_left[word] }
}

pub inline fn Memory.set_meetings_left(edit self, word: WordId, left: Int) {
  @store(word, left)
  bit = u32(1) << Int(word % 32)
  @unknown_bits[word / 32] = (@unknown_bits[word / 32] & ~bit) | (bit * u32(Int(left > 0)))
}

// This leaves the word's bit alone.
inline fn Memory.store(edit self, word: WordId, left: Int) {
  @left[word] = u8(min(left, many))
  if left >= many { @exactly_left[word] = left }
}

// Meets some of a text's words, and lists those that become known.
pub fn Memory.meet(edit self, entries: [Entry], edit learned: List<WordId>) {
  first = learned.size
  var count = first
  learned.grow_by(entries.size, 0)
  for entry in entries {
    left = @meetings_left(entry.word)
    @store(entry.word, max(left - entry.count, 0))
    learned[count] = entry.word
    count += Int((0 < left) & (left <= entry.count))
  }

  learned.truncate(count)
  for word in learned[first..] { @set_meetings_left(word, 0) }
}
