// The words that one learner knows. Common words have low numbers, so most of a vocabulary fits in
// a short bit set, and the few rare words beyond that are listed.
import masks
import ./dictionary { WordId }

pub type Vocabulary {
  pub readonly bits: List<u64> = [],
  pub readonly rare: List<WordId> = [],
  most_rare: Int = 32,  // With more than this, the two are divided afresh.
}
  claim is_rising(@rare)
  claim every word in @rare { word >= 64 * @bits.size }

pub spec fn Vocabulary.holds(self, word: WordId) -> Bool { is_set(@bits, word) or @rare.has(word) }

pub spec fn is_set(bits: [u64], word: Int) -> Bool {
  0 <= word < 64 * bits.size and has_bit(bits[word / 64], word % 64)
}

pub fn Vocabulary.new() -> Vocabulary {
  claim every word: WordId { not result.holds(word) }

  Vocabulary {}
}

pub fn Vocabulary.has(self, word: WordId) -> Bool {
  claim result == @holds(word)

  if @bits.get(word / 64) is some(bits) { return (bits & bit_of(word)) != 0 }
  @rare.get(@rare_position(word)) == word
}

pub fn Vocabulary.count(self) -> Int { @bits.sum(bits => bits.count_ones()) + @rare.size }

// Counts the words in a range, leaving out the rare ones. Its ends are multiples of 64.
pub simd fn Vocabulary.count_bits(self, start: Size, end: Size) -> Int {
  @bits[min(start / 64, @bits.size)..min(end / 64, @bits.size)].sum(bits => bits.count_ones())
}

// Lists the words that aren't known, up to a multiple of 64.
pub fn Vocabulary.missing_before(self, end: Size) -> List<WordId> {
  require end % 64 == 0
  claim every word: WordId {
    result.count_of(word) == Int(word < end and not @holds(word))
  }

  var missing = List<WordId>()
  for at, bits in @bits.first_items(end / 64) {
    invariant every word: WordId {
      missing.count_of(word) == Int(word < 64 * at and not @holds(word))
    }

    push_words(edit missing, ~bits, at)
  }

  for next in 64 * @bits.size..end {
    invariant every word: WordId {
      missing.count_of(word) == Int(word < min(next, end) and not @holds(word))
    }

    if not @has(WordId(next)) { missing.push(WordId(next)) }
  }

  missing
}

// Lists the words that are known, from a multiple of 64.
pub fn Vocabulary.words_from(self, start: Size) -> List<WordId> {
  require start % 64 == 0
  claim every word: WordId { result.count_of(word) == Int(word >= start and @holds(word)) }

  var words = words_in(@bits, start / 64)
  rare = @rare[@rare.partition_point(word => word < start)..]
  words.extend(rare)
  words
}

pub fn Vocabulary.add_all(edit self, words: [WordId], word_count: Size) {
  claim every word: WordId { @holds(word) == ((old self).holds(word) or words.has(word)) }

  // Dividing afresh reads a bit for each word of the dictionary, so it isn't done for a few words.
  if @rare.size + words.count(word => word / 64 >= @bits.size) > @most_rare {
    var all = @all_bits(word_count)
    set_bits(edit all, words)
    self = Vocabulary.of_bits(all)
    return
  }

  for added in words { @add(added) }
}

inline fn Vocabulary.add(edit self, word: WordId) {
  claim every other: WordId { @holds(other) == ((old self).holds(other) or other == word) }

  if word / 64 < @bits.size {
    set_bit(edit @bits, word)
  } else {
    at = @rare_position(word)
    if @rare.get(at) != word { @rare.insert(at, word) }
  }
}

pub fn Vocabulary.remove(edit self, word: WordId) {
  claim every other: WordId { @holds(other) == ((old self).holds(other) and other != word) }

  if word / 64 < @bits.size {
    clear_bit(edit @bits, word)
  } else if @has(word) {
    @rare.remove(@rare_position(word))
  }
}

// Returns a bit for every word of a dictionary of this size.
pub fn Vocabulary.all_bits(self, word_count: Size) -> List<u64> {
  claim every word: WordId { is_set(result, word) == @holds(word) }

  var all = List.filled(word_count.ceil_div(64), u64(0))
  all[..@bits.size].copy_from(@bits)
  set_bits(edit all, @rare)
  all
}

// Replaces each word w by numbers[w].
pub fn Vocabulary.renumber(edit self, numbers: [WordId]) {
  claim @is_renumbered(old self, numbers)

  known = @words_from(0)
  words = known.map(word => numbers[word])
  prove every word: WordId { known.has(word) == @holds(word) }
  self = Vocabulary.new()
  @add_all(words, numbers.size)
}

pub spec fn Vocabulary.is_renumbered(self, before: Vocabulary, numbers: [WordId]) -> Bool {
  (every word: WordId {
    if before.holds(word) { word < numbers.size and @holds(numbers[word]) }
  })
    and every number: WordId {
      if @holds(number) {
        any word: WordId { before.holds(word) and numbers.get(word) == number }
      }
    }
}

// Ends the bit set wherever that takes the least memory.
simd fn Vocabulary.of_bits(all: [u64]) -> Vocabulary {
  claim every word: WordId { result.holds(word) == is_set(all, word) }

  var end = 0, saved = 0, most_saved = 0
  for at, bits in all {
    saved += bits.count_ones() - 2
    if saved > most_saved { (end, most_saved) = (at + 1, saved) }
  }

  rare = words_in(all, end)
  Vocabulary { bits: all[..end], most_rare: 2 * rare.size + 32, rare }
}

fn Vocabulary.rare_position(self, word: WordId) -> Int {
  claim 0 <= result <= @rare.size
  claim every at, other in @rare { (other < word) == (at < result) }
  claim @rare.has(word) == (@rare.get(result) == word)

  @rare.partition_point(other => other < word)
}

// Lists the words of a bit set, from one of its items on.
inline fn words_in(all: [u64], first: Size) -> List<WordId> {
  claim is_rising(result)
  claim every word: WordId {
    result.has(word) == (word >= 64 * first and is_set(all, word))
  }

  var words = List<WordId>()
  for at in first..all.size {
    invariant is_rising(words) and every word in words { word < 64 * at }

    push_words(edit words, all[at], at)
  }

  words
}

// Lists the words of item `at` of a bit set.
pub inline fn push_words(edit words: List<WordId>, bits: u64, at: Size) {
  spec was_rising = is_rising(old words) and every word in old words { word < 64 * at }

  claim every word: WordId {
    words.count_of(word) == (old words).count_of(word) + Int(has_bit(bits, word - 64 * at))
  }

  claim if was_rising {
    is_rising(words) and every word in words { word < 64 * at + 64 }
  }

  var left = bits
  spec var from = 0
  while left != 0 {
    invariant every k in 0..64 { has_bit(left, k) == (k >= from and has_bit(bits, k)) }
    invariant every word: WordId {
      words.count_of(word)
        == (old words).count_of(word) + Int(word - 64 * at < from and has_bit(bits, word - 64 * at))
    }

    invariant if was_rising {
      is_rising(words) and every word in words { word < 64 * at + from }
    }

    bit = masks.first_set_bit(left)
    words.push(WordId(64 * at + bit))
    spec from = bit + 1
    left = masks.clear_first_set_bit(left)
  }
}

simd fn set_bits(edit all: [u64], words: [WordId]) {
  claim every word: WordId {
    is_set(all, word) == (is_set(old all, word) or words.has(word))
  }

  for added in words { set_bit(edit all, added) }
}

inline fn set_bit(edit all: [u64], word: WordId) {
  claim every other: WordId {
    is_set(all, other) == (is_set(old all, other) or other == word)
  }

  bits = all[word / 64]

  all[word / 64] = bits | bit_of(word)
}

inline fn clear_bit(edit all: [u64], word: WordId) {
  claim every other: WordId {
    is_set(all, other) == (is_set(old all, other) and other != word)
  }

  bits = all[word / 64]

  all[word / 64] = bits & ~bit_of(word)
}

fn bit_of(word: WordId) -> u64 { u64(1) << Int(word % 64) }

pub inline fn each_bit(bits: u64, visit: fn(Int)) {
  var left = bits
  while left != 0 {
    visit(masks.first_set_bit(left))
    left = masks.clear_first_set_bit(left)
  }
}

spec fn is_rising(words: [WordId]) -> Bool {
  every j in 0..words.size {
    every i in 0..j { words[i] < words[j] }
  }
}
