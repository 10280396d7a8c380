// The words that one learner knows. Common words have low numbers, so most of a vocabulary fits in
// a short bit set, and the few rare words beyond that are listed.
import masks
import ./dictionary { WordId }

pub type Vocabulary {
  pub readonly bits: List<u64> = [],
  pub readonly rare: List<WordId> = [],  // In order, and all past the end of the bits.
  most_rare: Int = 32,                   // With more than this, the two are divided afresh.
}

pub fn Vocabulary.new() -> Vocabulary { Vocabulary {} }

pub fn Vocabulary.has(self, word: WordId) -> Bool {
  if @bits.get(word / 64) is some(bits) { return (bits & bit_of(word)) != 0 }
  @rare.get(@rare_position(word)) == word
}

pub fn Vocabulary.count(self) -> Int { @bits.sum(bits => bits.count_ones()) + @rare.size }

// Counts the words in a range, leaving out the rare ones. Its ends are multiples of 64.
pub simd fn Vocabulary.count_bits(self, start: Size, end: Size) -> Int {
  @bits[min(start / 64, @bits.size)..min(end / 64, @bits.size)].sum(bits => bits.count_ones())
}

// Lists the words that aren't known, up to a multiple of 64.
pub fn Vocabulary.missing_before(self, end: Size) -> List<WordId> {
  var missing = List<WordId>()
  for at, bits in @bits.first_items(end / 64) {
    each_bit(~bits, bit => missing.push(WordId(64 * at + bit)))
  }

  for word in 64 * @bits.size..end {
    if not @has(WordId(word)) { missing.push(WordId(word)) }
  }

  missing
}

// Lists the words that are known, from a multiple of 64.
pub fn Vocabulary.words_from(self, start: Size) -> List<WordId> {
  var words = List<WordId>()
  for at in start / 64..@bits.size {
    each_bit(@bits[at], bit => words.push(WordId(64 * at + bit)))
  }

  words.extend(@rare[@rare.partition_point(word => word < start)..])
  words
}

pub fn Vocabulary.add_all(edit self, words: [WordId], word_count: Size) {
  // Dividing afresh reads a bit for each word of the dictionary, so it isn't done for a few words.
  if @rare.size + words.count(word => word / 64 >= @bits.size) > @most_rare {
    var all = @all_bits(word_count)
    set_bits(edit all, words)
    self = Vocabulary.of_bits(all)
    return
  }

  for word in words {
    if word / 64 < @bits.size {
      @bits[word / 64] |= bit_of(word)
    } else {
      at = @rare_position(word)
      if @rare.get(at) != word { @rare.insert(at, word) }
    }
  }
}

pub fn Vocabulary.remove(edit self, word: WordId) {
  if word / 64 < @bits.size {
    @bits[word / 64] &= ~bit_of(word)
  } else if @has(word) {
    @rare.remove(@rare_position(word))
  }
}

// Returns a bit for every word of a dictionary of this size.
pub fn Vocabulary.all_bits(self, word_count: Size) -> List<u64> {
  var all = List.filled(word_count.ceil_div(64), u64(0))
  all[..@bits.size].copy_from(@bits)
  set_bits(edit all, @rare)
  all
}

// Replaces each word w by numbers[w].
pub fn Vocabulary.renumber(edit self, numbers: [WordId]) {
  words = @words_from(0).map(word => numbers[word])
  self = Vocabulary.new()
  @add_all(words, numbers.size)
}

// Ends the bit set wherever that takes the least memory.
simd fn Vocabulary.of_bits(all: [u64]) -> Vocabulary {
  var end = 0, saved = 0, most_saved = 0
  for at, bits in all {
    saved += bits.count_ones() - 2
    if saved > most_saved { (end, most_saved) = (at + 1, saved) }
  }

  var rare = List<WordId>()
  for at in end..all.size { each_bit(all[at], bit => rare.push(WordId(64 * at + bit))) }
  Vocabulary { bits: all[..end], most_rare: 2 * rare.size + 32, rare }
}

fn Vocabulary.rare_position(self, word: WordId) -> Int {
  @rare.partition_point(other => other < word)
}

simd fn set_bits(edit all: [u64], words: [WordId]) {
  for word in words { all[word / 64] |= bit_of(word) }
}

fn bit_of(word: WordId) -> u64 { u64(1) << Int(word % 64) }

pub inline fn each_bit(bits: u64, visit: fn(Int)) {
  var left = bits
  while left != 0 {
    visit(masks.first_set_bit(left))
    left = masks.clear_first_set_bit(left)
  }
}
