// Gives each spelling a number. Loading a school is mostly tens of millions of these lookups, so a
// short spelling is turned into a key of a fixed size, which is hashed and compared with no branch
// on its length.

// Words are numbered from 0, with no gaps.
pub type WordId = u32

const longest_keyed = 24
const batch_size = 64
const most_probes = 16
const vacant = u32.max_value()
const zeros: [u8; 8] = [0; 8]

// Pieces of a spelling, which overlap if it's short. With its size, they say what every byte is.
type SpellingKey { start: u64, middle: u64, end: u64, size_and_sample: u32 }

// A spelling that's empty or too long is stored with one of these, and looked for with the other.
const no_key = SpellingKey { start: 0, middle: 0, end: 0, size_and_sample: 0 }
const unmatched_key = SpellingKey { ..no_key, start: 1 }

pub type Dictionary {
  spellings: Text = "",  // One follows another.
  starts: List<Int> = [0],
  keys: List<SpellingKey> = [],
  // A hash table with linear probing, which is at most a third full.
  slots: List<WordId> = [vacant],
  // The words that have no key, or found no vacant slot nearby. So spellings that were chosen to
  // collide cost little more than they would in a Map.
  overflow: Map<Text, WordId> = Map(),
}

pub fn Dictionary.new() -> Dictionary { Dictionary {} }

pub fn Dictionary.word_count(self) -> Size { @keys.size }

pub fn Dictionary.spelling(self, word: WordId) -> Str {
  @spellings[@starts[word]..@starts[Int(word) + 1]]
}

pub fn Dictionary.spell_all(self, words: [WordId]) -> List<Str> {
  List.filled_by(words.size, at => {
    if words.get(at + 32) is some(later) { @starts.prefetch(later) }
    if words.get(at + 16) is some(later) { @spellings.bytes.prefetch(@starts[later]) }
    @spelling(words[at])
  })
}

pub fn Dictionary.find(self, spelling: Str) -> WordId? {
  if has_key(spelling) {
    key = key_of(spelling.bytes)
    for probe in 0..most_probes {
      word = @slots[key.slot(probe, @slots.size)]
      if word == vacant { return none }
      if @keys[word] == key { return word }
    }
  }

  try @overflow.get(spelling)
}

// Numbers each spelling, adding those that are new.
pub fn Dictionary.find_or_add_all(edit self, spellings: [Str]) -> List<WordId> {
  var words = List.filled(spellings.size, vacant), wanted = [no_key; batch_size]
  for spelling in spellings.first_items(batch_size) { spelling.bytes.prefetch(0) }
  for first in 0..spellings.size by batch_size {
    edit batch = words[first..min(first + batch_size, spellings.size)]
    if guess_words(spellings[first..], @slots, @keys, edit wanted, edit batch) { continue }
    for at, edit word in batch {
      if word == vacant {
        word = @find(spellings[first + at]) else @add(spellings[first + at])
      }
    }
  }

  words
}

// Looks in the first slot of each of a batch of spellings, and writes `vacant` for one that isn't
// there. Returns true if all were found. A lookup can miss the cache three times, so each loop
// fetches what the next will read.
simd fn guess_words(
  spellings: [Str],
  slots: [WordId],
  keys: [SpellingKey],
  edit wanted: [SpellingKey; batch_size],
  edit words: [WordId],
) -> Bool {
  require words.size <= batch_size, words.size <= spellings.size

  var homes = [0; batch_size], is_complete = true
  for at in 0..words.size {
    if spellings.get(at + batch_size) is some(later) { later.bytes.prefetch(0) }
    bytes = spellings[at].bytes
    key = if 1 <= bytes.size <= longest_keyed { key_of(bytes) } else { unmatched_key }
    wanted[at] = key
    homes[at] = key.slot(0, slots.size)
    slots.prefetch(homes[at])
  }

  for at in 0..words.size {
    words[at] = slots[homes[at]]
    keys.prefetch(words[at])
  }

  for at, edit word in words {
    if word < keys.size and keys[word] == wanted[at] { continue }
    word = vacant
    is_complete = false
  }

  is_complete
}

fn Dictionary.add(edit self, spelling: Str) -> WordId {
  word = WordId(@keys.size)
  @spellings.add(spelling)
  @starts.push(@spellings.size)
  @keys.push(if has_key(spelling) { key_of(spelling.bytes) } else { no_key })
  if 3 * @keys.size <= @slots.size { @place(word) } else { @place_all(4 * @slots.size) }
  word
}

// Gives word order[n] the number n.
pub fn Dictionary.renumber(edit self, order: [WordId]) {
  require order.size == @word_count()

  var spellings = "", starts: List<Int> = [0]
  for word in order {
    spellings.add(@spelling(word))
    starts.push(spellings.size)
  }

  @spellings = spellings
  @starts = starts
  @keys = order.map(word => @keys[word])
  @place_all(@slots.size)
}

// The words with the lowest numbers get their first choice of slot.
fn Dictionary.place_all(edit self, slot_count: Int) {
  @slots = List.filled(slot_count, vacant)
  @overflow = Map()
  for word in 0..@keys.size { @place(WordId(word)) }
}

fn Dictionary.place(edit self, word: WordId) {
  key = @keys[word]
  if key != no_key {
    for probe in 0..most_probes {
      slot = key.slot(probe, @slots.size)
      if @slots[slot] == vacant {
        @slots[slot] = word
        return
      }
    }
  }

  @overflow[copy @spelling(word)] = word
}

fn has_key(spelling: Str) -> Bool { 1 <= spelling.size <= longest_keyed }

// A spelling that's too short for a load has that load read zeros instead.
inline fn key_of(bytes: [u8]) -> SpellingKey {
  require 1 <= bytes.size <= longest_keyed

  size = bytes.size
  medium = if size >= 4 { bytes } else { zeros[..] }
  long = if size >= 8 { bytes } else { zeros[..] }
  SpellingKey {
    start: u64(medium.load_le32(0)) | (u64(medium.load_le32(medium.size - 4)) << 32),
    middle: long.load_le64(min(4, long.size - 8)),
    end: long.load_le64(min(12, long.size - 8)),
    size_and_sample: u32(size)
      | (u32(bytes[0]) << 8)
      | (u32(bytes[size / 2]) << 16)
      | (u32(bytes[size - 1]) << 24),
  }
}

inline fn SpellingKey.slot(self, probe: Int, slot_count: Size) -> Int {
  mixed = (@start ^ @middle.rotate_left(21)) +% (@end.rotate_left(43) ^ u64(@size_and_sample))
  home = Int((mixed *% 0x9e37_79b9_7f4a_7c15).mul_high(u64(slot_count)))
  if probe == 0 { home } else { (home + probe) & (slot_count - 1) }
}
