// Gives each spelling a number. Loading a school is mostly tens of millions of these lookups, so a
// short spelling is turned into a key of a fixed size, which is hashed and compared with no branch
// on its length.
part proofs/dictionary

// Words are numbered from 0, with no gaps.
pub type WordId = u32

const longest_keyed = 24
const batch_size = 64
const most_probes = 16
const vacant = u32.max_value()
const zeros: [u8; 8] = [0; 8]

// Pieces of a spelling, which overlap if it's short. With its size, they say what every byte is.
type SpellingKey { start: u64, middle: u64, end: u64, size_and_sample: u32 }

// A spelling that's empty or too long is stored with one of these, and looked for with the other.
const no_key = SpellingKey { start: 0, middle: 0, end: 0, size_and_sample: 0 }
const unmatched_key = SpellingKey { ..no_key, start: 1 }

pub type Dictionary {
  pub readonly words: ProofOnly<List<Text>> = proof_only([]),  // Each number's spelling.
  spellings: Text = "",                                        // One follows another.
  starts: List<Int> = [0],
  keys: List<SpellingKey> = [],
  lookup: Lookup = Lookup { slots: [vacant] },
}
  claim are_different(@words)
  claim are_spelled(@words, @spellings, @starts)
  claim are_keys(@keys, @words)
  claim @lookup.has_first(@words.size, @keys, @words)

type Lookup {
  // A hash table with linear probing, which is at most a third full.
  slots: List<WordId>,
  // The words that have no key, or found no vacant slot nearby. So spellings that were chosen to
  // collide cost little more than they would in a Map.
  overflow: Map<Text, WordId> = Map(),
}

pub spec fn are_different(words: [Text]) -> Bool {
  every i, a in words {
    every j, b in words { i == j or a != b }
  }
}

pub spec fn Dictionary.spells(self, word: WordId, spelling: [u8]) -> Bool {
  word < @words.size and @words[word] == spelling
}

pub spec fn is_renumbered(after: [Text], before: [Text], numbers: [WordId]) -> Bool {
  after.size == before.size == numbers.size
    and every word, number in numbers { number < after.size and after[number] == before[word] }
}

pub fn Dictionary.new() -> Dictionary {
  claim result.words.is_empty()

  Dictionary {}
}

pub fn Dictionary.word_count(self) -> Size {
  claim result == @words.size

  @keys.size
}

pub fn Dictionary.spelling(self, word: WordId) -> Str {
  claim @spells(word, result)

  @spellings[@starts[word]..@starts[Int(word) + 1]]
}

pub fn Dictionary.spell_all(self, words: [WordId]) -> List<Str> {
  List.filled_by(words.size, at => {
    if words.get(at + 32) is some(later) { @starts.prefetch(later) }
    if words.get(at + 16) is some(later) { @spellings.bytes.prefetch(@starts[later]) }
    @spelling(words[at])
  })
}

pub fn Dictionary.find(self, spelling: Str) -> WordId? {
  claim if result is some(word) {
    @spells(word, spelling)
  } else {
    every other in @words { other != spelling }
  }

  if has_key(spelling) {
    key = key_of(spelling.bytes)
    prove every word, other in @words { (@keys[word] == key) == (other == spelling) } by {
      keys_tell_apart(other, spelling)
    }

    for probe in 0..most_probes {
      invariant every earlier in 0..probe {
        @lookup.probed(key, earlier) != vacant
          and not @spells(@lookup.probed(key, earlier), spelling)
      }

      word = @lookup.slots[key.slot(probe, @lookup.slots.size)]
      if word == vacant {
        prove every at, other in @words { other != spelling } by {
          vacancy_ends_search(@lookup, at, key, other, probe)
        }

        return none
      }

      if @keys[word] == key { return word }
    }

    prove every at, other in @words { other != spelling or @lookup.overflow.has(other) } by {
      vacancy_ends_search(@lookup, at, key, other, most_probes)
    }
  }

  prove every other in @words { other != spelling or @lookup.overflow.has(other) } by {
    unfold key_or(other, no_key)
  }

  try @lookup.overflow.get(spelling)
}

// Numbers each spelling, adding those that are new.
pub fn Dictionary.find_or_add_all(edit self, spellings: [Str]) -> List<WordId> {
  claim (old @words).is_prefix_of(@words)
  claim result.size == spellings.size and every at, word in result { @spells(word, spellings[at]) }

  var words = List.filled(spellings.size, vacant), wanted = [no_key; batch_size]
  for spelling in spellings.first_items(batch_size) { spelling.bytes.prefetch(0) }
  var first: Size = 0
  while first < spellings.size {
    end = min(first + batch_size, spellings.size)
    @number_batch(spellings[first..], edit wanted, edit words[first..end])
    first = end
  }

  words
}

// Numbers as many of the spellings as `batch` has room for.
inline fn Dictionary.number_batch(
  edit self,
  spellings: [Str],
  edit wanted: [SpellingKey; batch_size],
  edit batch: [WordId],
) {
  claim (old @words).is_prefix_of(@words)
  claim every at, word in batch { @spells(word, spellings[at]) }

  is_complete = guess_words(spellings, @lookup.slots, @keys, edit wanted, edit batch)
  prove every at, word in batch {
    if is_match(@keys, word, spellings[at]) { @spells(word, spellings[at]) }
  } by {
    keys_tell_apart(@words[word], spellings[at])
  }

  if is_complete { return }
  for at in 0..batch.size {
    invariant every other, word in batch {
      (other >= at and word == vacant) or @spells(word, spellings[other])
    }

    if batch[at] == vacant { batch[at] = @find(spellings[at]) else @add(spellings[at]) }
  }
}

// Looks in the first slot of each of a batch of spellings, and writes `vacant` for one that isn't
// there. Returns true if all were found. A lookup can miss the cache three times, so each loop
// fetches what the next will read.
simd fn guess_words(
  spellings: [Str],
  slots: [WordId],
  keys: [SpellingKey],
  edit wanted: [SpellingKey; batch_size],
  edit words: [WordId],
) -> Bool {
  require words.size <= batch_size, words.size <= spellings.size
  claim every at, word in words {
    is_match(keys, word, spellings[at]) or (word == vacant and not result)
  }

  var homes = [0; batch_size], is_complete = true
  for at in 0..words.size {
    if spellings.get(at + batch_size) is some(later) { later.bytes.prefetch(0) }
    bytes = spellings[at].bytes
    key = if 1 <= bytes.size <= longest_keyed { key_of(bytes) } else { unmatched_key }
    wanted[at] = key
    homes[at] = key.slot(0, slots.size)
    slots.prefetch(homes[at])
  }

  for at in 0..words.size {
    words[at] = slots[homes[at]]
    keys.prefetch(words[at])
  }

  for at, edit word in words {
    invariant every done in 0..at {
      is_match(keys, words[done], spellings[done]) or (words[done] == vacant and not is_complete)
    }

    if word < keys.size and keys[word] == wanted[at] { continue }
    word = vacant
    is_complete = false
  }

  is_complete
}

fn Dictionary.add(edit self, spelling: Str) -> WordId {
  require @keys.size < vacant
  proved require every other in @words { other != spelling }
  claim (old @words).is_prefix_of(@words) and @spells(result, spelling)

  word = WordId(@keys.size)
  append(edit @spellings, edit @starts, spelling, @words)
  @words = proof_only(@words + [spelling])
  @keys.push(if has_key(spelling) { key_of(spelling.bytes) } else { no_key })
  if 3 * @keys.size <= @lookup.slots.size {
    @lookup.place(word, @keys, spelling, @words)
  } else {
    @lookup = Lookup.new(4 * @lookup.slots.size, @keys, @spellings, @starts, @words)
  }

  word
}

// Gives word order[n] the number n.
pub fn Dictionary.renumber(edit self, order: [WordId]) {
  require order.size == @word_count()
  proved require every i, a in order {
    every j, b in order { i == j or a != b }
  }

  claim @words.size == order.size
    and every number, word in order { (old self).spells(word, @words[number]) }

  var spellings = "", starts: List<Int> = [0]
  spec var words = List<Text>()
  for at, word in order {
    invariant are_spelled(words, spellings, starts) and words.size == at

    spelling = @spelling(word)
    append(edit spellings, edit starts, spelling, proof_only(words))
    spec words = words + [spelling]
  }

  keys = order.map(word => @keys[word])
  lookup = Lookup.new(@lookup.slots.size, keys, spellings, starts, proof_only(words))
  self = Dictionary { words: proof_only(words), spellings, starts, keys, lookup }
}

inline fn append(
  edit spellings: Text,
  edit starts: List<Int>,
  spelling: Str,
  words: ProofOnly<List<Text>>,
) {
  proved require are_spelled(words, spellings, starts)
  claim are_spelled(words + [spelling], spellings, starts)

  spellings.add(spelling)
  starts.push(spellings.size)
}

// The words with the lowest numbers get their first choice of slot.
fn Lookup.new(
  slot_count: Size,
  keys: [SpellingKey],
  spellings: Str,
  starts: [Int],
  words: ProofOnly<List<Text>>,
) -> Lookup {
  proved require are_spelled(words, spellings, starts),
    keys.size == words.size,
    words.size <= vacant
  claim result.has_first(words.size, keys, words)

  var lookup = Lookup { slots: List.filled(slot_count, vacant) }
  for word in 0..keys.size {
    lookup.place(WordId(word), keys, spellings[starts[word]..starts[word + 1]], words)
  }

  lookup
}

fn Lookup.place(
  edit self,
  word: WordId,
  keys: [SpellingKey],
  spelling: Str,
  words: ProofOnly<List<Text>>,
) {
  proved require @has_first(word, keys, words),
    word < min(words.size, vacant),
    words[word] == spelling
  claim @has_first(word + 1, keys, words)

  key = keys[word]
  if key != no_key {
    for probe in 0..most_probes {
      slot = key.slot(probe, @slots.size)
      if @slots[slot] == vacant {
        @slots[slot] = word
        prove @probed(key, probe) == word and @is_full(key, probe)
        prove every other in 0..word { @finds(other, keys[other], words[other]) } by {
          still_found(old self, self, other, keys[other], words[other])
        }

        return
      }
    }
  }

  @overflow[copy spelling] = word
}

// Unlike a word's number, this never changes.
pub fn hash_of(spelling: Str) -> u32 {
  claim never panics

  bytes = spelling.bytes
  var hash: u64 = 0
  for start in 0..bytes.size by longest_keyed {
    key = key_of(bytes[start..min(start + longest_keyed, bytes.size)])
    hash =
      stir(stir(hash ^ key.start) ^ key.middle) +% stir(stir(key.end) ^ u64(key.size_and_sample))
  }

  u32.wrap(hash)
}

fn stir(bits: u64) -> u64 { (bits *% 0x9e37_79b9_7f4a_7c15).rotate_left(32) }

fn has_key(spelling: Str) -> Bool { 1 <= spelling.size <= longest_keyed }

// A spelling that's too short for a load has that load read zeros instead.
inline fn key_of(bytes: [u8]) -> SpellingKey {
  require 1 <= bytes.size <= longest_keyed

  size = bytes.size
  medium = if size >= 4 { bytes } else { zeros[..] }
  long = if size >= 8 { bytes } else { zeros[..] }
  SpellingKey {
    start: u64(medium.load_le32(0)) | (u64(medium.load_le32(medium.size - 4)) << 32),
    middle: long.load_le64(min(4, long.size - 8)),
    end: long.load_le64(min(12, long.size - 8)),
    size_and_sample: u32(size)
      | (u32(bytes[0]) << 8)
      | (u32(bytes[size / 2]) << 16)
      | (u32(bytes[size - 1]) << 24),
  }
}

inline fn SpellingKey.slot(self, probe: Int, slot_count: Size) -> Int {
  proved require 0 <= probe < most_probes
  claim never panics

  mixed = (@start ^ @middle.rotate_left(21)) +% (@end.rotate_left(43) ^ u64(@size_and_sample))
  home = Int((mixed *% 0x9e37_79b9_7f4a_7c15).mul_high(u64(slot_count)))
  if probe == 0 { home } else { (home + probe) & (slot_count - 1) }
}
