// Picks out the words of a text that a learner doesn't know.
part proofs/sieve

import masks
import cpu/simd
import cpu/simd512
import ../core/dictionary { WordId }
import ../core/entries { Entries, Entry, Runs, pairs_in, singles_in }
import ../core/sums { count_in, is_ordered, is_text, total }
import ./memory { Memory, is_marked }

// What was found in the last text, and room for more.
pub type Sieve { room: List<Entry> = [], size: Size = 0 }

pub fn Sieve.new() -> Sieve { Sieve {} }

pub fn Sieve.found(self) -> [Entry] {
  claim result == @listed()

  @room[..@size]
}

pub spec fn Sieve.listed(self) -> [Entry] { @room[..min(@size, @room.size)] }

// It has each unknown word once, with its count, and nothing else.
pub spec fn Sieve.has_unknown(self, entries: [Entry], memory: Memory) -> Bool {
  sums.has_no_repeats(@listed())
    and (every entry in @listed() { memory.needs(entry.word) > 0 })
    and every word: WordId {
      count_in(@listed(), word) == if memory.needs(word) > 0 { count_in(entries, word) } else { 0 }
    }
}

// Looks at every entry, and returns how many running words are unknown.
pub fn Sieve.sift_all(edit self, entries: Entries, memory: Memory) -> Int {
  spec all = entries.runs().all()

  claim if is_text(entries.runs()) {
    result == memory.unknown_in(all) and @has_unknown(all, memory)
  }

  @sift(entries, memory, Int.max_value())
}

// Unknown words are mostly rare, so this starts from the rarest, and stops once it has found the
// number of running words that are expected.
pub simd fn Sieve.sift(edit self, entries: Entries, memory: Memory, expected: Int) -> Int {
  spec runs = entries.runs()

  claim if is_text(runs) and expected >= memory.unknown_in(runs.all()) {
    result == memory.unknown_in(runs.all()) and @has_unknown(runs.all(), memory)
  }

  simd512.enable()
  simd.enable_gathers()
  @room.grow_to(entries.count(), Entry { word: 0, count: 0 })
  edit room = @room[..]
  bits = memory.unknown_bits[..]
  var singles = entries.singles.size, pairs = entries.pairs.size / 2, size: Size = 0, found = 0
  take_wide(entries, memory, edit room, edit size, edit found)
  while found < expected and singles + pairs > 0 {
    invariant not is_text(runs) or is_sifted(room[..size], runs, singles, pairs, bits)

    spec (earlier, singles_end, pairs_end) = (room[..size], singles, pairs)
    singles = take_last(entries.singles, singles, 1, bits, edit room, edit size, edit found)
    pairs = take_last(entries.pairs, pairs, 2, bits, edit room, edit size, edit found)
    proof if is_text(runs) {
      more_is_sifted(earlier, room[..size], runs, singles, singles_end, pairs, pairs_end, bits)
    }
  }

  proof if is_text(runs) and expected >= memory.unknown_in(runs.all()) {
    nothing_is_left(
      room[..size],
      marked(runs.singles[..singles], bits) + marked(runs.pairs[..pairs], bits),
      runs.all(),
      memory,
    )
  }

  @size = size
  found
}

inline fn take_wide(
  entries: Entries,
  memory: Memory,
  edit room: [Entry],
  edit size: Size,
  edit found: Int,
) {
  proved require size == 0, found == 0
  claim size <= room.size
    and room[..size] == marked(entries.runs().wide, memory.unknown_bits)
    and found == total(room[..size])

  for at in 0..entries.wide.size / 4 {
    invariant size <= room.size and found == total(room[..size])

    entry = entries.wide_entry(at)
    if not memory.knows(entry.word) { put(entry, edit room, edit size, edit found) }
  }
}

// Takes the unknown words from the last few of a run's first `end` entries, which each take
// `stride` items. Returns how many entries are left.
inline fn take_last(
  items: [u16],
  end: Int,
  stride: Int,
  bits: [u32],
  edit room: [Entry],
  edit size: Size,
  edit found: Int,
) -> Int {
  spec run = run_in(items, stride)

  require 1 <= stride <= 2
  proved require 0 <= end <= run.size, size <= room.size and found == total(room[..size])
  claim 0 <= result <= end and size <= room.size and found == total(room[..size])
  claim not is_ordered(run)
    or room[..size] == (old room)[..old size] + marked(run[result..end], bits)

  (start, unknown) = last_unknown(items, end, stride, bits)
  var left = unknown
  spec var from = start
  while left != 0 {
    invariant start <= from <= end and size <= room.size and found == total(room[..size])
    invariant every k in 0..64 {
      has_bit(left, k) == (start + k >= from and has_bit(unknown, k))
    }

    invariant not is_ordered(run)
      or room[..size] == (old room)[..old size] + marked(run[start..from], bits)

    at = start + masks.first_set_bit(left)
    proof if is_ordered(run) {
      known_words_are_passed(run, start, from, at, end, unknown, bits)
    }

    entry = Entry {
      word: items[stride * at],
      count: if stride == 1 { 1 } else { items[2 * at + 1] },
    }

    prove entry == run[at] and run[start..at + 1] == run[start..at] + [entry]
    put(entry, edit room, edit size, edit found)
    spec from = at + 1
    left = masks.clear_first_set_bit(left)
  }

  proof if is_ordered(run) {
    known_words_are_passed(run, start, from, end, end, unknown, bits)
  }

  start
}

inline fn put(entry: Entry, edit room: [Entry], edit size: Size, edit found: Int) {
  claim size == old size + 1 <= room.size and room[..size] == (old room)[..old size] + [entry]
  claim found == old found + entry.count

  room[size] = entry
  size += 1
  found += entry.count
}

// Looks at the entries in up to 64 items before entry `end`. Returns the first of them, and a bit
// for each that's unknown.
inline fn last_unknown(items: [u16], end: Int, stride: Int, bits: [u32]) -> (Int, u64) {
  spec run = run_in(items, stride)

  require 1 <= stride <= 2
  proved require 0 <= end <= run.size
  claim is_mask_of(result.1, run, result.0, end, bits)

  var found: u64 = 0, start = end
  if end < 16 {
    for at in 0..end {
      word = items[stride * at]
      found = with_bit_from(found, at, bits[word / 32], Int(word % 32))
    }

    return (0, found)
  }

  for row in 0..4 / stride {
    invariant start == end - 16 * row and is_mask_of(found, run, start, end, bits)

    if start < 16 { break }
    start -= 16
    some_items = items[stride * start..][..16 * stride]
    var words = [u32(0); 16]
    for k in 0..16 { words[k] = some_items[stride * k] }
    prove every k in 0..16 { words[k] == run[start + k].word }
    found = shift_in(found, unknown_in_row(words, some_items[0], some_items[15 * stride], bits))
  }

  (start, found)
}

inline fn with_bit_from(mask: u64, at: Int, source: u32, position: Int) -> u64 {
  require 0 <= at < 16, 0 <= position < 32
  claim every k in 0..64 {
    has_bit(result, k) == (has_bit(mask, k) or (k == at and has_bit(source, position)))
  } by bits

  mask | (u64((source >> position) & 1) << at)
}

inline fn shift_in(mask: u64, low: u16) -> u64 {
  claim every k in 0..64 {
    has_bit(result, k) == if k < 16 { has_bit(low, k) } else { has_bit(mask, k - 16) }
  } by bits

  (mask <<% 16) | low
}

// The 16 words are in order. Unless they're rare, their bits are all within one vector.
inline fn unknown_in_row(words: [u32; 16], lowest: u16, highest: u16, bits: [u32]) -> u16 {
  claim if every k in 0..16 { lowest <= words[k] <= highest } {
    every k in 0..16 { has_bit(result, k) == is_marked(bits, words[k]) }
  }

  var nearby = [u32(0); 16]
  first = Int(lowest / 32)
  if highest / 32 < first + 16 {
    var window = [u32(0); 16]
    some_bits = bits[first..first + 16]
    for k in 0..16 { window[k] = some_bits[k] }
    for k in 0..16 { nearby[k] = window[(words[k] / 32 -% u32(first)) & 15] }
  } else {
    for k in 0..16 { nearby[k] = bits[words[k] / 32] }
  }

  prove every k in 0..16 {
    if lowest <= words[k] <= highest { bits.get(words[k] / 32) == nearby[k] }
  }

  masks.bitmask_x16(k => has_word_bit(nearby[k], words[k]))
}

inline fn has_word_bit(bits: u32, word: u32) -> Bool {
  claim result == has_bit(bits, word % 32) by bits

  i32.wrap(bits <<% Int(~word & 31)) < 0
}
