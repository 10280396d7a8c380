// Picks out the words of a text that a learner doesn't know.
import masks
import cpu/simd
import cpu/simd512
import ../core/entries { Entries, Entry }
import ../core/vocabulary { each_bit }
import ./memory { Memory }

// What was found in the last text, and room for more.
pub type Sieve { room: List<Entry> = [], size: Size = 0 }

pub fn Sieve.new() -> Sieve { Sieve {} }

pub fn Sieve.found(self) -> edit [Entry] { @room[..@size] }

// Looks at every entry, and returns how many running words are unknown.
pub fn Sieve.sift_all(edit self, entries: Entries, memory: Memory) -> Int {
  @sift(entries, memory, Int.max_value())
}

// Unknown words are mostly rare, so this starts from the rarest, and stops once it has found the
// number of running words that are expected.
pub simd fn Sieve.sift(edit self, entries: Entries, memory: Memory, expected: Int) -> Int {
  simd512.enable()
  simd.enable_gathers()
  @room.grow_to(entries.count(), Entry { word: 0, count: 0 })
  edit room = @room[..]
  bits = memory.unknown_bits[..]
  var singles = entries.singles, pairs = entries.pairs, size: Size = 0, repeats = 0
  entries.each_wide(entry => if not memory.knows(entry.word) {
    room[size] = entry
    size += 1
    repeats += entry.count - 1
  })

  while size + repeats < expected and singles.size + pairs.size > 0 {
    (singles_start, unknown_singles) = last_unknown(singles, 1, 4, bits)
    each_bit(unknown_singles, at => {
      room[size] = Entry { word: singles[singles_start + at], count: 1 }
      size += 1
    })

    (pairs_start, unknown_pairs) = last_unknown(pairs, 2, 2, bits)
    each_bit(unknown_pairs, at => {
      entry = Entry { word: pairs[pairs_start + 2 * at], count: pairs[pairs_start + 2 * at + 1] }
      room[size] = entry
      size += 1
      repeats += entry.count - 1
    })

    singles = singles[..singles_start]
    pairs = pairs[..pairs_start]
  }

  @size = size
  size + repeats
}

// Looks at up to `rows` times 16 of the last entries of a run, which each take `stride` items.
// Returns the item at which they start, and a bit for each that's unknown.
inline fn last_unknown(run: [u16], stride: Int, rows: Int, bits: [u32]) -> (Int, u64) {
  require 1 <= stride <= 2, 1 <= rows <= 4

  var found: u64 = 0, start = run.size
  if start < 16 * stride {
    for at in 0..start / stride {
      word = run[stride * at]
      found |= u64((bits[word / 32] >> Int(word % 32)) & 1) << at
    }

    return (0, found)
  }

  for _ in 0..rows {
    if start < 16 * stride { break }
    start -= 16 * stride
    found = (found <<% 16) | unknown_in_row(run[start..start + 16 * stride], stride, bits)
  }

  (start, found)
}

// The 16 words are in order. Unless they're rare, their bits are all within one vector.
inline fn unknown_in_row(items: [u16], stride: Int, bits: [u32]) -> u16 {
  require 1 <= stride <= 2, items.size == 16 * stride

  var words = [u32(0); 16], nearby = [u32(0); 16]
  for k in 0..16 { words[k] = items[stride * k] }
  first = Int(items[0] / 32)
  if items[15 * stride] / 32 < first + 16 {
    var window = [u32(0); 16]
    some_bits = bits[first..first + 16]
    for k in 0..16 { window[k] = some_bits[k] }
    for k in 0..16 { nearby[k] = window[(words[k] / 32 -% u32(first)) & 15] }
  } else {
    for k in 0..16 { nearby[k] = bits[words[k] / 32] }
  }

  masks.bitmask_x16(k => i32.wrap(nearby[k] <<% Int(~words[k] & 31)) < 0)
}
