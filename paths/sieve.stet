// Picks out the words of a text that a learner doesn't know.
import ../core/entries { Entries, Entry }
import ./memory { Memory }

// What was found in the last text, and room for more.
pub type Sieve { room: List<Entry> = [], size: Size = 0 }

pub fn Sieve.new() -> Sieve { Sieve {} }

pub fn Sieve.found(self) -> edit [Entry] { @room[..@size] }

// Looks at every entry, and returns how many running words are unknown.
pub fn Sieve.sift_all(edit self, entries: Entries, memory: Memory) -> Int {
  @sift(entries, memory, Int.max_value())
}

// Unknown words are mostly rare, so this starts from the rarest, and stops once it has found the
// number of running words that are expected.
pub simd fn Sieve.sift(edit self, entries: Entries, memory: Memory, expected: Int) -> Int {
  @room.grow_to(entries.count() + 16, Entry { word: 0, count: 0 })
  edit room = @room[..]
  left = memory.left[..]
  var singles = entries.singles(), pairs = entries.pairs(), size: Size = 0, extra = 0
  entries.each_wide(entry => consider(entry, left, edit room, edit size, edit extra))
  while size + extra < expected and singles.size >= 16 {
    for word in singles.last_items(16) {
      consider(Entry { word, count: 1 }, left, edit room, edit size, edit extra)
    }

    singles = singles[..singles.size - 16]
    if pairs.size < 8 { continue }
    some_pairs = pairs[pairs.size - 8..]
    for at in 0..4 {
      consider(
        Entry { word: some_pairs[2 * at], count: some_pairs[2 * at + 1] },
        left,
        edit room,
        edit size,
        edit extra,
      )
    }

    pairs = pairs[..pairs.size - 8]
  }

  if size + extra < expected {
    for word in singles {
      consider(Entry { word, count: 1 }, left, edit room, edit size, edit extra)
    }

    for at in 0..pairs.size / 2 {
      consider(
        Entry { word: pairs[2 * at], count: pairs[2 * at + 1] },
        left,
        edit room,
        edit size,
        edit extra,
      )
    }
  }

  @size = size
  size + extra
}

// Keeps an entry if it's unknown, with no branch. `extra` counts the repeats of the words kept.
inline fn consider(entry: Entry, left: [u8], edit room: [Entry], edit size: Size, edit extra: Int) {
  is_unknown = Int(left[entry.word] != 0)
  room[size] = entry
  size += is_unknown
  extra += is_unknown * (entry.count - 1)
}
