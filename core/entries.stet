// A text's words and their counts, in under three bytes for each.
import ./dictionary { WordId }

// How often a word appears in a text. A count is never 0.
pub data Entry { word: WordId, count: u32 }

// The items are in three runs, each in the order that the entries were given:
// - singles, which are the words that appear once
// - pairs of a word and its count
// - wide entries, whose word or count doesn't fit in 16 bits, and which take four items each
pub type Entries { items: List<u16>, singles_end: u32, pairs_end: u32 }

// The counts have to add up to a u32.
pub fn Entries.new(entries: [Entry]) -> Entries {
  // Each entry is written as a single and as a pair, since a branch would often be mispredicted.
  var singles = List.filled(entries.size, u16(0)), pairs = List.filled(2 * entries.size, u16(0))
  var wide = List<u16>(), singles_size = 0, pairs_size = 0
  for Entry { word, count } in entries {
    if (word | count) > u16.max_value() {
      wide.extend([u16.wrap(word), u16(word >> 16), u16.wrap(count), u16(count >> 16)])
      continue
    }

    singles[singles_size] = u16(word)
    pairs[pairs_size] = u16(word)
    pairs[pairs_size + 1] = u16(count)
    singles_size += Int(count == 1)
    pairs_size += 2 * Int(count != 1)
  }

  var items = List<u16>()
  items.reserve_exact(singles_size + pairs_size + wide.size)
  items.extend(singles[..singles_size])
  items.extend(pairs[..pairs_size])
  items.extend(wide)
  Entries { items, singles_end: u32(singles_size), pairs_end: u32(singles_size + pairs_size) }
}

pub fn Entries.singles(self) -> [u16] { @items[..@singles_end] }

pub fn Entries.pairs(self) -> [u16] { @items[@singles_end..@pairs_end] }

pub inline fn Entries.each_wide(self, visit: fn(Entry)) {
  for wide in @items[@pairs_end..].chunks(4) {
    visit(Entry { word: join(wide[0], wide[1]), count: join(wide[2], wide[3]) })
  }
}

fn join(low: u16, high: u16) -> u32 { u32(low) | (u32(high) << 16) }

pub inline fn Entries.each(self, visit: fn(Entry)) {
  for word in @singles() { visit(Entry { word, count: 1 }) }
  pairs = @pairs()
  for at in 0..pairs.size / 2 {
    visit(Entry { word: pairs[2 * at], count: pairs[2 * at + 1] })
  }

  @each_wide(visit)
}

pub fn Entries.count(self) -> Size {
  @singles().size + @pairs().size / 2 + @items[@pairs_end..].size / 4
}

pub fn Entries.filter(self, keep: fn(Entry) -> Bool) -> List<Entry> {
  var kept = List<Entry>()
  @each(entry => if keep(entry) { kept.push(entry) })
  kept
}

pub inline fn Entries.prefetch_all(self) {
  for at in 0..min(@items.size, 2048) by 32 { @items.prefetch(at) }
}

// Fetches the end of each run, which is where the rare words are.
pub inline fn Entries.prefetch_rare(self) {
  for line in 0..6 { @items.prefetch(Int(@singles_end) - 32 * line) }
  for line in 0..4 { @items.prefetch(@items.size - 1 - 32 * line) }
}
