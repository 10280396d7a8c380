// Texts' words and their counts, in under three bytes for each.
import ./dictionary { WordId }

// How often a word appears in a text. A count is never 0.
pub data Entry { word: WordId, count: u32 }

// One text's entries are in three runs, each in the order that they were given.
pub data Entries {
  singles: [u16],  // The words that appear once.
  pairs: [u16],    // A word and then its count.
  wide: [u16],     // Four items for each entry whose word or count doesn't fit in one.
}

// Every text's runs, end to end. One large list gets huge pages, which makes it quicker to jump
// from text to text.
pub type Shelf { items: List<u16> = [], spans: List<Span> = [] }

type Span { start: Size, singles_size: u32, pairs_size: u32 }

pub fn Shelf.new() -> Shelf { Shelf {} }

pub fn Shelf.text_count(self) -> Size { @spans.size }

// Adds a text, whose counts have to add up to a u32.
pub fn Shelf.add(edit self, entries: [Entry]) {
  // Each entry is written as a single and as a pair, since a branch would often be mispredicted.
  var singles = List.filled(entries.size, u16(0)), pairs = List.filled(2 * entries.size, u16(0))
  var wide = List<u16>(), singles_size = 0, pairs_size = 0
  for Entry { word, count } in entries {
    if (word | count) > u16.max_value() {
      wide.extend([u16.wrap(word), u16(word >> 16), u16.wrap(count), u16(count >> 16)])
      continue
    }

    singles[singles_size] = u16(word)
    pairs[pairs_size] = u16(word)
    pairs[pairs_size + 1] = u16(count)
    singles_size += Int(count == 1)
    pairs_size += 2 * Int(count != 1)
  }

  @spans.push(Span {
    start: @items.size,
    singles_size: u32(singles_size),
    pairs_size: u32(pairs_size),
  })

  @items.extend(singles[..singles_size])
  @items.extend(pairs[..pairs_size])
  @items.extend(wide)
}

// Replaces the texts by those of some other shelves.
pub fn Shelf.refill(edit self, take parts: List<Shelf>) {
  @items.clear()
  @spans.clear()
  for part in take parts {
    for span in part.spans {
      @spans.push(Span { ..span, start: @items.size + span.start })
    }

    @items.extend(part.items)
  }
}

pub inline fn Shelf.entries(self, text: Size) -> Entries {
  span = @spans[text]
  items = @items[span.start..(@spans.get(text + 1)?.start else @items.size)]
  rest = items[span.singles_size..]
  Entries {
    singles: items[..span.singles_size],
    pairs: rest[..span.pairs_size],
    wide: rest[span.pairs_size..],
  }
}

// For a loop that reads the rare words of these texts in turn, and has come to position `at`.
pub inline fn Shelf.prefetch_ahead(self, texts: [u32], at: Size) {
  if at == 0 {
    for text in texts.first_items(3) { @entries(text).prefetch_rare() }
  }

  if texts.get(at + 3) is some(later) { @entries(later).prefetch_rare() }
}

pub inline fn Entries.each_wide(self, visit: fn(Entry)) {
  for wide in @wide.chunks(4) {
    visit(Entry { word: join(wide[0], wide[1]), count: join(wide[2], wide[3]) })
  }
}

fn join(low: u16, high: u16) -> u32 { u32(low) | (u32(high) << 16) }

pub inline fn Entries.each(self, visit: fn(Entry)) {
  for word in @singles { visit(Entry { word, count: 1 }) }
  for at in 0..@pairs.size / 2 {
    visit(Entry { word: @pairs[2 * at], count: @pairs[2 * at + 1] })
  }

  @each_wide(visit)
}

pub fn Entries.count(self) -> Size { @singles.size + @pairs.size / 2 + @wide.size / 4 }

pub fn Entries.filter(self, keep: fn(Entry) -> Bool) -> List<Entry> {
  var kept = List<Entry>()
  @each(entry => if keep(entry) { kept.push(entry) })
  kept
}

// These fetch from the end of each run, which is where the rare words are.
pub inline fn Entries.prefetch_rare(self) { @prefetch_last(8, 3) }

pub inline fn Entries.prefetch_most(self) { @prefetch_last(32, 24) }

inline fn Entries.prefetch_last(self, lines_of_singles: Size, lines_of_pairs: Size) {
  @wide.prefetch(0)
  for line in 0..min(lines_of_singles, @singles.size / 32 + 1) {
    @singles.prefetch(@singles.size - 1 - 32 * line)
  }

  for line in 0..min(lines_of_pairs, @pairs.size / 32 + 1) {
    @pairs.prefetch(@pairs.size - 1 - 32 * line)
  }
}
