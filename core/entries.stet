// Texts' words and their counts, in under three bytes for each.
part proofs/entries

import ./dictionary { WordId }

// How often a word appears in a text. A count is never 0.
pub data Entry { word: WordId, count: u32 }

// One text's entries are in three runs, each in the order that they were given.
pub data Entries {
  singles: [u16],  // The words that appear once.
  pairs: [u16],    // A word and then its count.
  wide: [u16],     // Four items for each entry whose word or count doesn't fit in one.
}

// What those runs stand for.
pub spec data Runs { singles: List<Entry>, pairs: List<Entry>, wide: List<Entry> }

pub spec fn Runs.all(self) -> [Entry] { @singles + @pairs + @wide }

pub spec fn Runs.of(entries: [Entry]) -> Runs {
  Runs {
    singles: entries.filter(entry => not is_wide(entry) and entry.count == 1),
    pairs: entries.filter(entry => not is_wide(entry) and entry.count != 1),
    wide: entries.filter(entry => is_wide(entry)),
  }
}

pub spec fn is_wide(entry: Entry) -> Bool { entry.word > 0xffff or entry.count > 0xffff }

pub spec fn Entries.runs(self) -> Runs {
  Runs { singles: singles_in(@singles), pairs: pairs_in(@pairs), wide: wide_in(@wide) }
}

pub spec fn singles_in(items: [u16]) -> [Entry] { items.map(word => Entry { word, count: 1 }) }

pub spec fn pairs_in(items: [u16]) -> [Entry] {
  range_list(0, items.size / 2).map(at => Entry { word: items[2 * at], count: items[2 * at + 1] })
}

pub spec fn wide_in(items: [u16]) -> [Entry] {
  range_list(0, items.size / 4).map(at => {
    Entry {
      word: join(items[4 * at], items[4 * at + 1]),
      count: join(items[4 * at + 2], items[4 * at + 3]),
    }
  })
}

// Every text's runs, end to end. One large list gets huge pages, which makes it quicker to jump
// from text to text.
pub type Shelf {
  items: List<u16> = [],
  spans: List<Span> = [],
  pub readonly texts: ProofOnly<List<Runs>> = proof_only([]),
}
  claim are_stored(@texts, @items, @spans)

type Span { start: Size, end: Size, singles_size: u32, pairs_size: u32 }

pub fn Shelf.new() -> Shelf {
  claim result.texts.is_empty()

  Shelf {}
}

pub fn Shelf.text_count(self) -> Size {
  claim result == @texts.size

  @spans.size
}

// Adds a text, whose counts have to add up to a u32.
pub fn Shelf.add(edit self, entries: [Entry]) {
  claim @texts == old @texts + [Runs.of(entries)]

  // Each entry is written as a single and as a pair, since a branch would often be mispredicted.
  var singles = List.filled(entries.size, u16(0)), pairs = List.filled(2 * entries.size, u16(0))
  var wide = List<u16>(), singles_size = 0, pairs_size = 0
  for at, entry in entries {
    invariant 0 <= singles_size <= at and 0 <= pairs_size <= 2 * at and pairs_size % 2 == 0
    invariant singles_in(singles[..singles_size]) == Runs.of(entries[..at]).singles
    invariant pairs_in(pairs[..pairs_size]) == Runs.of(entries[..at]).pairs
    invariant wide_in(wide) == Runs.of(entries[..at]).wide

    Entry { word, count } = entry
    prove ((word | count) > 0xffff) == is_wide(entry)
    if (word | count) > u16.max_value() {
      proof one_more_wide(wide, entry)
      wide.extend([u16.wrap(word), u16(word >> 16), u16.wrap(count), u16(count >> 16)])
      continue
    }

    singles[singles_size] = u16(word)
    pairs[pairs_size] = u16(word)
    pairs[pairs_size + 1] = u16(count)
    singles_size += Int(count == 1)
    pairs_size += 2 * Int(count != 1)
  }

  @push(Entries { singles: singles[..singles_size], pairs: pairs[..pairs_size], wide })
}

fn Shelf.push(edit self, entries: Entries) {
  proved require entries.is_whole()
  claim @texts == old @texts + [entries.runs()]

  start = @items.size
  @items.extend(entries.singles)
  @items.extend(entries.pairs)
  @items.extend(entries.wide)
  span = Span {
    start,
    end: @items.size,
    singles_size: u32(entries.singles.size),
    pairs_size: u32(entries.pairs.size),
  }

  @spans.push(span)
  @texts = proof_only(@texts + [entries.runs()])
}

// Replaces the texts by those of some other shelves.
pub fn Shelf.refill(edit self, take parts: List<Shelf>) {
  claim @texts == parts.flat_map(part => part.texts)

  @items.clear()
  @spans.clear()
  @texts = proof_only([])
  for part in take parts {
    spec earlier = @texts
    for text in 0..part.text_count() {
      invariant @texts == earlier + part.texts[..text]

      @push(part.entries(text))
    }
  }
}

pub inline fn Shelf.entries(self, text: Size) -> Entries {
  claim text < @texts.size and result.runs() == @texts[text] and result.is_whole()

  span = @spans[text]
  pairs_start = span.start + span.singles_size
  wide_start = pairs_start + span.pairs_size
  Entries {
    singles: @items[span.start..pairs_start],
    pairs: @items[pairs_start..wide_start],
    wide: @items[wide_start..span.end],
  }
}

pub spec fn Entries.is_whole(self) -> Bool {
  @pairs.size % 2 == 0 and every entry in wide_in(@wide) { is_wide(entry) }
}

// For a loop that reads the rare words of these texts in turn, and has come to position `at`.
pub inline fn Shelf.prefetch_ahead(self, texts: [u32], at: Size) {
  if at == 0 {
    for text in texts.first_items(3) { @entries(text).prefetch_rare() }
  }

  if texts.get(at + 3) is some(later) { @entries(later).prefetch_rare() }
}

pub inline fn Entries.wide_entry(self, at: Size) -> Entry {
  claim at < @wide.size / 4 and result == wide_in(@wide)[at]

  Entry {
    word: join(@wide[4 * at], @wide[4 * at + 1]),
    count: join(@wide[4 * at + 2], @wide[4 * at + 3]),
  }
}

fn join(low: u16, high: u16) -> u32 { u32(low) | (u32(high) << 16) }

// Calls `visit(position, entry)` for each entry. A proof uses the position to say which are done.
pub inline fn Entries.each(self, visit: fn(Int, Entry)) {
  for at, word in @singles { visit(at, Entry { word, count: 1 }) }
  for at in 0..@pairs.size / 2 {
    visit(@singles.size + at, Entry { word: @pairs[2 * at], count: @pairs[2 * at + 1] })
  }

  for at in 0..@wide.size / 4 { visit(@singles.size + @pairs.size / 2 + at, @wide_entry(at)) }
}

// Counts the running words that pass a test.
pub inline fn Entries.count_where(self, is_counted: fn(WordId) -> Bool) -> u32 {
  claim result == @runs().all().sum(entry => if is_counted(entry.word) { entry.count } else { 0 })

  var total: u32 = 0
  @each((at, entry) => {
    invariant total
      == @runs().all()[..at].sum(done => if is_counted(done.word) { done.count } else { 0 })

    total += if is_counted(entry.word) { entry.count } else { 0 }
  })

  total
}

pub fn Entries.count(self) -> Size { @singles.size + @pairs.size / 2 + @wide.size / 4 }

pub fn Entries.list(self) -> List<Entry> {
  claim result == @runs().all()

  var listed = List<Entry>()
  @each((at, entry) => {
    invariant listed == @runs().all()[..at]

    listed.push(entry)
  })

  listed
}

pub fn Entries.filter(self, keep: fn(Entry) -> Bool) -> List<Entry> {
  claim result == @runs().all().filter(keep)

  var kept = List<Entry>()
  @each((at, entry) => {
    invariant kept == @runs().all()[..at].filter(keep)

    prove entry == @runs().all()[at]
    if keep(entry) { kept.push(entry) }
  })

  kept
}

// These fetch from the end of each run, which is where the rare words are.
pub inline fn Entries.prefetch_rare(self) { @prefetch_last(8, 3) }

pub inline fn Entries.prefetch_most(self) { @prefetch_last(32, 24) }

inline fn Entries.prefetch_last(self, lines_of_singles: Size, lines_of_pairs: Size) {
  @wide.prefetch(0)
  for line in 0..min(lines_of_singles, @singles.size / 32 + 1) {
    @singles.prefetch(@singles.size - 1 - 32 * line)
  }

  for line in 0..min(lines_of_pairs, @pairs.size / 32 + 1) {
    @pairs.prefetch(@pairs.size - 1 - 32 * line)
  }
}
