// For each word, a list of texts and how often each has it.
import ./dictionary { WordId }

// Pairs of a text and a count come first, and then the texts that have the word once.
type ShortList { items: List<u16> = [], pairs_end: u32 = 0, has_wide: Bool = false }

// A posting whose text or count doesn't fit in 16 bits.
type Wide { text: u32, count: u32 }

pub type Postings { lists: List<ShortList> = [], wide: Map<WordId, List<Wide>> = Map() }

pub fn Postings.new() -> Postings { Postings {} }

pub fn Postings.grow_to(edit self, word_count: Size) { @lists.grow_to(word_count, ShortList {}) }

pub fn Postings.reserve(edit self, word: WordId, text_count: Size) {
  @lists[word].items.reserve_exact(text_count + text_count / 4 + 2)
}

pub inline fn Postings.add(edit self, word: WordId, text: u32, count: u32) {
  edit list = @lists[word]
  if max(text, count) > u16.max_value() {
    list.has_wide = true
    @wide.get_or_insert(word, []).push(Wide { text, count })
  } else if count == 1 {
    list.items.push(u16(text))
  } else {
    for item in [u16(text), u16(count)] {
      list.items.push(item)
      list.items.swap(list.pairs_end, list.items.size - 1)
      list.pairs_end += 1
    }
  }
}

pub inline fn Postings.prefetch(self, words: [WordId]) {
  for word in words.first_items(8) { @lists.prefetch(word) }
}

// Calls `visit(at, text, count)` for each posting of each words[at].
pub inline fn Postings.each(self, words: [WordId], visit: fn(Int, u32, u32)) {
  lists = @lists[..]
  @prefetch(words)
  for word in words.first_items(4) { lists[word].prefetch() }
  for at, word in words {
    if words.get(at + 8) is some(later) { lists.prefetch(later) }
    if words.get(at + 4) is some(later) { lists[later].prefetch() }
    list = lists[word]
    pairs = list.items[..list.pairs_end]
    for pair in 0..pairs.size / 2 { visit(at, pairs[2 * pair], pairs[2 * pair + 1]) }
    for text in list.items[list.pairs_end..] { visit(at, text, 1) }
    if list.has_wide {
      for wide in @wide[word] { visit(at, wide.text, wide.count) }
    }
  }
}

inline fn ShortList.prefetch(self) {
  for at in 0..@items.size by 32 { @items.prefetch(at) }
}
