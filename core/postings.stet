// For each word, a list of texts and how often each has it.
part proofs/postings

import ./counters { add_times, is_down, is_listed, keeps_listed, moved, take_away }
import ./dictionary { WordId }
import ./marks { marked_sum, one_amount_changes }

// Pairs of a text and a count come first, and then the texts that have the word once.
type ShortList { items: List<u16> = [], pairs_end: u32 = 0, has_wide: Bool = false }
  claim @pairs_end % 2 == 0 and @pairs_end <= @items.size

// A posting whose text or count doesn't fit in 16 bits.
type Wide { text: u32, count: u32 }

pub type Postings { lists: List<ShortList> = [], wide: Map<WordId, List<Wide>> = Map() }
  claim every word, _ in @wide { word < @lists.size and @lists[word].has_wide }

pub spec fn Postings.count(self, word: WordId, text: Int) -> Int {
  list = @lists.get(word) else return 0
  list.count(text) + if @wide.get(word) is some(wide) { in_wide(wide, text) } else { 0 }
}

pub spec fn Postings.counts_as(self, other: Postings) -> Bool {
  every word: WordId {
    every text: Size { @count(word, text) == other.count(word, text) }
  }
}

pub fn Postings.new() -> Postings {
  claim every word: WordId {
    every text: Size { result.count(word, text) == 0 }
  }

  Postings {}
}

pub fn Postings.grow_to(edit self, word_count: Size) {
  claim @counts_as(old self)

  @lists.grow_to(word_count, ShortList {})
}

pub fn Postings.reserve(edit self, word: WordId, text_count: Size) {
  claim @counts_as(old self)

  @lists[word].items.reserve_exact(text_count + text_count / 4 + 2)
}

pub inline fn Postings.add(edit self, word: WordId, text: u32, count: u32) {
  claim every any_word: WordId {
    every any_text: Size {
      @count(any_word, any_text)
        == (old self).count(any_word, any_text)
          + if any_word == word and any_text == text { count } else { 0 }
    }
  }

  if max(text, count) > u16.max_value() {
    @lists[word].has_wide = true
    @wide.get_or_insert(word, []).push(Wide { text, count })
  } else {
    @lists[word].add(u16(text), u16(count))
  }
}

inline fn ShortList.add(edit self, text: u16, count: u16) {
  claim every other: Size {
    @count(other) == (old self).count(other) + if other == text { count } else { 0 }
  }

  if count == 1 {
    @items.push(text)
  } else {
    put_at(edit @items, @pairs_end, text)
    put_at(edit @items, Int(@pairs_end) + 1, count)
    @pairs_end += 2
  }
}

// The item that was there moves to the end.
inline fn put_at(edit items: List<u16>, at: Size, item: u16) {
  claim at < items.size == (old items).size + 1 and items[..at + 1] == (old items)[..at] + [item]
  claim every text: Size {
    in_singles(items[at + 1..], text) == in_singles((old items)[at..], text)
  }

  items.push(item)
  items.swap(at, items.size - 1)
}

// Adds a multiple of these words' counts to each text's counter.
pub inline fn Postings.add_to(self, words: [WordId], factor: u32, edit counters: [u32]) {
  claim every text, counter in counters {
    counter == moved((old counters)[text], factor, words.sum(word => @count(word, text)))
  }

  lists = @lists[..]
  @prefetch_first(words)
  for at, word in words {
    invariant every text, counter in counters {
      counter == moved((old counters)[text], factor, words[..at].sum(done => @count(done, text)))
    }

    prefetch_ahead(lists, words, at)
    list = lists[word]
    add_pairs(list.items[..list.pairs_end], factor, edit counters)
    add_singles(list.items[list.pairs_end..], factor, edit counters)
    if list.has_wide { add_wide(@wide[word], factor, edit counters) }
  }
}

inline fn add_pairs(pairs: [u16], factor: u32, edit counters: [u32]) {
  claim every text, counter in counters {
    counter == moved((old counters)[text], factor, in_pairs(pairs, pairs.size / 2, text))
  }

  for at in 0..pairs.size / 2 {
    invariant every text, counter in counters {
      counter == moved((old counters)[text], factor, in_pairs(pairs, at, text))
    }

    text = pairs[2 * at]
    counters[text] = add_times(counters[text], factor, pairs[2 * at + 1])
  }
}

inline fn add_singles(texts: [u16], factor: u32, edit counters: [u32]) {
  claim every text, counter in counters {
    counter == moved((old counters)[text], factor, in_singles(texts, text))
  }

  for at, next in texts {
    invariant every text, counter in counters {
      counter == moved((old counters)[text], factor, in_singles(texts[..at], text))
    }

    counters[next] = add_times(counters[next], factor, 1)
  }
}

fn add_wide(wide: [Wide], factor: u32, edit counters: [u32]) {
  claim every text, counter in counters {
    counter == moved((old counters)[text], factor, in_wide(wide, text))
  }

  for at, next in wide {
    invariant every text, counter in counters {
      counter == moved((old counters)[text], factor, in_wide(wide[..at], text))
    }

    counters[next.text] = add_times(counters[next.text], factor, next.count)
  }
}

// Subtracts these words' counts, and lists the texts whose counters go below 0.
pub inline fn Postings.count_down(
  self,
  words: [WordId],
  edit counters: [u32],
  edit passed: List<u32>,
) {
  claim keeps_listed(passed, old passed) and every text, counter in counters {
    is_down(
      counter,
      (old counters)[text],
      words.sum(word => @count(word, text)),
      is_listed(passed, text),
    )
  }

  lists = @lists[..]
  @prefetch_first(words)
  for at, word in words {
    invariant keeps_listed(passed, old passed) and every text, counter in counters {
      is_down(
        counter,
        (old counters)[text],
        words[..at].sum(done => @count(done, text)),
        is_listed(passed, text),
      )
    }

    prefetch_ahead(lists, words, at)
    list = lists[word]
    take_pairs(list.items[..list.pairs_end], edit counters, edit passed)
    take_singles(list.items[list.pairs_end..], edit counters, edit passed)
    if list.has_wide { take_wide(@wide[word], edit counters, edit passed) }
  }
}

inline fn take_pairs(pairs: [u16], edit counters: [u32], edit passed: List<u32>) {
  claim keeps_listed(passed, old passed) and every text, counter in counters {
    is_down(
      counter,
      (old counters)[text],
      in_pairs(pairs, pairs.size / 2, text),
      is_listed(passed, text),
    )
  }

  for at in 0..pairs.size / 2 {
    invariant keeps_listed(passed, old passed) and every text, counter in counters {
      is_down(counter, (old counters)[text], in_pairs(pairs, at, text), is_listed(passed, text))
    }

    take_away(edit counters, pairs[2 * at], pairs[2 * at + 1], edit passed)
  }
}

inline fn take_singles(texts: [u16], edit counters: [u32], edit passed: List<u32>) {
  claim keeps_listed(passed, old passed) and every text, counter in counters {
    is_down(counter, (old counters)[text], in_singles(texts, text), is_listed(passed, text))
  }

  for at, next in texts {
    invariant keeps_listed(passed, old passed) and every text, counter in counters {
      is_down(counter, (old counters)[text], in_singles(texts[..at], text), is_listed(passed, text))
    }

    take_away(edit counters, next, 1, edit passed)
  }
}

fn take_wide(wide: [Wide], edit counters: [u32], edit passed: List<u32>) {
  claim keeps_listed(passed, old passed) and every text, counter in counters {
    is_down(counter, (old counters)[text], in_wide(wide, text), is_listed(passed, text))
  }

  for at, next in wide {
    invariant keeps_listed(passed, old passed) and every text, counter in counters {
      is_down(counter, (old counters)[text], in_wide(wide[..at], text), is_listed(passed, text))
    }

    take_away(edit counters, next.text, next.count, edit passed)
  }
}

// Adds each word's counts in the marked texts to that word's total.
pub fn Postings.count_marked(self, words: [WordId], marks: [u32], edit totals: [Int]) {
  require totals.size == words.size
  claim every at, word in words { totals[at] == (old totals)[at] + @marked_count(word, marks) }

  @prefetch_first(words)
  for next in 0..words.size {
    prefetch_ahead(@lists, words, next)
    totals[next] += @count_one_marked(words[next], marks)
  }
}

pub spec fn Postings.marked_count(self, word: WordId, marks: [u32]) -> Int {
  opaque
  marked_sum(marks, marks.size, text => @count(word, text))
}

inline fn Postings.count_one_marked(self, word: WordId, marks: [u32]) -> Int {
  claim result == @marked_count(word, marks)

  list = @lists[word]
  short = marked_pairs(list.items[..list.pairs_end], marks)
    + marked_singles(list.items[list.pairs_end..], marks)
  if list.has_wide { short + marked_wide(@wide[word], marks) } else { short }
}

inline fn marked_pairs(pairs: [u16], marks: [u32]) -> Int {
  claim result == marked_sum(marks, marks.size, text => in_pairs(pairs, pairs.size / 2, text))

  var total = 0
  for at in 0..pairs.size / 2 {
    invariant total == marked_sum(marks, marks.size, text => in_pairs(pairs, at, text))

    total += if marks[pairs[2 * at]] != 0 { pairs[2 * at + 1] } else { 0 }
    proof one_amount_changes(
      marks,
      pairs[2 * at],
      text => in_pairs(pairs, at, text),
      text => in_pairs(pairs, at + 1, text),
    )
  }

  total
}

inline fn marked_singles(texts: [u16], marks: [u32]) -> Int {
  claim result == marked_sum(marks, marks.size, text => in_singles(texts, text))

  var total = 0
  for at, next in texts {
    invariant total == marked_sum(marks, marks.size, text => in_singles(texts[..at], text))

    total += if marks[next] != 0 { 1 } else { 0 }
    spec (before, after) = (texts[..at], texts[..at + 1])
    proof one_amount_changes(
      marks,
      next,
      text => in_singles(before, text),
      text => in_singles(after, text),
    )
  }

  total
}

inline fn marked_wide(wide: [Wide], marks: [u32]) -> Int {
  claim result == marked_sum(marks, marks.size, text => in_wide(wide, text))

  var total = 0
  for at, next in wide {
    invariant total == marked_sum(marks, marks.size, text => in_wide(wide[..at], text))

    total += if marks[next.text] != 0 { next.count } else { 0 }
    spec (before, after) = (wide[..at], wide[..at + 1])
    proof one_amount_changes(
      marks,
      next.text,
      text => in_wide(before, text),
      text => in_wide(after, text),
    )
  }

  total
}

pub inline fn Postings.prefetch(self, words: [WordId]) {
  for word in words.first_items(8) { @lists.prefetch(word) }
}

// Calls `visit(at, text, count)` for each posting of each words[at].
pub inline fn Postings.each(self, words: [WordId], visit: fn(Int, u32, u32)) {
  lists = @lists[..]
  @prefetch_first(words)
  for at, word in words {
    prefetch_ahead(lists, words, at)
    list = lists[word]
    pairs = list.items[..list.pairs_end]
    for pair in 0..pairs.size / 2 { visit(at, pairs[2 * pair], pairs[2 * pair + 1]) }
    for text in list.items[list.pairs_end..] { visit(at, text, 1) }
    if list.has_wide {
      for wide in @wide[word] { visit(at, wide.text, wide.count) }
    }
  }
}

inline fn Postings.prefetch_first(self, words: [WordId]) {
  @prefetch(words)
  for word in words.first_items(4) { @lists[word].prefetch() }
}

inline fn prefetch_ahead(lists: [ShortList], words: [WordId], at: Size) {
  if words.get(at + 8) is some(later) { lists.prefetch(later) }
  if words.get(at + 4) is some(later) { lists[later].prefetch() }
}

inline fn ShortList.prefetch(self) {
  for at in 0..@items.size by 32 { @items.prefetch(at) }
}
