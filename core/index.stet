// Goes from words to the texts that have them, to count one vocabulary against every text.
//
// A learner knows nearly all the words up to some number, and few after it. So each text's running
// words from each of some "cuts" onward are added up beforehand. A count starts from the best cut's
// sums, and corrects them for the unknown words before it and the known words after it.
import parallel
import ./columns { Columns, texts_per_row }
import ./counters { minus_one }
import ./dictionary { WordId }
import ./entries { Entries, Shelf }
import ./postings { Postings }
import ./vocabulary { Vocabulary }

// A column takes about as long to read as postings for one text in this many.
const column_share = 24

// It takes about as long to start on a word as to read this many postings.
const cost_of_a_word = 30

pub data Cut {
  word: Size,           // A multiple of 64.
  tail: List<u32>,      // For each text, its running words that are numbered `word` or more.
  total: Int,           // The sum of the tail.
  text_count: Int,      // How many texts have a typical word between this cut and the next.
  places: List<Place>,  // One for each text, if `word` fits in 16 bits.
}

// How many of a text's singles and pairs come before a cut.
pub data Place { singles: u16, pairs: u16 }

// Returns where the cut falls in the items of a text's singles, and of its pairs.
pub inline fn Cut.place_in(self, entries: Entries, text: Size) -> (Size, Size) {
  if @word > u16.max_value() { return (entries.singles.size, entries.pairs.size) }
  (@places[text].singles, 2 * Int(@places[text].pairs))
}

// A word's count in a text is what its column has, plus what its postings have.
pub type Index { pub readonly cuts: List<Cut>, columns: Columns, postings: Postings }

// Makes an empty index that suits some texts, given how many of them have each word, in falling
// order.
pub fn Index.new(text_counts: [Int], texts: Size) -> Index {
  var cuts = List<Cut>(), word: Size = 0
  end = text_counts.size.round_up(64)
  loop {
    next = min((word + word / 6 + 1).round_up(64), end)
    text_count = text_counts.get((word + min(next, text_counts.size)) / 2) else 0
    cuts.push(Cut { word, tail: [], total: 0, text_count, places: [] })
    if word == end { break }
    word = next
  }

  common = text_counts.partition_point(count => count >= max(16, texts / column_share))
  var index = Index { cuts, columns: Columns.new(common), postings: Postings.new() }
  index.grow_to(text_counts.size)
  for rare in common..text_counts.size {
    if text_counts[rare] > 0 { index.postings.reserve(WordId(rare), text_counts[rare]) }
  }

  index
}

// The last cut may be a little past the last word, and the numbers before it need postings too.
pub fn Index.grow_to(edit self, word_count: Size) { @postings.grow_to(word_count.round_up(64)) }

// A list of counters has one for each text, and some spare ones that fill up the last row.
pub fn Index.counter_count(self) -> Size { @cuts[0].tail.size }

pub fn Index.lengths(self) -> [u32] { @cuts[0].tail }

// Returns the position of the cut whose tail is the most like these counters.
pub simd fn Index.nearest_cut(self, counters: [u32]) -> Size {
  var total: u64 = 0
  for count in counters { total += count }
  @cuts.find_min_by(cut => (F64(cut.total) - F64(total)).abs())
    else panic("there's a cut at word 0")
}

// Takes in a shelf's texts from the first that's new. Their entries have to be in the order of
// their words.
pub fn Index.add_texts(edit self, shelf: Shelf, first: Size) {
  common = @columns.word_count
  edit by_column = @columns
  edit by_posting = @postings
  edit cuts = @cuts
  if shelf.text_count() - first < texts_per_row {
    by_column.add_texts(shelf, first)
    add_postings(edit by_posting, shelf, first, common)
    add_tails(edit cuts, shelf, first)
    return
  }

  _ = parallel.both_complete(
    () => add_postings(edit by_posting, shelf, first, common),
    () => parallel.both_complete(
      () => by_column.add_texts(shelf, first),
      () => add_tails(edit cuts, shelf, first),
    ),
  )
}

fn add_postings(edit lists: Postings, shelf: Shelf, first: Size, words_with_columns: Size) {
  for text in first..shelf.text_count() {
    shelf.entries(text).each((_, entry) => {
      in_column: u32 = if entry.word < words_with_columns { columns.most_count } else { 0 }
      if entry.count > in_column { lists.add(entry.word, u32(text), entry.count - in_column) }
    })
  }
}

fn add_tails(edit cuts: List<Cut>, shelf: Shelf, first: Size) {
  for edit cut in cuts {
    cut.tail.grow_to(shelf.text_count().round_up(texts_per_row), 0)
  }

  for text in first..shelf.text_count() { add_to_cuts(edit cuts, text, shelf.entries(text)) }
}

fn add_to_cuts(edit cuts: [Cut], text: Size, entries: Entries) {
  var singles = entries.singles, pairs = entries.pairs, in_pairs: u32 = 0
  for at in reverse 0..cuts.size {
    edit cut = cuts[at]
    singles = singles[..singles.partition_point(word => word < cut.word)]
    while pairs.size >= 2 and pairs[pairs.size - 2] >= cut.word {
      in_pairs += pairs[pairs.size - 1]
      pairs = pairs[..pairs.size - 2]
    }

    cut.tail[text] = u32(entries.singles.size - singles.size) + in_pairs
    entries.each_wide(entry => if entry.word >= cut.word { cut.tail[text] += entry.count })
    cut.total += cut.tail[text]
    if cut.word <= u16.max_value() {
      cut.places.push(Place { singles: u16(singles.size), pairs: u16(pairs.size / 2) })
    }
  }
}

// Returns a list of counters, with each text's running words that aren't in the vocabulary.
pub fn Index.count_unknown(self, vocabulary: Vocabulary) -> List<u32> {
  cut = @cuts[@best_cut(vocabulary)]
  var unknown = copy cut.tail
  @add_to(vocabulary.missing_before(cut.word), edit unknown)
  @subtract_from(vocabulary.words_from(cut.word), edit unknown)
  unknown
}

// Returns the position of the cut that takes the least correcting.
pub fn Index.best_cut(self, vocabulary: Vocabulary) -> Size {
  var best: Size = 0, saved = 0, most_saved = 0
  for at in 1..@cuts.size {
    (start, end) = (@cuts[at - 1].word, @cuts[at].word)
    saved += (2 * vocabulary.count_bits(start, end) - (end - start)) * @word_cost(at - 1)
    if saved > most_saved { (best, most_saved) = (at, saved) }
  }

  best
}

// Estimates the time to correct for one of the words that follow a cut, in postings.
pub fn Index.word_cost(self, cut: Size) -> Int {
  cost_of_a_word + min(@cuts[cut].text_count, @counter_count() / column_share)
}

// Adds these words' counts to each text's counter. Counters wrap.
pub fn Index.add_to(self, words: [WordId], edit counters: [u32]) {
  @columns.add_to(@with_columns(words), 1, edit counters)
  @postings.add_to(words, 1, edit counters)
}

pub fn Index.subtract_from(self, words: [WordId], edit counters: [u32]) {
  @columns.add_to(@with_columns(words), minus_one, edit counters)
  @postings.add_to(words, minus_one, edit counters)
}

// Subtracts, and lists the texts whose counters go below 0.
pub fn Index.count_down(self, words: [WordId], edit counters: [u32], edit passed: List<u32>) {
  @postings.prefetch(words)
  @columns.count_down(@with_columns(words), edit counters, edit passed)
  @postings.each(words, (_, text, count) => {
    before = counters[text]
    counters[text] = before -% count
    if before < count { passed.push(text) }
  })
}

// Adds a multiple of each count, of which the part in the postings is first cut down to `most`.
pub fn Index.add_weighted(self, words: [WordId], factor: u32, most: Int, edit counters: [u32]) {
  @columns.add_to(@with_columns(words), factor, edit counters)
  @postings.each(words, (_, text, count) => {
    counters[text] = counters[text] +% factor *% u32(min(Int(count), most))
  })
}

// Calls `visit(at, text, count)` for each text that has words[at], and whose mark is above that
// word's floor. A count may come in two parts.
pub inline fn Index.each_marked(
  self,
  words: [WordId],
  marks: [u32],
  floors: [u32],
  visit: fn(Int, u32, u32),
) {
  for at, word in words {
    if word >= @columns.word_count { continue }
    @columns.each_marked(word, marks, floors[at], (text, count) => visit(at, text, count))
  }

  @postings.each(words, (at, text, count) => if marks[text] > floors[at] { visit(at, text, count) })
}

fn Index.with_columns(self, words: [WordId]) -> List<WordId> {
  words.filter(word => word < @columns.word_count)
}
