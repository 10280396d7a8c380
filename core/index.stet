// Goes from words to the texts that have them, to count one vocabulary against every text.
//
// A learner knows nearly all the words up to some number, and few after it. So each text's running
// words from each of some "cuts" onward are added up beforehand. A count starts from the best cut's
// sums, and corrects them for the unknown words before it and the known words after it.
part proofs/index

import parallel
import ./columns { Columns, texts_per_row }
import ./counters { is_down, is_listed, keeps_listed, minus_one, moved }
import ./cuts as cutting { Cut, tail_of }
import ./dictionary { WordId }
import ./entries { Entries, Entry, Runs, Shelf }
import ./marks { marked_sum, met_in }
import ./postings { Postings }
import ./sums { count_in, count_of_words, is_merged, text_at }
import ./vocabulary { Vocabulary }

// A column takes about as long to read as postings for one text in this many.
const column_share = 24

// It takes about as long to start on a word as to read this many postings.
const cost_of_a_word = 30

// A word's count in a text is what its column has, plus what its postings have.
pub type Index {
  pub readonly cuts: List<Cut>,
  columns: Columns,
  postings: Postings,
  pub readonly texts: ProofOnly<List<Runs>> = proof_only([]),
}
  claim cutting.are_cuts(@cuts, @texts)
  claim @columns.has_texts(@texts)
  claim has_the_rest(@postings, @texts, @columns.word_count)

// Makes an empty index that suits some texts, given how many of them have each word, in falling
// order.
pub fn Index.new(text_counts: [Int], texts: Size, most_columns: Size) -> Index {
  claim result.texts.is_empty(), result.column_count() <= most_columns

  cuts = cutting.space_out(text_counts)
  affordable = text_counts.first_items(most_columns)
  common = affordable.partition_point(count => count >= max(16, texts / column_share))
  var index = Index { cuts, columns: Columns.new(common), postings: Postings.new() }
  index.grow_to(text_counts.size)
  for rare in common..text_counts.size {
    if text_counts[rare] > 0 { index.postings.reserve(WordId(rare), text_counts[rare]) }
  }

  index
}

// The last cut may be a little past the last word, and the numbers before it need postings too.
pub fn Index.grow_to(edit self, word_count: Size) { @postings.grow_to(word_count.round_up(64)) }

// A list of counters has one for each text, and some spare ones that fill up the last row.
pub fn Index.counter_count(self) -> Size { @cuts[0].tail.size }

pub fn Index.column_count(self) -> Size { @columns.word_count }

pub fn Index.lengths(self) -> [u32] { @cuts[0].tail }

// Returns the position of the cut whose tail is the most like these counters.
pub simd fn Index.nearest_cut(self, counters: [u32]) -> Size {
  var total: u64 = 0
  for count in counters { total += count }
  @cuts.find_min_by(cut => (F64(cut.total) - F64(total)).abs())
    else panic("there's a cut at word 0")
}

// Takes in a shelf's texts from the first that's new. Their entries have to be in the order of
// their words.
pub fn Index.add_texts(edit self, shelf: Shelf, first: Size) {
  proved require @texts.size == first, @texts.is_prefix_of(shelf.texts)
  proved require every runs in shelf.texts { is_merged(runs) }
  claim @texts == shelf.texts

  common = @columns.word_count
  edit by_column = @columns
  edit by_posting = @postings
  edit cuts = @cuts
  if shelf.text_count() - first < texts_per_row {
    by_column.add_texts(shelf, first)
    add_postings(edit by_posting, shelf, first, common)
    cutting.add_texts(edit cuts, shelf, first)
  } else {
    _ = parallel.both_complete(
      () => add_postings(edit by_posting, shelf, first, common),
      () => parallel.both_complete(
        () => by_column.add_texts(shelf, first),
        () => cutting.add_texts(edit cuts, shelf, first),
      ),
    )
  }

  @texts = shelf.texts
}

fn add_postings(edit lists: Postings, shelf: Shelf, first: Size, common: Size) {
  proved require first <= shelf.texts.size and has_the_rest(lists, shelf.texts[..first], common)
  proved require every runs in shelf.texts { is_merged(runs) }
  claim has_the_rest(lists, shelf.texts, common)

  for text in first..shelf.text_count() {
    invariant has_the_rest(lists, shelf.texts[..text], common)

    post_text(edit lists, shelf.entries(text), u32(text), common)
  }
}

// The words below `common` have columns.
inline fn post_text(edit lists: Postings, entries: Entries, text: u32, common: Size) {
  spec all = entries.runs().all()

  proved require sums.has_no_repeats(all), every word: WordId { lists.count(word, text) == 0 }
  claim has_posted(lists, old lists, all, text, common)

  entries.each((at, entry) => {
    invariant has_posted(lists, old lists, all[..at], text, common)

    prove entry == all[at]
    proof sums.word_is_new(all, at)
    in_column: u32 = if entry.word < common { columns.most_count } else { 0 }
    if entry.count > in_column { lists.add(entry.word, text, entry.count - in_column) }
  })
}

// Returns a list of counters, with each text's running words that aren't in the vocabulary.
pub fn Index.count_unknown(self, vocabulary: Vocabulary) -> List<u32> {
  claim sums.are_unknown(result, @texts, vocabulary)

  cut = @cuts[@best_cut(vocabulary)]
  var unknown = copy cut.tail
  @finish_count(vocabulary, cut.word, cut.word, edit unknown)
  unknown
}

// Takes counters that have each text's tail from `start`, less its known words from there to `end`,
// and leaves them with its unknown words.
pub fn Index.finish_count(
  self,
  vocabulary: Vocabulary,
  start: Size,
  end: Size,
  edit counters: [u32],
) {
  spec is_started = start <= end
    and @texts.size <= (old counters).size
    and every text, runs in @texts {
      (old counters)[text] == left_to_count(runs.all(), vocabulary, start, end)
    }

  claim if is_started { sums.are_unknown(counters, @texts, vocabulary) }

  missing = vocabulary.missing_before(start)
  known = vocabulary.words_from(end)
  @add_to(missing, edit counters)
  @subtract_from(known, edit counters)
  proof if is_started {
    prove every text, runs in @texts {
      counters[text] == sums.total(runs.all()) - sums.known_in(runs.all(), vocabulary)
    } by {
      corrections_add_up(runs.all(), vocabulary, start, end, missing, known)
    }
  }
}

pub spec fn left_to_count(entries: [Entry], vocabulary: Vocabulary, start: Int, end: Int) -> Int {
  entries.sum(
    entry => if entry.word >= start and (entry.word >= end or not vocabulary.holds(entry.word)) {
      entry.count
    } else {
      0
    }
  )
}

// Returns the position of the cut that takes the least correcting.
pub fn Index.best_cut(self, vocabulary: Vocabulary) -> Size {
  var best: Size = 0, saved = 0, most_saved = 0
  for at in 1..@cuts.size {
    (start, end) = (@cuts[at - 1].word, @cuts[at].word)
    saved += (2 * vocabulary.count_bits(start, end) - (end - start)) * @word_cost(at - 1)
    if saved > most_saved { (best, most_saved) = (at, saved) }
  }

  best
}

// Estimates the time to correct for one of the words that follow a cut, in postings.
pub fn Index.word_cost(self, cut: Size) -> Int {
  cost_of_a_word + min(@cuts[cut].text_count, @counter_count() / column_share)
}

// Adds these words' counts to each text's counter. Counters wrap.
pub fn Index.add_to(self, words: [WordId], edit counters: [u32]) {
  claim @has_moved(counters, old counters, words, 1)

  @add_multiple(words, 1, edit counters)
}

pub fn Index.subtract_from(self, words: [WordId], edit counters: [u32]) {
  claim @has_moved(counters, old counters, words, minus_one)

  @add_multiple(words, minus_one, edit counters)
}

inline fn Index.add_multiple(self, words: [WordId], factor: u32, edit counters: [u32]) {
  claim @has_moved(counters, old counters, words, factor)

  @columns.add_to(@with_columns(words), factor, edit counters)
  @postings.add_to(words, factor, edit counters)
  prove every text, counter in counters {
    counter == moved((old counters)[text], factor, count_of_words(text_at(@texts, text), words))
  } by {
    parts_add_up(self, words, text)
  }
}

pub spec fn Index.has_moved(
  self,
  after: [u32],
  before: [u32],
  words: [WordId],
  factor: u32,
) -> Bool {
  after.size == before.size and every text, counter in after {
    counter == moved(before[text], factor, count_of_words(text_at(@texts, text), words))
  }
}

// Subtracts, and lists the texts whose counters go below 0.
pub fn Index.count_down(self, words: [WordId], edit counters: [u32], edit passed: List<u32>) {
  claim keeps_listed(passed, old passed)
  claim every text, counter in counters {
    is_down(
      counter,
      (old counters)[text],
      count_of_words(text_at(@texts, text), words),
      is_listed(passed, text),
    )
  } by {
    parts_add_up(self, words, text)
  }

  @postings.prefetch(words)
  @columns.count_down(@with_columns(words), edit counters, edit passed)
  @postings.count_down(words, edit counters, edit passed)
}

// Adds a multiple of each count, of which the part in the postings is first cut down to `most`.
pub fn Index.add_weighted(self, words: [WordId], factor: u32, most: Int, edit counters: [u32]) {
  @columns.add_to(@with_columns(words), factor, edit counters)
  @postings.each(words, (_, text, count) => {
    counters[text] = counters[text] +% factor *% u32(min(Int(count), most))
  })
}

// Adds up each word's counts in the texts whose marks aren't 0.
pub fn Index.count_marked(self, words: [WordId], marks: [u32]) -> List<Int> {
  proved require marks.size >= @texts.size
  claim result.size == words.size
  claim every at, word in words { result[at] == met_in(@texts, marks, word) } by {
    marked_parts_add_up(self, word, marks)
  }

  var totals = words.map(word => @columns.count_marked(word, marks))
  @postings.count_marked(words, marks, edit totals)
  totals
}

// Calls `visit(at, text, count)` for each text that has words[at], and whose mark is above that
// word's floor. A count may come in two parts.
pub inline fn Index.each_marked(
  self,
  words: [WordId],
  marks: [u32],
  floors: [u32],
  visit: fn(Int, u32, u32),
) {
  for at, word in words {
    if word >= @columns.word_count { continue }
    @columns.each_marked(word, marks, floors[at], (text, count) => visit(at, text, count))
  }

  @postings.each(words, (at, text, count) => if marks[text] > floors[at] { visit(at, text, count) })
}

fn Index.with_columns(self, words: [WordId]) -> List<WordId> {
  words.filter(word => word < @columns.word_count)
}
