// Each text's running words from some word's number onward.
import ./columns { texts_per_row }
import ./entries { Entries, Entry, Runs, Shelf, pairs_in, singles_in, wide_in }
import ./sums { is_merged, is_ordered, text_at }

pub data Cut {
  word: Size,           // A multiple of 64.
  tail: List<u32>,      // For each text, its running words that are numbered `word` or more.
  total: Int,           // The sum of the tail.
  text_count: Int,      // How many texts have a typical word between this cut and the next.
  places: List<Place>,  // One for each text, if `word` fits in 16 bits.
}

// How many of a text's singles and pairs come before a cut.
pub data Place { singles: u16, pairs: u16 }

pub spec fn tail_of(entries: [Entry], word: Int) -> Int {
  entries.sum(entry => if entry.word >= word { entry.count } else { 0 })
}

// Just the first `count` entries come before the word.
pub spec fn splits(entries: [Entry], count: Int, word: Int) -> Bool {
  0 <= count <= entries.size and every at, entry in entries { (entry.word < word) == (at < count) }
}

pub spec fn Place.is_in(self, runs: Runs, word: Int) -> Bool {
  opaque
  splits(runs.singles, @singles, word) and splits(runs.pairs, @pairs, word)
}

pub spec fn Cut.has_texts(self, texts: [Runs]) -> Bool {
  texts.size <= @tail.size
    and (every text, tail in @tail { tail == tail_of(text_at(texts, text), @word) })
    and (@word > 0xffff
      or (@places.size == texts.size
        and every text, place in @places { place.is_in(texts[text], @word) }))
}

// They rise from word 0, and each has the same number of counters.
pub spec fn are_cuts(cuts: [Cut], texts: [Runs]) -> Bool {
  cuts.size > 0
    and cuts[0].word == 0
    and (every at in 1..cuts.size { cuts[at - 1].word <= cuts[at].word })
    and every cut in cuts { cut.has_texts(texts) and cut.tail.size == cuts[0].tail.size }
}

// Makes cuts with no texts, given how many texts will have each word.
pub fn space_out(text_counts: [Int]) -> List<Cut> {
  claim are_cuts(result, [])

  var cuts = List<Cut>(), word: Size = 0
  end = text_counts.size.round_up(64)
  loop {
    next = min((word + word / 6 + 1).round_up(64), end)
    text_count = text_counts.get((word + min(next, text_counts.size)) / 2) else 0
    cuts.push(Cut { word, tail: [], total: 0, text_count, places: [] })
    if word == end { return cuts }
    word = next
  }
}

// Returns how many of a text's singles, and of its pairs, come before the cut.
pub inline fn Cut.place_in(self, entries: Entries, text: Size) -> (Size, Size) {
  claim if @word > 0xffff
      or (@places.get(text) is some(place) and place.is_in(entries.runs(), @word)) {
    splits(entries.runs().singles, result.0, @word)
      and splits(entries.runs().pairs, result.1, @word)
  }

  if @word > u16.max_value() { return (entries.singles.size, entries.pairs.size / 2) }
  (@places[text].singles, @places[text].pairs)
}

// Takes in a shelf's texts from the first that's new.
pub fn add_texts(edit cuts: [Cut], shelf: Shelf, first: Size) {
  proved require first <= shelf.texts.size and are_cuts(cuts, shelf.texts[..first])
  proved require every runs in shelf.texts { is_merged(runs) }
  claim are_cuts(cuts, shelf.texts)

  make_room(edit cuts, shelf.text_count().round_up(texts_per_row), proof_only(shelf.texts[..first]))
  for text in first..shelf.text_count() {
    add_text(edit cuts, text, shelf.entries(text), proof_only(shelf.texts[..text]))
  }
}

fn make_room(edit cuts: [Cut], size: Size, texts: ProofOnly<List<Runs>>) {
  proved require are_cuts(cuts, texts)
  claim are_cuts(cuts, texts) and cuts[0].tail.size >= size

  for at in 0..cuts.size {
    invariant every other, cut in cuts {
      cut.word == (old cuts)[other].word
        and cut.has_texts(texts)
        and cut.tail.size == max((old cuts)[0].tail.size, if other < at { size } else { 0 })
    }

    cuts[at].tail.grow_to(size, 0)
  }
}

fn add_text(edit cuts: [Cut], text: Size, entries: Entries, earlier: ProofOnly<List<Runs>>) {
  spec runs = entries.runs()

  proved require are_cuts(cuts, earlier), earlier.size == text, is_merged(runs)
  claim are_cuts(cuts, earlier + [runs]) and cuts[0].tail.size == (old cuts)[0].tail.size

  var singles = entries.singles.size, pairs = entries.pairs.size / 2, in_pairs: u32 = 0
  for at in reverse 0..cuts.size {
    invariant at == 0
      or (are_from(runs.singles, singles, cuts[at - 1].word)
        and are_from(runs.pairs, pairs, cuts[at - 1].word))

    word = cuts[at].word
    singles = split_singles(entries.singles, singles, word)
    split_pairs(entries.pairs, edit pairs, edit in_pairs, word)
    tail = u32(entries.singles.size - singles) + in_pairs + wide_tail(entries, word)
    cuts[at].push(text, tail, singles, pairs, earlier, proof_only(runs))
  }
}

inline fn Cut.push(
  edit self,
  text: Size,
  tail: u32,
  singles: Int,
  pairs: Int,
  earlier: ProofOnly<List<Runs>>,
  runs: ProofOnly<Runs>,
) {
  proved require @has_texts(earlier), earlier.size == text, tail == tail_of(runs.all(), @word)
  proved require splits(runs.singles, singles, @word), splits(runs.pairs, pairs, @word)
  claim @has_texts(earlier + [runs]), @word == old @word, @tail.size == (old @tail).size

  @tail[text] = tail
  @total += tail
  if @word <= u16.max_value() {
    @places.push(Place { singles: u16(singles), pairs: u16(pairs) })
  }
}

inline fn split_singles(singles: [u16], end: Int, word: Size) -> Int {
  spec run = singles_in(singles)

  proved require is_ordered(run), are_from(run, end, word)
  claim splits(run, result, word), tail_of(run, word) == singles.size - result

  singles[..end].partition_point(other => other < word)
}

// Moves `end` back over the pairs that don't come before the word, and adds up their counts.
inline fn split_pairs(pairs: [u16], edit end: Int, edit total: u32, word: Size) {
  spec run = pairs_in(pairs)

  proved require is_ordered(run), are_from(run, end, word), total == sums.total(run[end..])
  claim splits(run, end, word) and total == sums.total(run[end..]) == tail_of(run, word)

  while end > 0 and pairs[2 * end - 2] >= word {
    invariant are_from(run, end, word) and total == sums.total(run[end..])

    total += pairs[2 * end - 1]
    end -= 1
  }

  prove end == 0 or run[end - 1].word < word
  proof tail_is_the_rest(run, end, word)
}

inline fn wide_tail(entries: Entries, word: Size) -> u32 {
  claim result == tail_of(wide_in(entries.wide), word)

  var tail: u32 = 0
  for at in 0..entries.wide.size / 4 {
    entry = entries.wide_entry(at)
    if entry.word >= word { tail += entry.count }
  }

  tail
}

// No entry from `start` on comes before the word.
spec fn are_from(entries: [Entry], start: Int, word: Int) -> Bool {
  0 <= start <= entries.size and every at in start..entries.size { entries[at].word >= word }
}

proof fn tail_is_the_rest(entries: [Entry], count: Int, word: Int) {
  require splits(entries, count, word)
  claim tail_of(entries, word) == sums.total(entries[count..])
}
