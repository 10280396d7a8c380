// Explores what a learner could read, as each text opens the way to others.
//
// Reading never makes a text harder, so no choice is a dead end. A goal can be reached in some
// order exactly if it's readable after everything else that can be read, in any order.
import masks
import ../core/dictionary { WordId }
import ../core/library { Library, TextId }
import ../core/threshold { Coverage, Threshold }
import ../core/vocabulary { Vocabulary, each_bit }
import ./memory { Memory }
import ./sieve { Sieve }

// Texts go by their numbers here, since they index many lists.
pub data Search {
  memory: Memory,
  // For each text, the unknown running words that the threshold allows.
  allowance: List<u32>,
  // For each text, one less than the running words left to learn. It wraps when the text becomes
  // readable, and can't wrap twice.
  countdown: List<u32>,
  is_allowed: List<Bool>,
  opened: List<u32> = [],  // Each allowed text is put here once, when it becomes readable.
}

pub simd fn Search.new(
  library: Library,
  take memory: Memory,
  vocabulary: Vocabulary,
  threshold: Threshold,
  excluded: [u32],
) -> Search {
  var is_allowed = List.filled(library.texts.size, true)
  for text in excluded { is_allowed[text] = false }
  is_allowed.grow_to(library.index.counter_count(), false)

  allowance = library.index.lengths().map(length => u32(length - threshold.words_needed(length)))
  var countdown = library.index.count_unknown(vocabulary)
  for text, edit count in countdown[..allowance.size] { count = count -% allowance[text] -% 1 }
  var search = Search { memory, allowance, countdown, is_allowed }
  search.open_readable()
  search
}

// Takes in the library's newest text.
pub fn Search.add_text(edit self, library: Library, threshold: Threshold) {
  @memory.grow_to(library.dictionary.word_count())
  @allowance.grow_to(library.index.counter_count(), 0)
  @countdown.grow_to(library.index.counter_count(), 0)
  @is_allowed.grow_to(library.index.counter_count(), false)

  text = u32(library.texts.size - 1)
  Coverage { known, length } = library.coverage(TextId(text), word => @memory.knows(word))
  @allowance[text] = u32(length - threshold.words_needed(length))
  @countdown[text] = (length - known) -% @allowance[text] -% 1
  @is_allowed[text] = true
  if @can_read(text) { @opened.push(text) }
}

pub simd fn Search.open_readable(edit self) {
  for block in 0..@countdown.size / 64 {
    countdown = @countdown.chunk(block, 64)
    allowance = @allowance.chunk(block, 64)
    is_allowed = @is_allowed.chunk(block, 64)
    readable = masks.bitmask_x64(k => ~countdown[k] <= allowance[k])
    each_bit(
      readable & masks.bitmask_x64(k => is_allowed[k]),
      k => @opened.push(u32(64 * block + k)),
    )
  }
}

pub fn Search.unknown_in(self, text: u32) -> u32 { @countdown[text] +% @allowance[text] +% 1 }

pub fn Search.can_read(self, text: u32) -> Bool { @unknown_in(text) <= @allowance[text] }

// How many more of a readable text's running words could be unknown.
pub fn Search.margin_of(self, text: u32) -> u32 { @allowance[text] - @unknown_in(text) }

// Returns what's known after reading all that can be read, or as soon as it includes these words.
pub fn Search.read_toward(take self, library: Library, wanted: [WordId]) -> Memory {
  var sieve = Sieve.new(), learned = List<WordId>(), missing = wanted
  while not @opened.is_empty() and not missing.is_empty() {
    // The texts with much to learn go first, since they may be enough.
    opened = @opened.take()
    much = 2 * opened.sum(text => Int(@unknown_in(text))) / opened.size
    texts = opened.filter(text => @unknown_in(text) > much)
      + opened.filter(text => @unknown_in(text) <= much)
    for at, text in texts {
      missing = missing[(missing.find_where(word => not @memory.knows(word)) else return @memory)..]
      library.shelf.prefetch_ahead(texts, at)
      _ = sieve.sift(library.shelf.entries(text), @memory, @unknown_in(text))
      @memory.meet(sieve.found(), edit learned)
    }

    @learn(library, learned)
    learned.clear()
  }

  @memory
}

// Counts again the texts that have these words, which the memory has just learned.
pub fn Search.learn(edit self, library: Library, words: [WordId]) {
  if words.is_empty() { return }
  library.index.count_down(words, edit @countdown, edit @opened)
  is_allowed = @is_allowed[..]
  @opened.retain(text => is_allowed[text])
}
