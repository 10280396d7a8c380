// Explores what a learner could read, as each text opens the way to others.
//
// Reading never makes a text harder, so no choice is a dead end. A goal can be reached in some
// order exactly if it's readable after everything else that can be read, in any order.
import masks
import ../core/dictionary { WordId }
import ../core/entries { Entry }
import ../core/library { Library }
import ../core/threshold { Threshold }
import ../core/vocabulary { Vocabulary, each_bit }
import ./memory { Memory }
import ./sieve { Sieve }

// Texts go by their numbers here, since they index many lists.
pub data Search {
  memory: Memory,
  // For each text, the unknown running words that the threshold allows.
  allowance: List<u32>,
  // For each text, one less than the running words left to learn. It wraps when the text becomes
  // readable, and can't wrap twice.
  countdown: List<u32>,
  is_allowed: List<Bool>,
  opened: List<u32> = [],  // Each allowed text is put here once, when it becomes readable.
}

pub simd fn Search.new(
  library: Library,
  take memory: Memory,
  vocabulary: Vocabulary,
  threshold: Threshold,
  excluded: [u32],
) -> Search {
  var is_allowed = List.filled(library.texts.size, true)
  for text in excluded { is_allowed[text] = false }
  is_allowed.grow_to(library.index.counter_count(), false)

  allowance = library.index.lengths().map(length => u32(length - threshold.words_needed(length)))
  var countdown = library.index.count_unknown(vocabulary)
  for text, edit count in countdown[..allowance.size] { count = count -% allowance[text] -% 1 }
  var search = Search { memory, allowance, countdown, is_allowed }
  search.open_readable()
  search
}

simd fn Search.open_readable(edit self) {
  for block in 0..@countdown.size / 64 {
    countdown = @countdown.chunk(block, 64)
    allowance = @allowance.chunk(block, 64)
    is_allowed = @is_allowed.chunk(block, 64)
    readable = masks.bitmask_x64(k => ~countdown[k] <= allowance[k])
    each_bit(
      readable & masks.bitmask_x64(k => is_allowed[k]),
      k => @opened.push(u32(64 * block + k)),
    )
  }
}

pub fn Search.unknown_in(self, text: u32) -> u32 { @countdown[text] +% @allowance[text] +% 1 }

pub fn Search.can_read(self, text: u32) -> Bool { @unknown_in(text) <= @allowance[text] }

// Reads all that can be read, but stops early once all of these words are known.
pub fn Search.read_toward(edit self, library: Library, wanted: [Entry]) {
  var sieve = Sieve.new(), learned = List<WordId>(), missing = wanted
  while not @opened.is_empty() {
    texts = @opened.take()
    for at, text in texts {
      library.prefetch_texts(texts, at)
      _ = sieve.sift(library.entries(text), @memory, @unknown_in(text))
      @memory.meet(edit sieve.found(), edit learned)
    }

    missing = missing[(missing.find_where(entry => not @memory.knows(entry.word)) else return)..]
    @learn(library, learned)
    learned.clear()
  }
}

// Counts again the texts that have these words, which the memory has just learned.
pub fn Search.learn(edit self, library: Library, words: [WordId]) {
  if words.is_empty() { return }
  library.index.count_down(words, edit @countdown, edit @opened)
  is_allowed = @is_allowed[..]
  @opened.retain(text => is_allowed[text])
}
