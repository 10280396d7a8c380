// Explores what a learner could read, as each text opens the way to others.
//
// Reading never makes a text harder, so no choice is a dead end. A goal can be reached in some
// order exactly if it's readable after everything else that can be read, in any order.
import ../core/dictionary { WordId }
import ../core/learners { Learner }
import ../core/library { Library, TextId }
import ./memory { Memory }

pub type Search {
  pub readonly memory: Memory,
  // For each text, one less than the running words left to learn. It wraps when the text becomes
  // readable, and can't wrap twice.
  countdown: List<u32>,
  is_readable: List<Bool>,
  is_allowed: List<Bool>,
  opened: List<TextId>,  // Each allowed text is put here once, when it becomes readable.
}

pub fn Search.new(
  library: Library,
  take memory: Memory,
  learner: Learner,
  excluded: [TextId],
) -> Search {
  var is_allowed = List.filled(library.texts.size, true), is_readable = List<Bool>()
  for text in excluded { is_allowed[Int(text)] = false }

  var countdown = library.index.count_unknown(learner.vocabulary)
  for text, document in library.texts {
    most_unknown = u32(document.length - learner.threshold.words_needed(document.length))
    is_readable.push(countdown[text] <= most_unknown)
    countdown[text] = countdown[text] -% most_unknown -% 1
  }

  opened = library.text_ids().filter(text => is_allowed[Int(text)] and is_readable[Int(text)])
  Search { memory, countdown, is_readable, is_allowed, opened }
}

pub fn Search.can_read(self, text: TextId) -> Bool { @is_readable[Int(text)] }

// Returns a readable text that hasn't been returned before.
pub fn Search.next_opened(edit self) -> TextId? { @opened.pop() }

pub fn Search.read_everything(edit self, library: Library) {
  while not @opened.is_empty() {
    texts = @opened.take()
    @learn(library, texts.flat_map(text => @memory.read_text(library.texts[text])))
  }
}

pub fn Search.read_text(edit self, library: Library, text: TextId) {
  @learn(library, @memory.read_text(library.texts[text]))
}

fn Search.learn(edit self, library: Library, words: [WordId]) {
  var passed = List<u32>()
  library.index.count_down(words, edit @countdown, edit passed)
  for text in passed {
    @is_readable[text] = true
    if @is_allowed[text] { @opened.push(TextId(text)) }
  }
}
