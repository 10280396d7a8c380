// Explores what a learner could read, as each text opens the way to others.
//
// Reading never makes a text harder, so no choice is a dead end. A goal can be reached in some
// order exactly if it's readable after everything else that can be read, in any order.
import ../core/library { Library, TextId }
import ../core/threshold { Threshold }
import ./memory { Memory }

pub type Search {
  pub readonly memory: Memory,
  // The running words left to learn. It's readable at 0 or less.
  shortfall: SideTable<TextId, Int>,
  is_allowed: SideTable<TextId, Bool>,
  opened: List<TextId>,  // Each allowed text is put here once, when it becomes readable.
}

pub fn Search.new(
  library: Library,
  take memory: Memory,
  threshold: Threshold,
  excluded: [TextId],
) -> Search {
  var is_allowed = SideTable<TextId, Bool>.filled(library.texts, true)
  for text in excluded { is_allowed[text] = false }

  // Unknown words are the rare ones, so it's quicker to count those than the known ones.
  var shortfall = SideTable<TextId, Int>.filled_by(library.texts, document => {
    threshold.words_needed(document.length) - document.length
  })

  for id, word in library.words {
    if memory.knows(u32(id)) { continue }
    for appearance in word.appearances { shortfall[appearance.text] += appearance.count }
  }

  opened = library.text_ids().filter(text => is_allowed[text] and shortfall[text] <= 0)
  Search { memory, shortfall, is_allowed, opened }
}

pub fn Search.can_read(self, text: TextId) -> Bool { @shortfall[text] <= 0 }

// Returns a readable text that hasn't been returned before.
pub fn Search.next_opened(edit self) -> TextId? { @opened.pop() }

pub fn Search.read_everything(edit self, library: Library) {
  while @next_opened() is some(text) { @read_text(library, text) }
}

// Only the texts that have a newly learned word are counted again.
pub fn Search.read_text(edit self, library: Library, text: TextId) {
  for word in @memory.read_text(library.texts[text]) {
    for appearance in library.words[word].appearances {
      edit shortfall = @shortfall[appearance.text]
      opens = (0 < shortfall) & (shortfall <= appearance.count)
      if opens and @is_allowed[appearance.text] { @opened.push(appearance.text) }
      shortfall -= appearance.count
    }
  }
}
