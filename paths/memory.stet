// What a learner would know partway along a reading path.
import ../core/vocabulary { Vocabulary }
import ../core/dictionary { WordId }
import ../core/library { Document, Library }
import ../core/threshold { Coverage }

// How many times someone has to meet a word before they know it.
pub type Meetings = Int where it >= 1

// For each word, how many more times it has to be met. That's 0 for a word that's known.
pub type Memory { pub readonly meetings_left: List<Int> }

pub fn Memory.new(library: Library, vocabulary: Vocabulary, meetings: Meetings) -> Memory {
  meetings_left = List.filled_by(library.dictionary.word_count(), word => {
    if vocabulary.has(u32(word)) { 0 } else { meetings }
  })

  Memory { meetings_left }
}

pub fn Memory.knows(self, word: WordId) -> Bool { @meetings_left[word] == 0 }

pub fn Memory.coverage(self, document: Document) -> Coverage {
  document.coverage(word => @knows(word))
}

// Meets all of a text's words, and returns those that become known.
pub fn Memory.read_text(edit self, document: Document) -> List<WordId> {
  var learned = List<WordId>()
  document.entries.each(entry => {
    edit left = @meetings_left[entry.word]
    if (0 < left) & (left <= entry.count) { learned.push(entry.word) }
    left = max(left - entry.count, 0)
  })

  learned
}
