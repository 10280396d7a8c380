// Decides how large a library's index may be, and when the library has to be indexed again.
//
// That rewrites every text and vocabulary, so it waits until the library has doubled, or until the
// newer texts have made the index too large or too slow.
import ./entries { Entries }

// A column has a count for every text. The columns start with no more counts than this for each of
// the texts' entries, and natural texts need about half as many.
const first_counts_per_entry = 8

// This is enough above what the columns start with that they're seldom laid out again.
const most_counts_per_entry = 10

// In a table, each learner takes about as long as reading this many postings, one more for each
// text, and one more for every `entries_per_posting` entries.
const postings_per_learner = 10_000
const entries_per_posting = 128

// How far a library has moved on from the texts that its index was laid out for.
//
// A word that has become much commoner since then is slow to count, because it has a high number
// and no column. A library that grows with more of the same has few such words.
pub type Drift {
  pub readonly first_entries: Size,  // How many entries those texts had.
  room: List<Int>,  // For each word, how many more texts it can be in before it's in too many.
  pub readonly unexpected: Int = 0,  // How many entries have come with no room left.
}

// Returns the most columns that a new index may have.
pub fn affordable_columns(texts: Size, entries: Size) -> Size {
  claim result * texts <= first_counts_per_entry * entries

  first_counts_per_entry * entries / max(texts, 1)
}

// Takes how many texts have each word. Each word gets room to be in three times as many, which is
// more than most need while the library doubles.
pub fn Drift.new(text_counts: [Int], entries: Size) -> Drift {
  claim result.first_entries == entries

  Drift { first_entries: entries, room: text_counts.map(count => 2 * count) }
}

pub fn Drift.add_text(edit self, entries: Entries) {
  entries.each((_, entry) => {
    if edit @room.get(entry.word) is some(left) and left > 0 { left -= 1 } else { @unexpected += 1 }
  })
}

// Whether a library that now has this many texts, entries and columns should be indexed again.
pub fn Drift.is_too_far(self, texts: Size, entries: Size, columns: Size) -> Bool {
  has_doubled = entries - @first_entries > @first_entries
  is_too_large = columns * texts > most_counts_per_entry * entries

  // Each unexpected entry may be one more posting to read for each learner in a table.
  is_too_slow = @unexpected > postings_per_learner + texts + entries / entries_per_posting
  has_doubled or is_too_large or is_too_slow
}
