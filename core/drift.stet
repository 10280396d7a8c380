// Measures how unlike a library's newer texts are to those that its index was laid out for.
//
// A word that has become much commoner since then is slow to count, because it has a high number
// and no column. A library that grows with more of the same has few such words.
import ./entries { Entries }

pub type Drift {
  room: List<Int>,  // For each word, how many more texts it can be in before it's in too many.
  pub readonly unexpected: Int = 0,  // How many entries have come with no room left.
}

// Takes how many texts have each word. Each word gets room to be in three times as many, which is
// more than most need while the library doubles.
pub fn Drift.new(text_counts: [Int]) -> Drift {
  Drift { room: text_counts.map(count => 2 * count) }
}

pub fn Drift.add_text(edit self, entries: Entries) {
  entries.each((_, entry) => {
    if edit @room.get(entry.word) is some(left) and left > 0 { left -= 1 } else { @unexpected += 1 }
  })
}
