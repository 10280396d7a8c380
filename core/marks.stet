// Sums over the texts whose marks aren't 0, for claims.
import ./dictionary { WordId }
import ./entries { Runs }
import ./sums { count_in, text_at }

pub spec fn has_mark(marks: [u32], text: Int) -> Bool {
  0 <= text < marks.size and marks[text] != 0
}

// Adds up something about each marked text before `end`.
pub spec fn marked_sum(marks: [u32], end: Int, amount: fn(Int) -> Int) -> Int {
  range_list(0, end).sum(text => if has_mark(marks, text) { amount(text) } else { 0 })
}

// How often the marked texts have a word.
pub spec fn met_in(texts: [Runs], marks: [u32], word: WordId) -> Int {
  opaque

  claim result >= 0

  marked_sum(marks, texts.size, text => count_in(text_at(texts, text), word))
}

pub proof fn no_marks_meet_nothing(texts: [Runs], marks: [u32]) {
  require every mark in marks { mark == 0 }
  claim every word: WordId { met_in(texts, marks, word) == 0 }
}

pub proof fn fewer_marks_meet_less(texts: [Runs], fewer: [u32], more: [u32]) {
  require every text in 0..texts.size { has_mark(more, text) or not has_mark(fewer, text) }
  claim every word: WordId { met_in(texts, fewer, word) <= met_in(texts, more, word) }
}

pub proof fn one_mark_changes(texts: [Runs], before: [u32], after: [u32], changed: Int) {
  require every text in 0..texts.size {
    text == changed or has_mark(after, text) == has_mark(before, text)
  }

  claim every word: WordId {
    count = count_in(text_at(texts, changed), word)
    met_in(texts, after, word) - (if has_mark(after, changed) { count } else { 0 })
      == met_in(texts, before, word) - (if has_mark(before, changed) { count } else { 0 })
  } by {
    if 0 <= changed < texts.size {
      sum_differs_at(
        range_list(0, texts.size),
        changed,
        text => if has_mark(after, text) { count_in(text_at(texts, text), word) } else { 0 },
        text => if has_mark(before, text) { count_in(text_at(texts, text), word) } else { 0 },
      )
    }
  }
}

pub proof fn one_amount_changes(
  marks: [u32],
  changed: Int,
  before: fn(Int) -> Int,
  after: fn(Int) -> Int,
) {
  require 0 <= changed < marks.size,
    every text in 0..marks.size { text == changed or after(text) == before(text) }
  claim marked_sum(marks, marks.size, after)
    == marked_sum(marks, marks.size, before)
      + if has_mark(marks, changed) { after(changed) - before(changed) } else { 0 }

  sum_differs_at(
    range_list(0, marks.size),
    changed,
    text => if has_mark(marks, text) { after(text) } else { 0 },
    text => if has_mark(marks, text) { before(text) } else { 0 },
  )
}

pub proof fn unmarked_text_adds_nothing(texts: [Runs], added: Runs, before: [u32], after: [u32]) {
  require not has_mark(after, texts.size),
    every text in 0..texts.size { has_mark(after, text) == has_mark(before, text) }
  claim every word: WordId {
    met_in(texts + [added], after, word) == met_in(texts, before, word)
  }
}
