part of bridge

// How often a text has the unknown words in all.
spec fn shown_by(text: [Entry], unknown: [Entry]) -> Int {
  unknown.sum(entry => count_in(text, entry.word))
}

proof fn each_word_is_shown_once(text: [Entry], unknown: [Entry], words: [WordId]) {
  require has_no_repeats(unknown), words == unknown.map(entry => entry.word)
  claim count_of_words(text, words) == shown_by(text, unknown) <= total(text)

  sums.listed_words_add_up(text, words, word => words.has(word))
}

// Each word takes at least `least_left` meetings, and is worth at most `most_count`.
proof fn teaching_takes_meetings(
  text: [Entry],
  unknown: [Entry],
  memory: Memory,
  most_count: Int,
  least_left: Int,
  words: Int,
) {
  require most_count >= 0, least_left >= 0
  require every entry in unknown {
    entry.count <= most_count and memory.needs(entry.word) >= least_left
  }

  decreases unknown.size
  claim shown_by(text, unknown) >= least_left * words
    or taught_by(text, unknown, memory) <= most_count * (words - 1)

  if unknown.size > 0 {
    teaching_takes_meetings(
      text,
      unknown[..unknown.size - 1],
      memory,
      most_count,
      least_left,
      words,
    )
    teaching_takes_meetings(
      text,
      unknown[..unknown.size - 1],
      memory,
      most_count,
      least_left,
      words - 1,
    )
  }
}
