// Chooses the words to hand out with a text.
import ./entries { Entry }
import ./library { Library, WordCount }
import ./threshold { Coverage, Threshold }

// The most words that a glossary may have.
pub type GlossaryLimit = Int where it >= 0

// Returns one reader's glossary, given the text's unknown words and the coverage without them.
pub fn choose(
  library: Library,
  unknown: [Entry],
  coverage: Coverage,
  threshold: Threshold,
) -> List<WordCount> {
  shortfall = coverage.shortfall(threshold)
  if shortfall <= 0 { return [] }
  ranked = library.rank(unknown)
  library.spell(ranked[..count_to_make_up(ranked, shortfall)])
}

// Returns how many of the words, from the start, it takes to make up some running words.
pub fn count_to_make_up(words: [Entry], shortfall: Int) -> Size {
  proved require shortfall > 0
  claim 0 < result <= words.size
    and words[..result - 1].sum(item => item.count)
      < shortfall
      <= words[..result].sum(item => item.count)

  var sum = 0, count: Size = 0
  loop {
    sum += words[count].count
    count += 1
    if sum >= shortfall { return count }
  }
}

// Returns the most running words that a glossary within the limit could make up.
pub fn most_glossed(unknown: [Entry], limit: GlossaryLimit) -> Int {
  if limit == 0 { return 0 }
  by_count(unknown).first_items(limit).sum(entry => Int(entry.count))
}

// Puts the commonest first. That's quicker than `Library.rank`, if the order of ties doesn't
// matter.
pub fn by_count(entries: [Entry]) -> List<Entry> {
  var sorted = copy entries
  sorted.sort_by_int(entry => -Int(entry.count))
  sorted
}
