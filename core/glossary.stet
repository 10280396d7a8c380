// Chooses the words to hand out with a text.
import ./commonest { is_falling, top }
import ./dictionary { Dictionary, WordId }
import ./entries { Entry }
import ./library { Library, TextId }
import ./precedence { is_reached }
import ./readable
import ./sums { has_no_repeats, total }
import ./threshold { Coverage, Threshold }
import ./word_lists { WordCount }

// The most words that a glossary may have.
pub type GlossaryLimit = Int where it >= 0

pub spec fn has_each_reached(
  glossary: [WordCount],
  dictionary: Dictionary,
  unknown: [Entry],
  length: Int,
  threshold: Threshold,
) -> Bool {
  every entry in unknown {
    if is_reached(entry, unknown, dictionary.words, length, threshold) {
      any item in glossary {
        dictionary.spells(entry.word, item.word) and entry.count == item.count
      }
    }
  }
}

// Returns one reader's glossary for a text, given their coverage without it.
pub fn choose(
  library: Library,
  text: TextId,
  coverage: Coverage,
  threshold: Threshold,
  is_known: fn(WordId) -> Bool,
) -> List<WordCount> {
  spec all = readable.unknown_in(library, Int(text), is_known)

  proved require library.is_numbered(), coverage.known == coverage.length - total(all)
  claim readable.is_choice(result, library.dictionary, all, coverage.length, threshold)
  claim threshold.is_met(coverage.known + top(all, result.size), coverage.length)
  claim has_each_reached(result, library.dictionary, all, coverage.length, threshold)

  shortfall = coverage.shortfall(threshold)
  if shortfall <= 0 { return [] }
  unknown = library.shelf.entries(Int(text)).filter(entry => not is_known(entry.word))
  prove unknown == all
  proof readable.filter_keeps_counts(library.shelf.texts[Int(text)].all(), is_known)
  ranked = word_lists.rank(library.dictionary, unknown)
  size = count_to_make_up(ranked, shortfall)
  proof commonest.any_order_gives_top(ranked, unknown, size)
  proof commonest.any_order_gives_top(ranked, unknown, size - 1)
  prove has_no_repeats(ranked[..size]) and every entry in ranked[..size] { all.has(entry) }
  proof precedence.reached_words_come_first(
    ranked, all, library.dictionary.words, size, coverage.length, threshold,
  )
  word_lists.spell(library.dictionary, ranked[..size])
}

// Returns how many of the words, from the start, it takes to make up some running words.
pub fn count_to_make_up(words: [Entry], shortfall: Int) -> Size {
  proved require shortfall > 0
  claim 0 < result <= words.size
    and words[..result - 1].sum(item => item.count)
      < shortfall
      <= words[..result].sum(item => item.count)

  var sum = 0, count: Size = 0
  loop {
    sum += words[count].count
    count += 1
    if sum >= shortfall { return count }
  }
}

// Returns the most running words that a glossary within the limit could make up.
pub fn most_glossed(unknown: [Entry], limit: GlossaryLimit) -> Int {
  claim if has_no_repeats(unknown) { result == top(unknown, limit) }

  words = contenders(unknown, limit)
  proof if has_no_repeats(unknown) and limit > 0 {
    commonest.any_order_gives_top(words, unknown, limit)
  }

  words.first_items(limit).sum(entry => Int(entry.count))
}

// Lists the words that a glossary within the limit chooses from, commonest first. That's quicker
// than `word_lists.rank`, if the order of ties doesn't matter.
pub fn contenders(unknown: [Entry], limit: GlossaryLimit) -> List<Entry> {
  claim is_falling(result), limit == 0 or is_permutation(result, unknown)

  if limit == 0 { return [] }
  var sorted = copy unknown
  sorted.sort_by_int(entry => -Int(entry.count))
  sorted
}
