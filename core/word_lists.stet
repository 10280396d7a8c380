// Turns entries into the lists of words that a user sees.
import ./commonest { is_falling }
import ./dictionary { Dictionary }
import ./entries { Entry }
import ./precedence { is_ranked }
import ./sums { has_no_repeats, total }

pub data WordCount { word: Text, count: Int }

// Puts the commonest first. Ties are in the order of the words' bytes.
pub fn rank(dictionary: Dictionary, entries: [Entry]) -> List<Entry> {
  claim is_permutation(result, entries), is_falling(result)
  claim if has_no_repeats(entries) { is_ranked(result, dictionary.words) }

  entries.sorted_by(entry => (-Int(entry.count), dictionary.spelling(entry.word)))
}

pub fn spell(dictionary: Dictionary, entries: [Entry]) -> List<WordCount> {
  claim result.size == entries.size and every at, item in result {
    dictionary.spells(entries[at].word, item.word) and entries[at].count == item.count
  }

  claim result.sum(item => item.count) == total(entries)
  claim if has_no_repeats(entries) { result.all_distinct(item => item.word) }

  entries.map(entry => WordCount { word: dictionary.spelling(entry.word), count: entry.count })
}
