// Stores a school's texts, with each dictionary form replaced by a number, and keeps their index.
part proofs/library

import ./dictionary { Dictionary, WordId }
import ./entries { Entry, Runs, Shelf }
import ./index { Index }
import ./listing { are_same_counts, count_of_spelling, count_where, is_valid, length_of, present }
import ./renumbering
import ./sums { is_merged, same_counts }
import ./threshold { Coverage }
import ./upkeep { Drift }

pub type TextId = index of Library.texts

pub data Document { title: Text, length: u32 }

// Counting is fastest when common words have low numbers. So texts are only stored as they come,
// until `renumber` is first called, and nothing can be counted before that.
pub type Library {
  pub readonly texts: List<Document> = [],
  pub readonly shelf: Shelf = Shelf.new(),
  pub readonly index: Index = Index.new([], 0, 0),
  pub readonly dictionary: Dictionary = Dictionary.new(),
  pub readonly longest: u32 = 0,
  entry_count: Size = 0,
  has_been_numbered: Bool = false,
  drift: Drift = Drift.new([], 0),
  // Each text's spellings and counts as the caller gave them, and then with numbers for spellings.
  pub readonly given: ProofOnly<List<List<(Text, Int)>>> = proof_only([]),
  listed: ProofOnly<List<List<Entry>>> = proof_only([]),
}
  claim @given.size == @listed.size == @shelf.texts.size == @texts.size
  claim every text, listed in @listed { are_numbers_for(listed, @given[text], @dictionary.words) }
  claim every text, listed in @listed {
    is_shelved(listed, @shelf.texts[text], @texts[text].length)
  }
  claim @entry_count == @given.sum(counts => counts.size)
  claim every document in @texts { 0 < document.length <= @longest }
  claim not @has_been_numbered or every runs in @shelf.texts { is_merged(runs) }
  claim not @has_been_numbered or @index.texts == @shelf.texts

pub spec fn Library.is_numbered(self) -> Bool {
  claim if result {
    every text, runs in @shelf.texts {
      sums.is_text(runs) and sums.total(runs.all()) == @texts[text].length
    }
  } by {
    prove every text, runs in @shelf.texts { sums.total(runs.all()) == @texts[text].length } by {
      lengths_agree(self, text)
    }
  }

  @has_been_numbered
}

// The numbers and the index were laid out for at least half of today's entries. Counts are right
// with older ones too, but can take many times as long.
pub spec fn Library.is_fresh(self) -> Bool {
  @has_been_numbered and @given.sum(counts => counts.size) <= 2 * @drift.first_entries
}

// A column has a count for every text, so too many would take far more memory than the texts do.
pub spec fn Library.is_compact(self) -> Bool {
  @index.column_count() * @texts.size <= 10 * @given.sum(counts => counts.size)
}

// Every word has the number that it had.
pub spec fn Library.keeps_numbers(self, before: Library) -> Bool {
  before.dictionary.words.is_prefix_of(@dictionary.words) and @is_numbered() == before.is_numbered()
}

pub fn Library.new() -> Library {
  claim result.given.is_empty()

  Library {}
}

pub fn Library.text_ids(self) -> List<TextId> {
  claim result.size == @texts.size and every at, text in result { Int(text) == at }

  List.filled_by(@texts.size, at => TextId.at(@texts, at))
}

pub fn Library.coverage(self, text: TextId, is_known: fn(WordId) -> Bool) -> Coverage {
  claim Int(text) < @texts.size and result.length == @texts[text].length
  claim result.known == @shelf.texts[Int(text)].all()
    .sum(entry => if is_known(entry.word) { entry.count } else { 0 })

  known = @shelf.entries(Int(text)).count_where(is_known)
  Coverage { known, length: @texts[text].length }
}

pub fn Library.find_or_add_words(edit self, spellings: [Str]) -> List<WordId> {
  claim @keeps_numbers(old self), @given == old @given, @is_fresh() == (old self).is_fresh()
  claim result.size == spellings.size
    and every at, word in result { @dictionary.spells(word, spellings[at]) }

  words = @dictionary.find_or_add_all(spellings)

  if @has_been_numbered { @index.grow_to(@dictionary.word_count()) }
  words
}

// Stores a text, whose counts have to be valid and add up to `length`.
pub fn Library.add_text(edit self, title: Str, counts: [(Str, Int)], length: u32) -> TextId {
  proved require is_valid(counts), length == length_of(present(counts))
  claim Int(result) == (old @given).size and @given == old @given + [present(counts)]
  claim @keeps_numbers(old self)
  claim @texts.last() is some(last) and last.title == title and @texts == old @texts + [last]
  claim @shelf.texts.last() is some(last) and @shelf.texts == old @shelf.texts + [last]

  listed = @entries_for_present(counts)
  @longest = max(@longest, length)
  @entry_count += listed.size
  shelve(edit @shelf, listed, @has_been_numbered)
  if @has_been_numbered {
    @index.add_texts(@shelf, @texts.size)
    @drift.add_text(@shelf.entries(@texts.size))
  }

  @texts.push(Document { title, length })
  @given = proof_only(@given + [present(counts)])
  @listed = proof_only(@listed + [listed])
  TextId.at(@texts, @texts.size - 1)
}

// Lists a stored text by its spellings again, in no particular order.
pub fn Library.counts_of(self, text: Size) -> List<(Str, Int)> {
  claim text < @given.size and are_same_counts(result, @given[text])

  all = @shelf.entries(text).list()
  counts = all.map(entry => (@dictionary.spelling(entry.word), Int(entry.count)))
  prove every word: Text {
    count_of_spelling(counts, word) == count_of_spelling(@given[text], word)
  } by {
    spelled_counts_agree(self, text, counts, word)
  }

  counts
}

fn shelve(edit shelf: Shelf, listed: [Entry], should_merge: Bool) {
  claim shelf.texts.last() is some(added)
    and shelf.texts == old shelf.texts + [added]
    and is_shelved(listed, added, sums.total(listed))
    and (not should_merge or is_merged(added))

  if should_merge {
    merged = renumbering.merge(listed)
    proof sums.runs_keep_counts(merged)
    proof sums.runs_keep_order(merged)
    shelf.add(merged)
  } else {
    shelf.add(listed)
  }
}

pub fn Library.should_renumber(self) -> Bool {
  not @has_been_numbered or @drift.is_too_far(@texts.size, @entry_count, @index.column_count())
}

// Numbers the words by how many texts have them, and returns the new number for each old one.
pub fn Library.renumber(edit self) -> List<WordId> {
  claim @is_numbered(), @is_fresh(), @is_compact(), @given == old @given
  claim dictionary.is_renumbered(@dictionary.words, old @dictionary.words, result)

  text_counts = count_texts(@shelf, @dictionary.word_count())
  (order, numbers) = renumbering.by_falling_count(text_counts)
  @dictionary.renumber(order)
  renumbering.rewrite(edit @shelf, numbers)
  @listed = proof_only(@listed.map(listed => renumbering.renumbered(listed, numbers)))
  prove every text, listed in @listed {
    are_numbers_for(listed, @given[text], @dictionary.words)
  } by {
    numbers_are_replaced(
      (old @listed)[text],
      @given[text],
      old @dictionary.words,
      @dictionary.words,
      numbers,
    )
  }

  prove every text, runs in @shelf.texts {
    is_shelved(@listed[text], runs, @texts[text].length) and is_merged(runs)
  } by {
    shelved_again((old @listed)[text], (old @shelf.texts)[text], runs, @texts[text].length, numbers)
  }

  falling_counts = order.map(word => text_counts[word])
  @drift = Drift.new(falling_counts, @entry_count)
  most_columns = upkeep.affordable_columns(@texts.size, @entry_count)
  @index = Index.new(falling_counts, @texts.size, most_columns)
  @index.add_texts(@shelf, 0)
  @has_been_numbered = true
  numbers
}

// Returns how many entries each word has.
fn count_texts(shelf: Shelf, word_count: Size) -> List<Int> {
  var text_counts = List.filled(word_count, 0)
  for text in 0..shelf.text_count() {
    shelf.entries(text).each((_, entry) => { text_counts[entry.word] += 1 })
  }

  text_counts
}

fn is_present(listed: (Str, Int)) -> Bool { listed.1 > 0 }

fn Library.entries_for_present(edit self, counts: [(Str, Int)]) -> List<Entry> {
  claim @keeps_numbers(old self), @given == old @given
  claim are_numbers_for(result, present(counts), @dictionary.words),
    sums.total(result) == length_of(present(counts))

  if counts.all(is_present) {
    prove present(counts) == counts
    @entries_for(counts)
  } else {
    @entries_for(counts.filter(is_present))
  }
}

fn Library.entries_for(edit self, counts: [(Str, Int)]) -> List<Entry> {
  claim @keeps_numbers(old self), @given == old @given
  claim are_numbers_for(result, counts, @dictionary.words), sums.total(result) == length_of(counts)

  words = @find_or_add_words(counts.map(((spelling, _)) => spelling))
  List.filled_by(words.size, at => Entry { word: words[at], count: u32(counts[at].1) })
}
