// The code goes by word numbers. These show that going by spellings comes to the same.
part of readable

pub spec fn unknown_in(library: Library, text: Int, is_known: fn(WordId) -> Bool) -> [Entry] {
  text_at(library.shelf.texts, text).filter(entry => not is_known(entry.word))
}

pub spec fn agree(
  library: Library,
  by_number: fn(WordId) -> Bool,
  by_spelling: fn(Text) -> Bool,
) -> Bool {
  every word: WordId {
    if word < library.dictionary.words.size {
      by_number(word) == by_spelling(library.dictionary.words[word])
    }
  }
}

// Each item is one of the entries, spelled.
pub spec fn is_taken_from(glossary: [WordCount], dictionary: Dictionary, entries: [Entry]) -> Bool {
  glossary.all_distinct(item => item.word) and every item in glossary {
    any entry in entries {
      dictionary.spells(entry.word, item.word) and entry.count == item.count
    }
  }
}

// The glossary has the fewest of the unknown entries that bring a text to the threshold.
pub spec fn is_choice(
  glossary: [WordCount],
  dictionary: Dictionary,
  unknown: [Entry],
  length: Int,
  threshold: Threshold,
) -> Bool {
  known = length - total(unknown)
  is_taken_from(glossary, dictionary, unknown)
    and threshold.is_met(known + glossary.sum(item => item.count), length)
    and (glossary.is_empty()
      or not threshold.is_met(known + top(unknown, glossary.size - 1), length))
}

pub proof fn filter_keeps_counts(entries: [Entry], is_known: fn(WordId) -> Bool) {
  spec unknown = entries.filter(entry => not is_known(entry.word))

  claim if has_no_repeats(entries) { has_no_repeats(unknown) }
  claim total(entries) - total(unknown)
    == entries.sum(entry => if is_known(entry.word) { entry.count } else { 0 })
  claim every word: WordId {
    count_in(unknown, word) == if is_known(word) { 0 } else { count_in(entries, word) }
  }

  if entries.size > 0 { filter_keeps_counts(entries[..entries.size - 1], is_known) }
}

pub proof fn top_decides(
  library: Library,
  text: Int,
  by_number: fn(WordId) -> Bool,
  by_spelling: fn(Text) -> Bool,
  threshold: Threshold,
  limit: Int,
) {
  spec counts = library.given[text]
  spec unknown = unknown_in(library, text, by_number)

  require library.is_numbered(),
    0 <= text < library.given.size,
    agree(library, by_number, by_spelling)

  claim is_readable(counts, by_spelling, threshold, limit)
    == (limit >= 0
      and threshold.is_met(
        count_where(counts, by_spelling) + top(unknown, limit),
        length_of(counts),
      ))

  prove every choice: Choice {
    if choice.words.size <= limit {
      count_with(counts, by_spelling, choice.words)
        <= count_where(counts, by_spelling) + top(unknown, limit)
    }
  } by {
    no_spellings_beat_top(library, text, by_number, by_spelling, choice.words, limit)
  }

  if limit >= 0 {
    top_spellings_make_top(library, text, by_number, by_spelling, limit)
  }
}

spec fn spellings_of(words: [Text], numbers: [Int]) -> [Text] {
  numbers.filter(number => 0 <= number < words.size).map(number => words.get(number) else "")
}

pub proof fn no_spellings_beat_top(
  library: Library,
  text: Int,
  by_number: fn(WordId) -> Bool,
  by_spelling: fn(Text) -> Bool,
  glossed: [Text],
  limit: Int,
) {
  spec counts = library.given[text]
  spec unknown = unknown_in(library, text, by_number)

  require library.is_numbered(),
    0 <= text < library.given.size,
    agree(library, by_number, by_spelling)
  require glossed.size <= limit

  claim count_with(counts, by_spelling, glossed)
    <= count_where(counts, by_spelling) + top(unknown, limit)

  words = library.dictionary.words
  numbers = glossed.map(spelling => words.find_where(other => other == spelling) else -1)
  numbers_add(library, text, by_number, by_spelling, numbers, glossed)
  filter_keeps_counts(library.shelf.texts[text].all(), by_number)
  commonest.no_words_beat_top(unknown, numbers, limit)
}

proof fn top_spellings_make_top(
  library: Library,
  text: Int,
  by_number: fn(WordId) -> Bool,
  by_spelling: fn(Text) -> Bool,
  limit: Int,
) {
  spec counts = library.given[text]
  spec unknown = unknown_in(library, text, by_number)
  spec glossed = spellings_of(library.dictionary.words, top_words(unknown, limit))

  require 0 <= text < library.given.size, agree(library, by_number, by_spelling), limit >= 0

  claim glossed.size <= limit
  claim count_with(counts, by_spelling, glossed)
    >= count_where(counts, by_spelling) + top(unknown, limit)

  numbers = top_words(unknown, limit)
  spellings_match(library.dictionary.words, numbers)
  numbers_add(library, text, by_number, by_spelling, numbers, glossed)
  commonest.top_words_make_top(unknown, limit)
}

proof fn spellings_match(words: [Text], numbers: [Int]) {
  require dictionary.are_different(words)
  claim every word, spelling in words {
    numbers.has(word) == spellings_of(words, numbers).has(spelling)
  }

  if numbers.size > 0 { spellings_match(words, numbers[..numbers.size - 1]) }
}

proof fn numbers_add(
  library: Library,
  text: Int,
  by_number: fn(WordId) -> Bool,
  by_spelling: fn(Text) -> Bool,
  numbers: [Int],
  glossed: [Text],
) {
  spec counts = library.given[text]

  require 0 <= text < library.given.size, agree(library, by_number, by_spelling)
  require every word, spelling in library.dictionary.words {
    numbers.has(word) == glossed.has(spelling)
  }

  claim count_with(counts, by_spelling, glossed)
    == count_where(counts, by_spelling) + count_among(unknown_in(library, text, by_number), numbers)

  counts_by_spelling(library, text, by_number, by_spelling)
  counts_by_spelling(
    library,
    text,
    word => by_number(word) or numbers.has(Int(word)),
    word => by_spelling(word) or glossed.has(word),
  )
  split_sum(library.shelf.texts[text].all(), by_number, numbers)
}

proof fn split_sum(entries: [Entry], is_known: fn(WordId) -> Bool, numbers: [Int]) {
  claim entries.sum(entry => if is_known(entry.word) or numbers.has(Int(entry.word)) {
    entry.count
  } else {
    0
  })
    == entries.sum(entry => if is_known(entry.word) { entry.count } else { 0 })
      + count_among(entries.filter(entry => not is_known(entry.word)), numbers)

  if entries.size > 0 { split_sum(entries[..entries.size - 1], is_known, numbers) }
}

// Each glossed word that isn't known adds its count.
pub proof fn counts_add(glossary: [WordCount], counts: [(Text, Int)], is_known: fn(Text) -> Bool) {
  require has_counts(glossary, counts)
  decreases glossary.size
  claim count_with(counts, is_known, words_of(glossary))
    == count_where(counts, is_known)
      + glossary.sum(item => if is_known(item.word) { 0 } else { item.count })

  if glossary.last() is some(last) {
    others = glossary[..glossary.size - 1]
    counts_add(others, counts, is_known)
    prove words_of(glossary) == words_of(others) + [last.word]
      and not words_of(others).has(last.word)
    one_more_spelling(counts, is_known, words_of(others), last.word)
  }
}

proof fn one_more_spelling(
  counts: [(Text, Int)],
  is_known: fn(Text) -> Bool,
  glossed: [Text],
  added: Text,
) {
  require not glossed.has(added)
  claim count_with(counts, is_known, glossed + [added])
    == count_with(counts, is_known, glossed)
      + if is_known(added) { 0 } else { count_where(counts, word => word == added) }

  if counts.size > 0 {
    one_more_spelling(counts[..counts.size - 1], is_known, glossed, added)
  }
}

pub proof fn entries_have_counts(library: Library, text: Int, glossary: [WordCount]) {
  require library.is_numbered(), 0 <= text < library.given.size
  require is_taken_from(glossary, library.dictionary, library.shelf.texts[text].all())
  claim has_counts(glossary, library.given[text])

  entries = library.shelf.texts[text].all()
  words = library.dictionary.words
  sums.counts_are_whole(entries)
  prove every entry in entries {
    if entry.word < words.size {
      entry.count == count_where(library.given[text], word => word == words[entry.word])
    }
  } by {
    spelling = words[entry.word]
    counts_by_spelling(library, text, other => other == entry.word, other => other == spelling)
  }
}

pub proof fn choice_is_own(
  library: Library,
  text: Int,
  by_number: fn(WordId) -> Bool,
  by_spelling: fn(Text) -> Bool,
  threshold: Threshold,
  glossary: [WordCount],
) {
  spec counts = library.given[text]
  spec entries = library.shelf.texts[text].all()

  require library.is_numbered(),
    0 <= text < library.given.size,
    agree(library, by_number, by_spelling)
  require is_choice(
    glossary,
    library.dictionary,
    unknown_in(library, text, by_number),
    total(entries),
    threshold,
  )

  claim is_own_glossary(glossary, counts, by_spelling, threshold)
  claim count_with(counts, by_spelling, words_of(glossary))
    == count_where(counts, by_spelling) + glossary.sum(item => item.count)

  prove every item in glossary { not by_spelling(item.word) }
  entries_have_counts(library, text, glossary)
  counts_add(glossary, counts, by_spelling)
  counts_by_spelling(library, text, by_number, by_spelling)
  lengths_agree(library, text)
  filter_keeps_counts(entries, by_number)
  top_decides(library, text, by_number, by_spelling, threshold, glossary.size - 1)
}
