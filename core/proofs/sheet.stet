part of sheet

spec fn lacked(entries: [Entry], vocabulary: Vocabulary) -> Int {
  entries.sum(entry => if vocabulary.holds(entry.word) { 0 } else { entry.count })
}

spec fn Sheet.has_counted(self, members: [Learner], all: [Entry]) -> Bool {
  @known.size == members.size
    and (every at, member in members {
      @known[at] == known_in(all, member.vocabulary) + lacked(@entries, member.vocabulary)
    })
    and every entry in @entries {
      any member in members { not member.vocabulary.holds(entry.word) }
    }
}

// This says what `is_sheet` does, by the words' numbers.
pub spec fn Sheet.is_for(self, members: [Learner], all: [Entry]) -> Bool {
  @has_counted(members, all)
    and has_no_repeats(@entries)
    and (every entry in @entries { all.has(entry) })
    and (every at, member in members { member.threshold.is_met(@known[at], total(all)) })
    and @has_none_spare(members, total(all))
    and (members.size != 1
      or @entries.is_empty()
      or not members[0].threshold.is_met(
        known_in(all, members[0].vocabulary)
          + top(unknown_to(members[0].vocabulary, all), @entries.size - 1),
        total(all),
      ))
}

spec fn Sheet.has_none_spare(self, members: [Learner], length: Int) -> Bool {
  @known.size == members.size and every entry in @entries {
    any at, member in members {
      not member.vocabulary.holds(entry.word)
        and not member.threshold.is_met(@known[at] - entry.count, length)
    }
  }
}

// Each is the fewest running words that meet that member's threshold.
spec fn are_needed(needed: [Int], members: [Learner], length: Int) -> Bool {
  needed.size == members.size and every at, member in members {
    member.threshold.is_met(needed[at], length)
      and not member.threshold.is_met(needed[at] - 1, length)
      and needed[at] <= length
  }
}

proof fn enough_is_met(known: [Int], needed: [Int], members: [Learner], length: Int) {
  require are_needed(needed, members, length), known.size == members.size
  claim every at, member in members {
    member.threshold.is_met(known[at], length) == (known[at] >= needed[at])
  }
}

spec fn has_enough(known: [Int], needed: [Int]) -> Bool {
  known.size == needed.size and every at, count in needed { known[at] >= count }
}

spec fn is_needed(entry: Entry, members: [Learner], known: [Int], needed: [Int]) -> Bool {
  any at in 0..min(members.size, min(known.size, needed.size)) {
    known[at] - entry.count < needed[at] and not members[at].vocabulary.holds(entry.word)
  }
}

proof fn needed_words_are_missed(sheet: Sheet, needed: [Int], members: [Learner], length: Int) {
  require are_needed(needed, members, length), sheet.known.size == members.size
  require every entry in sheet.entries { is_needed(entry, members, sheet.known, needed) }
  claim sheet.has_none_spare(members, length)
}

spec fn is_wanted(entry: Entry, members: [Learner], known: [Int], needed: [Int]) -> Bool {
  any at in 0..min(members.size, min(known.size, needed.size)) {
    known[at] < needed[at] and not members[at].vocabulary.holds(entry.word)
  }
}

proof fn wanted_words_are_enough(
  ranked: [Entry],
  all: [Entry],
  members: [Learner],
  known: [Int],
  needed: [Int],
) {
  spec wanted = all.filter(entry => is_wanted(entry, members, known, needed))

  require known.size == needed.size == members.size, has_no_repeats(all)
  require is_permutation(ranked, wanted), commonest.is_falling(ranked)

  claim has_no_repeats(ranked), every entry in ranked { all.has(entry) }
  claim every at, member in members {
    known[at] >= needed[at]
      or known_in(all, member.vocabulary) + lacked(ranked, member.vocabulary) == total(all)
  }

  claim if members.size == 1 and known[0] < needed[0] {
    (every entry in ranked { not members[0].vocabulary.holds(entry.word) })
      and every size in 0..ranked.size {
        lacked(ranked[..size], members[0].vocabulary)
          == top(unknown_to(members[0].vocabulary, all), size)
      }
  }

  if members.size == 1 and known[0] < needed[0] {
    vocabulary = members[0].vocabulary

    prove every entry in ranked { not vocabulary.holds(entry.word) }
    prove every size in 0..ranked.size {
      lacked(ranked[..size], vocabulary) == top(wanted, size)
    } by {
      commonest.any_order_gives_top(ranked, wanted, size)
    }
  }
}

// `known` is from before the sheet was begun, and `now` from when it gets to `ranked[next]`.
proof fn wanted_word_is_reached(
  ranked: [Entry],
  next: Int,
  all: [Entry],
  members: [Learner],
  known: [Int],
  now: [Int],
  needed: [Int],
  words: [Text],
) {
  spec wanted = all.filter(entry => is_wanted(entry, members, known, needed))

  require known.size == now.size == members.size, are_needed(needed, members, total(all))
  require is_permutation(ranked, wanted),
    precedence.is_ranked(ranked, words),
    0 <= next < ranked.size
  require is_wanted(ranked[next], members, now, needed)
  require every at, member in members {
    known[at] <= now[at]
      and (now[at] >= needed[at]
        or now[at] == known_in(all, member.vocabulary) + lacked(ranked[..next], member.vocabulary))
  }

  claim is_reached_by_any(ranked[next], members, all, words)

  entry = ranked[next]
  precedence.earlier_words_are_ahead(ranked, words, next)
  prove ranked == ranked[..next] + ranked[next..]
  prove all.has(entry)
  prove every at, member in members {
    if now[at] < needed[at] and not member.vocabulary.holds(entry.word) {
      is_reached(entry, unknown_to(member.vocabulary, all), words, total(all), member.threshold)
    }
  } by {
    vocabulary = member.vocabulary
    filter_keeps_ahead(all, members, known, needed, at, entry, words)
    prove lacked_ahead(ranked[next..], vocabulary, entry, words) == 0
    prove lacked_ahead(ranked, vocabulary, entry, words) == lacked(ranked[..next], vocabulary)
    prove lacked_ahead(ranked, vocabulary, entry, words)
      == lacked_ahead(wanted, vocabulary, entry, words)
    readable.filter_keeps_counts(all, word => vocabulary.holds(word))
  }
}

spec fn lacked_ahead(entries: [Entry], vocabulary: Vocabulary, entry: Entry, words: [Text]) -> Int {
  entries.sum(other => if is_ahead(other, entry, words) and not vocabulary.holds(other.word) {
    other.count
  } else {
    0
  })
}

proof fn filter_keeps_ahead(
  all: [Entry],
  members: [Learner],
  known: [Int],
  needed: [Int],
  at: Int,
  entry: Entry,
  words: [Text],
) {
  spec wanted = all.filter(other => is_wanted(other, members, known, needed))

  require 0 <= at < members.size, known.size == needed.size == members.size, known[at] < needed[at]

  claim lacked_ahead(wanted, members[at].vocabulary, entry, words)
    == count_ahead(unknown_to(members[at].vocabulary, all), entry, words)

  if all.size > 0 {
    filter_keeps_ahead(all[..all.size - 1], members, known, needed, at, entry, words)
  }
}

pub proof fn spelling_gives_sheet(
  sheet: Sheet,
  glossary: [WordCount],
  library: Library,
  members: [Learner],
  text: Int,
) {
  spec all = text_at(library.shelf.texts, text)

  require sheet.is_for(members, all), glossary.all_distinct(item => item.word)
  require glossary.size == sheet.entries.size and every at, item in glossary {
    library.dictionary.spells(sheet.entries[at].word, item.word)
      and sheet.entries[at].count == item.count
  }

  claim is_sheet(glossary, library, members, text)
  claim every at, member in members {
    sheet.known[at] == known_with(glossary, library, member, text)
  }

  words = library.dictionary.words
  prove every member in members {
    every at, item in glossary {
      knows(member.vocabulary, words, item.word) == member.vocabulary.holds(sheet.entries[at].word)
    }
  } by {
    learners.knows_by_number(member.vocabulary, words)
  }

  prove every at, member in members {
    sheet.known[at] == known_with(glossary, library, member, text)
  }

  prove readable.is_taken_from(glossary, library.dictionary, all)
  if members.size == 1 {
    vocabulary = members[0].vocabulary
    readable.filter_keeps_counts(all, word => vocabulary.holds(word))
    prove every entry in sheet.entries { unknown_to(vocabulary, all).has(entry) }
    prove readable.is_taken_from(glossary, library.dictionary, unknown_to(vocabulary, all))
    prove every item in glossary { not knows(vocabulary, words, item.word) }
    prove sheet.known[0] == known_in(all, vocabulary) + glossary.sum(item => item.count)
  }

  unfold is_sheet(glossary, library, members, text)
}

// No sheet does more for a member than their own best glossary of that size.
pub proof fn sheet_is_no_better(
  glossary: [WordCount],
  library: Library,
  members: [Learner],
  text: Int,
  at: Int,
  limit: Int,
) {
  spec all = text_at(library.shelf.texts, text)
  spec member = members[at]

  require library.is_numbered(), 0 <= text < library.given.size, 0 <= at < members.size
  require is_sheet(glossary, library, members, text), glossary.size <= limit

  claim member.threshold.is_met(
    known_in(all, member.vocabulary) + top(unknown_to(member.vocabulary, all), limit),
    total(all),
  )

  (vocabulary, words) = (member.vocabulary, library.dictionary.words)
  unfold is_sheet(glossary, library, members, text)
  readable.entries_have_counts(library, text, glossary)
  readable.counts_add(glossary, library.given[text], word => knows(vocabulary, words, word))
  readable.no_spellings_beat_top(
    library,
    text,
    word => vocabulary.holds(word),
    word => knows(vocabulary, words, word),
    readable.words_of(glossary),
    limit,
  )
}
