// The glossary that a class shares: the words of its members' own, without those that are spare.
part proofs/sheet

import ./commonest { top }
import ./entries { Entry }
import ./learners { Learner, knows }
import ./library { Library, TextId }
import ./precedence { count_ahead, is_ahead, is_reached }
import ./readable
import ./sums { has_no_repeats, known_in, text_at, total }
import ./vocabulary { Vocabulary }
import ./word_lists { WordCount }

pub data Sheet {
  entries: List<Entry>,
  known: List<Int>,  // For each member, the running words that are known or on the sheet.
}

// Someone lacks each word, and would fall short without it. It's enough for everyone, and one
// member's is as short as can be.
pub spec fn is_sheet(
  glossary: [WordCount],
  library: Library,
  members: [Learner],
  text: Int,
) -> Bool {
  opaque
  entries = text_at(library.shelf.texts, text)
  readable.is_taken_from(glossary, library.dictionary, entries)
    and (every item in glossary {
      any member in members {
        not knows(member.vocabulary, library.dictionary.words, item.word)
          and not member.threshold.is_met(
            known_with(glossary, library, member, text) - item.count,
            total(entries),
          )
      }
    })
    and (every member in members {
      member.threshold.is_met(known_with(glossary, library, member, text), total(entries))
    })
    and (members.size != 1
      or readable.is_choice(
        glossary,
        library.dictionary,
        unknown_to(members[0].vocabulary, entries),
        total(entries),
        members[0].threshold,
      ))
}

// Some member's own glossary gets as far as each word.
pub spec fn is_from_members(
  glossary: [WordCount],
  library: Library,
  members: [Learner],
  text: Int,
) -> Bool {
  all = text_at(library.shelf.texts, text)
  every item in glossary {
    any entry in all {
      library.dictionary.spells(entry.word, item.word)
        and entry.count == item.count
        and is_reached_by_any(entry, members, all, library.dictionary.words)
    }
  }
}

pub spec fn is_reached_by_any(
  entry: Entry,
  members: [Learner],
  all: [Entry],
  words: [Text],
) -> Bool {
  opaque
  any member in members {
    is_reached(entry, unknown_to(member.vocabulary, all), words, total(all), member.threshold)
  }
}

pub spec fn known_with(glossary: [WordCount], library: Library, member: Learner, text: Int) -> Int {
  known_in(text_at(library.shelf.texts, text), member.vocabulary) + glossary.sum(item => {
    if knows(member.vocabulary, library.dictionary.words, item.word) { 0 } else { item.count }
  })
}

pub spec fn unknown_to(vocabulary: Vocabulary, entries: [Entry]) -> [Entry] {
  entries.filter(entry => not vocabulary.holds(entry.word))
}

pub spec fn are_known(known: [Int], members: [Learner], entries: [Entry]) -> Bool {
  known == members.map(member => known_in(entries, member.vocabulary))
}

pub fn words_for(library: Library, members: [Learner], text: TextId) -> List<WordCount> {
  proved require library.is_numbered()
  claim Int(text) < library.texts.size
  claim is_sheet(result, library, members, Int(text)),
    is_from_members(result, library, members, Int(text))

  known =
    members.map(member => Int(library.coverage(text, word => member.vocabulary.has(word)).known))
  sheet = Sheet.new(library, text, members, known)
  glossary = word_lists.spell(library.dictionary, sheet.entries)
  proof spelling_gives_sheet(sheet, glossary, library, members, Int(text))
  glossary
}

// `known` has the running words of the text that each member knows.
//
// All the members' glossaries take their words in one order, so one pass makes them all. Until a
// member meets their threshold, the words that they gain from the sheet are just their own.
pub fn Sheet.new(library: Library, text: TextId, members: [Learner], known: [Int]) -> Sheet {
  spec all = text_at(library.shelf.texts, Int(text))

  proved require library.is_numbered(), are_known(known, members, all)
  claim Int(text) < library.texts.size, result.is_for(members, all)
  claim every entry in result.entries {
    is_reached_by_any(entry, members, all, library.dictionary.words)
  }

  length = library.texts[text].length
  needed = members.map(member => member.threshold.words_needed(length))
  prove length == total(all) and has_no_repeats(all)

  var sheet = Sheet { entries: [], known }
  if sheet.is_enough(needed) { return sheet }

  wanted = library.shelf.entries(Int(text)).filter(entry => sheet.wants(entry, members, needed))
  ranked = word_lists.rank(library.dictionary, wanted)
  proof wanted_words_are_enough(ranked, all, members, known, needed)
  for next, entry in ranked {
    invariant sheet.has_counted(members, all)
    invariant has_no_repeats(sheet.entries)
      and every item in sheet.entries { ranked[..next].has(item) }
    invariant every at, member in members {
      sheet.known[at] >= needed[at]
        or lacked(sheet.entries, member.vocabulary) == lacked(ranked[..next], member.vocabulary)
    }

    invariant every item in sheet.entries {
      is_reached_by_any(item, members, all, library.dictionary.words)
    }

    invariant every at in 0..members.size { known[at] <= sheet.known[at] }
    invariant members.size != 1 or (sheet.entries == ranked[..next] and sheet.known[0] < needed[0])

    prove ranked[..next + 1] == ranked[..next] + [entry]
    prove every item in sheet.entries { item.word != entry.word }
    prove members.size != 1
      or lacked(ranked[..next], members[0].vocabulary)
        == top(unknown_to(members[0].vocabulary, all), next)
    if sheet.wants(entry, members, needed) {
      proof wanted_word_is_reached(
        ranked, next, all, members, known, sheet.known, needed, library.dictionary.words,
      )
      sheet.add(entry, members, proof_only(all))
    }

    if sheet.is_enough(needed) { break }
  }

  prove every at in 0..members.size { sheet.known[at] >= needed[at] }
  spec full = sheet.entries
  sheet.drop_spare_words(members, needed, proof_only(all))
  proof enough_is_met(sheet.known, needed, members, total(all))
  proof needed_words_are_missed(sheet, needed, members, total(all))
  proof if members.size == 1 {
    commonest.longer_makes_up_more(
      unknown_to(members[0].vocabulary, all),
      sheet.entries.size - 1,
      full.size - 1,
    )
  }

  sheet
}

fn Sheet.is_enough(self, needed: [Int]) -> Bool {
  proved require @known.size == needed.size
  claim result == every at in 0..needed.size { @known[at] >= needed[at] }

  every at, count in needed { @known[at] >= count }
}

// Whether someone who's still short of their threshold lacks the word.
fn Sheet.wants(self, entry: Entry, members: [Learner], needed: [Int]) -> Bool {
  require @known.size == members.size, needed.size == members.size
  claim result == is_wanted(entry, members, @known, needed)

  any at, member in members {
    @known[at] < needed[at] and not member.vocabulary.has(entry.word)
  }
}

fn Sheet.add(edit self, entry: Entry, members: [Learner], all: ProofOnly<List<Entry>>) {
  proved require @has_counted(members, all),
    any member in members { not member.vocabulary.holds(entry.word) }
  claim @entries == old @entries + [entry], @has_counted(members, all)
  claim every at, member in members {
    @known[at]
      == (old @known)[at] + if member.vocabulary.holds(entry.word) { 0 } else { entry.count }
  }

  @entries.push(entry)
  for at, member in members {
    if not member.vocabulary.has(entry.word) { @known[at] += entry.count }
  }
}

// Two words may each be spare when a member needs one of them, so each is judged against the words
// that are still there. The rarest go first, since they use up the least of what a member can
// spare. Dropping a word never makes another spare, so one pass is enough.
fn Sheet.drop_spare_words(
  edit self,
  members: [Learner],
  needed: [Int],
  all: ProofOnly<List<Entry>>,
) {
  proved require @has_counted(members, all), has_no_repeats(@entries), has_enough(@known, needed)
  claim @has_counted(members, all), has_no_repeats(@entries), has_enough(@known, needed)
  claim @entries.size <= (old @entries).size, every entry in @entries { (old @entries).has(entry) }
  claim every entry in @entries { is_needed(entry, members, @known, needed) }

  var kept = List<Entry>()
  for left, entry in reverse @entries {
    invariant has_enough(@known, needed) and every at, member in members {
      @known[at]
        == known_in(all, member.vocabulary)
          + lacked(@entries[..left], member.vocabulary)
          + lacked(kept, member.vocabulary)
    }

    invariant every item in kept {
      @entries[left..].has(item) and is_needed(item, members, @known, needed)
    }

    prove every item in kept { item.word != entry.word }
    if is_spare(entry, members, @known, needed) {
      take_away(edit @known, entry, members)
    } else {
      kept.push(entry)
    }
  }

  kept.reverse()
  @entries = kept
}

// Whether everyone would still meet their threshold without a word that's on the sheet.
fn is_spare(entry: Entry, members: [Learner], known: [Int], needed: [Int]) -> Bool {
  proved require known.size == members.size, needed.size == members.size
  claim result == not is_needed(entry, members, known, needed)

  every at, member in members {
    known[at] - entry.count >= needed[at] or member.vocabulary.has(entry.word)
  }
}

fn take_away(edit known: [Int], entry: Entry, members: [Learner]) {
  proved require known.size == members.size
  claim every at, member in members {
    known[at] == (old known)[at] - if member.vocabulary.holds(entry.word) { 0 } else { entry.count }
  }

  for at, member in members {
    if not member.vocabulary.has(entry.word) { known[at] -= entry.count }
  }
}
