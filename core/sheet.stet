// The glossary that a class shares, which has each word of any member's own.
import ./entries { Entry }
import ./learners { Learner }
import ./library { Library, TextId }

pub data Sheet {
  entries: List<Entry>,
  known: List<Int>,  // For each member, the running words that are known or on the sheet.
}

// `known` has the running words of the text that each member knows.
//
// All the members' glossaries take their words in one order, so one pass makes them all. Until a
// member meets their threshold, the words that they gain from the sheet are just their own.
pub fn Sheet.new(
  library: Library,
  text: TextId,
  members: [Learner],
  take known: List<Int>,
) -> Sheet {
  needed = members.map(member => member.threshold.words_needed(library.texts[text].length))
  var sheet = Sheet { entries: [], known }
  if sheet.is_enough(needed) { return sheet }

  wanted = library.shelf.entries(Int(text)).filter(entry => sheet.wants(entry, members, needed))
  for entry in library.rank(wanted) {
    if sheet.wants(entry, members, needed) { sheet.add(entry, members) }
    if sheet.is_enough(needed) { break }
  }

  sheet
}

fn Sheet.is_enough(self, needed: [Int]) -> Bool {
  every at, count in needed { @known[at] >= count }
}

// Whether someone who's still short of their threshold lacks the word.
fn Sheet.wants(self, entry: Entry, members: [Learner], needed: [Int]) -> Bool {
  any at, member in members {
    @known[at] < needed[at] and not member.vocabulary.has(entry.word)
  }
}

fn Sheet.add(edit self, entry: Entry, members: [Learner]) {
  @entries.push(entry)
  for at, member in members {
    if not member.vocabulary.has(entry.word) { @known[at] += entry.count }
  }
}
