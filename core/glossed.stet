// Recommends the texts that a class could read with a short enough sheet.
import parallel
import ./coverage_table { Recommendation, has_more_to_learn }
import ./glossary { GlossaryLimit }
import ./learners { Learner, LearnerId, Roster }
import ./library { Library, TextId, WordCount }
import ./sheet { Sheet }
import ./threshold { Coverage }

// The first three fields are those of a Recommendation, and leave the glossary out.
pub data GlossedRecommendation {
  text: TextId,
  coverage: Coverage,
  total_unknown: Int,
  glossary: List<WordCount>,
  glossed_coverage: Coverage,  // With the whole glossary known. In a class, it's the lowest.
}

pub fn GlossedRecommendation.plain(self) -> Recommendation {
  Recommendation { text: @text, coverage: @coverage, total_unknown: @total_unknown }
}

pub fn recommend(
  library: Library,
  roster: Roster,
  members: [LearnerId],
  limit: GlossaryLimit,
) -> List<GlossedRecommendation> {
  proved require library.is_numbered() or roster.learners.is_empty()

  if members.is_empty() { return [] }
  ids = Set.of(members).keys()
  learners = roster.select(ids)
  counted = coverage_table.count(library, roster, ids)
  verdicts = parallel.map(library.text_ids(), text => {
    judge(library, text, learners, ids.map(id => Int(counted.get(id, text).known)), limit)
  })

  var found = List<GlossedRecommendation>()
  for verdict in take verdicts {
    if take verdict is some(item) { found.push(item) }
  }

  found.sort_with(comes_before)
  found
}

// Returns none if the sheet is over the limit. `known` has each member's known running words.
fn judge(
  library: Library,
  text: TextId,
  members: [Learner],
  known: [Int],
  limit: GlossaryLimit,
) -> GlossedRecommendation? {
  if is_surely_over(library, text, members, known, limit) { return none }
  sheet = Sheet.new(library, text, members, known)
  if sheet.entries.size > limit { return none }
  length = library.texts[text].length
  GlossedRecommendation {
    text,
    coverage: lowest(known, length),
    total_unknown: known.sum(count => length - count),
    glossary: library.spell(sheet.entries),
    glossed_coverage: lowest(sheet.known, length),
  }
}

// Whether the member who's furthest from their threshold would alone need too many words. That
// rules out most texts without putting any spellings in order.
fn is_surely_over(
  library: Library,
  text: TextId,
  members: [Learner],
  known: [Int],
  limit: GlossaryLimit,
) -> Bool {
  length = library.texts[text].length
  shortfalls =
    List.filled_by(members.size, at => members[at].threshold.words_needed(length) - known[at])
  furthest = shortfalls.find_max_by(shortfall => shortfall) else return false
  if shortfalls[furthest] <= limit { return false }
  vocabulary = members[furthest].vocabulary
  unknown = library.shelf.entries(Int(text)).filter(entry => not vocabulary.has(entry.word))
  glossary.most_glossed(unknown, limit) < shortfalls[furthest]
}

fn lowest(known: [Int], length: u32) -> Coverage {
  Coverage { known: u32(known.min() else panic("the class has a member")), length }
}

fn comes_before(a: GlossedRecommendation, b: GlossedRecommendation) -> Bool {
  if a.glossary.size != b.glossary.size { return a.glossary.size < b.glossary.size }
  has_more_to_learn(a.plain(), b.plain())
}
