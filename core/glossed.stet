// Recommends the texts that a class could read with a short enough sheet.
import parallel
import ./commonest { top }
import ./coverage_table { CoverageTable, Recommendation, has_more_to_learn }
import ./glossary { GlossaryLimit }
import ./learners { Learner, LearnerId, Roster }
import ./library { Library, TextId }
import ./sheet as sheets { Sheet }
import ./sums { has_no_repeats, known_in, text_at, total }
import ./threshold { Coverage }
import ./word_lists { WordCount }

// The first three fields are those of a Recommendation, and leave the glossary out.
pub data GlossedRecommendation {
  text: TextId,
  coverage: Coverage,
  total_unknown: Int,
  glossary: List<WordCount>,
  glossed_coverage: Coverage,  // With the whole glossary known. In a class, it's the lowest.
}

pub fn GlossedRecommendation.plain(self) -> Recommendation {
  Recommendation { text: @text, coverage: @coverage, total_unknown: @total_unknown }
}

// Its glossary is a sheet for the members, and each coverage is the lowest of any of them.
pub spec fn is_for(item: GlossedRecommendation, library: Library, members: [Learner]) -> Bool {
  text = Int(item.text)
  entries = text_at(library.shelf.texts, text)
  text < library.texts.size
    and sheets.is_sheet(item.glossary, library, members, text)
    and is_lowest(
      item.coverage,
      members.map(member => known_in(entries, member.vocabulary)),
      total(entries),
    )
    and is_lowest(
      item.glossed_coverage,
      members.map(member => sheets.known_with(item.glossary, library, member, text)),
      total(entries),
    )
}

pub spec fn is_lowest(coverage: Coverage, known: [Int], length: Int) -> Bool {
  coverage.length == length
    and (any count in known { coverage.known == count })
    and every count in known { coverage.known <= count }
}

pub spec fn times_listed(found: [GlossedRecommendation], text: TextId) -> Int {
  found.count(item => item.text == text)
}

// The text is listed once with this glossary, or else not at all.
pub spec fn is_listed_if(
  is_listed: Bool,
  found: [GlossedRecommendation],
  text: TextId,
  glossary: [WordCount],
) -> Bool {
  times_listed(found, text) == Int(is_listed)
    and every item in found { item.text != text or item.glossary == glossary }
}

// `ids` has each member once.
pub fn recommend(
  library: Library,
  roster: Roster,
  ids: [LearnerId],
  limit: GlossaryLimit,
) -> List<GlossedRecommendation> {
  proved require library.is_numbered() or roster.learners.is_empty(), not ids.is_empty()
  claim library.is_numbered()
  claim every item in result {
    is_for(item, library, roster.select(ids)) and item.glossary.size <= limit
  }

  claim every text: TextId {
    if Int(text) < library.texts.size {
      if sheets.words_for(library, roster.select(ids), text) returns words {
        is_listed_if(words.size <= limit, result, text, words)
      }
    }
  }

  members = roster.select(ids)
  counted = coverage_table.count(library, roster, ids)
  texts = library.text_ids()
  prove every at in 0..texts.size {
    sheets.are_known(
      ids.map(id => counted.known(id, at)),
      members,
      text_at(library.shelf.texts, at),
    )
  }

  verdicts = parallel.filled_by(texts.size, at => {
    judge(library, texts[at], members, known_by(counted, ids, texts[at]), limit)
  })

  spec all = verdicts
  prove every at, verdict in all {
    if verdict is :listed(item) {
      Int(item.text) == at and is_for(item, library, members) and item.glossary.size <= limit
    }
  }

  var found = List<GlossedRecommendation>()
  for at, verdict in take verdicts {
    invariant every item in found {
      Int(item.text) < at and all[Int(item.text)] is :listed(same) and identical(same, item)
    }

    invariant every text: TextId {
      times_listed(found, text) == Int(Int(text) < at and all[Int(text)] is :listed(_))
    }

    if take verdict is :listed(item) { found.push(item) }
  }

  found.sort_with(comes_before)
  found
}

fn known_by(counted: CoverageTable, ids: [LearnerId], text: TextId) -> List<Int> {
  claim result == ids.map(id => counted.known(id, Int(text)))

  ids.map(id => Int(counted.get(id, text).known))
}

type Verdict = listed(GlossedRecommendation) | over_the_limit

// `known` has each member's known running words.
fn judge(
  library: Library,
  text: TextId,
  members: [Learner],
  known: [Int],
  limit: GlossaryLimit,
) -> Verdict {
  proved require library.is_numbered(),
    sheets.are_known(known, members, text_at(library.shelf.texts, Int(text)))
  claim if result is :listed(item) {
    item.text == text and is_for(item, library, members) and item.glossary.size <= limit
  }

  claim if sheets.words_for(library, members, text) returns words {
    if result is :listed(item) { item.glossary == words } else { words.size > limit }
  }

  if is_surely_over(library, text, members, known, limit) { return :over_the_limit }
  sheet = Sheet.new(library, text, members, known)
  if sheet.entries.size > limit { return :over_the_limit }
  length = library.texts[text].length
  handed_out = word_lists.spell(library.dictionary, sheet.entries)
  proof sheets.spelling_gives_sheet(sheet, handed_out, library, members, Int(text))
  prove sheet.known
    == members.map(member => sheets.known_with(handed_out, library, member, Int(text)))
  :listed(GlossedRecommendation {
    text,
    coverage: lowest(known, length),
    total_unknown: known.sum(count => length - count),
    glossary: handed_out,
    glossed_coverage: lowest(sheet.known, length),
  })
}

// Whether the member who's furthest from their threshold would alone need too many words. That
// rules out most texts without putting any spellings in order.
fn is_surely_over(
  library: Library,
  text: TextId,
  members: [Learner],
  known: [Int],
  limit: GlossaryLimit,
) -> Bool {
  spec all = text_at(library.shelf.texts, Int(text))

  proved require library.is_numbered(), sheets.are_known(known, members, all)
  claim every words: List<WordCount> {
    if result and sheets.is_sheet(words, library, members, Int(text)) { words.size > limit }
  }

  length = library.texts[text].length
  shortfalls =
    List.filled_by(members.size, at => members[at].threshold.words_needed(length) - known[at])
  furthest = shortfalls.find_max_by(shortfall => shortfall) else return false
  if shortfalls[furthest] <= limit { return false }
  vocabulary = members[furthest].vocabulary
  unknown = library.shelf.entries(Int(text)).filter(entry => not vocabulary.has(entry.word))
  prove unknown == sheets.unknown_to(vocabulary, all)
    and has_no_repeats(unknown)
    and length == total(all)
  prove every words: List<WordCount> {
    if sheets.is_sheet(words, library, members, Int(text)) and words.size <= limit {
      top(unknown, limit) >= shortfalls[furthest]
    }
  } by {
    sheets.sheet_is_no_better(words, library, members, Int(text), furthest, limit)
  }

  glossary.most_glossed(unknown, limit) < shortfalls[furthest]
}

fn lowest(known: [Int], length: u32) -> Coverage {
  claim is_lowest(result, known, length)

  Coverage { known: u32(known.min() else panic("the class has a member")), length }
}

fn comes_before(a: GlossedRecommendation, b: GlossedRecommendation) -> Bool {
  if a.glossary.size != b.glossary.size { return a.glossary.size < b.glossary.size }
  has_more_to_learn(a.plain(), b.plain())
}
