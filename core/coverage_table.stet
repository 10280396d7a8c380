// How much of every text each of some learners can read, and which texts to recommend to them.
import ./counting
import ./learners { LearnerId, Roster }
import ./library { Library, TextId }
import ./threshold { Coverage, Threshold }

// A snapshot, which later changes to the school don't affect.
pub type CoverageTable {
  rows: List<TextRow>,
  columns: Map<LearnerId, Column>,
  unknown: List<List<u32>>,  // By column, and then by row.
}
  tested claim every at, row in @rows { Int(row.text) == at }

type TextRow { text: TextId, length: u32 }
type Column { position: Size, threshold: Threshold }

pub data Recommendation {
  text: TextId,
  coverage: Coverage,  // In a class, this is for the member who knows the least of the text.
  total_unknown: Int,  // The unknown running words, added up over the members.
}

pub fn count(library: Library, roster: Roster, learners: [LearnerId]) -> CoverageTable {
  var columns = Map<LearnerId, Column>(), unknown = List<List<u32>>()
  counted = counting.count_all(library, roster, Set.of(learners).keys(), (_, counts) => copy counts)
  for (id, counts) in take counted {
    columns[id] = Column { position: unknown.size, threshold: roster.learners[id].threshold }
    unknown.push(counts)
  }

  rows = library.text_ids().map(text => TextRow { text, length: library.texts[text].length })
  CoverageTable { rows, columns, unknown }
}

pub fn CoverageTable.has_learner(self, learner: LearnerId) -> Bool { @columns.has(learner) }

pub fn CoverageTable.has_text(self, text: TextId) -> Bool { Int(text) < @rows.size }

pub fn CoverageTable.get(self, learner: LearnerId, text: TextId) -> Coverage {
  require @has_learner(learner), @has_text(text)

  @cell(Int(text), @columns[learner])
}

fn CoverageTable.cell(self, row: Size, column: Column) -> Coverage {
  length = @rows[row].length
  Coverage { known: length - @unknown[column.position][row], length }
}

// Lists every text that meets a learner's threshold. The one with the largest share of new words
// comes first, and ties are in the order that the texts were added.
pub fn CoverageTable.recommend(self, learner: LearnerId) -> List<Recommendation> {
  require @has_learner(learner)
  tested claim every item in result { @suits(Int(item.text), @columns[learner]) }
  tested claim every row in 0..@rows.size {
    if @suits(row, @columns[learner]) { lists_row(result, row) }
  }

  @recommend_for_class([learner])
}

// Lists every text that meets each member's own threshold, ordered by the members' mean share of
// new words. A member who's listed twice counts once, and an empty class gets no texts.
pub fn CoverageTable.recommend_for_class(self, members: [LearnerId]) -> List<Recommendation> {
  require every member in members { @has_learner(member) }
  tested claim every item in result {
    every member in members { @suits(Int(item.text), @columns[member]) }
  }

  tested claim members.is_empty() or every row in 0..@rows.size {
    lists_row(result, row) or any member in members { not @suits(row, @columns[member]) }
  }

  columns = Set.of(members).map(member => @columns[member])
  var found = List<Recommendation>()
  if columns.is_empty() { return found }
  for row in 0..@rows.size {
    invariant every done in 0..row {
      lists_row(found, done) or any column in columns { not @suits(done, column) }
    }

    if @judge(row, columns) is some(recommendation) { found.push(recommendation) }
  }

  found.sort_with(has_more_to_learn)
  found
}

// Returns none if the text is too hard for any of the members.
fn CoverageTable.judge(self, row: Size, members: [Column]) -> Recommendation? {
  tested claim (result is not none) == every member in members { @suits(row, member) }
  tested claim if result is some(item) { Int(item.text) == row }

  TextRow { text, length } = @rows[row]
  var least_known = length, total_unknown = 0
  for member in members {
    coverage = @cell(row, member)
    if not coverage.meets(member.threshold) { return none }
    least_known = min(least_known, coverage.known)
    total_unknown += length - coverage.known
  }

  Recommendation { text, coverage: Coverage { known: least_known, length }, total_unknown }
}

// Compares the shares by cross-multiplying, which is exact.
fn has_more_to_learn(a: Recommendation, b: Recommendation) -> Bool {
  i128(a.total_unknown) * b.coverage.length > i128(b.total_unknown) * a.coverage.length
}

spec fn CoverageTable.suits(self, row: Int, column: Column) -> Bool {
  @rows.get(row) is some(text)
    and @unknown.get(column.position) is some(counts)
    and counts.get(row) is some(unknown)
    and (text.length - unknown) * 10_000 >= column.threshold.basis_points * text.length
}

spec fn lists_row(found: [Recommendation], row: Int) -> Bool {
  any item in found { Int(item.text) == row }
}
