// How much of every text each of some learners can read, and which texts to recommend to them.
import ./bitslice { Masks, block_size }
import ./learners { LearnerId, Roster }
import ./library { Library, TextId }
import ./threshold { Coverage, Threshold }

// A snapshot, which later changes to the school don't affect.
pub type CoverageTable {
  rows: List<TextRow>,
  columns: Map<LearnerId, Column>,
  known: List<u32>,  // One row follows another.
}
  claim every at, row in @rows { Int(row.text) == at }

type TextRow { text: TextId, length: u32 }
type Column { position: Size, threshold: Threshold }

pub data Recommendation {
  text: TextId,
  coverage: Coverage,  // In a class, this is for the member who knows the least of the text.
  total_unknown: Int,  // The unknown running words, added up over the members.
}

pub fn count(library: Library, roster: Roster, learners: [LearnerId]) -> CoverageTable {
  var columns = Map<LearnerId, Column>(), vocabularies = List<List<u64>>()
  for id in learners {
    if columns.has(id) { continue }
    learner = roster.learners[id]
    columns[id] = Column { position: vocabularies.size, threshold: learner.threshold }
    vocabularies.push(learner.vocabulary.all_bits(library.dictionary.word_count()))
  }

  rows = library.text_ids().map(text => TextRow { text, length: library.texts[text].length })
  CoverageTable { rows, columns, known: count_blocks(library, vocabularies.map(bits => bits[..])) }
}

// Takes one block of learners through all the texts before the next, so that its masks stay cached.
fn count_blocks(library: Library, vocabularies: [[u64]]) -> List<u32> {
  width = vocabularies.size
  var known = List.filled(library.texts.size * width, u32(0))
  for first in 0..width by block_size {
    end = min(first + block_size, width)
    masks = Masks.new(vocabularies[first..end], library.dictionary.word_count())
    known.parallel_chunks(width, (start, edit row) => {
      bitslice.count_known(library.texts[start / width].sliced, masks, edit row[first..end])
    })
  }

  known
}

pub fn CoverageTable.has_learner(self, learner: LearnerId) -> Bool { @columns.has(learner) }

pub fn CoverageTable.has_text(self, text: TextId) -> Bool { Int(text) < @rows.size }

pub fn CoverageTable.get(self, learner: LearnerId, text: TextId) -> Coverage {
  require @has_learner(learner), @has_text(text)

  @cell(Int(text), @columns[learner])
}

fn CoverageTable.cell(self, row: Size, column: Column) -> Coverage {
  Coverage { known: @known[row * @columns.size + column.position], length: @rows[row].length }
}

// Lists every text that meets a learner's threshold. The one with the largest share of new words
// comes first, and ties are in the order that the texts were added.
pub fn CoverageTable.recommend(self, learner: LearnerId) -> List<Recommendation> {
  require @has_learner(learner)
  claim every item in result { @suits(Int(item.text), @columns[learner]) }
  claim every row in 0..@rows.size {
    if @suits(row, @columns[learner]) { lists_row(result, row) }
  }

  @recommend_for_class([learner])
}

// Lists every text that meets each member's own threshold, ordered by the members' mean share of
// new words. A member who's listed twice counts once, and an empty class gets no texts.
pub fn CoverageTable.recommend_for_class(self, members: [LearnerId]) -> List<Recommendation> {
  require every member in members { @has_learner(member) }
  claim every item in result {
    every member in members { @suits(Int(item.text), @columns[member]) }
  }

  claim members.is_empty() or every row in 0..@rows.size {
    lists_row(result, row) or any member in members { not @suits(row, @columns[member]) }
  }

  columns = Set.of(members).map(member => @columns[member])
  var found = List<Recommendation>()
  if columns.is_empty() { return found }
  for row in 0..@rows.size {
    invariant every done in 0..row {
      lists_row(found, done) or any column in columns { not @suits(done, column) }
    }

    if @judge(row, columns) is some(recommendation) { found.push(recommendation) }
  }

  found.sort_with(has_more_to_learn)
  found
}

// Returns none if the text is too hard for any of the members.
fn CoverageTable.judge(self, row: Size, members: [Column]) -> Recommendation? {
  claim (result is not none) == every member in members { @suits(row, member) }
  claim if result is some(item) { Int(item.text) == row }

  TextRow { text, length } = @rows[row]
  var least_known = length, total_unknown = 0
  for member in members {
    coverage = @cell(row, member)
    if not coverage.meets(member.threshold) { return none }
    least_known = min(least_known, coverage.known)
    total_unknown += length - coverage.known
  }

  Recommendation { text, coverage: Coverage { known: least_known, length }, total_unknown }
}

// Compares the shares by cross-multiplying, which is exact.
fn has_more_to_learn(a: Recommendation, b: Recommendation) -> Bool {
  i128(a.total_unknown) * b.coverage.length > i128(b.total_unknown) * a.coverage.length
}

spec fn CoverageTable.suits(self, row: Int, column: Column) -> Bool {
  @rows.get(row) is some(text)
    and @known.get(row * @columns.size + column.position) is some(known)
    and known * 10_000 >= column.threshold.basis_points * text.length
}

spec fn lists_row(found: [Recommendation], row: Int) -> Bool {
  any item in found { Int(item.text) == row }
}
