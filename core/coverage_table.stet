// How much of every text each of some learners can read.
import ./bitslice { Masks, block_size }
import ./learners { LearnerId, Roster }
import ./library { Library, TextId }
import ./threshold { Coverage }

// A snapshot, which later changes to the school don't affect.
pub type CoverageTable {
  rows: List<TextRow>,
  columns: Map<LearnerId, Column>,
  known: List<u32>,  // One row follows another.
}

type TextRow { text: TextId, length: u32 }
type Column { position: Size }

pub fn count(library: Library, roster: Roster, learners: [LearnerId]) -> CoverageTable {
  var columns = Map<LearnerId, Column>(), vocabularies = List<[u64]>()
  for id in learners {
    if columns.has(id) { continue }
    learner = roster.learners[id]
    columns[id] = Column { position: vocabularies.size }
    vocabularies.push(learner.vocabulary.key())
  }

  rows = library.text_ids().map(text => TextRow { text, length: library.texts[text].length })
  CoverageTable { rows, columns, known: count_blocks(library, vocabularies) }
}

// Takes one block of learners through all the texts before the next, so that its masks stay cached.
fn count_blocks(library: Library, vocabularies: [[u64]]) -> List<u32> {
  width = vocabularies.size
  var known = List.filled(library.texts.size * width, u32(0))
  for first in 0..width by block_size {
    end = min(first + block_size, width)
    masks = Masks.new(vocabularies[first..end], library.words.size)
    known.parallel_chunks(width, (start, edit row) => {
      bitslice.count_known(library.texts[start / width].sliced, masks, edit row[first..end])
    })
  }

  known
}

pub fn CoverageTable.has_learner(self, learner: LearnerId) -> Bool { @columns.has(learner) }

pub fn CoverageTable.has_text(self, text: TextId) -> Bool { Int(text) < @rows.size }

pub fn CoverageTable.get(self, learner: LearnerId, text: TextId) -> Coverage {
  require @has_learner(learner), @has_text(text)

  @cell(Int(text), @columns[learner])
}

fn CoverageTable.cell(self, row: Size, column: Column) -> Coverage {
  Coverage { known: @known[row * @columns.size + column.position], length: @rows[row].length }
}
