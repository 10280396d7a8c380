// How much of every text each of some learners can read, and which texts to recommend to them.
import cpu/simd512
import ./counting
import ./learners { LearnerId, Roster }
import ./library { Library, TextId }
import ./packed_counts { PackedCounts }
import ./ranking
import ./threshold { Coverage, Threshold }

const absent = u32.max_value()

// A snapshot, which later changes to the school don't affect.
pub type CoverageTable {
  text_count: Size,
  longest: u32,
  lengths: List<u32>,      // Like the bases, this has some spare items at its end.
  bases: List<List<u32>>,  // The tail of each cut that a column uses.
  positions: List<u32>,    // For each learner's id, where their column is.
  columns: List<Column>,
}

type Column {
  threshold: Threshold,
  base: Size,
  unknown: PackedCounts,
  // The texts to recommend. They're put in order as the table is made, since that's on all cores.
  ranked: List<u16>?,
}

pub data Recommendation {
  text: TextId,
  coverage: Coverage,  // In a class, this is for the member who knows the least of the text.
  total_unknown: Int,  // The unknown running words, added up over the members.
}

pub fn count(library: Library, roster: Roster, learners: [LearnerId]) -> CoverageTable {
  cuts = library.index.cuts
  lengths = library.index.lengths()
  longest = library.longest
  counted = counting.count_all(library, roster, Set.of(learners).keys(), (learner, unknown) => {
    base = library.index.nearest_cut(unknown)
    ranked = if ranking.can_rank(lengths.size, longest) {
      ranking.rank(lengths, unknown, learner.threshold, unknown, 1)
    } else {
      none
    }

    Column {
      threshold: learner.threshold,
      base,
      unknown: PackedCounts.new(unknown, cuts[base].tail),
      ranked,
    }
  })

  var positions = List.filled(roster.learners.size, absent), columns = List<Column>()
  var bases = List.filled(cuts.size, List<u32>())
  for (id, column) in take counted {
    if bases[column.base].is_empty() { bases[column.base] = cuts[column.base].tail }
    positions[Int(id)] = u32(columns.size)
    columns.push(column)
  }

  CoverageTable { text_count: library.texts.size, longest, lengths, bases, positions, columns }
}

pub fn CoverageTable.has_learner(self, learner: LearnerId) -> Bool {
  @positions.get(Int(learner)) is some(position) and position < @columns.size
}

pub fn CoverageTable.has_text(self, text: TextId) -> Bool { Int(text) < @text_count }

pub fn CoverageTable.get(self, learner: LearnerId, text: TextId) -> Coverage {
  require @has_learner(learner), @has_text(text)

  @cell(Int(text), @column(learner))
}

fn CoverageTable.column(self, learner: LearnerId) -> read Column {
  @columns[@positions[Int(learner)]]
}

fn CoverageTable.cell(self, row: Size, column: Column) -> Coverage {
  length = @lengths[row]
  Coverage { known: length - column.unknown.get(@bases[column.base], row), length }
}

// Lists every text that meets a learner's threshold. The one with the largest share of new words
// comes first, and ties are in the order that the texts were added.
pub fn CoverageTable.recommend(self, learner: LearnerId) -> List<Recommendation> {
  require @has_learner(learner)
  tested claim every item in result { @suits(Int(item.text), @column(learner)) }
  tested claim every row in 0..@text_count {
    if @suits(row, @column(learner)) { lists_row(result, row) }
  }

  column = @column(learner)
  ranked = column.ranked else return @judge_each([learner])
  describe(ranked, column.unknown, @bases[column.base], @lengths)
}

simd fn describe(
  ranked: [u16],
  counts: PackedCounts,
  base: [u32],
  lengths: [u32],
) -> List<Recommendation> {
  require base.size == lengths.size

  simd512.enable()
  var unknown = List.filled(base.size, u32(0))
  counts.each(base, (row, count) => { unknown[row] = count })
  ranked.map(row => {
    coverage = Coverage { known: lengths[row] - unknown[row], length: lengths[row] }
    Recommendation { text: TextId(row), coverage, total_unknown: unknown[row] }
  })
}

// Lists every text that meets each member's own threshold, ordered by the members' mean share of
// new words. A member who's listed twice counts once, and an empty class gets no texts.
pub fn CoverageTable.recommend_for_class(self, members: [LearnerId]) -> List<Recommendation> {
  require every member in members { @has_learner(member) }
  tested claim every item in result {
    every member in members { @suits(Int(item.text), @column(member)) }
  }

  tested claim members.is_empty() or every row in 0..@text_count {
    lists_row(result, row) or any member in members { not @suits(row, @column(member)) }
  }

  if members.is_empty() { return [] }
  strictest_first =
    Set.of(members).keys().sorted_by(member => -@column(member).threshold.basis_points)
  if ranking.can_rank(@lengths.size, i128(strictest_first.size) * @longest) {
    @judge_all(strictest_first)
  } else {
    @judge_each(strictest_first)
  }
}

// Takes one member at a time through all the texts, with vectors. The strictest come first.
simd fn CoverageTable.judge_all(self, members: [LearnerId]) -> List<Recommendation> {
  simd512.enable()
  lengths = @lengths[..]
  var most = List.filled(lengths.size, u32(0)), total = List.filled(lengths.size, u32(0))
  var threshold = @column(members[0]).threshold
  for member in members {
    column = @column(member)
    if column.threshold != threshold {
      // A text that's too hard for the members so far has to fail the easier thresholds too.
      for row, edit count in most {
        count = if threshold.allows(count, lengths[row]) { count } else { u32.max_value() }
      }

      threshold = column.threshold
    }

    // `can_rank` has shown that the totals fit.
    column.unknown.each(@bases[column.base][..lengths.size], (row, count) => {
      most[row] = max(most[row], count)
      total[row] = total[row] +% count
    })
  }

  ranking.rank(lengths, most, threshold, total, members.size).map(row => {
    coverage = Coverage { known: lengths[row] - most[row], length: lengths[row] }
    Recommendation { text: TextId(row), coverage, total_unknown: total[row] }
  })
}

// This is slower than judge_all, but works for any number of texts of any length.
fn CoverageTable.judge_each(self, members: [LearnerId]) -> List<Recommendation> {
  claim every item in result {
    every member in members { @suits(Int(item.text), @column(member)) }
  }

  claim every row in 0..@text_count {
    lists_row(result, row) or any member in members { not @suits(row, @column(member)) }
  }

  var found = List<Recommendation>()
  for row in 0..@text_count {
    invariant every done in 0..row {
      lists_row(found, done) or any member in members { not @suits(done, @column(member)) }
    }

    if @judge(row, members) is some(recommendation) { found.push(recommendation) }
  }

  found.sort_with(has_more_to_learn)
  found
}

// Returns none if the text is too hard for any of the members.
fn CoverageTable.judge(self, row: Size, members: [LearnerId]) -> Recommendation? {
  claim (result is not none) == every member in members { @suits(row, @column(member)) }
  claim if result is some(item) { Int(item.text) == row }

  length = @lengths[row]
  var least_known = length, total_unknown = 0
  for member in members {
    column = @column(member)
    coverage = @cell(row, column)
    if not coverage.meets(column.threshold) { return none }
    least_known = min(least_known, coverage.known)
    total_unknown += length - coverage.known
  }

  Recommendation {
    text: TextId(row),
    coverage: Coverage { known: least_known, length },
    total_unknown,
  }
}

// Compares the shares by cross-multiplying, which is exact.
fn has_more_to_learn(a: Recommendation, b: Recommendation) -> Bool {
  i128(a.total_unknown) * b.coverage.length > i128(b.total_unknown) * a.coverage.length
}

spec fn CoverageTable.suits(self, row: Size, column: Column) -> Bool {
  @lengths.get(row) is some(length)
    and @bases.get(column.base) is some(base)
    and column.unknown.stored(base, row) is some(unknown)
    and (length - unknown) * 10_000 >= column.threshold.basis_points * length
}

spec fn lists_row(found: [Recommendation], row: Int) -> Bool {
  any item in found { Int(item.text) == row }
}
