// How much of every text each of some learners can read, and which texts to recommend to them.
part proofs/coverage_table

import cpu/simd512
import ./counting
import ./learners { LearnerId, Roster }
import ./library { Library, TextId }
import ./ranking
import ./sums
import ./table_column { Column }
import ./threshold { Coverage, Threshold }

const absent = u32.max_value()
const too_hard = u32.max_value()

// A snapshot, which later changes to the school don't affect.
pub type CoverageTable {
  text_count: Size,
  longest: u32,
  lengths: List<u32>,      // Like the bases, this has some spare items at its end.
  bases: List<List<u32>>,  // The tail of each cut that a column uses.
  positions: List<u32>,    // For each learner's id, where their column is.
  columns: List<Column>,
}
  claim @columns.is_empty() or are_lengths(@lengths, @text_count, @longest)
  claim every column in @columns {
    column.base < @bases.size
      and @bases[column.base] == column.unknown.base
      and column.unknown.counts.size == @lengths.size
      and column.is_ranked_by(@lengths)
  }

pub data Recommendation {
  text: TextId,
  coverage: Coverage,  // In a class, this is for the member who knows the least of the text.
  total_unknown: Int,  // The unknown running words, added up over the members.
}

pub fn count(library: Library, roster: Roster, learners: [LearnerId]) -> CoverageTable {
  proved require library.is_numbered() or roster.learners.is_empty()
  claim every id: LearnerId { result.has_learner(id) == learners.has(id) }
  claim result.text_count == library.texts.size
  claim every id in learners {
    Int(id) < roster.learners.size
      and result.threshold(id) == roster.learners[id].threshold
      and every row, runs in library.shelf.texts {
        result.length(row) == library.texts[row].length
          and result.known(id, row) == sums.known_in(runs.all(), roster.learners[id].vocabulary)
      }
  }

  cuts = library.index.cuts
  ids = Set.of(learners).keys()
  counted = counting.count_all(library, roster, ids)
  spec all = counted
  spec owners = counted.map(item => item.0)
  prove every id: LearnerId { owners.has(id) == learners.has(id) }
  prove all.is_empty() or library.is_numbered()
  proof if library.is_numbered() { first_cut_has_lengths(library) }

  var positions = List.filled(roster.learners.size, absent), columns = List<Column>()
  var bases = List.filled(cuts.size, List<u32>())
  for at, (id, column) in take counted {
    invariant bases.size == cuts.size
      and every cut, base in bases { base.is_empty() or base == cuts[cut].tail }
    invariant columns.size == at and every position, done in columns {
      identical(done, all[position].1)
        and done.fits(library.index)
        and bases[done.base] == cuts[done.base].tail
    }

    invariant positions.size == roster.learners.size and are_positions(positions, owners[..at])

    if bases[column.base].is_empty() { bases[column.base] = cuts[column.base].tail }
    positions[Int(id)] = u32(at)
    columns.push(column)
  }

  counts = CoverageTable {
    text_count: library.texts.size,
    longest: library.longest,
    lengths: library.index.lengths(),
    bases,
    positions,
    columns,
  }

  prove every id: LearnerId { counts.has_learner(id) == owners.has(id) }
  prove every id in learners {
    Int(id) < roster.learners.size
      and counts.has_learner(id)
      and counts.columns[counts.positions[Int(id)]].is_for(roster.learners[id], library.index)
  }

  counts
}

pub fn CoverageTable.has_learner(self, learner: LearnerId) -> Bool {
  @positions.get(Int(learner)) is some(position) and position < @columns.size
}

pub fn CoverageTable.has_text(self, text: TextId) -> Bool { Int(text) < @text_count }

pub fn CoverageTable.get(self, learner: LearnerId, text: TextId) -> Coverage {
  require @has_learner(learner), @has_text(text)
  claim result.known == @known(learner, Int(text)), result.length == @length(Int(text))

  column = @column(learner)
  row = Int(text)
  length = @lengths[row]
  Coverage { known: length - column.unknown.get(@bases[column.base], row), length }
}

fn CoverageTable.column(self, learner: LearnerId) -> read Column {
  @columns[@positions[Int(learner)]]
}

// Lists every text that meets a learner's threshold. The one with the largest share of new words
// comes first, and ties are in the order that the texts were added.
pub fn CoverageTable.recommend(self, learner: LearnerId) -> List<Recommendation> {
  require @has_learner(learner)
  claim every item in result { @suits(learner, Int(item.text)) }
  claim every item in result {
    item.coverage.known == @known(learner, Int(item.text))
      and item.coverage.length == @length(Int(item.text))
  }

  claim every row: Int {
    if @suits(learner, row) { times_listed(result, row) == 1 }
  }

  // However large the library is, this never takes the slow way.
  claim CoverageTable.judge_each never called

  column = @column(learner)
  describe(column, @bases[column.base], @lengths)
}

simd fn describe(column: Column, base: [u32], lengths: [u32]) -> List<Recommendation> {
  require base.size == lengths.size
  proved require base == column.unknown.base
  claim lists_rows(result, column.ranked.texts())
  claim have_coverages(result, lengths, column.unknown.counts)

  simd512.enable()
  unknown = column.unknown.unpack(base)
  match column.ranked {
    :narrow(rows) => describe_rows(rows.map(row => u32(row)), lengths, unknown, unknown)
    :wide(rows) => describe_rows(rows, lengths, unknown, unknown)
  }
}

inline fn describe_rows(
  ranked: [u32],
  lengths: [u32],
  most: [u32],
  total: [u32],
) -> List<Recommendation> {
  claim lists_rows(result, ranked), have_coverages(result, lengths, most)

  ranked.map(row => {
    coverage = Coverage { known: lengths[row] - most[row], length: lengths[row] }
    Recommendation { text: TextId(row), coverage, total_unknown: total[row] }
  })
}

// Lists every text that meets each member's own threshold, ordered by the members' mean share of
// new words. A member who's listed twice counts once, and an empty class gets no texts.
pub fn CoverageTable.recommend_for_class(self, members: [LearnerId]) -> List<Recommendation> {
  claim every member in members { @has_learner(member) }
  claim every item in result { @suits_all(members, Int(item.text)) }
  claim every item in result { @has_least_coverage(item, members) }
  claim members.is_empty() or every row: Int {
    if @suits_all(members, row) { times_listed(result, row) == 1 }
  }

  claim if members.is_empty() { result.is_empty() }

  // However many texts there are, the slow way is only for totals that could fill 32 bits.
  claim before CoverageTable.judge_each(_, judged) { judged.size * @longest >= 0xffff_ffff }

  // As a `require`, this would give most callers a slow-guard warning.
  if not members.all(member => @has_learner(member)) { panic("a member isn't in the table") }
  if members.is_empty() { return [] }
  strictest_first = @strictest_first(members)
  prove every row: Int { @suits_all(members, row) == @suits_all(strictest_first, row) }

  if i128(strictest_first.size) * @longest < too_hard {
    @judge_all(strictest_first)
  } else {
    @judge_each(strictest_first)
  }
}

fn CoverageTable.strictest_first(self, members: [LearnerId]) -> List<LearnerId> {
  proved require every member in members { @has_learner(member) }
  claim every member in members { result.has(member) }
  claim every member in result { members.has(member) }
  claim @is_strictest_first(result)

  Set.of(members).keys().sorted_by(member => -@column(member).threshold.basis_points)
}

// Takes one member at a time through all the texts, with vectors.
simd fn CoverageTable.judge_all(self, members: [LearnerId]) -> List<Recommendation> {
  proved require every member in members { @has_learner(member) }
  proved require @is_strictest_first(members), @longest < too_hard
  claim @is_verdict(members, result), every item in result { @has_least_coverage(item, members) }

  simd512.enable()
  lengths = @lengths[..]
  var most = List.filled(lengths.size, u32(0)), total = List.filled(lengths.size, u32(0))
  var threshold = @column(members[0]).threshold
  for at, member in members {
    invariant most.size == lengths.size and threshold == @threshold(members[max(at - 1, 0)])
    invariant every row in 0..@text_count {
      ranking.is_suitable(lengths, most, threshold, row) == @suits_all(members[..at], row)
    }

    invariant every row in 0..@text_count {
      if @suits_all(members[..at], row) { most[row] == @most_unknown(members[..at], row) }
    }

    column = @column(member)
    if column.threshold != threshold {
      ease(edit most, lengths, threshold, proof_only(column.threshold))
      threshold = column.threshold
    }

    column.unknown.add_to(@bases[column.base], edit most, edit total)
  }

  found =
    describe_rows(ranking.rank(lengths, most, threshold, total, members.size), lengths, most, total)
  prove every item in found { @suits_all(members, Int(item.text)) }

  found
}

// A text that's too hard for the members so far has to fail the easier threshold too.
inline fn ease(
  edit most: [u32],
  lengths: [u32],
  threshold: Threshold,
  easier: ProofOnly<Threshold>,
) {
  require most.size == lengths.size
  proved require easier.basis_points <= threshold.basis_points,
    every length in lengths { length < too_hard }
  claim every row in 0..lengths.size {
    ranking.is_suitable(lengths, most, easier, row)
      == ranking.is_suitable(lengths, old most, threshold, row)
  }

  claim every row, count in old most {
    if ranking.is_suitable(lengths, old most, threshold, row) { most[row] == count }
  }

  for row, edit count in most {
    count = if threshold.allows(count, lengths[row]) { count } else { too_hard }
  }
}

// This is slower than judge_all, but works for any number of members, and texts of any length.
fn CoverageTable.judge_each(self, members: [LearnerId]) -> List<Recommendation> {
  claim @is_verdict(members, result), every item in result { @has_least_coverage(item, members) }

  var found = List<Recommendation>()
  for row in 0..@text_count {
    invariant every other in 0..@text_count {
      times_listed(found, other) == Int(other < row and @suits_all(members, other))
    }

    if @judge(TextId(row), members) is some(recommendation) { found.push(recommendation) }
  }

  found.sort_with(has_more_to_learn)
  found
}

// Returns none if the text is too hard for any of the members.
fn CoverageTable.judge(self, text: TextId, members: [LearnerId]) -> Recommendation? {
  claim (result is not none) == @suits_all(members, Int(text))
  claim if result is some(item) { item.text == text and @has_least_coverage(item, members) }

  length = @lengths[Int(text)]
  var least_known = length, total_unknown = 0
  for member in members {
    coverage = @get(member, text)
    if not coverage.meets(@column(member).threshold) { return none }
    least_known = min(least_known, coverage.known)
    total_unknown += length - coverage.known
  }

  Recommendation { text, coverage: Coverage { known: least_known, length }, total_unknown }
}

// Compares the shares by cross-multiplying, which is exact.
pub fn has_more_to_learn(a: Recommendation, b: Recommendation) -> Bool {
  i128(a.total_unknown) * b.coverage.length > i128(b.total_unknown) * a.coverage.length
}

// The claims speak of a table in these terms. A text's row is its id.
pub spec fn CoverageTable.length(self, row: Int) -> Int { @lengths.get(row) else 0 }

pub spec fn CoverageTable.known(self, learner: LearnerId, row: Int) -> Int {
  if not @has_learner(learner) { return 0 }
  @length(row) - (@columns[@positions[Int(learner)]].unknown.counts.get(row) else 0)
}

pub spec fn CoverageTable.threshold(self, learner: LearnerId) -> Threshold {
  if not @has_learner(learner) { return Threshold { basis_points: 0 } }
  @columns[@positions[Int(learner)]].threshold
}

pub spec fn CoverageTable.suits(self, learner: LearnerId, row: Int) -> Bool {
  claim result
    == (@has_learner(learner)
      and 0 <= row < @text_count
      and @threshold(learner).is_met(@known(learner, row), @length(row)))

  @has_learner(learner) and @columns[@positions[Int(learner)]].suits(@lengths, row)
}

pub spec fn CoverageTable.suits_all(self, members: [LearnerId], row: Int) -> Bool {
  every member in members { @suits(member, row) }
}

pub spec fn CoverageTable.has_least_coverage(
  self,
  item: Recommendation,
  members: [LearnerId],
) -> Bool {
  row = Int(item.text)
  item.coverage.length == @length(row)
    and item.coverage.known == @length(row) - @most_unknown(members, row)
}

pub spec fn CoverageTable.most_unknown(self, members: [LearnerId], row: Int) -> Int {
  claim result >= 0 and every member in members { @length(row) - @known(member, row) <= result }
  claim result == 0 or any member in members { @length(row) - @known(member, row) == result }

  last = members.last() else return 0
  max(@most_unknown(members[..members.size - 1], row), @length(row) - @known(last, row))
}

pub spec fn times_listed(found: [Recommendation], row: Int) -> Int {
  found.count(item => Int(item.text) == row)
}
