// One learner's part of a coverage table.
import ./index { Index }
import ./learners { Learner }
import ./library { Library }
import ./packed_counts { PackedCounts }
import ./ranking
import ./sums
import ./text_list { TextList }
import ./threshold { Threshold }

pub data Column {
  threshold: Threshold,
  base: Size,  // The position of the cut that the counts are packed against.
  unknown: PackedCounts,
  // The texts to recommend. They're put in order as the table is made, since that's on all cores.
  ranked: TextList,
}

// `unknown` has the running words of each text that the learner doesn't know.
pub fn Column.new(library: Library, threshold: Threshold, unknown: [u32]) -> Column {
  claim result.fits(library.index)
  claim result.threshold == threshold, result.unknown.counts == unknown

  lengths = library.index.lengths()
  base = library.index.nearest_cut(unknown)
  ranked = TextList.of(ranking.rank(lengths, unknown, threshold, unknown, 1))
  Column {
    threshold,
    base,
    unknown: PackedCounts.new(unknown, library.index.cuts[base].tail),
    ranked,
  }
}

pub spec fn Column.is_for(self, learner: Learner, index: Index) -> Bool {
  opaque
  @fits(index)
    and @threshold == learner.threshold
    and sums.are_unknown(@unknown.counts, index.texts, learner.vocabulary)
}

pub spec fn Column.fits(self, index: Index) -> Bool {
  @base < index.cuts.size
    and @unknown.base == index.cuts[@base].tail
    and @is_ranked_by(index.cuts[0].tail)
}

pub spec fn Column.is_ranked_by(self, lengths: [u32]) -> Bool {
  lengths.size <= 1 << 32
    and every text: u32 { @ranked.texts().count_of(text) == Int(@suits(lengths, text)) }
}

pub spec fn Column.suits(self, lengths: [u32], text: Int) -> Bool {
  ranking.is_suitable(lengths, @unknown.counts, @threshold, text)
}
