// One learner's unknown running words in every text, in little more than a byte each.
//
// The counts are close to the tail of some cut, which many learners share. So each is kept as its
// distance from that base, and only those that are too far from it are kept in full.
import masks

// An offset is the distance plus this. An offset of 0 marks an outlier.
const bias: u32 = 128

type Outlier { text: u32, count: u32 }

// If most counts would be outliers, they're all in `whole`, and the other lists are empty.
pub type PackedCounts {
  offsets: List<u8> = [],
  outliers: List<Outlier> = [],
  whole: List<u32> = [],
  pub readonly counts: ProofOnly<List<u32>>,
  pub readonly base: ProofOnly<List<u32>>,
}
  claim @base.size == @counts.size
  claim if @whole.is_empty() {
    are_offsets(@offsets, @counts, @base)
      and are_outliers(@outliers, @offsets, @counts, @counts.size)
  } else {
    @whole == @counts and @offsets.is_empty()
  }

pub simd fn PackedCounts.new(counts: [u32], base: [u32]) -> PackedCounts {
  require counts.size == base.size, counts.size % 64 == 0
  claim result.counts == counts, result.base == base

  var offsets = List.filled(counts.size, u8(0))
  for text, edit offset in offsets {
    distance = counts[text] -% base[text] +% bias
    offset = if distance <= 255 { u8(distance) } else { 0 }
  }

  outlier_count = offsets.count(offset => offset == 0)
  if 8 * outlier_count > 3 * counts.size {
    return PackedCounts { whole: counts, counts: proof_only(counts), base: proof_only(base) }
  }

  var outliers = List<Outlier>()
  outliers.reserve_exact(outlier_count)
  for at in 0..offsets.size / 64 { add_outliers(edit outliers, offsets, counts, 64 * at) }

  PackedCounts { offsets, outliers, counts: proof_only(counts), base: proof_only(base) }
}

// Adds the outliers among the 64 texts from `first`.
inline fn add_outliers(edit outliers: List<Outlier>, offsets: [u8], counts: [u32], first: Size) {
  proved require are_outliers(outliers, offsets, counts, first)
  claim are_outliers(outliers, offsets, counts, first + 64)

  block = offsets[first..first + 64]
  var left = masks.bitmask_x64(k => block[k] == 0)
  spec var from = 0
  while left != 0 {
    invariant 0 <= from <= 64 and are_outliers(outliers, offsets, counts, first + from)
    invariant every k in 0..64 { has_bit(left, k) == (k >= from and offsets[first + k] == 0) }

    text = first + masks.first_set_bit(left)

    outliers.push(Outlier { text: u32(text), count: counts[text] })
    spec from = text - first + 1
    left = masks.clear_first_set_bit(left)
  }
}

pub fn PackedCounts.get(self, base: [u32], text: Size) -> u32 {
  proved require base == @base
  claim text < @counts.size and result == @counts[text]

  offset = @offsets.get(text) else return @whole[text]
  if offset != 0 { return count_at(base[text], offset) }
  @outliers[@outliers.partition_point(outlier => outlier.text < text)].count
}

pub inline fn PackedCounts.unpack(self, base: [u32]) -> List<u32> {
  proved require base == @base
  claim result == @counts

  if not @whole.is_empty() { return @whole }
  @prefetch_outliers()
  var counts = List.filled(base.size, u32(0))
  for text, offset in @offsets[..base.size] { counts[text] = count_at(base[text], offset) }
  for at, outlier in @outliers {
    invariant every text in 0..base.size {
      counts[text] == @counts[text]
        or any later in at..@outliers.size { @outliers[later].text == text }
    }

    counts[outlier.text] = outlier.count
  }

  counts
}

// Takes each text's count into its largest so far, and into its total. Totals wrap.
pub inline fn PackedCounts.add_to(self, base: [u32], edit most: [u32], edit totals: [u32]) {
  require most.size == base.size, totals.size == base.size
  proved require base == @base
  claim every text, count in @counts {
    most[text] == max((old most)[text], count) and totals[text] == (old totals)[text] +% count
  }

  if not @whole.is_empty() {
    for text, count in @whole[..base.size] {
      most[text] = max(most[text], count)
      totals[text] = totals[text] +% count
    }

    return
  }

  @prefetch_outliers()
  for text, offset in @offsets[..base.size] {
    near = count_at(base[text], offset)
    count = if offset == 0 { 0 } else { near }
    most[text] = max(most[text], count)
    totals[text] = totals[text] +% count
  }

  for at, outlier in @outliers {
    invariant every text, count in @counts {
      if @offsets[text] == 0 and at < @outliers.size and text >= @outliers[at].text {
        most[text] == (old most)[text] and totals[text] == (old totals)[text]
      } else {
        most[text] == max((old most)[text], count) and totals[text] == (old totals)[text] +% count
      }
    }

    most[outlier.text] = max(most[outlier.text], outlier.count)
    totals[outlier.text] = totals[outlier.text] +% outlier.count
  }
}

inline fn PackedCounts.prefetch_outliers(self) {
  for line in 0..@outliers.size by 8 { @outliers.prefetch(line) }
}

inline fn count_at(base: u32, offset: u8) -> u32 { base +% u32(offset) -% bias }

spec fn are_offsets(offsets: [u8], counts: [u32], base: [u32]) -> Bool {
  offsets.size == counts.size == base.size and every text, offset in offsets {
    offset == 0 or count_at(base[text], offset) == counts[text]
  }
}

// They're in order, and are the counts of just the marked texts before `end`.
spec fn are_outliers(outliers: [Outlier], offsets: [u8], counts: [u32], end: Int) -> Bool {
  end <= offsets.size
    and offsets.size == counts.size
    and (every item in outliers {
      item.text < end and offsets[item.text] == 0 and item.count == counts[item.text]
    })
    and (every j in 0..outliers.size {
      every i in 0..j { outliers[i].text < outliers[j].text }
    })
    and every text in 0..end {
      offsets[text] != 0 or any item in outliers { item.text == text }
    }
}
