// One learner's unknown running words in every text, in little more than a byte each.
//
// The counts are close to the tail of some cut, which many learners share. So each is kept as its
// distance from that base, and only those that are too far from it are kept in full.
import masks
import ./vocabulary { each_bit }

// An offset is the distance plus this. An offset of 0 marks an outlier.
const bias: u32 = 128

type Outlier { text: u32, count: u32 }

// If most counts would be outliers, they're all in `whole`, and the other lists are empty.
pub type PackedCounts {
  offsets: List<u8> = [],
  outliers: List<Outlier> = [],
  whole: List<u32> = [],
}

pub simd fn PackedCounts.new(counts: [u32], base: [u32]) -> PackedCounts {
  require counts.size == base.size, counts.size % 64 == 0

  var offsets = List.filled(counts.size, u8(0))
  for text, edit offset in offsets {
    distance = counts[text] -% base[text] +% bias
    offset = if distance <= 255 { u8(distance) } else { 0 }
  }

  outlier_count = offsets.count(offset => offset == 0)
  if 8 * outlier_count > 3 * counts.size { return PackedCounts { whole: counts } }
  var outliers = List<Outlier>()
  outliers.reserve_exact(outlier_count)
  for first in 0..offsets.size by 64 {
    block = offsets[first..first + 64]
    each_bit(masks.bitmask_x64(k => block[k] == 0), k => {
      outliers.push(Outlier { text: u32(first + k), count: counts[first + k] })
    })
  }

  PackedCounts { offsets, outliers }
}

// What the lists say that a text's count is.
pub spec fn PackedCounts.stored(self, base: [u32], text: Size) -> Int? {
  if text >= @offsets.size { return Int(try @whole.get(text)) }
  if @offsets[text] != 0 {
    return (Int(try base.get(text)) + @offsets[text] - 128).floor_mod(1 << 32)
  }

  Int((try @outliers.get(@outlier_position(text))).count)
}

fn PackedCounts.outlier_position(self, text: Size) -> Int {
  @outliers.partition_point(outlier => outlier.text < text)
}

pub fn PackedCounts.get(self, base: [u32], text: Size) -> u32 {
  claim @stored(base, text) == Int(result)

  offset = @offsets.get(text) else return @whole[text]
  if offset != 0 { return base[text] +% u32(offset) -% bias }
  @outliers[@outlier_position(text)].count
}

// Calls `visit(text, count)` for each text. An outlier is first visited with a count of 0.
pub inline fn PackedCounts.each(self, base: [u32], visit: fn(Int, u32)) {
  for line in 0..@outliers.size by 8 { @outliers.prefetch(line) }
  if @whole.is_empty() {
    for text, offset in @offsets[..base.size] {
      count = base[text] +% u32(offset) -% bias
      visit(text, if offset == 0 { 0 } else { count })
    }

    for outlier in @outliers { visit(outlier.text, outlier.count) }
  } else {
    for text, count in @whole[..base.size] { visit(text, count) }
  }
}
