// Puts suitable texts in order, with the largest share of new words first.
//
// Each text gets a key of 32 bits, with its share rounded in the high bits and its number in the
// low ones, and the keys are sorted as plain numbers. Rounding never reverses two shares, so only
// texts whose rounded shares are the same have to be compared exactly.
import masks
import cpu/simd512
import sorted/numbers as sorting
import ./threshold { Threshold }
import ./vocabulary { each_bit }

// An F32 holds every whole number up to this.
const exact_in_a_float = 1 << 24

// For each mask of eight lanes, the positions of its set bits.
const set_positions: List<[u32; 8]> = List.filled_by(256, mask => positions_in(mask))

fn positions_in(mask: Int) -> [u32; 8] {
  var positions = [u32(0); 8], count = 0
  each_bit(u64(mask), bit => {
    positions[count] = u32(bit)
    count += 1
  })

  positions
}

// Whether `rank` can be used for this many texts, whose lengths and unknown words are at most
// `most`.
pub fn can_rank(text_count: Size, most: i128) -> Bool {
  text_count <= 1 << 16 and most <= exact_in_a_float
}

// Returns the numbers of the texts that meet the threshold by `judged`, ordered by `unknown`, which
// is at most `members` times as much. The lists have room for a multiple of 16 texts, and a spare
// one's length is 0.
pub simd fn rank(
  lengths: [u32],
  judged: [u32],
  threshold: Threshold,
  unknown: [u32],
  members: Size,
) -> List<u16> {
  require judged.size == lengths.size, unknown.size == lengths.size, lengths.size <= 1 << 16

  simd512.enable()
  text_bits = max(lengths.size - 1, 511).bit_width()
  top_level = F32((1 << (32 - text_bits)) - 1)
  scale = top_level * 10_000.0 / F32(members * (10_001 - threshold.basis_points))

  var keys = List.filled(lengths.size + 64, u32(0)), count: Size = 0
  for block in 0..lengths.size / 16 {
    some_lengths = lengths.chunk(block, 16)
    some_judged = judged.chunk(block, 16)
    some_unknown = unknown.chunk(block, 16)
    suitable = masks.bitmask_x16(
      k => (some_lengths[k] > 0) & threshold.allows(some_judged[k], some_lengths[k])
    )
    var row = [u32(0); 16]
    for k in 0..16 {
      share = F32(i32.wrap(some_unknown[k])) / F32(i32.wrap(some_lengths[k]))
      row[k] =
        (low_bits_of(top_level - share * scale) <<% text_bits) | (u32.wrap(16 * block) +% u32(k))
    }

    for half in 0..2 {
      mask = (suitable >> (8 * half)) & 0xff
      positions = set_positions[mask]
      var eight = [u32(0); 8], packed = [u32(0); 8]
      for k in 0..8 { eight[k] = row[8 * half + k] }
      for k in 0..8 { packed[k] = eight[positions[k] & 7] }
      keys[count..count + 8].copy_from(packed)
      count += mask.count_ones()
    }
  }

  sorting.sort_u32s(edit keys[..count])
  text_mask = u32((1 << text_bits) - 1)
  var order = keys[..count].map(key => u16.wrap(key & text_mask))

  var settled = 0
  for first in 0..count by 64 {
    near = keys[first..first + 65]
    each_bit(masks.bitmask_x64(k => (near[k] ^ near[k + 1]) <= text_mask), k => {
      start = first + k
      if settled <= start < count - 1 {
        settled = start + 2
        while settled < count and (keys[settled] ^ keys[start]) <= text_mask { settled += 1 }
        sort_exactly(edit order[start..settled], lengths, unknown)
      }
    })
  }

  order
}

// Rounds a number from 0 to 2^23, and returns it in the low 23 bits.
inline fn low_bits_of(level: F32) -> u32 { (level + 8_388_608.0).bits() }

// The texts with equal shares are already in the order of their numbers, and stay so.
inline fn sort_exactly(edit texts: [u16], lengths: [u32], unknown: [u32]) {
  if texts.size > 8 {
    texts.sort_with((a, b) => has_more_to_learn(a, b, lengths, unknown))
    return
  }

  for end in reverse 1..texts.size {
    for at in 0..end {
      (a, b) = (texts[at], texts[at + 1])
      swapped = Int(has_more_to_learn(b, a, lengths, unknown))
      texts[at + swapped] = a
      texts[at + 1 - swapped] = b
    }
  }
}

fn has_more_to_learn(a: u16, b: u16, lengths: [u32], unknown: [u32]) -> Bool {
  u64(unknown[a]) * lengths[b] > u64(unknown[b]) * lengths[a]
}
