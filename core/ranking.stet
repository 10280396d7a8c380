// Puts suitable texts in order, with the largest share of new words first.
//
// Each text gets a key of 32 bits, with its share rounded in the high bits and its number in the
// low ones, and the keys are sorted as plain numbers. Rounding never reverses two shares, so only
// texts whose rounded shares are the same have to be compared exactly. A larger library leaves
// fewer bits for the share, so it has more of those.
part proofs/ranking

import masks
import cpu/simd512
import sorted/numbers as sorting
import ./threshold { Threshold }
import ./vocabulary { each_bit }

// For each mask of eight lanes, the positions of its set bits.
const set_positions: PositionLists = List.filled_by(256, mask => positions_in(mask))

fn positions_in(mask: Int) -> [u32; 8] {
  var positions = [u32(0); 8], count = 0
  each_bit(u64(mask), bit => {
    positions[count] = u32(bit)
    count += 1
  })

  positions
}

// The build tests this of the table.
type PositionLists = List<[u32; 8]> where lists_each_bit_once(it)

fn lists_each_bit_once(lists: [[u32; 8]]) -> Bool {
  claim if result {
    lists.size == 256 and every mask: u8 { lists_bits(lists[mask], mask) }
  }

  lists.size == 256 and every mask in 0..256 { check_positions(lists[mask], u8(mask)) }
}

fn check_positions(positions: [u32; 8], mask: u8) -> Bool {
  claim if result { lists_bits(positions, mask) }

  used = positions[..mask.count_ones()]
  every bit in 0..8 {
    used.count(position => (position & 7) == bit) == ((mask >> bit) & 1)
  }
}

// Returns the numbers of the texts that meet the threshold by `judged`, ordered by `unknown`, which
// is at most `members` times as much. The lists have room for a multiple of 16 texts, and a spare
// one's length is 0.
pub simd fn rank(
  lengths: [u32],
  judged: [u32],
  threshold: Threshold,
  unknown: [u32],
  members: Size,
) -> List<u32> {
  require judged.size == lengths.size, unknown.size == lengths.size
  require lengths.size <= 1 << 32, lengths.size % 16 == 0

  // Each suitable text is listed once, and no other is. Their order is only tested.
  claim every text: u32 {
    result.count_of(text) == Int(is_suitable(lengths, judged, threshold, text))
  }

  simd512.enable()
  text_bits = max(lengths.size - 1, 511).bit_width()
  text_mask = u32((1 << text_bits) - 1)
  top_level = F32((1 << (32 - text_bits)) - 1)
  scale = top_level * 10_000.0 / F32(members * (10_001 - threshold.basis_points))

  var keys = List.filled(lengths.size + 64, u32(0)), count: Size = 0
  for block in 0..lengths.size / 16 {
    invariant every text: u32 {
      keys_for(keys[..count], text_mask, text)
        == Int(text < 16 * block and is_suitable(lengths, judged, threshold, text))
    }

    some_lengths = lengths.chunk(block, 16)
    some_judged = judged.chunk(block, 16)
    some_unknown = unknown.chunk(block, 16)
    suitable = masks.bitmask_x16(
      k => (some_lengths[k] > 0) & threshold.allows(some_judged[k], some_lengths[k])
    )

    var row = [u32(0); 16]
    for k in 0..16 {
      // An F32 would round large counts before they're divided, which could reverse two shares.
      share = F32(F64(some_unknown[k]) / F64(some_lengths[k]))
      row[k] =
        key_of(low_bits_of(top_level - share * scale), u32.wrap(16 * block) +% u32(k), text_bits)
    }

    add_keys(edit keys, edit count, row, suitable, proof_only(text_mask), proof_only(16 * block))
  }

  spec unsorted = keys[..count]
  sorting.sort_u32s(edit keys[..count])
  var order = keys[..count].map(key => key & text_mask)
  prove every text: u32 { order.count_of(text) == keys_for(unsorted, text_mask, text) } by {
    sorted_keys_count(unsorted, keys[..count], order, text_mask, text)
  }

  settle_ties(edit order, keys, text_mask, lengths, unknown)

  order
}

pub spec fn is_suitable(lengths: [u32], unknown: [u32], threshold: Threshold, text: Int) -> Bool {
  0 <= text < min(lengths.size, unknown.size)
    and lengths[text] > 0
    and threshold.is_met(lengths[text] - unknown[text], lengths[text])
}

inline fn key_of(level: u32, text: u32, text_bits: Int) -> u32 {
  require 0 <= text_bits <= 32
  claim if text < 1 << text_bits { (result & u32((1 << text_bits) - 1)) == text } by bits

  (level *% u32.wrap(1 << text_bits)) | text
}

// Adds the keys of a row whose bits are set. They're for the texts from `first`.
inline fn add_keys(
  edit keys: [u32],
  edit count: Size,
  row: [u32; 16],
  wanted: u16,
  text_mask: ProofOnly<u32>,
  first: ProofOnly<Int>,
) {
  proved require count + 16 <= keys.size
  proved require every k in 0..16 { (row[k] & text_mask) == first + k }
  claim count <= old count + 16
  claim every text: u32 {
    keys_for(keys[..count], text_mask, text)
      == keys_for((old keys)[..old count], text_mask, text) + Int(has_bit(wanted, text - first))
  }

  for half in 0..2 {
    invariant count <= old count + 8 * half
    invariant every text: u32 {
      keys_for(keys[..count], text_mask, text)
        == keys_for((old keys)[..old count], text_mask, text)
          + Int(text - first < 8 * half and has_bit(wanted, text - first))
    }

    mask = u8.wrap(wanted >> (8 * half))
    var eight = [u32(0); 8]
    for k in 0..8 { eight[k] = row[8 * half + k] }
    packed = pack(eight, mask, text_mask, proof_only(first + 8 * half))
    spec before = keys[..count]
    keys[count..count + 8].copy_from(packed)
    count += mask.count_ones()
    prove keys[..count] == before + packed[..mask.count_ones()]
  }
}

// Moves the keys whose bits are set to the front.
inline fn pack(
  eight: [u32; 8],
  mask: u8,
  text_mask: ProofOnly<u32>,
  first: ProofOnly<Int>,
) -> [u32; 8] {
  proved require every k in 0..8 { (eight[k] & text_mask) == first + k }
  claim every text: u32 {
    keys_for(result[..mask.count_ones()], text_mask, text)
      == Int(0 <= text - first < 8 and has_bit(mask, text - first))
  }

  positions = positions_of(set_positions, mask)
  var packed = [u32(0); 8]
  for k in 0..8 { packed[k] = eight[positions[k] & 7] }
  prove every k in 0..8 { (packed[k] & text_mask) == first + (positions[k] & 7) }
  prove every text: u32 {
    keys_for(packed[..mask.count_ones()], text_mask, text)
      == Int(0 <= text - first < 8 and has_bit(mask, text - first))
  } by {
    keys_follow_positions(
      packed[..mask.count_ones()],
      positions[..mask.count_ones()],
      text_mask,
      first,
      text,
    )
  }

  packed
}

inline fn positions_of(lists: PositionLists, mask: u8) -> [u32; 8] {
  claim lists_bits(result, mask)

  lists[mask]
}

// Sorts each run of texts whose keys have the same rounded share.
inline fn settle_ties(
  edit order: [u32],
  keys: [u32],
  text_mask: u32,
  lengths: [u32],
  unknown: [u32],
) {
  claim is_permutation(order, old order)

  count = order.size
  var settled = 0
  for first in 0..count by 64 {
    near = keys[first..first + 65]
    each_bit(masks.bitmask_x64(k => (near[k] ^ near[k + 1]) <= text_mask), k => {
      start = first + k
      if settled <= start < count - 1 {
        settled = start + 2
        while settled < count and (keys[settled] ^ keys[start]) <= text_mask { settled += 1 }
        sort_exactly(edit order[start..settled], lengths, unknown)
      }
    })
  }
}

// Rounds a number from 0 to 2^23, and returns it in the low 23 bits.
inline fn low_bits_of(level: F32) -> u32 { (level + 8_388_608.0).bits() }

// The texts with equal shares are already in the order of their numbers, and stay so.
inline fn sort_exactly(edit texts: [u32], lengths: [u32], unknown: [u32]) {
  claim is_permutation(texts, old texts)

  if texts.size > 8 {
    texts.sort_with((a, b) => has_more_to_learn(a, b, lengths, unknown))
    return
  }

  for end in reverse 1..texts.size {
    for at in 0..end {
      (a, b) = (texts[at], texts[at + 1])
      swapped = Int(has_more_to_learn(b, a, lengths, unknown))
      texts[at + swapped] = a
      texts[at + 1 - swapped] = b
    }
  }
}

fn has_more_to_learn(a: u32, b: u32, lengths: [u32], unknown: [u32]) -> Bool {
  u64(unknown[a]) * lengths[b] > u64(unknown[b]) * lengths[a]
}
