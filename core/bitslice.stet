// Counts how much of a text each of 512 learners knows, all at once.
//
// Each word has a mask, with a bit for each learner who knows it. The learners' totals are kept
// the same way, as "planes": plane p has bit p of everyone's total. Adding a mask to the totals
// then takes a few logic instructions, however many learners know the word.
//
// A word's count is split into powers of two, so a word that appears 5 times is added once at plane
// 0 and once at plane 2. At the end, a bit transpose turns the planes into ordinary numbers.
import ./library { Entry }

const lanes = 16
const group_size = 16
pub const block_size = 32 * lanes

// One bit for each learner of a block. Learner i is bit i / 16 of lane i % 16, so that a transpose
// within each lane leaves the totals in the learners' order.
type Row = [u32; lanes]

// A total has 32 bits. A group always updates four planes, so there are three spare ones, which
// stay 0.
type Planes = [Row; 35]

// Sixteen masks that are all added at one plane. No total is longer than `width` bits afterward.
type Group { slots: [u32; group_size], plane: u8 where it < 32, width: u8 where it <= 32 }

// A text's counts, arranged for count_known.
pub type SlicedText { groups: List<Group> }

// Word w's mask is in slot w + 1. Nobody knows slot 0, which fills up a group that's short.
pub type Masks { slots: List<Row> }

// The counts have to add up to a u32.
pub fn SlicedText.new(entries: [Entry]) -> SlicedText {
  var groups = List<Group>(), most_known: u32 = 0, left = copy entries
  for plane in 0..32 {
    slots = left.filter_map(entry => {
      if ((entry.count >> plane) & 1) == 1 { entry.word + 1 } else { none }
    })

    for chunk in slots.chunks(group_size) {
      var padded = [u32(0); group_size]
      padded[..chunk.size].copy_from(chunk)
      most_known += u32(chunk.size << plane)
      groups.push(Group { slots: padded, plane: u8(plane), width: u8(most_known.bit_width()) })
    }

    left.retain(entry => (entry.count >> plane) > 1)
  }

  SlicedText { groups }
}

// Turns a bit set of words for each learner into a mask of learners for each word. A bit set may
// end early, and the learner then knows none of the later words.
pub fn Masks.new(vocabularies: [[u64]], word_count: Size) -> Masks {
  require vocabularies.size <= block_size

  var slots = List.filled(1 + word_count.round_up(64), [u32(0); lanes])
  slots[1..].parallel_chunks(64, (first, edit masks) => {
    fill_masks(vocabularies, first / 64, edit masks)
  })

  Masks { slots }
}

// Writes the masks of the 64 words that are in item `at` of each bit set.
simd fn fill_masks(vocabularies: [[u64]], at: Int, edit masks: [Row]) {
  require vocabularies.size <= block_size, masks.size == 64

  var low: Planes = [[0; lanes]; 35], high: Planes = [[0; lanes]; 35]
  for learner, vocabulary in vocabularies {
    bits = vocabulary.get(at) else continue
    low[learner / lanes][learner % lanes] = u32.wrap(bits)
    high[learner / lanes][learner % lanes] = u32(bits >> 32)
  }

  transpose(edit low)
  transpose(edit high)
  masks[..32].copy_from(low[..32])
  masks[32..].copy_from(high[..32])
}

// Sets totals[i] to the number of the text's running words that learner i knows.
pub simd fn count_known(text: SlicedText, masks: Masks, edit totals: [u32]) {
  require totals.size <= block_size

  groups = text.groups[..]
  slots = masks.slots[..]
  var planes: Planes = [[0; lanes]; 35]
  for at, group in groups {
    // A real dictionary's masks don't fit in a core's cache. Without these hints, waiting for them
    // takes about as long as the counting.
    groups.prefetch(at + 24)
    if groups.get(at + 2) is some(upcoming) {
      for slot in upcoming.slots { slots.prefetch(slot) }
    }

    add_group(edit planes, group, slots)
  }

  transpose(edit planes)
  for row in 0..totals.size / lanes { totals.chunk(row, lanes).copy_from(planes[row]) }

  for learner in totals.size / lanes * lanes..totals.size {
    totals[learner] = planes[learner / lanes][learner % lanes]
  }
}

// This is a Harley-Seal tree of adders. Only one carry comes out of it for all 16 masks, and has to
// ripple through the higher planes.
inline fn add_group(edit planes: Planes, group: Group, masks: [Row]) {
  plane = Int(group.plane)
  var ones = planes[plane], twos = planes[plane + 1]
  var fours = planes[plane + 2], eights = planes[plane + 3]
  first = add_eight(edit ones, edit twos, edit fours, group.slots[..8], masks)
  second = add_eight(edit ones, edit twos, edit fours, group.slots[8..], masks)
  var carry = add_two(edit eights, first, second)
  planes[plane] = ones
  planes[plane + 1] = twos
  planes[plane + 2] = fours
  planes[plane + 3] = eights

  for higher in plane + 4..Int(group.width) {
    var sum = planes[higher]
    for k in 0..lanes { (sum[k], carry[k]) = (sum[k] ^ carry[k], sum[k] & carry[k]) }
    planes[higher] = sum
  }
}

// Adds eight masks to three planes, and returns the carry out of them.
inline fn add_eight(
  edit ones: Row,
  edit twos: Row,
  edit fours: Row,
  slots: [u32],
  masks: [Row],
) -> Row {
  require slots.size == 8

  a = add_two(edit ones, masks[slots[0]], masks[slots[1]])
  b = add_two(edit ones, masks[slots[2]], masks[slots[3]])
  first = add_two(edit twos, a, b)
  c = add_two(edit ones, masks[slots[4]], masks[slots[5]])
  d = add_two(edit ones, masks[slots[6]], masks[slots[7]])
  second = add_two(edit twos, c, d)
  add_two(edit fours, first, second)
}

// A full adder for each learner. It adds two bits to `sum`, and returns the carry.
inline fn add_two(edit sum: Row, a: Row, b: Row) -> Row {
  var carry: Row = [0; lanes]
  for k in 0..lanes {
    odd = a[k] ^ b[k]
    carry[k] = (a[k] & b[k]) | (odd & sum[k])
    sum[k] ^= odd
  }

  carry
}

// In each lane, swaps bit j of row i with bit i of row j, for the first 32 rows.
inline fn transpose(edit rows: Planes) {
  swap_corners(edit rows, 16, 0x0000_ffff)
  swap_corners(edit rows, 8, 0x00ff_00ff)
  swap_corners(edit rows, 4, 0x0f0f_0f0f)
  swap_corners(edit rows, 2, 0x3333_3333)
  swap_corners(edit rows, 1, 0x5555_5555)
}

// Divides the bits into squares of twice `side`, and swaps two opposite quarters of each.
inline fn swap_corners(edit rows: Planes, side: Int, low_bits: u32) {
  require 1 <= side <= 16

  for pair in 0..16 {
    at = pair / side * 2 * side + pair % side
    var upper = rows[at], lower = rows[at + side]
    for k in 0..lanes {
      different = ((upper[k] >> side) ^ lower[k]) & low_bits
      lower[k] ^= different
      upper[k] ^= different <<% side
    }

    rows[at] = upper
    rows[at + side] = lower
  }
}
