// Keeps a total for each of 512 learners as "planes". Plane p has bit p of everyone's total, so
// adding a mask takes a few logic instructions, however many learners' bits it has.
part proofs/planes

import cpu/simd512
import ./columns { Row, lanes }

pub const block_size = 32 * lanes

// This many masks are added at once.
pub const group_size = 16

// A total has 32 bits. A group always updates four planes, so there are three spare ones, which
// stay 0.
pub const plane_count = 35

pub type Planes = [Row; plane_count]

// A learner's position in a block.
pub type Seat = Int where 0 <= it < block_size

// The learners are in "quads" of four. Learner h of quad q is bit 8 * h + q / 16 of lane q % 16, so
// that the transposes leave a quad's numbers in the four bytes of a lane.
pub spec fn bit_of(row: Row, seat: Seat) -> Int {
  opaque

  claim 0 <= result <= 1

  Int(has_bit(row[seat / 4 % lanes], seat % 4 * 8 + seat / 4 / lanes))
}

// A learner's total, without its bits below this plane.
pub spec fn total_from(planes: Planes, seat: Seat, plane: Int) -> Int {
  decreases plane_count - plane
  claim result >= 0

  if 0 <= plane < plane_count {
    bit_of(planes[plane], seat) + 2 * total_from(planes, seat, plane + 1)
  } else {
    0
  }
}

pub spec fn mask_bit(masks: [Row], slot: Int, seat: Seat) -> Int {
  claim 0 <= result <= 1

  if 0 <= slot < masks.size { bit_of(masks[slot], seat) } else { 0 }
}

// How many of these slots' masks have a learner's bit.
pub spec fn bits_in(masks: [Row], slots: [u32], seat: Seat) -> Int {
  claim result >= 0

  slots.sum(slot => mask_bit(masks, slot, seat))
}

// This is a Harley-Seal tree of adders. Only one carry comes out of it for each 16 masks, and has
// to ripple through the higher planes. No total has more than `width` bits.
//
// Keep it a function of its own. Inlined in count_text, it only got 256-bit instructions.
pub simd fn add_masks(edit planes: Planes, plane: Int, width: Int, slots: [u32], masks: [Row]) {
  require 0 <= plane < width <= 32, slots.size % group_size == 0
  claim every lower in 0..plane { planes[lower] == (old planes)[lower] }
  claim every seat: Seat {
    is_unless_over(
      total_from(planes, seat, plane),
      total_from(old planes, seat, plane) + bits_in(masks, slots, seat),
      width - plane,
    )
  }

  simd512.enable()
  var ones = planes[plane], twos = planes[plane + 1]
  var fours = planes[plane + 2], eights = planes[plane + 3]
  proof four_planes(planes, plane)
  for at in 0..slots.size / group_size {
    invariant every seat: Seat {
      is_unless_over(
        three_bits(ones, twos, fours, seat)
          + 8 * bit_of(eights, seat)
          + 16 * total_from(planes, seat, plane + 4),
        total_from(old planes, seat, plane) + bits_in(masks, slots[..group_size * at], seat),
        width - plane,
      )
    }

    group = slots.chunk(at, group_size)
    prove 1 << (width - plane) <= 16 * (1 << max(width - plane - 4, 0))
    first = add_eight(edit ones, edit twos, edit fours, group[..8], masks)
    second = add_eight(edit ones, edit twos, edit fours, group[8..], masks)
    ripple(edit planes, add_two(edit eights, first, second), plane + 4, width)
  }

  planes[plane] = ones
  planes[plane + 1] = twos
  planes[plane + 2] = fours
  planes[plane + 3] = eights
}

// A total is as expected, unless that would take more than this many bits.
pub spec fn is_unless_over(total: Int, expected: Int, bits: Int) -> Bool {
  total == expected or expected >= 1 << max(bits, 0)
}

// Adds a carry to the planes from `start`.
inline fn ripple(edit planes: Planes, first_carry: Row, start: Int, width: Int) {
  require 0 <= start, width <= 32
  claim every lower in 0..min(start, plane_count) { planes[lower] == (old planes)[lower] }
  claim every seat: Seat {
    is_unless_over(
      total_from(planes, seat, start),
      total_from(old planes, seat, start) + bit_of(first_carry, seat),
      width - start,
    )
  }

  var carry = first_carry
  for plane in start..width {
    invariant every seat: Seat {
      total_from(planes, seat, start) + weight(bit_of(carry, seat), plane - start)
        == total_from(old planes, seat, start) + bit_of(first_carry, seat)
    }

    spec before = planes
    spec carried = carry
    var sum = planes[plane]
    add_one(edit sum, edit carry)
    planes[plane] = sum
    prove every seat: Seat {
      total_from(planes, seat, start) + weight(bit_of(carry, seat), plane + 1 - start)
        == total_from(before, seat, start) + weight(bit_of(carried, seat), plane - start)
    } by {
      one_plane_changes(before, planes, seat, start, plane)
    }
  }
}

// Adds eight masks to three planes, and returns the carry out of them.
inline fn add_eight(
  edit ones: Row,
  edit twos: Row,
  edit fours: Row,
  slots: [u32],
  masks: [Row],
) -> Row {
  require slots.size == 8
  claim every seat: Seat {
    three_bits(ones, twos, fours, seat) + 8 * bit_of(result, seat)
      == three_bits(old ones, old twos, old fours, seat) + bits_in(masks, slots, seat)
  } by {
    eight_slots(masks, slots, seat)
  }

  a = add_two(edit ones, masks[slots[0]], masks[slots[1]])
  b = add_two(edit ones, masks[slots[2]], masks[slots[3]])
  first = add_two(edit twos, a, b)
  c = add_two(edit ones, masks[slots[4]], masks[slots[5]])
  d = add_two(edit ones, masks[slots[6]], masks[slots[7]])
  second = add_two(edit twos, c, d)
  add_two(edit fours, first, second)
}

// A full adder for each learner. It adds two bits to `sum`, and returns the carry.
inline fn add_two(edit sum: Row, a: Row, b: Row) -> Row {
  claim every seat: Seat {
    bit_of(sum, seat) + 2 * bit_of(result, seat)
      == bit_of(old sum, seat) + bit_of(a, seat) + bit_of(b, seat)
  } by {
    full_adder(old sum, a, b, sum, result, seat)
  }

  var carry: Row = [0; lanes]
  for k in 0..lanes {
    carry[k] = (a[k] & b[k]) | ((a[k] | b[k]) & sum[k])
    sum[k] ^= a[k] ^ b[k]
  }

  carry
}

// A half adder for each learner.
inline fn add_one(edit sum: Row, edit carry: Row) {
  claim every seat: Seat {
    bit_of(sum, seat) + 2 * bit_of(carry, seat) == bit_of(old sum, seat) + bit_of(old carry, seat)
  } by {
    half_adder(old sum, old carry, sum, carry, seat)
  }

  for k in 0..lanes { (sum[k], carry[k]) = (sum[k] ^ carry[k], sum[k] & carry[k]) }
}
