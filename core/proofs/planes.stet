part of planes

spec fn three_bits(ones: Row, twos: Row, fours: Row, seat: Seat) -> Int {
  bit_of(ones, seat) + 2 * bit_of(twos, seat) + 4 * bit_of(fours, seat)
}

spec fn weight(bit: Int, position: Int) -> Int {
  if bit == 1 { 1 << max(position, 0) } else { 0 }
}

proof fn full_adder(a: Row, b: Row, c: Row, sum: Row, carry: Row, seat: Seat) {
  require every k in 0..lanes {
    sum[k] == a[k] ^ (b[k] ^ c[k]) and carry[k] == (b[k] & c[k]) | ((b[k] | c[k]) & a[k])
  }

  claim bit_of(sum, seat) + 2 * bit_of(carry, seat)
    == bit_of(a, seat) + bit_of(b, seat) + bit_of(c, seat)

  k = seat / 4 % lanes
  bits_add_up(a[k], b[k], c[k], seat % 4 * 8 + seat / 4 / lanes)
}

proof fn half_adder(a: Row, b: Row, sum: Row, carry: Row, seat: Seat) {
  require every k in 0..lanes { sum[k] == a[k] ^ b[k] and carry[k] == a[k] & b[k] }
  claim bit_of(sum, seat) + 2 * bit_of(carry, seat) == bit_of(a, seat) + bit_of(b, seat)
}

proof fn bits_add_up(a: u32, b: u32, c: u32, bit: Int) {
  require 0 <= bit < 32
  claim Int(has_bit(a ^ (b ^ c), bit)) + 2 * Int(has_bit((b & c) | ((b | c) & a), bit))
    == Int(has_bit(a, bit)) + Int(has_bit(b, bit)) + Int(has_bit(c, bit)) by bits
  claim Int(has_bit(a ^ b, bit)) + 2 * Int(has_bit(a & b, bit))
    == Int(has_bit(a, bit)) + Int(has_bit(b, bit)) by bits
}

proof fn eight_slots(masks: [Row], slots: [u32], seat: Seat) {
  require slots.size == 8
  claim bits_in(masks, slots, seat)
    == mask_bit(masks, slots[0], seat)
      + mask_bit(masks, slots[1], seat)
      + mask_bit(masks, slots[2], seat)
      + mask_bit(masks, slots[3], seat)
      + mask_bit(masks, slots[4], seat)
      + mask_bit(masks, slots[5], seat)
      + mask_bit(masks, slots[6], seat)
      + mask_bit(masks, slots[7], seat)
}

proof fn four_planes(planes: Planes, plane: Int) {
  require 0 <= plane < 32
  claim every seat: Seat {
    total_from(planes, seat, plane)
      == three_bits(planes[plane], planes[plane + 1], planes[plane + 2], seat)
        + 8 * bit_of(planes[plane + 3], seat)
        + 16 * total_from(planes, seat, plane + 4)
  }
}

// A change from one plane up counts double for each plane below it.
pub proof fn changes_are_scaled(a: Planes, b: Planes, seat: Seat, start: Int, plane: Int) {
  require 0 <= start <= plane <= plane_count
  require every lower in start..plane { bit_of(a[lower], seat) == bit_of(b[lower], seat) }
  decreases plane - start
  claim total_from(b, seat, start) - total_from(a, seat, start)
    == (total_from(b, seat, plane) - total_from(a, seat, plane)) * (1 << (plane - start))

  if start < plane { changes_are_scaled(a, b, seat, start + 1, plane) }
}

proof fn one_plane_changes(a: Planes, b: Planes, seat: Seat, start: Int, plane: Int) {
  require 0 <= start <= plane < plane_count
  require every other in 0..plane_count { other == plane or a[other] == b[other] }
  claim total_from(b, seat, start) - weight(bit_of(b[plane], seat), plane - start)
    == total_from(a, seat, start) - weight(bit_of(a[plane], seat), plane - start)
  claim 1 << (plane + 1 - start) == 2 * (1 << (plane - start))
}
