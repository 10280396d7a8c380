part of transposes

spec fn is_side(side: Int, low_bits: u32) -> Bool {
  (side == 1 and low_bits == 0x5555_5555)
    or (side == 2 and low_bits == 0x3333_3333)
    or (side == 4 and low_bits == 0x0f0f_0f0f)
    or (side == 8 and low_bits == 0x00ff_00ff)
    or (side == 16 and low_bits == 0x0000_ffff)
}

// A position, with the binary digits that are in `digits` taken from another.
spec fn mixed(own: Int, other: Int, digits: Int) -> Int {
  opaque
  if 0 <= own < 64 and 0 <= other < 64 and 0 <= digits < 32 {
    (own & (63 - digits)) | (other & digits)
  } else {
    0
  }
}

// Each bit's position and its row's position have traded these binary digits.
spec fn is_swapped(after: [Row], before: [Row], digits: Int) -> Bool {
  after.size == before.size
    and every row in 0..after.size { is_row_swapped(after[row], before, row, digits) }
}

spec fn is_row_swapped(after: Row, before: [Row], row: Int, digits: Int) -> Bool {
  opaque
  every lane in 0..lanes {
    every bit in 0..32 {
      has_bit(after[lane], bit)
        == bit_at(before, mixed(row, bit, digits), lane, mixed(bit, row, digits))
    }
  }
}

spec fn pair_of(row: Int, side: Int) -> Int {
  opaque
  if side > 0 { row / (2 * side) * side + row % side } else { 0 }
}

spec fn are_halves_swapped(
  upper: Row,
  lower: Row,
  was_upper: Row,
  was_lower: Row,
  side: Int,
  low_bits: u32,
) -> Bool {
  opaque
  1 <= side <= 16 and every k in 0..lanes {
    different = ((was_upper[k] >> side) ^ was_lower[k]) & low_bits
    lower[k] == was_lower[k] ^ different and upper[k] == was_upper[k] ^ (different <<% side)
  }
}

proof fn pair_has_two_rows(pair: Int, at: Int, side: Int, low_bits: u32) {
  require is_side(side, low_bits), 0 <= pair < 32, at == pair / side * 2 * side + pair % side
  claim 0 <= at < 64 - side and (at & side) == 0
  claim every row in 0..64 {
    (pair_of(row, side) == pair) == (row == at or row == at + side)
  }
}

proof fn pair_is_swapped(rows: [Row], upper: Row, lower: Row, at: Int, side: Int, low_bits: u32) {
  require is_side(side, low_bits), 0 <= at, at + side < rows.size <= 64, (at & side) == 0
  require are_halves_swapped(upper, lower, rows[at], rows[at + side], side, low_bits)
  claim is_row_swapped(upper, rows, at, side), is_row_swapped(lower, rows, at + side, side)

  prove every lane in 0..lanes {
    every bit in 0..32 {
      has_bit(upper[lane], bit) == bit_at(rows, mixed(at, bit, side), lane, mixed(bit, at, side))
        and has_bit(lower[lane], bit)
          == bit_at(rows, mixed(at + side, bit, side), lane, mixed(bit, at + side, side))
    }
  } by {
    one_digit_moves(at, bit, side, low_bits)
    halves_trade_bits(rows[at][lane], rows[at + side][lane], bit, side, low_bits)
  }
}

proof fn one_digit_moves(at: Int, bit: Int, side: Int, low_bits: u32) {
  spec digit = if (bit & side) == 0 { 0 } else { side }

  require is_side(side, low_bits), 0 <= at < 64 - side, (at & side) == 0, 0 <= bit < 32

  claim mixed(at, bit, side) == at + digit and mixed(at + side, bit, side) == at + digit by bits
  claim mixed(bit, at, side) == bit - digit
    and mixed(bit, at + side, side) == bit - digit + side by bits
}

proof fn halves_trade_bits(upper: u32, lower: u32, bit: Int, side: Int, low_bits: u32) {
  spec different = ((upper >> side) ^ lower) & low_bits

  require is_side(side, low_bits), 0 <= bit < 32

  claim has_bit(upper ^ (different <<% side), bit)
    == if (bit & side) == 0 { has_bit(upper, bit) } else { has_bit(lower, bit - side) } by bits
  claim has_bit(lower ^ different, bit)
    == if (bit & side) == 0 { has_bit(upper, bit + side) } else { has_bit(lower, bit) } by bits
}

proof fn swaps_combine(a: [Row], b: [Row], c: [Row], first: Int, second: Int) {
  require is_swapped(b, a, first), is_swapped(c, b, second)
  require 0 <= first < 32,
    0 <= second < 32,
    (first & second) == 0,
    a.size == 64 or (a.size == 8 and second < 8)
  claim is_swapped(c, a, first + second)

  prove every row in 0..c.size {
    every lane in 0..lanes {
      every bit in 0..32 {
        has_bit(c[row][lane], bit)
          == bit_at(a, mixed(row, bit, first + second), lane, mixed(bit, row, first + second))
      }
    }
  } by {
    mixes_combine(row, bit, first, second)
    unfold is_row_swapped(b[mixed(row, bit, second)], a, mixed(row, bit, second), first)
  }
}

proof fn mixes_combine(row: Int, bit: Int, first: Int, second: Int) {
  spec from_row = mixed(row, bit, second)
  spec from_bit = mixed(bit, row, second)

  require 0 <= row < 64, 0 <= bit < 32, 0 <= first < 32, 0 <= second < 32, (first & second) == 0

  claim 0 <= from_row < 64
    and 0 <= from_bit < 32
    and (from_row < 8 or row >= 8 or second >= 8) by bits
  claim mixed(from_row, from_bit, first) == mixed(row, bit, first + second) by bits
  claim mixed(from_bit, from_row, first) == mixed(bit, row, first + second) by bits
}

proof fn swaps_transpose(before: [Row], after: [Row], side: Int) {
  require is_swapped(after, before, side - 1), side == 8 or side == 32, after.size <= 64
  claim is_transposed(after, before, side)

  prove every own in 0..64 {
    every other in 0..64 {
      mixed(own, other, side - 1) == own - own % side + other % side
    }
  } by {
    low_digits_move(own, other)
  }
}

proof fn low_digits_move(own: Int, other: Int) {
  require 0 <= own < 64, 0 <= other < 64
  claim mixed(own, other, 7) == own - own % 8 + other % 8 by bits
  claim mixed(own, other, 31) == own - own % 32 + other % 32 by bits
}
