// Transposes the bits within rows' lanes, or the lanes themselves.
part proofs/transposes

import ./columns { Row, lanes }

pub spec fn bit_at(rows: [Row], row: Int, lane: Int, bit: Int) -> Bool {
  0 <= row < rows.size and 0 <= lane < lanes and has_bit(rows[row][lane], bit)
}

// In each square of `side` rows and bits, bit j of row i has changed places with bit i of row j.
pub spec fn is_transposed(after: [Row], before: [Row], side: Int) -> Bool {
  side > 0 and every row in 0..after.size {
    every lane in 0..lanes {
      every bit in 0..32 {
        bit_at(after, row, lane, bit)
          == bit_at(before, row - row % side + bit % side, lane, bit - bit % side + row % side)
      }
    }
  }
}

// Swaps lane j of row i with lane i of row j.
pub inline fn transpose_lanes(rows: [Row; lanes]) -> [Row; lanes] {
  claim every row in 0..lanes {
    every k in 0..lanes { result[row][k] == rows[k][row] }
  }

  interleave_twice(interleave_twice(rows))
}

inline fn interleave_twice(rows: [Row; lanes]) -> [Row; lanes] {
  claim every row in 0..lanes {
    every k in 0..lanes {
      result[row][k] == rows[row / 4 + k % 4 * 4][row % 4 * 4 + k / 4]
    }
  }

  interleave(interleave(rows))
}

inline fn interleave(rows: [Row; lanes]) -> [Row; lanes] {
  claim every row in 0..lanes {
    every k in 0..lanes {
      result[row][k] == rows[row / 2 + k % 2 * 8][row % 2 * 8 + k / 2]
    }
  }

  var mixed = [[u32(0); lanes]; lanes]
  for row in 0..lanes {
    mixed[row] = zip(rows[row / 2], rows[row / 2 + 8], row % 2 * 8)
  }

  mixed
}

inline fn zip(even: Row, odd: Row, first: Int) -> Row {
  require 0 <= first <= 8
  claim every k in 0..lanes {
    result[k] == if k % 2 == 0 { even[first + k / 2] } else { odd[first + k / 2] }
  }

  var mixed: Row = [0; lanes]
  for k in 0..lanes {
    mixed[k] = if k % 2 == 0 { even[first + k / 2] } else { odd[first + k / 2] }
  }

  mixed
}

pub inline fn transpose_words(edit rows: [Row]) {
  require rows.size == 64
  claim is_transposed(rows, old rows, 32)

  swap_corners(edit rows, 16, 0x0000_ffff)
  spec first = rows
  swap_corners(edit rows, 8, 0x00ff_00ff)
  proof swaps_combine(old rows, first, rows, 16, 8)
  swap_within_bytes(edit rows)
  proof swaps_transpose(old rows, rows, 32)
}

pub inline fn transpose_bytes(edit rows: [Row]) {
  require rows.size == 8
  claim is_transposed(rows, old rows, 8)

  swap_within_bytes(edit rows)
  proof swaps_transpose(old rows, rows, 8)
}

inline fn swap_within_bytes(edit rows: [Row]) {
  proved require rows.size == 8 or rows.size == 64
  claim is_swapped(rows, old rows, 7)

  swap_corners(edit rows, 4, 0x0f0f_0f0f)
  spec first = rows
  swap_corners(edit rows, 2, 0x3333_3333)
  proof swaps_combine(old rows, first, rows, 4, 2)
  swap_corners(edit rows, 1, 0x5555_5555)
}

// Divides the bits into squares of twice `side`, and swaps two opposite quarters of each.
inline fn swap_corners(edit rows: [Row], side: Int, low_bits: u32) {
  require 1 <= side <= 16
  proved require is_side(side, low_bits), rows.size == 64 or (rows.size == 8 and side <= 4)
  claim is_swapped(rows, old rows, side)

  for pair in 0..rows.size / 2 {
    invariant every row in 0..rows.size {
      if pair_of(row, side) < pair {
        is_row_swapped(rows[row], old rows, row, side)
      } else {
        rows[row] == (old rows)[row]
      }
    }

    at = pair / side * 2 * side + pair % side
    proof pair_has_two_rows(pair, at, side, low_bits)
    var upper = rows[at], lower = rows[at + side]
    swap_halves(edit upper, edit lower, side, low_bits)
    proof pair_is_swapped(old rows, upper, lower, at, side, low_bits)
    rows[at] = upper
    rows[at + side] = lower
  }
}

inline fn swap_halves(edit upper: Row, edit lower: Row, side: Int, low_bits: u32) {
  require 1 <= side <= 16
  claim are_halves_swapped(upper, lower, old upper, old lower, side, low_bits)

  for k in 0..lanes {
    different = ((upper[k] >> side) ^ lower[k]) & low_bits
    lower[k] ^= different
    upper[k] ^= different <<% side
  }
}
