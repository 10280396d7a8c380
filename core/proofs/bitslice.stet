part of bitslice

spec fn Tile.has(self, known: Known, first: Int) -> Bool {
  opaque
  add_up(@digits, known, first, first + tile_size)
    and have_digits(@rows, @digits, @digits.size, known)
}

// A number without its lowest bytes. These are spelled out, to keep the arithmetic linear.
spec fn above(number: Int, place: Int) -> Int {
  opaque
  match place {
    0 => number
    1 => number / 0x100
    2 => number / 0x1_0000
    3 => number / 0x100_0000
    else => number / 0x1_0000_0000
  }
}

spec fn in_place(number: Int, place: Int) -> Int {
  opaque
  match place {
    0 => number
    1 => number * 0x100
    2 => number * 0x1_0000
    3 => number * 0x100_0000
    else => number * 0x1_0000_0000
  }
}

spec fn digit_of(number: Int, place: Int) -> Int { above(number, place) % 0x100 }

spec fn byte_of(bytes: u32, byte: Int) -> Int {
  opaque

  claim 0 <= result <= 0xff

  if 0 <= byte < 4 { (bytes >> (8 * byte)) & 0xff } else { 0 }
}

spec fn row_at(rows: [Row], quad: Int, stride: Int, at: Int) -> Row {
  opaque
  rows.get(quad * stride + at) else [u32(0); lanes]
}

// How much of a text's total these digits carry.
spec fn parts_of(digits: [Digit], total: Int, text: Int) -> Int {
  digits.sum(digit => if 0 <= text - digit.first_text < lanes {
    in_place(digit_of(total, digit.place), digit.place)
  } else {
    0
  })
}

// The digits carry the whole of each total from text `start` to `end`, and none of any other.
spec fn add_up(digits: [Digit], known: Known, start: Int, end: Int) -> Bool {
  every seat: Seat {
    every text: Size {
      parts_of(digits, known.by(seat, text), text)
        == if start <= text < end { known.by(seat, text) } else { 0 }
    }
  }
}

// The rows have the right bytes for the first `count` digits.
spec fn have_digits(rows: [Row], digits: [Digit], count: Int, known: Known) -> Bool {
  count <= digits.size and every at in 0..count {
    every seat: Seat {
      every k in 0..lanes {
        byte_of(row_at(rows, seat / 4, digits.size, at)[k], seat % 4)
          == digit_of(known.by(seat, digits[at].first_text + k), digits[at].place)
      }
    }
  }
}

// Every total of the 16 texts from `first` fits in this many bytes.
spec fn fit_in(known: Known, first: Int, bytes: Int) -> Bool {
  opaque
  every seat: Seat {
    every k in 0..lanes { above(known.by(seat, first + k), bytes) == 0 }
  }
}

// A digit is the last that its texts need, or else their next one follows it.
spec fn is_followed_well(digits: [Digit], at: Int, known: Known) -> Bool {
  digit = digits.get(at) else return false
  if digits.get(at + 1) is some(next) and next.place > 0 {
    next.first_text == digit.first_text and next.place == digit.place + 1
  } else {
    fit_in(known, digit.first_text, digit.place + 1)
  }
}

spec fn are_added(digits: [Digit], earlier: [Digit], first_text: Int, count: Int) -> Bool {
  digits.size == earlier.size + count
    and earlier.is_prefix_of(digits)
    and every at in earlier.size..digits.size {
      digits[at].first_text == first_text and digits[at].place == at - earlier.size
    }
}

spec fn are_clear(totals: [Planes; lanes]) -> Bool {
  every k in 0..lanes {
    every seat: Seat { total_from(totals[k], seat, 0) == 0 }
  }
}

// The planes have the totals of the 16 texts from `first`, but for the bytes below `place`.
spec fn hold(totals: [Planes; lanes], known: Known, first: Int, place: Int) -> Bool {
  every k in 0..lanes {
    every seat: Seat { holds(totals[k], seat, known.by(seat, first + k), place) }
  }
}

spec fn holds(planes: Planes, seat: Seat, total: Int, place: Int) -> Bool {
  opaque
  0 <= place <= 4
    and total_from(planes, seat, 8 * place) == above(total, place)
    and every plane in 0..8 * place { bit_of(planes[plane], seat) == 0 }
}

// The planes from `start` to `end` are now 0, and the others are as they were.
spec fn are_emptied(after: [Planes; lanes], before: [Planes; lanes], start: Int, end: Int) -> Bool {
  every k in 0..lanes { is_emptied(after[k], before[k], start, end) }
}

spec fn is_emptied(after: Planes, before: Planes, start: Int, end: Int) -> Bool {
  every plane in 0..plane_count {
    after[plane] == if start <= plane < end { [u32(0); lanes] } else { before[plane] }
  }
}

// Only row `at` of the quads from `start` to `end` may have changed.
spec fn keep_other_rows(
  after: [Row],
  before: [Row],
  stride: Int,
  at: Int,
  start: Int,
  end: Int,
) -> Bool {
  every quad in 0..quad_count {
    every digit in 0..stride {
      (start <= quad < end and digit == at)
        or row_at(after, quad, stride, digit) == row_at(before, quad, stride, digit)
    }
  }
}

// These are one byte of the totals of quad 16 * row + lane.
spec fn has_bytes(bytes: u32, planes: Planes, place: Int, row: Int, lane: Int) -> Bool {
  opaque
  0 <= place < 4 and 0 <= lane < lanes and every bit in 0..32 {
    has_bit(bytes, bit) == has_bit(planes[8 * place + bit % 8][lane], bit - bit % 8 + row)
  }
}

spec fn is_turned(after: Planes, before: Planes, place: Int) -> Bool {
  0 <= place < 4
    and (every plane in 0..plane_count {
      8 * place <= plane < 8 * place + 8 or after[plane] == before[plane]
    })
    and every row in 0..8 {
      every lane in 0..lanes {
        has_bytes(after[8 * place + row][lane], before, place, row, lane)
      }
    }
}

proof fn digits_are_enough(
  earlier: [Digit],
  digits: [Digit],
  known: Known,
  start: Int,
  first: Int,
  count: Int,
) {
  require start <= first, 0 <= count <= 4, fit_in(known, first, count)
  require add_up(earlier, known, start, first), are_added(digits, earlier, first, count)
  claim add_up(digits, known, start, first + lanes)

  prove every seat: Seat {
    every text: Size {
      parts_of(digits, known.by(seat, text), text)
        == if start <= text < first + lanes { known.by(seat, text) } else { 0 }
    }
  } by {
    low_bytes_add_up(earlier, digits, first, count, known.by(seat, text), text)
  }
}

proof fn low_bytes_add_up(
  earlier: [Digit],
  digits: [Digit],
  first: Int,
  count: Int,
  total: Int,
  text: Int,
) {
  require 0 <= count <= 4, total >= 0, are_added(digits, earlier, first, count)
  decreases count
  claim parts_of(digits, total, text)
    == parts_of(earlier, total, text)
      + if 0 <= text - first < lanes { total - in_place(above(total, count), count) } else { 0 }

  if count > 0 {
    low_bytes_add_up(earlier, digits[..digits.size - 1], first, count - 1, total, text)
    next_byte(total, count - 1)
  }
}

proof fn next_byte(total: Int, place: Int) {
  require 0 <= place < 4, total >= 0
  claim above(total, place) == digit_of(total, place) + 0x100 * above(total, place + 1)

  claim in_place(above(total, place), place)
    == in_place(digit_of(total, place), place) + in_place(above(total, place + 1), place + 1)
}

proof fn digit_is_moved(
  before: [Planes; lanes],
  after: [Planes; lanes],
  earlier_rows: [Row],
  rows: [Row],
  digits: [Digit],
  at: Int,
  known: Known,
) {
  spec first = digits[at].first_text
  spec place = digits[at].place

  require 0 <= at < digits.size,
    hold(before, known, first, place),
    have_digits(earlier_rows, digits, at, known)
  require are_emptied(after, before, 8 * place, 8 * place + 8)
  require keep_other_rows(rows, earlier_rows, digits.size, at, 0, quad_count)
  require every quad in 0..quad_count {
    every k in 0..lanes {
      has_bytes(
        row_at(rows, quad, digits.size, at)[k],
        before[k],
        place,
        quad / lanes,
        quad % lanes,
      )
    }
  }

  claim have_digits(rows, digits, at + 1, known), hold(after, known, first, place + 1)
  claim if fit_in(known, first, place + 1) { are_clear(after) }

  prove every k in 0..lanes {
    every seat: Seat {
      total = known.by(seat, first + k)
      byte_of(row_at(rows, seat / 4, digits.size, at)[k], seat % 4) == digit_of(total, place)
        and holds(after[k], seat, total, place + 1)
        and (above(total, place + 1) != 0 or total_from(after[k], seat, 0) == 0)
    }
  } by {
    byte_is_moved(
      before[k],
      after[k],
      row_at(rows, seat / 4, digits.size, at)[k],
      seat,
      known.by(seat, first + k),
      place,
    )
  }
}

proof fn byte_is_moved(
  before: Planes,
  after: Planes,
  bytes: u32,
  seat: Seat,
  total: Int,
  place: Int,
) {
  require 0 <= place < 4,
    total >= 0,
    holds(before, seat, total, place),
    is_emptied(after, before, 8 * place, 8 * place + 8)
  require has_bytes(bytes, before, place, seat / 4 / lanes, seat / 4 % lanes)
  claim byte_of(bytes, seat % 4) == digit_of(total, place), holds(after, seat, total, place + 1)
  claim if above(total, place + 1) == 0 { total_from(after, seat, 0) == 0 }

  start = 8 * place

  eight_planes(before, seat, start, bytes, seat % 4)
}

spec fn eight_bits(bytes: u32, first: Int) -> Int {
  Int(has_bit(bytes, first))
    + 2 * Int(has_bit(bytes, first + 1))
    + 4 * Int(has_bit(bytes, first + 2))
    + 8 * Int(has_bit(bytes, first + 3))
    + 16 * Int(has_bit(bytes, first + 4))
    + 32 * Int(has_bit(bytes, first + 5))
    + 64 * Int(has_bit(bytes, first + 6))
    + 128 * Int(has_bit(bytes, first + 7))
}

proof fn eight_planes(planes: Planes, seat: Seat, start: Int, bytes: u32, byte: Int) {
  require 0 <= start <= 24, 0 <= byte < 4
  require every bit in 0..8 {
    bit_of(planes[start + bit], seat) == Int(has_bit(bytes, byte * 8 + bit))
  }

  claim total_from(planes, seat, start)
    == byte_of(bytes, byte) + 0x100 * total_from(planes, seat, start + 8)

  prove byte_of(bytes, byte) == eight_bits(bytes, byte * 8) by bits
}
