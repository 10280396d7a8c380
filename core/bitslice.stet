// Counts how much of each text each of 512 learners knows, all at once, within a range of words.
//
// Each text is counted into planes, and transposes then turn those into each learner's numbers.
part proofs/bitslice

import parallel
import cpu/simd512
import ./columns { Row, lanes }
import ./counters { add_times, minus_one, moved }
import ./cuts { Cut }
import ./entries { Shelf }
import ./planes { Planes, Seat, bit_of, block_size, plane_count, total_from }
import ./transposes { transpose_bytes, transpose_lanes }
import ./zone { Known, Scratch, Zone, count_between, spare_texts_are_empty }

const quad_count = block_size / 4

// This many texts are counted together, on one core.
const tile_size = 8 * lanes

// One byte of the totals of 16 texts, which are in a row's lanes.
type Digit { first_text: Size, place: Int where 0 <= it < 4 }

// For each quad in turn, there's a row for each of the digits.
type Tile { digits: List<Digit>, rows: List<Row> }

pub type BlockTotals { tiles: List<Tile>, pub readonly known: ProofOnly<Known> }
  claim every at, tile in @tiles { tile.has(@known, tile_size * at) }
  claim every seat: Seat {
    every text: Size { text < tile_size * @tiles.size or @known.by(seat, text) == 0 }
  }

// A bit set of words may end early, and the learner then knows none of the later ones.
pub fn count_known(shelf: Shelf, vocabularies: [[u64]], start: Cut, end: Cut) -> BlockTotals {
  require vocabularies.size <= block_size, start.word <= end.word
  proved require start.has_texts(shelf.texts), end.has_texts(shelf.texts)
  claim every seat, bits in vocabularies {
    every text, runs in shelf.texts {
      result.known.by(seat, text) == count_between(runs.all(), bits, start.word, end.word)
    }
  }

  zone = Zone.new(vocabularies, start, end, shelf.texts)
  tiles = parallel.filled_by(shelf.text_count().ceil_div(tile_size), tile => {
    count_tile(shelf, zone, tile * tile_size)
  })

  BlockTotals { tiles, known: proof_only(zone.known()) }
}

// Takes what one of the block's learners knows of each text away from that text's counter.
pub simd fn BlockTotals.subtract_from(self, seat: Seat, edit counters: [u32]) {
  claim every text, counter in counters {
    counter == moved((old counters)[text], minus_one, @known.by(seat, text))
  }

  for at, tile in @tiles {
    invariant every text, counter in counters {
      counter == moved(
        (old counters)[text],
        minus_one,
        if text < tile_size * at { @known.by(seat, text) } else { 0 },
      )
    }

    if @tiles.get(at + 4) is some(later) {
      for row in 0..later.digits.size { later.rows.prefetch(seat / 4 * later.digits.size + row) }
    }

    tile.subtract_from(seat, edit counters, @known, proof_only(tile_size * at))
  }
}

inline fn Tile.subtract_from(
  self,
  seat: Seat,
  edit counters: [u32],
  known: ProofOnly<Known>,
  first: ProofOnly<Int>,
) {
  proved require @has(known, first)
  claim every text, counter in counters {
    counter == moved(
      (old counters)[text],
      minus_one,
      if first <= text < first + tile_size { known.by(seat, text) } else { 0 },
    )
  }

  prove add_up(@digits, known, first, first + tile_size)
    and have_digits(@rows, @digits, @digits.size, known)
  rows = @rows.chunk(seat / 4, @digits.size)
  for row, digit in @digits {
    invariant every text, counter in counters {
      counter == moved(
        (old counters)[text],
        minus_one,
        parts_of(@digits[..row], known.by(seat, text), text),
      )
    }

    prove rows[row] == row_at(@rows, seat / 4, @digits.size, row)
    prove every k in 0..lanes {
      byte_of(rows[row][k], seat % 4) == digit_of(known.by(seat, digit.first_text + k), digit.place)
    }

    subtract_digit(edit counters, digit, rows[row], seat % 4)
  }
}

inline fn subtract_digit(edit counters: [u32], digit: Digit, bytes: Row, byte: Int) {
  require 0 <= byte < 4
  claim every text, counter in counters {
    k = text - digit.first_text
    counter == moved(
      (old counters)[text],
      minus_one,
      if 0 <= k < lanes { in_place(byte_of(bytes[k], byte), digit.place) } else { 0 },
    )
  }

  edit some_counters = counters[digit.first_text..digit.first_text + lanes]
  var left: Row = [0; lanes]
  for k in 0..lanes {
    left[k] = add_times(some_counters[k], minus_one, move_byte(bytes[k], byte, digit.place))
  }

  some_counters.copy_from(left)
}

inline fn move_byte(bytes: u32, from: Int, to: Int) -> u32 {
  require 0 <= from < 4, 0 <= to < 4
  claim result == in_place(byte_of(bytes, from), to)

  ((bytes >> (8 * from)) & 0xff) <<% (8 * to)
}

fn count_tile(shelf: Shelf, zone: Zone, first: Size) -> Tile {
  proved require zone.texts == shelf.texts
  claim result.has(zone.known(), first)

  digits = digits_needed(zone, first, shelf.text_count())
  var rows = List.filled(quad_count * digits.size, [u32(0); lanes])
  var totals: [Planes; lanes] = [[[0; lanes]; plane_count]; lanes], scratch = Scratch {}
  spec known = zone.known()
  for at, digit in digits {
    // The earlier digits are in the rows, and the planes have what's left of their totals.
    invariant have_digits(rows, digits, at, known)
    invariant if at == digits.size or digits[at].place == 0 {
      are_clear(totals)
    } else {
      hold(totals, known, digits[at].first_text, digits[at].place)
    }

    if digit.place == 0 {
      count_texts(shelf, zone, digit.first_text, edit scratch, edit totals)
    }

    spec (earlier_totals, earlier_rows) = (totals, rows)
    move_digit(edit totals, digit.place, edit rows, digits.size, at)
    proof digit_is_moved(earlier_totals, totals, earlier_rows, rows, digits, at, known)
  }

  Tile { digits, rows }
}

// Lists, for each 16 texts of a tile, as many digits as their largest total could have.
fn digits_needed(zone: Zone, first: Size, text_count: Size) -> List<Digit> {
  proved require zone.texts.size == text_count
  claim add_up(result, zone.known(), first, first + tile_size)
  claim every at in 0..result.size { is_followed_well(result, at, zone.known()) }
  claim result.is_empty() or result[0].place == 0

  var digits = List<Digit>()
  for group in 0..tile_size / lanes {
    first_text: Size = first + lanes * group
    count = digit_count(zone, first_text, text_count)
    spec earlier = digits
    for place in 0..count { digits.push(Digit { first_text, place }) }

    proof digits_are_enough(earlier, digits, zone.known(), first, first_text, count)
  }

  digits
}

fn digit_count(zone: Zone, first_text: Size, text_count: Size) -> Int {
  proved require zone.texts.size == text_count
  claim 0 <= result <= 4 and fit_in(zone.known(), first_text, result)

  end: Size = first_text + lanes
  var most: u32 = 0
  for text in first_text..min(end, text_count) {
    invariant every seat: Seat {
      every done in first_text..text { zone.known().by(seat, done) <= most }
    }

    most = max(most, zone.running_words(text))
  }

  Int(most > 0) + Int(most > 0xff) + Int(most > 0xffff) + Int(most > 0xff_ffff)
}

// Counts the 16 texts from `first`.
inline fn count_texts(
  shelf: Shelf,
  zone: Zone,
  first: Size,
  edit scratch: Scratch,
  edit totals: [Planes; lanes],
) {
  proved require zone.texts == shelf.texts, are_clear(totals)
  claim hold(totals, zone.known(), first, 0)

  proof spare_texts_are_empty(zone)
  for k in 0..lanes {
    invariant every other in 0..lanes {
      every seat: Seat {
        total_from(totals[other], seat, 0)
          == if other < k { zone.known().by(seat, first + other) } else { 0 }
      }
    }

    text: Size = first + k
    if text + 4 < shelf.text_count() { zone.prefetch(shelf.entries(text + 4), text + 4) }
    if text < shelf.text_count() {
      zone.count_text(shelf.entries(text), text, edit scratch, edit totals[k])
    }
  }
}

// Writes a byte of 16 texts' totals to row `at` of each quad's `stride`, and leaves its planes
// at 0.
simd fn move_digit(
  edit totals: [Planes; lanes],
  place: Int,
  edit rows: [Row],
  stride: Size,
  at: Size,
) {
  require 0 <= place < 4, at < stride
  claim are_emptied(totals, old totals, 8 * place, 8 * place + 8)
  claim keep_other_rows(rows, old rows, stride, at, 0, quad_count)
  claim every quad in 0..quad_count {
    every k in 0..lanes {
      has_bytes(
        row_at(rows, quad, stride, at)[k],
        (old totals)[k],
        place,
        quad / lanes,
        quad % lanes,
      )
    }
  }

  simd512.enable()
  for k in 0..lanes { turn_byte(edit totals[k], place) }

  spec turned = totals
  for bit in 0..8 {
    invariant are_emptied(totals, turned, 8 * place, 8 * place + bit)
    invariant every quad in 0..lanes * bit {
      every k in 0..lanes {
        row_at(rows, quad, stride, at)[k] == turned[k][8 * place + quad / lanes][quad % lanes]
      }
    }

    move_square(edit totals, 8 * place + bit, edit rows, stride, at, lanes * bit)
  }
}

inline fn turn_byte(edit planes: Planes, place: Int) {
  require 0 <= place < 4
  claim is_turned(planes, old planes, place)

  var byte = [[u32(0); lanes]; 8]
  for bit in 0..8 { byte[bit] = planes[8 * place + bit] }
  transpose_bytes(edit byte)
  prove every row in 0..8 {
    every lane in 0..lanes { has_bytes(byte[row][lane], planes, place, row, lane) }
  }

  for bit in 0..8 { planes[8 * place + bit] = byte[bit] }
}

simd fn move_square(
  edit totals: [Planes; lanes],
  plane: Int,
  edit rows: [Row],
  stride: Size,
  at: Size,
  first_quad: Size,
) {
  require 0 <= plane < 32, at < stride, first_quad + lanes <= quad_count
  claim are_emptied(totals, old totals, plane, plane + 1)
  claim keep_other_rows(rows, old rows, stride, at, first_quad, first_quad + lanes)
  claim every quad in first_quad..first_quad + lanes {
    every k in 0..lanes {
      row_at(rows, quad, stride, at)[k] == (old totals)[k][plane][quad - first_quad]
    }
  }

  simd512.enable()
  var square = [[u32(0); lanes]; lanes]
  for text in 0..lanes {
    invariant every k in 0..text { square[k] == (old totals)[k][plane] }

    square[text] = replace(edit totals[text][plane], [0; lanes])
  }

  transposed = transpose_lanes(square)
  for lane in 0..lanes {
    put_row(edit rows, first_quad + lane, stride, at, transposed[lane])
  }
}

inline fn put_row(edit rows: [Row], quad: Size, stride: Size, at: Size, row: Row) {
  proved require at < stride
  claim row_at(rows, quad, stride, at) == row
  claim every other in 0..quad_count {
    every digit in 0..stride {
      (other == quad and digit == at)
        or row_at(rows, other, stride, digit) == row_at(old rows, other, stride, digit)
    }
  }

  rows[quad * stride + at] = row
}
