// Counts how much of each text each of 512 learners knows, all at once, within a range of words.
//
// Each text is counted into planes, and transposes then turn those into each learner's numbers.
import parallel
import cpu/simd512
import ./columns { Row, lanes }
import ./cuts { Cut }
import ./entries { Shelf }
import ./planes { Planes, block_size }
import ./transposes { transpose_bytes, transpose_lanes }
import ./zone { Scratch, Zone }

const quad_count = block_size / 4

// This many texts are counted together, on one core.
const tile_size = 8 * lanes

// One byte of the totals of 16 texts, which are in a row's lanes.
type Digit { first_text: Size, place: Int where 0 <= it < 4 }

// For each quad in turn, there's a row for each of the digits.
type Tile { digits: List<Digit>, rows: List<Row> }

pub type BlockTotals { tiles: List<Tile> }

// A bit set of words may end early, and the learner then knows none of the later ones.
pub fn count_known(shelf: Shelf, vocabularies: [[u64]], start: Cut, end: Cut) -> BlockTotals {
  require vocabularies.size <= block_size
  proved require start.has_texts(shelf.texts), end.has_texts(shelf.texts)

  zone = Zone.new(vocabularies, start, end, shelf.texts)
  tiles = parallel.filled_by(shelf.text_count().ceil_div(tile_size), tile => {
    count_tile(shelf, zone, tile * tile_size)
  })

  BlockTotals { tiles }
}

// Takes what one of the block's learners knows of each text away from that text's counter.
pub simd fn BlockTotals.subtract_from(self, learner: Size, edit counters: [u32]) {
  require learner < block_size

  (quad, shift) = (learner / 4, learner % 4 * 8)
  for at, tile in @tiles {
    if @tiles.get(at + 4) is some(later) {
      for row in 0..later.digits.size { later.rows.prefetch(quad * later.digits.size + row) }
    }

    rows = tile.rows.chunk(quad, tile.digits.size)
    for row, digit in tile.digits {
      bytes = rows[row]
      edit some_counters = counters[digit.first_text..digit.first_text + lanes]
      var left: Row = [0; lanes]
      for k in 0..lanes {
        left[k] = some_counters[k] -% (((bytes[k] >> shift) & 0xff) << (8 * digit.place))
      }

      some_counters.copy_from(left)
    }
  }
}

fn count_tile(shelf: Shelf, zone: Zone, first: Size) -> Tile {
  end = min(first + tile_size, shelf.text_count())
  var digits = List<Digit>()
  for first_text in first..end by lanes {
    var most: u32 = 0
    for text in first_text..min(first_text + lanes, end) { most |= zone.running_words(text) }
    for place in 0..most.bit_width().ceil_div(8) { digits.push(Digit { first_text, place }) }
  }

  var rows = List.filled(quad_count * digits.size, [u32(0); lanes])
  var totals: [Planes; lanes] = [[[0; lanes]; 35]; lanes], scratch = Scratch {}
  for at, digit in digits {
    if digit.place == 0 {
      for text in digit.first_text..min(digit.first_text + lanes, end) {
        if text + 4 < shelf.text_count() { zone.prefetch(shelf.entries(text + 4), text + 4) }
        zone.count_text(shelf.entries(text), text, edit scratch, edit totals[text % lanes])
      }
    }

    move_digit(edit totals, digit.place, edit rows[at..], digits.size)
  }

  Tile { digits, rows }
}

// Writes a byte of 16 texts' totals to a row for each quad, and leaves its planes at 0.
simd fn move_digit(edit totals: [Planes; lanes], place: Int, edit rows: [Row], stride: Size) {
  require 0 <= place < 4

  simd512.enable()
  for edit planes in totals {
    var byte = [[u32(0); lanes]; 8]
    for bit in 0..8 { byte[bit] = planes[8 * place + bit] }
    transpose_bytes(edit byte)
    for bit in 0..8 { planes[8 * place + bit] = byte[bit] }
  }

  for bit in 0..8 {
    move_square(edit totals, 8 * place + bit, edit rows[lanes * bit * stride..], stride)
  }
}

simd fn move_square(edit totals: [Planes; lanes], plane: Int, edit rows: [Row], stride: Size) {
  require 0 <= plane < 32

  simd512.enable()
  var square = [[u32(0); lanes]; lanes]
  for text in 0..lanes { square[text] = replace(edit totals[text][plane], [0; lanes]) }
  transposed = transpose_lanes(square)
  for lane in 0..lanes { rows[lane * stride] = transposed[lane] }
}
