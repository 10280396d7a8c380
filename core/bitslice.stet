// Counts how much of each text each of 512 learners knows, all at once, within a range of words.
//
// Each word has a mask, with a bit for each learner who knows it. The learners' totals are kept
// the same way, as planes.
//
// A word's count is split into powers of two, so a word that appears 5 times is added once at plane
// 0 and once at plane 2. At the end, transposes turn the planes into each learner's numbers.
import parallel
import cpu/simd512
import ./columns { Row, lanes }
import ./cuts { Cut }
import ./entries { Entries, Entry, Shelf }
import ./planes { Planes, add_masks, block_size, group_size }
import ./transposes { transpose_bytes, transpose_lanes, transpose_words }

const quad_count = block_size / 4

// This many texts are counted together, on one core.
const tile_size = 8 * lanes

// The words from one cut up to another. Word w's mask is in slot w - start.word. Nobody knows the
// last slot, which fills up a group that's short.
type Zone { start: read Cut, end: read Cut, masks: List<Row> }

// One byte of the totals of 16 texts, which are in a row's lanes.
type Digit { first_text: Size, place: Int where 0 <= it < 4 }

// For each quad in turn, there's a row for each of the digits.
type Tile { digits: List<Digit>, rows: List<Row> }

pub type BlockTotals { tiles: List<Tile> }

// A bit set of words may end early, and the learner then knows none of the later ones.
pub fn count_known(shelf: Shelf, vocabularies: [[u64]], start: Cut, end: Cut) -> BlockTotals {
  require vocabularies.size <= block_size

  var masks = List.filled(end.word - start.word + 1, [u32(0); lanes])
  masks[..end.word - start.word].parallel_chunks(512, (first, edit some_masks) => {
    for at in 0..some_masks.size / 64 {
      fill_masks(vocabularies, (start.word + first) / 64 + at, edit some_masks.chunk(at, 64))
    }
  })

  zone = Zone { start, end, masks }
  tiles = parallel.filled_by(shelf.text_count().ceil_div(tile_size), tile => {
    count_tile(shelf, zone, tile * tile_size)
  })

  BlockTotals { tiles }
}

// Takes what one of the block's learners knows of each text away from that text's counter.
pub simd fn BlockTotals.subtract_from(self, learner: Size, edit counters: [u32]) {
  require learner < block_size

  (quad, shift) = (learner / 4, learner % 4 * 8)
  for at, tile in @tiles {
    if @tiles.get(at + 4) is some(later) {
      for row in 0..later.digits.size { later.rows.prefetch(quad * later.digits.size + row) }
    }

    rows = tile.rows.chunk(quad, tile.digits.size)
    for row, digit in tile.digits {
      bytes = rows[row]
      edit some_counters = counters[digit.first_text..digit.first_text + lanes]
      var left: Row = [0; lanes]
      for k in 0..lanes {
        left[k] = some_counters[k] -% (((bytes[k] >> shift) & 0xff) << (8 * digit.place))
      }

      some_counters.copy_from(left)
    }
  }
}

// Writes the masks of the 64 words that are in item `at` of each bit set.
simd fn fill_masks(vocabularies: [[u64]], at: Int, edit masks: [Row]) {
  require vocabularies.size <= block_size, masks.size == 64

  for learner, vocabulary in vocabularies {
    bits = vocabulary.get(at) else continue
    (bit, lane) = (learner % 4 * 8 + learner / 4 / lanes, learner / 4 % lanes)
    masks[bit][lane] = u32.wrap(bits)
    masks[32 + bit][lane] = u32(bits >> 32)
  }

  transpose_words(edit masks)
}

fn count_tile(shelf: Shelf, zone: Zone, first: Size) -> Tile {
  end = min(first + tile_size, shelf.text_count())
  var digits = List<Digit>()
  for first_text in first..end by lanes {
    var most: u32 = 0
    for text in first_text..min(first_text + lanes, end) { most |= zone.running_words(text) }
    for place in 0..most.bit_width().ceil_div(8) { digits.push(Digit { first_text, place }) }
  }

  var rows = List.filled(quad_count * digits.size, [u32(0); lanes])
  var totals: [Planes; lanes] = [[[0; lanes]; 35]; lanes], scratch = Scratch {}
  for at, digit in digits {
    if digit.place == 0 {
      for text in digit.first_text..min(digit.first_text + lanes, end) {
        if text + 4 < shelf.text_count() { zone.prefetch(shelf.entries(text + 4), text + 4) }
        zone.count_text(shelf.entries(text), text, edit scratch, edit totals[text % lanes])
      }
    }

    move_digit(edit totals, digit.place, edit rows[at..], digits.size)
  }

  Tile { digits, rows }
}

// Writes a byte of 16 texts' totals to a row for each quad, and leaves its planes at 0.
simd fn move_digit(edit totals: [Planes; lanes], place: Int, edit rows: [Row], stride: Size) {
  require 0 <= place < 4

  simd512.enable()
  for edit planes in totals {
    var byte = [[u32(0); lanes]; 8]
    for bit in 0..8 { byte[bit] = planes[8 * place + bit] }
    transpose_bytes(edit byte)
    for bit in 0..8 { planes[8 * place + bit] = byte[bit] }
  }

  for bit in 0..8 {
    move_square(edit totals, 8 * place + bit, edit rows[lanes * bit * stride..], stride)
  }
}

simd fn move_square(edit totals: [Planes; lanes], plane: Int, edit rows: [Row], stride: Size) {
  require 0 <= plane < 32

  simd512.enable()
  var square = [[u32(0); lanes]; lanes]
  for text in 0..lanes { square[text] = replace(edit totals[text][plane], [0; lanes]) }
  transposed = transpose_lanes(square)
  for lane in 0..lanes { rows[lane * stride] = transposed[lane] }
}

fn Zone.running_words(self, text: Size) -> u32 { @start.tail[text] - @end.tail[text] }

// Returns a text's singles and pairs that are in the zone.
inline fn Zone.runs(self, entries: Entries, text: Size) -> ([u16], [u16]) {
  (singles_start, pairs_start) = @start.place_in(entries, text)
  (singles_end, pairs_end) = @end.place_in(entries, text)
  (entries.singles[singles_start..singles_end], entries.pairs[2 * pairs_start..2 * pairs_end])
}

inline fn Zone.prefetch(self, entries: Entries, text: Size) {
  (singles, pairs) = @runs(entries, text)
  for line in 0..min(singles.size / 32 + 2, 16) { singles.prefetch(32 * line) }
  for line in 0..min(pairs.size / 32 + 2, 8) { pairs.prefetch(32 * line) }
}

// The slots to add at the current plane, and what's left of the counts for the higher planes.
type Scratch { slots: List<u32> = [], left: List<Entry> = [] }

// Adds what each learner knows of a text to the planes, which start at 0.
simd fn Zone.count_text(
  self,
  entries: Entries,
  text: Size,
  edit scratch: Scratch,
  edit planes: Planes,
) {
  running_words = @running_words(text)
  if running_words == 0 { return }
  scratch.slots.grow_to(entries.count() + group_size, 0)
  scratch.left.grow_to(entries.count(), Entry { word: 0, count: 0 })
  edit slots = scratch.slots[..]
  edit left = scratch.left[..]

  (singles, pairs) = @runs(entries, text)
  first_word = u32(@start.word)
  var slot_count = singles.size, left_count = pairs.size / 2
  for at, edit slot in slots[..singles.size] { slot = u32(singles[at]) - first_word }
  for at, edit entry in left[..left_count] {
    entry = Entry { word: pairs[2 * at], count: pairs[2 * at + 1] }
  }

  if max(running_words, @end.word) > u16.max_value() {
    entries.each_wide(entry => {
      if @start.word <= entry.word < @end.word {
        left[left_count] = entry
        left_count += 1
      }
    })
  }

  width = running_words.bit_width()
  for plane in 0..width {
    var kept = 0
    for at in 0..left_count {
      Entry { word, count } = left[at]
      slots[slot_count] = word - first_word
      slot_count += count & 1
      left[kept] = Entry { word, count: count >> 1 }
      kept += Int(count > 1)
    }

    slots[slot_count..slot_count + group_size].copy_from([u32(@masks.size - 1); group_size])
    add_masks(edit planes, plane, width, slots[..slot_count.round_up(group_size)], @masks)
    if kept == 0 { break }
    (slot_count, left_count) = (0, kept)
  }
}
