// The commonest words each have a column, with a count of four bits for every text. One vector has
// the counts for 128 texts.
import masks
import ./dictionary { WordId }
import ./entries { Shelf }
import ./vocabulary { each_bit }

pub const lanes = 16
pub const texts_per_row = 8 * lanes
pub const most_count = 15

// This many counts add up to no more than a byte holds.
const batch_size = 16

pub type Row = [u32; lanes]

pub type Columns {
  pub readonly word_count: Size,  // The words below this number have columns.
  stride: Size = 0,               // How many rows each column has room for.
  rows: List<Row> = [],           // A row's text t is in nibble t / 16 of lane t % 16.
}

pub fn Columns.new(word_count: Size) -> Columns { Columns { word_count } }

fn Columns.column(self, word: WordId) -> [Row] { @rows.chunk(word, @stride) }

// Takes in a shelf's texts from the first that's new. A count over 15 is stored as 15.
pub fn Columns.add_texts(edit self, shelf: Shelf, first: Size) {
  @make_room(shelf.text_count().ceil_div(texts_per_row))
  (word_count, stride) = (@word_count, @stride)
  edit rows = @rows[..]
  for text in first..shelf.text_count() {
    (row, lane, shift) = (text / texts_per_row, text % lanes, text / lanes % 8 * 4)
    shelf.entries(text).each((_, entry) => if entry.word < word_count {
      rows[entry.word * stride + row][lane] |= min(entry.count, most_count) << shift
    })
  }
}

fn Columns.make_room(edit self, row_count: Size) {
  if row_count <= @stride { return }

  // An odd stride spreads the columns over the cache's sets.
  stride = (row_count + row_count / 24) | 1
  var rows = List.filled(@word_count * stride, [u32(0); lanes])
  for word in 0..@word_count {
    rows.chunk(word, stride)[..@stride].copy_from(@column(WordId(word)))
  }

  @stride = stride
  @rows = rows
}

// Calls `visit(text, count)` for each text that has the word, and whose mark is above `floor`.
pub inline fn Columns.each_marked(
  self,
  word: WordId,
  marks: [u32],
  floor: u32,
  visit: fn(u32, u32),
) {
  for row, nibbles in @column(word)[..marks.size / texts_per_row] {
    for half in 0..2 {
      some_marks = marks.chunk(2 * row + half, 64)
      var found: u64 = 0
      for nibble in 0..4 {
        wanted = masks.bitmask_x16(k => {
          (some_marks[lanes * nibble + k] > floor)
            & (((nibbles[k] >> (16 * half + 4 * nibble)) & 15) != 0)
        })

        found |= u64(wanted) << (lanes * nibble)
      }

      each_bit(found, bit => {
        text = 64 * half + bit
        visit(u32(texts_per_row * row + text), (nibbles[text % lanes] >> (text / lanes * 4)) & 15)
      })
    }
  }
}

// Adds a multiple of these words' counts to each text's counter. Counters wrap.
pub simd fn Columns.add_to(self, words: [WordId], factor: u32, edit counters: [u32]) {
  @each_sum(words, edit counters, (_, edit some_counters, sums) => {
    for k in 0..lanes { some_counters[k] = some_counters[k] +% factor *% sums[k] }
  })
}

// Subtracts, and lists the texts whose counters go below 0.
pub simd fn Columns.count_down(
  self,
  words: [WordId],
  edit counters: [u32],
  edit passed: List<u32>,
) {
  @each_sum(words, edit counters, (first, edit some_counters, sums) => {
    wrapped = masks.bitmask_x16(k => some_counters[k] < sums[k])
    for k in 0..lanes { some_counters[k] = some_counters[k] -% sums[k] }
    each_bit(wrapped, k => passed.push(u32(first + k)))
  })
}

// For each batch of words and each 16 texts, calls `update(first text, counters, sums of counts)`.
inline fn Columns.each_sum(
  self,
  words: [WordId],
  edit counters: [u32],
  update: fn(Int, edit Row, Row),
) {
  rows = counters.size / texts_per_row
  for batch in words.chunks(batch_size) {
    columns = batch.map(word => @column(word)[..rows])
    ahead = 4 + 32 / batch.size
    for row in 0..ahead {
      for column in columns { column.prefetch(row) }
    }

    for row in 0..rows {
      var sums = [[u32(0); lanes]; 2]
      for column in columns {
        column.prefetch(row + ahead)
        nibbles = column[row]
        for k in 0..lanes {
          sums[0][k] = sums[0][k] +% (nibbles[k] & 0x0f0f_0f0f)
          sums[1][k] = sums[1][k] +% ((nibbles[k] >> 4) & 0x0f0f_0f0f)
        }
      }

      edit row_counters = counters.chunk(row, texts_per_row)
      for nibble in 0..8 {
        var some_counters: Row = [0; lanes], some_sums: Row = [0; lanes]
        for k in 0..lanes {
          some_counters[k] = row_counters[lanes * nibble + k]
          some_sums[k] = (sums[nibble % 2][k] >> (nibble / 2 * 8)) & 0xff
        }

        update(texts_per_row * row + lanes * nibble, edit some_counters, some_sums)
        for k in 0..lanes { row_counters[lanes * nibble + k] = some_counters[k] }
      }
    }
  }
}
