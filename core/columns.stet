// The commonest words each have a column, with a count of four bits for every text. One vector has
// the counts for 128 texts.
import masks
import ./dictionary { WordId }
import ./vocabulary { each_bit }

pub const lanes = 16
pub const texts_per_row = 8 * lanes
pub const most_count = 15

// This many counts add up to no more than a byte holds.
const batch_size = 16

pub type Row = [u32; lanes]

// A row's text t is in nibble t / 16 of lane t % 16.
pub type Columns { columns: List<List<Row>> }

pub fn Columns.new(word_count: Size, text_count: Size) -> Columns {
  rows = text_count.ceil_div(texts_per_row)
  Columns { columns: List.filled_by(word_count, _ => List.filled(rows, [u32(0); lanes])) }
}

// The words below this number have columns.
pub fn Columns.word_count(self) -> Size { @columns.size }

pub fn Columns.add_row(edit self) {
  for edit column in @columns {
    column.reserve_exact(1)
    column.push([0; lanes])
  }
}

pub fn Columns.set(edit self, word: WordId, text: u32, count: u32) {
  require count <= most_count

  @columns[word][text / texts_per_row][text % lanes] |= count << Int(text / lanes % 8 * 4)
}

// Calls `visit(text, count)` for each text that has the word, and whose mark is above `floor`.
pub inline fn Columns.each_marked(
  self,
  word: WordId,
  marks: [u32],
  floor: u32,
  visit: fn(u32, u32),
) {
  for row, nibbles in @columns[word] {
    for half in 0..2 {
      some_marks = marks.chunk(2 * row + half, 64)
      var found: u64 = 0
      for nibble in 0..4 {
        wanted = masks.bitmask_x16(k => {
          (some_marks[lanes * nibble + k] > floor)
            & (((nibbles[k] >> (16 * half + 4 * nibble)) & 15) != 0)
        })

        found |= u64(wanted) << (lanes * nibble)
      }

      each_bit(found, bit => {
        text = 64 * half + bit
        visit(u32(texts_per_row * row + text), (nibbles[text % lanes] >> (text / lanes * 4)) & 15)
      })
    }
  }
}

// Adds a multiple of these words' counts to each text's counter. Counters wrap.
pub simd fn Columns.add_to(self, words: [WordId], factor: u32, edit counters: [u32]) {
  @each_sum(words, edit counters, (_, edit some_counters, sums) => {
    for k in 0..lanes { some_counters[k] = some_counters[k] +% factor *% sums[k] }
  })
}

// Subtracts, and lists the texts whose counters go below 0.
pub simd fn Columns.count_down(
  self,
  words: [WordId],
  edit counters: [u32],
  edit passed: List<u32>,
) {
  @each_sum(words, edit counters, (first, edit some_counters, sums) => {
    wrapped = masks.bitmask_x16(k => some_counters[k] < sums[k])
    for k in 0..lanes { some_counters[k] = some_counters[k] -% sums[k] }
    each_bit(wrapped, k => passed.push(u32(first + k)))
  })
}

// For each batch of words and each 16 texts, calls `update(first text, counters, sums of counts)`.
inline fn Columns.each_sum(
  self,
  words: [WordId],
  edit counters: [u32],
  update: fn(Int, edit Row, Row),
) {
  rows = counters.size / texts_per_row
  for batch in words.chunks(batch_size) {
    columns = batch.map(word => @columns[word][..rows])
    ahead = 4 + 32 / batch.size
    for row in 0..ahead {
      for column in columns { column.prefetch(row) }
    }

    for row in 0..rows {
      var sums = [[u32(0); lanes]; 2]
      for column in columns {
        column.prefetch(row + ahead)
        nibbles = column[row]
        for k in 0..lanes {
          sums[0][k] = sums[0][k] +% (nibbles[k] & 0x0f0f_0f0f)
          sums[1][k] = sums[1][k] +% ((nibbles[k] >> 4) & 0x0f0f_0f0f)
        }
      }

      edit row_counters = counters.chunk(row, texts_per_row)
      for nibble in 0..8 {
        var some_counters: Row = [0; lanes], some_sums: Row = [0; lanes]
        for k in 0..lanes {
          some_counters[k] = row_counters[lanes * nibble + k]
          some_sums[k] = (sums[nibble % 2][k] >> (nibble / 2 * 8)) & 0xff
        }

        update(texts_per_row * row + lanes * nibble, edit some_counters, some_sums)
        for k in 0..lanes { row_counters[lanes * nibble + k] = some_counters[k] }
      }
    }
  }
}
