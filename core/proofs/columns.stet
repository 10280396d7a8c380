part of columns

spec fn nibble_of(item: u32, nibble: Int) -> Int {
  if 0 <= nibble < 8 { (item >> (nibble * 4)) & 15 } else { 0 }
}

spec fn byte_of(item: u32, byte: Int) -> Int {
  if 0 <= byte < 4 { (item >> (byte * 8)) & 0xff } else { 0 }
}

spec fn nibble_at(row: Row, text: Int) -> Int {
  opaque

  claim 0 <= result <= most_count

  if 0 <= text { nibble_of(row[text % lanes], text / lanes) } else { 0 }
}

spec fn sum_at(row_sums: RowSums, text: Int) -> Int {
  opaque
  if 0 <= text {
    byte_of(row_sums[text / lanes % 2][text % lanes], text / lanes / 2)
  } else {
    0
  }
}

spec fn count_at(rows: [Row], row: Int, text: Int) -> Int {
  if 0 <= row < rows.size { nibble_at(rows[row], text) } else { 0 }
}

spec fn column_sum(columns: [[Row]], row: Int, text: Int) -> Int {
  columns.sum(column => count_at(column, row, text))
}

spec fn Columns.are_columns(self, columns: [[Row]], batch: [WordId], rows: Int) -> Bool {
  columns.size == batch.size and every at, column in columns {
    column.size == rows <= @stride
      and every row in 0..rows { @rows.get(batch[at] * @stride + row) == column[row] }
  }
}

proof fn columns_add_up(
  all: Columns,
  batch: [WordId],
  columns: [[Row]],
  rows: Int,
  row: Int,
  text: Int,
) {
  require all.are_columns(columns, batch, rows), every word in batch { word < all.word_count }
  require 0 <= row < rows, 0 <= text < texts_per_row
  claim column_sum(columns, row, text) == all.sum(batch, texts_per_row * row + text)

  prove every at, column in columns {
    count_at(column, row, text) == all.count(batch[at], texts_per_row * row + text)
  }
}

spec fn has_added(after: RowSums, before: RowSums, nibbles: Row) -> Bool {
  every k in 0..lanes {
    after[0][k] == before[0][k] +% (nibbles[k] & 0x0f0f_0f0f)
      and after[1][k] == before[1][k] +% ((nibbles[k] >> 4) & 0x0f0f_0f0f)
  }
}

proof fn nibbles_are_added(before: RowSums, after: RowSums, nibbles: Row) {
  require has_added(after, before, nibbles),
    every text in 0..texts_per_row { sum_at(before, text) <= 240 }
  claim every text in 0..texts_per_row {
    sum_at(after, text) == sum_at(before, text) + nibble_at(nibbles, text)
  } by {
    (half, k) = (text / lanes % 2, text % lanes)
    prove every byte in 0..4 { byte_of(before[half][k], byte) <= 240 } by {
      prove byte_of(before[half][k], byte) == sum_at(before, lanes * (2 * byte + half) + k)
    }

    no_byte_carries(before[half][k], nibbles[k], half, text / lanes / 2)
  }
}

proof fn no_byte_carries(bytes: u32, nibbles: u32, half: Int, byte: Int) {
  require 0 <= half < 2, 0 <= byte < 4
  require byte_of(bytes, 0) <= 240,
    byte_of(bytes, 1) <= 240,
    byte_of(bytes, 2) <= 240,
    byte_of(bytes, 3) <= 240
  claim byte_of(bytes +% ((nibbles >> (4 * half)) & 0x0f0f_0f0f), byte)
    == byte_of(bytes, byte) + nibble_of(nibbles, 2 * byte + half) by bits
}

proof fn nibble_is_put(item: u32, nibble: Int, count: u32) {
  require 0 <= nibble < 8, count <= most_count, nibble_of(item, nibble) == 0
  claim every other in 0..8 {
    nibble_of(item | (count <<% (nibble * 4)), other)
      == if other == nibble { count } else { nibble_of(item, other) }
  } by bits
}

// The first `word_count` columns of `narrow`, each with empty rows after it.
spec fn is_widened(
  rows: [Row],
  stride: Int,
  narrow: [Row],
  narrow_stride: Int,
  word_count: Int,
) -> Bool {
  rows.size == word_count * stride and every word in 0..word_count {
    every row in 0..stride {
      every text in 0..texts_per_row {
        count_at(rows, word * stride + row, text)
          == if row < narrow_stride {
            count_at(narrow, word * narrow_stride + row, text)
          } else {
            0
          }
      }
    }
  }
}

spec fn marked_nibble(nibbles: Row, marks: [u32], text: Int) -> Int {
  if has_mark(marks, text) { nibble_at(nibbles, text) } else { 0 }
}

spec fn marked_in_row(nibbles: Row, marks: [u32], end: Int) -> Int {
  if end <= 0 {
    0
  } else {
    marked_in_row(nibbles, marks, end - 1) + marked_nibble(nibbles, marks, end - 1)
  }
}

spec fn first_lanes(row: Row, count: Int) -> Int {
  claim if every k in 0..lanes { row[k] == 0 } { result == 0 }

  if 0 < count <= lanes { first_lanes(row, count - 1) + row[count - 1] } else { 0 }
}

proof fn row_adds_its_marked(
  all: Columns,
  word: WordId,
  marks: [u32],
  first: Int,
  nibbles: Row,
  count: Int,
) {
  require 0 <= count <= texts_per_row, 0 <= first, first + texts_per_row <= marks.size
  require every text in 0..texts_per_row {
    all.count(word, first + text) == nibble_at(nibbles, text)
  }

  decreases count
  claim marked_sum(marks, first + count, text => all.count(word, text))
    == marked_sum(marks, first, text => all.count(word, text))
      + marked_in_row(nibbles, marks[first..first + texts_per_row], count)

  if count > 0 {
    row_adds_its_marked(all, word, marks, first, nibbles, count - 1)
  }
}
