// The commonest words each have a column, with a count of four bits for every text. One vector has
// the counts for 128 texts.
part proofs/columns

import masks
import ./counters { add_times, is_down, is_listed, keeps_listed, list_texts, moved, subtract }
import ./dictionary { WordId }
import ./entries { Entries, Runs, Shelf }
import ./marks { has_mark, marked_sum }
import ./sums { count_in, is_merged, text_at }
import ./vocabulary { each_bit }

pub const lanes = 16
pub const texts_per_row = 8 * lanes
pub const most_count = 15

// This many counts add up to no more than a byte holds.
const batch_size = 16

pub type Row = [u32; lanes]

pub type Columns {
  pub readonly word_count: Size,  // The words below this number have columns.
  stride: Size = 0,               // How many rows each column has room for.
  rows: List<Row> = [],           // A row's text t is in nibble t / 16 of lane t % 16.
}
  claim @rows.size == @word_count * @stride

pub spec fn Columns.count(self, word: WordId, text: Int) -> Int {
  opaque
  if word < @word_count and 0 <= text and text / texts_per_row < @stride {
    count_at(@rows, word * @stride + text / texts_per_row, text % texts_per_row)
  } else {
    0
  }
}

// How much of a word's count in a text its column takes.
pub spec fn share_of(count: Int, word: WordId, word_count: Int) -> Int {
  if word < word_count { min(count, most_count) } else { 0 }
}

pub spec fn Columns.has_texts(self, texts: [Runs]) -> Bool {
  every word: WordId {
    every text: Size {
      @count(word, text) == share_of(count_in(text_at(texts, text), word), word, @word_count)
    }
  }
}

pub fn Columns.new(word_count: Size) -> Columns {
  claim result.has_texts([])

  Columns { word_count }
}

fn Columns.column(self, word: WordId) -> [Row] { @rows.chunk(word, @stride) }

// Takes in a shelf's texts from the first that's new. A count over 15 is stored as 15.
pub fn Columns.add_texts(edit self, shelf: Shelf, first: Size) {
  proved require first <= shelf.texts.size and @has_texts(shelf.texts[..first])
  proved require every runs in shelf.texts { is_merged(runs) }
  claim @has_texts(shelf.texts), @word_count == old @word_count

  @make_room(shelf.text_count().ceil_div(texts_per_row))
  for text in first..shelf.text_count() {
    invariant @has_texts(shelf.texts[..text]) and shelf.texts.size <= texts_per_row * @stride

    @add_text(shelf.entries(text), text)
  }
}

inline fn Columns.add_text(edit self, entries: Entries, text: Size) {
  spec all = entries.runs().all()

  proved require text < texts_per_row * @stride, sums.has_no_repeats(all)
  proved require every word: WordId { @count(word, text) == 0 }
  claim every word: WordId {
    every other: Size {
      @count(word, other)
        == if other == text {
          share_of(count_in(all, word), word, @word_count)
        } else {
          (old self).count(word, other)
        }
    }
  }

  entries.each((at, entry) => {
    invariant every word: WordId {
      every other: Size {
        @count(word, other)
          == if other == text {
            share_of(count_in(all[..at], word), word, @word_count)
          } else {
            (old self).count(word, other)
          }
      }
    }

    prove entry == all[at]
    proof sums.word_is_new(all, at)
    if entry.word < @word_count { @put(entry.word, text, min(entry.count, most_count)) }
  })
}

inline fn Columns.put(edit self, word: WordId, text: Size, count: u32) {
  proved require word < @word_count,
    text < texts_per_row * @stride,
    count <= most_count,
    @count(word, text) == 0
  claim every any_word: WordId {
    every any_text: Size {
      @count(any_word, any_text)
        == if any_word == word and any_text == text {
          count
        } else {
          (old self).count(any_word, any_text)
        }
    }
  }

  put_nibble(edit @rows[word * @stride + text / texts_per_row], text % texts_per_row, count)
}

inline fn put_nibble(edit row: Row, text: Int, count: u32) {
  require 0 <= text < texts_per_row
  proved require count <= most_count, nibble_at(row, text) == 0
  claim every other in 0..texts_per_row {
    nibble_at(row, other) == if other == text { count } else { nibble_at(old row, other) }
  }

  proof nibble_is_put(row[text % lanes], text / lanes, count)
  row[text % lanes] |= count <<% (text / lanes * 4)
}

fn Columns.make_room(edit self, row_count: Size) {
  claim @stride >= row_count
  claim every word: WordId {
    every text: Size { @count(word, text) == (old self).count(word, text) }
  }

  if row_count <= @stride { return }

  // An odd stride spreads the columns over the cache's sets.
  stride = (row_count + row_count / 24) | 1
  var rows = List<Row>()
  rows.reserve_exact(@word_count * stride)
  for word in 0..@word_count {
    invariant is_widened(rows, stride, @rows, @stride, word)

    rows.extend(@rows.chunk(word, @stride))
    rows.grow_by(stride - @stride, [u32(0); lanes])
  }

  @stride = stride
  @rows = rows
}

// Calls `visit(text, count)` for each text that has the word, and whose mark is above `floor`.
pub inline fn Columns.each_marked(
  self,
  word: WordId,
  marks: [u32],
  floor: u32,
  visit: fn(u32, u32),
) {
  for row, nibbles in @column(word)[..marks.size / texts_per_row] {
    for half in 0..2 {
      some_marks = marks.chunk(2 * row + half, 64)
      var found: u64 = 0
      for nibble in 0..4 {
        wanted = masks.bitmask_x16(k => {
          (some_marks[lanes * nibble + k] > floor)
            & (((nibbles[k] >> (16 * half + 4 * nibble)) & 15) != 0)
        })

        found |= u64(wanted) << (lanes * nibble)
      }

      each_bit(found, bit => {
        text = 64 * half + bit
        visit(u32(texts_per_row * row + text), (nibbles[text % lanes] >> (text / lanes * 4)) & 15)
      })
    }
  }
}

// Adds up a word's counts in the marked texts.
pub simd fn Columns.count_marked(self, word: WordId, marks: [u32]) -> Int {
  require marks.size % texts_per_row == 0
  claim result == marked_sum(marks, marks.size, text => @count(word, text))

  if word >= @word_count { return 0 }
  column = @column(word)[..marks.size / texts_per_row]
  var total = 0
  for row, nibbles in column {
    first = texts_per_row * row
    some_marks = marks[first..first + texts_per_row]
    proof row_adds_its_marked(self, word, marks, first, nibbles, texts_per_row)
    total += count_row(nibbles, some_marks)
  }

  total
}

inline fn count_row(nibbles: Row, marks: [u32]) -> u32 {
  require marks.size == texts_per_row
  claim result == marked_in_row(nibbles, marks, texts_per_row)

  var totals: Row = [0; lanes]
  for nibble in 0..8 {
    invariant every k in 0..lanes { totals[k] <= most_count * nibble }
    invariant first_lanes(totals, lanes) == marked_in_row(nibbles, marks, lanes * nibble)

    add_marked(edit totals, nibbles, nibble, marks)
  }

  var total: u32 = 0
  for k in 0..lanes {
    invariant total == first_lanes(totals, k) <= 8 * most_count * k

    total = total +% totals[k]
  }

  total
}

inline fn add_marked(edit totals: Row, nibbles: Row, nibble: Int, marks: [u32]) {
  require 0 <= nibble < 8, marks.size == texts_per_row
  proved require every k in 0..lanes { totals[k] <= 8 * most_count }
  claim every k in 0..lanes {
    totals[k] == (old totals)[k] + marked_nibble(nibbles, marks, lanes * nibble + k)
  }

  for k in 0..lanes {
    count = (nibbles[k] >> (nibble * 4)) & 15
    totals[k] = totals[k] +% if marks[lanes * nibble + k] != 0 { count } else { 0 }
  }
}

// Adds a multiple of these words' counts to each text's counter. Counters wrap.
pub simd fn Columns.add_to(self, words: [WordId], factor: u32, edit counters: [u32]) {
  require counters.size % texts_per_row == 0
  proved require every word in words { word < @word_count }
  claim every text, counter in counters {
    counter == moved((old counters)[text], factor, @sum(words, text))
  }

  var first: Size = 0
  while first < words.size {
    invariant first <= words.size and every text, counter in counters {
      counter == moved((old counters)[text], factor, @sum(words[..first], text))
    }

    end = min(first + batch_size, words.size)
    @add_batch(words[first..end], factor, edit counters)
    first = end
  }
}

pub spec fn Columns.sum(self, words: [WordId], text: Int) -> Int {
  words.sum(word => @count(word, text))
}

inline fn Columns.add_batch(self, batch: [WordId], factor: u32, edit counters: [u32]) {
  require counters.size % texts_per_row == 0
  proved require batch.size <= batch_size, every word in batch { word < @word_count }
  claim every text, counter in counters {
    counter == moved((old counters)[text], factor, @sum(batch, text))
  }

  rows = counters.size / texts_per_row
  (columns, ahead) = @start_batch(batch, rows)
  for row in 0..rows {
    invariant every text, counter in counters {
      counter
        == if text < texts_per_row * row {
          moved((old counters)[text], factor, @sum(batch, text))
        } else {
          (old counters)[text]
        }
    }

    row_sums = sum_row(columns, row, ahead)
    prove every text in texts_per_row * row..texts_per_row * (row + 1) {
      sum_at(row_sums, text - texts_per_row * row) == @sum(batch, text)
    } by {
      columns_add_up(self, batch, columns, rows, row, text - texts_per_row * row)
    }

    add_row(edit counters[texts_per_row * row..texts_per_row * (row + 1)], row_sums, factor)
  }
}

inline fn add_row(edit counters: [u32], row_sums: RowSums, factor: u32) {
  require counters.size == texts_per_row
  claim every text, counter in counters {
    counter == moved((old counters)[text], factor, sum_at(row_sums, text))
  }

  for nibble in 0..8 {
    invariant every text, counter in counters {
      counter
        == if text < lanes * nibble {
          moved((old counters)[text], factor, sum_at(row_sums, text))
        } else {
          (old counters)[text]
        }
    }

    some_sums = sums_of_nibble(row_sums, nibble)
    var updated: Row = [0; lanes]
    for k in 0..lanes { updated[k] = counters[lanes * nibble + k] }
    for k in 0..lanes { updated[k] = add_times(updated[k], factor, some_sums[k]) }
    for k in 0..lanes { counters[lanes * nibble + k] = updated[k] }
  }
}

// Subtracts, and lists the texts whose counters go below 0.
pub simd fn Columns.count_down(
  self,
  words: [WordId],
  edit counters: [u32],
  edit passed: List<u32>,
) {
  require counters.size % texts_per_row == 0
  proved require every word in words { word < @word_count }
  claim keeps_listed(passed, old passed) and every text, counter in counters {
    is_down(counter, (old counters)[text], @sum(words, text), is_listed(passed, text))
  }

  var first: Size = 0
  while first < words.size {
    invariant first <= words.size
      and keeps_listed(passed, old passed)
      and every text, counter in counters {
        is_down(counter, (old counters)[text], @sum(words[..first], text), is_listed(passed, text))
      }

    end = min(first + batch_size, words.size)
    @take_batch(words[first..end], edit counters, edit passed)
    first = end
  }
}

inline fn Columns.take_batch(self, batch: [WordId], edit counters: [u32], edit passed: List<u32>) {
  require counters.size % texts_per_row == 0
  proved require batch.size <= batch_size, every word in batch { word < @word_count }
  claim keeps_listed(passed, old passed) and every text, counter in counters {
    is_down(counter, (old counters)[text], @sum(batch, text), is_listed(passed, text))
  }

  rows = counters.size / texts_per_row
  (columns, ahead) = @start_batch(batch, rows)
  for row in 0..rows {
    invariant keeps_listed(passed, old passed) and every text, counter in counters {
      is_down(
        counter,
        (old counters)[text],
        if text < texts_per_row * row { @sum(batch, text) } else { 0 },
        is_listed(passed, text),
      )
    }

    first = texts_per_row * row
    row_sums = sum_row(columns, row, ahead)
    prove every text in first..first + texts_per_row {
      sum_at(row_sums, text - first) == @sum(batch, text)
    } by {
      columns_add_up(self, batch, columns, rows, row, text - first)
    }

    take_row(edit counters[first..first + texts_per_row], first, row_sums, edit passed)
  }
}

// The counters are for the texts from `first`.
inline fn take_row(edit counters: [u32], first: Size, row_sums: RowSums, edit passed: List<u32>) {
  require counters.size == texts_per_row
  claim keeps_listed(passed, old passed) and every text, counter in counters {
    is_down(counter, (old counters)[text], sum_at(row_sums, text), is_listed(passed, first + text))
  }

  for nibble in 0..8 {
    wrapped = take_sums(
      edit counters[lanes * nibble..lanes * nibble + lanes],
      sums_of_nibble(row_sums, nibble),
    )
    list_texts(edit passed, wrapped, first + lanes * nibble)
  }
}

// Returns a bit for each counter that goes below 0.
inline fn take_sums(edit counters: [u32], some_sums: Row) -> u16 {
  require counters.size == lanes
  claim every k, counter in counters {
    is_down(counter, (old counters)[k], some_sums[k], has_bit(result, k))
  }

  var before: Row = [0; lanes], after: Row = [0; lanes]
  for k in 0..lanes { before[k] = counters[k] }
  wrapped = masks.bitmask_x16(k => before[k] < some_sums[k])
  for k in 0..lanes { after[k] = subtract(before[k], some_sums[k]) }
  for k in 0..lanes { counters[k] = after[k] }
  wrapped
}

// Returns the first rows of each word's column, and how many rows ahead to fetch them.
inline fn Columns.start_batch(self, batch: [WordId], rows: Size) -> (List<[Row]>, Int) {
  claim @are_columns(result.0, batch, rows)

  columns = batch.map(word => @column(word)[..rows])
  ahead = 4 + 32 / batch.size
  for row in 0..ahead {
    for column in columns { column.prefetch(row) }
  }

  (columns, ahead)
}

// A byte for each of a row's texts. The even nibbles' sums are in the first, and the odd ones' in
// the second.
type RowSums = [Row; 2]

inline fn sum_row(columns: [[Row]], row: Size, ahead: Int) -> RowSums {
  claim columns.size > batch_size
    or every text in 0..texts_per_row { sum_at(result, text) == column_sum(columns, row, text) }

  var row_sums = [[u32(0); lanes]; 2]
  for at, column in columns {
    invariant columns.size > batch_size or every text in 0..texts_per_row {
      sum_at(row_sums, text) == column_sum(columns[..at], row, text) <= most_count * at
    }

    column.prefetch(row + ahead)
    nibbles = column[row]
    spec before = row_sums
    add_nibbles(edit row_sums, nibbles)
    proof if columns.size <= batch_size { nibbles_are_added(before, row_sums, nibbles) }
  }

  row_sums
}

inline fn add_nibbles(edit row_sums: RowSums, nibbles: Row) {
  claim has_added(row_sums, old row_sums, nibbles)

  for k in 0..lanes {
    row_sums[0][k] = row_sums[0][k] +% (nibbles[k] & 0x0f0f_0f0f)
    row_sums[1][k] = row_sums[1][k] +% ((nibbles[k] >> 4) & 0x0f0f_0f0f)
  }
}

inline fn sums_of_nibble(row_sums: RowSums, nibble: Int) -> Row {
  require 0 <= nibble < 8
  claim every k in 0..lanes { result[k] == sum_at(row_sums, lanes * nibble + k) }

  var some_sums: Row = [0; lanes]
  for k in 0..lanes {
    some_sums[k] = (row_sums[nibble % 2][k] >> (nibble / 2 * 8)) & 0xff
  }

  some_sums
}
