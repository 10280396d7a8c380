part of zone

spec fn are_masks(masks: [Row], start: Int, end: Int) -> Bool {
  start <= end
    and masks.size == end - start + 1
    and every seat: Seat { bit_of(masks[end - start], seat) == 0 }
}

spec fn is_mask(mask: Row, vocabularies: [[u64]], word: Int) -> Bool {
  opaque
  vocabularies.size <= block_size
    and every seat, bits in vocabularies { bit_of(mask, seat) == Int(is_set(bits, word)) }
}

// The running words whose masks have a learner's bit.
spec fn masked(entries: [Entry], masks: [Row], first_word: Int, seat: Seat) -> Int {
  claim result >= 0

  entries.sum(entry => if mask_bit(masks, entry.word - first_word, seat) == 1 {
    entry.count
  } else {
    0
  })
}

spec fn Zone.masked(self, entries: [Entry], seat: Seat) -> Int {
  masked(entries, @masks, @start.word, seat)
}

spec fn scaled(amount: Int, plane: Int) -> Int {
  opaque

  claim if amount == 0 { result == 0 }
  claim if amount > 0 and plane >= 0 { result >= 1 << plane }

  amount * (1 << max(plane, 0))
}

// A learner's bits are where the transpose will take them from.
spec fn is_seated(rows: [Row], seat: Seat, bits: u64) -> Bool {
  (row, lane) = (seat % 4 * 8 + seat / 4 / lanes, seat / 4 % lanes)
  rows.size == 64 and rows[row][lane] == u32.wrap(bits) and rows[32 + row][lane] == bits >> 32
}

proof fn masks_count_bits(
  entries: [Entry],
  masks: [Row],
  seat: Seat,
  bits: [u64],
  start: Int,
  end: Int,
) {
  require are_masks(masks, start, end)
  require every slot in 0..end - start {
    bit_of(masks[slot], seat) == Int(is_set(bits, start + slot))
  }

  claim masked(entries, masks, start, seat) == count_between(entries, bits, start, end)
}

proof fn only_the_zone_counts(
  run: [Entry],
  from: Int,
  to: Int,
  masks: [Row],
  start: Int,
  end: Int,
) {
  require are_masks(masks, start, end), splits(run, from, start), splits(run, to, end), from <= to
  claim every seat: Seat {
    masked(run[from..to], masks, start, seat) == masked(run, masks, start, seat)
  }
}

proof fn slots_count_singles(slots: [u32], run: [Entry], masks: [Row], start: Int) {
  require slots.size == run.size,
    every at, entry in run { entry.count == 1 and slots[at] == entry.word - start }
  claim every seat: Seat {
    bits_in(masks, slots, seat) == masked(run, masks, start, seat)
  }
}

proof fn no_wide_entry_counts(runs: Runs, masks: [Row], start: Int, end: Int) {
  require are_masks(masks, start, end), every entry in runs.wide { is_wide(entry) }
  require end <= 0xffff, tail_of(runs.all(), start) - tail_of(runs.all(), end) <= 0xffff
  claim every seat: Seat { masked(runs.wide, masks, start, seat) == 0 }
}

// `added` masks go in at this plane, and `left` is still to add at the next.
proof fn plane_is_done(
  before: Planes,
  after: Planes,
  seat: Seat,
  plane: Int,
  width: Int,
  added: Int,
  left: Int,
) {
  spec whole = total_from(before, seat, 0) + scaled(added + 2 * left, plane)

  require 0 <= plane < width <= 32, added >= 0, left >= 0, whole < 1 << width
  require every lower in 0..plane { after[lower] == before[lower] }
  require is_unless_over(
    total_from(after, seat, plane),
    total_from(before, seat, plane) + added,
    width - plane,
  )

  claim total_from(after, seat, 0) + scaled(left, plane + 1) == whole

  unit = 1 << plane
  high_part_fits(before, seat, plane)
  prove (total_from(before, seat, plane) + added) * unit < 1 << width
  prove 1 << width == (1 << (width - plane)) * unit
  changes_are_scaled(before, after, seat, 0, plane)
}

proof fn high_part_fits(planes: Planes, seat: Seat, plane: Int) {
  require 0 <= plane <= 32
  decreases plane
  claim total_from(planes, seat, plane) * (1 << plane) <= total_from(planes, seat, 0)

  if plane > 0 { high_part_fits(planes, seat, plane - 1) }
}
