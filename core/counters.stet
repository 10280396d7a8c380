// Counters wrap, so a sum of corrections comes out right in any order, as long as it ends in range.
import masks

// Adding this many times a count subtracts it.
pub const minus_one = u32.max_value()

pub inline fn add_times(counter: u32, factor: u32, count: u32) -> u32 {
  claim result == moved(counter, factor, count)

  counter +% factor *% count
}

// Subtracts from a text's counter, and lists the text if that goes below 0.
pub inline fn take_away(edit counters: [u32], text: u32, count: u32, edit passed: List<u32>) {
  claim keeps_listed(passed, old passed)
  claim every other, counter in counters {
    is_down(
      counter,
      (old counters)[other],
      if other == text { count } else { 0 },
      is_listed(passed, other),
    )
  }

  before = counters[text]
  counters[text] = subtract(before, count)
  if before < count { passed.push(text) }
}

pub inline fn subtract(counter: u32, count: u32) -> u32 {
  claim is_down(result, counter, count, counter < count)

  counter -% count
}

// Lists text `first + k` for each bit k.
pub inline fn list_texts(edit texts: List<u32>, bits: u64, first: Size) {
  claim every text: Int {
    is_listed(texts, text) == (is_listed(old texts, text) or has_bit(bits, text - first))
  }

  var left = bits
  while left != 0 {
    invariant every text: Int {
      (is_listed(texts, text) or has_bit(left, text - first))
        == (is_listed(old texts, text) or has_bit(bits, text - first))
    }

    texts.push(u32(first + masks.first_set_bit(left)))
    left = masks.clear_first_set_bit(left)
  }
}

// A counter has gone down from `start` by this amount, and it's been noted if it went below 0.
pub spec fn is_down(counter: Int, start: Int, amount: Int, is_noted: Bool) -> Bool {
  counter == moved(start, minus_one, amount) and (is_noted or counter == start - amount)
}

pub spec fn is_listed(texts: [u32], text: Int) -> Bool { texts.count(other => other == text) > 0 }

pub spec fn keeps_listed(after: [u32], before: [u32]) -> Bool {
  every text: Int { is_listed(after, text) or not is_listed(before, text) }
}

pub spec fn moved(counter: Int, factor: u32, amount: Int) -> Int {
  opaque
  (counter + factor * amount).floor_mod(1 << 32)
}
