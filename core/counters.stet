// Counters wrap, so a sum of corrections comes out right in any order, as long as it ends in range.

// Adding this many times a count subtracts it.
pub const minus_one = u32.max_value()

pub inline fn add_times(counter: u32, factor: u32, count: u32) -> u32 {
  claim result == moved(counter, factor, count)

  counter +% factor *% count
}

pub spec fn moved(counter: Int, factor: u32, amount: Int) -> Int {
  opaque
  (counter + factor * amount).floor_mod(1 << 32)
}

pub proof fn moves_add_up(counter: Int, factor: u32, first: Int, second: Int) {
  about moved(moved(counter, factor, first), factor, second)
  claim moved(moved(counter, factor, first), factor, second)
    == moved(counter, factor, first + second)

  prove factor * (first + second) == factor * first + factor * second
}

pub proof fn zero_stays(counter: Int, factor: u32, amount: Int) {
  about moved(counter, factor, amount)
  claim if amount == 0 and 0 <= counter < 1 << 32 { moved(counter, factor, amount) == counter }
}

pub proof fn wraps_cancel(counter: Int, added: Int, taken: Int) {
  require 0 <= counter + added - taken < 1 << 32
  claim moved(moved(counter, 1, added), minus_one, taken) == counter + added - taken
}
