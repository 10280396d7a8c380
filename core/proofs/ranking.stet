part of ranking

spec fn keys_for(keys: [u32], text_mask: u32, text: Int) -> Int {
  keys.count(key => (key & text_mask) == text)
}

proof fn sorted_keys_count(unsorted: [u32], keys: [u32], order: [u32], text_mask: u32, text: u32) {
  require is_permutation(keys, unsorted), order.size == keys.size
  require every at in 0..keys.size { order[at] == keys[at] & text_mask }
  claim order.count_of(text) == keys_for(unsorted, text_mask, text)

  prove every n in 0..=keys.size {
    order[..n].count_of(text) == keys_for(keys[..n], text_mask, text)
  }
}

spec fn lists_bits(positions: [u32; 8], mask: u8) -> Bool {
  opaque
  every bit in 0..8 {
    times_listed(positions[..mask.count_ones()], bit) == ((mask >> bit) & 1)
  }
}

spec fn times_listed(positions: [u32], bit: Int) -> Int {
  positions.count(position => (position & 7) == bit)
}

proof fn keys_follow_positions(
  keys: [u32],
  positions: [u32],
  text_mask: u32,
  first: Int,
  text: Int,
) {
  require keys.size == positions.size
  require every k in 0..keys.size { (keys[k] & text_mask) == first + (positions[k] & 7) }
  claim keys_for(keys, text_mask, text) == times_listed(positions, text - first)
}
