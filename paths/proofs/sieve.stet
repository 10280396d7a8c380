part of sieve

spec fn run_in(items: [u16], stride: Int) -> [Entry] {
  if stride == 1 { singles_in(items) } else { pairs_in(items) }
}

spec fn marked(entries: [Entry], bits: [u32]) -> [Entry] {
  entries.filter(entry => is_marked(bits, entry.word))
}

// It has a bit for each marked entry from `start` to `end`.
spec fn is_mask_of(mask: u64, run: [Entry], start: Int, end: Int, bits: [u32]) -> Bool {
  0 <= start <= end <= min(run.size, start + 64) and every k in 0..64 {
    if start + k >= end {
      not has_bit(mask, k)
    } else {
      not is_ordered(run) or has_bit(mask, k) == is_marked(bits, run[start + k].word)
    }
  }
}

proof fn known_words_are_passed(
  run: [Entry],
  start: Int,
  from: Int,
  to: Int,
  end: Int,
  mask: u64,
  bits: [u32],
) {
  require is_ordered(run), is_mask_of(mask, run, start, end, bits), start <= from <= to <= end
  require every k in from - start..to - start { not has_bit(mask, k) }
  claim marked(run[start..to], bits) == marked(run[start..from], bits)
}

proof fn marked_in_parts(run: [Entry], middle: Int, end: Int, bits: [u32]) {
  require 0 <= middle <= end <= run.size
  claim marked(run[..end], bits) == marked(run[..middle], bits) + marked(run[middle..end], bits)
}

proof fn nothing_is_left(found: [Entry], rest: [Entry], all: [Entry], memory: Memory) {
  require is_permutation(found + rest, marked(all, memory.unknown_bits)), sums.has_no_repeats(all)
  require rest.is_empty() or total(found) >= memory.unknown_in(all)
  claim total(found) == memory.unknown_in(all), sums.has_no_repeats(found)
  claim every word: WordId {
    count_in(found, word) == if memory.needs(word) > 0 { count_in(all, word) } else { 0 }
  }

  marked_are_unknown(all, memory)
  prove every word: WordId { count_in(rest, word) == 0 }
}

proof fn marked_are_unknown(entries: [Entry], memory: Memory) {
  claim total(marked(entries, memory.unknown_bits)) == memory.unknown_in(entries)
  claim every word: WordId {
    count_in(marked(entries, memory.unknown_bits), word)
      == if memory.needs(word) > 0 { count_in(entries, word) } else { 0 }
  }

  if entries.size > 0 { marked_are_unknown(entries[..entries.size - 1], memory) }
}

// All but the first few singles and pairs have been looked at.
spec fn is_sifted(found: [Entry], runs: Runs, singles: Int, pairs: Int, bits: [u32]) -> Bool {
  opaque
  0 <= singles <= runs.singles.size
    and 0 <= pairs <= runs.pairs.size
    and (every entry in found { is_marked(bits, entry.word) })
    and is_permutation(
      found + (marked(runs.singles[..singles], bits) + marked(runs.pairs[..pairs], bits)),
      marked(runs.all(), bits),
    )
}

proof fn more_is_sifted(
  earlier: [Entry],
  found: [Entry],
  runs: Runs,
  singles: Int,
  singles_end: Int,
  pairs: Int,
  pairs_end: Int,
  bits: [u32],
) {
  require 0 <= singles <= singles_end <= runs.singles.size,
    0 <= pairs <= pairs_end <= runs.pairs.size
  require is_sifted(earlier, runs, singles_end, pairs_end, bits)
  require found
    == earlier
      + marked(runs.singles[singles..singles_end], bits)
      + marked(runs.pairs[pairs..pairs_end], bits)
  claim is_sifted(found, runs, singles, pairs, bits)

  marked_in_parts(runs.singles, singles, singles_end, bits)
}
