import random

test "shares that are too close to tell apart by their keys are still in order" (seed: u64) {
  var rng = random.new(seed)
  size = 16 * rng.between(0, 12)
  longest = rng.choice([60, 100_000, exact_in_a_float]) else 60
  lengths = List.filled_by(size, _ => u32(rng.between(longest / 2, longest)))
  unknown = lengths.map(length => u32(length / rng.between(2, 5) + rng.below(2)))
  suitable =
    List.filled_by(size, text => u16(text)).filter(text => 2 * unknown[text] <= lengths[text])
  expected = suitable.sorted_by(text => -F64(unknown[text]) / F64(lengths[text]))
  expect rank(lengths, unknown, Threshold.percent(50), unknown, 1) == expected
}
