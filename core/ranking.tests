import random

test "shares that are too close to tell apart by their keys are still in order" (seed: u64) {
  var rng = random.new(seed)
  size = 16 * rng.between(0, 12)
  longest = rng.choice([60, 100_000, 1 << 24, 0xffff_ffff]) else 60
  lengths = List.filled_by(size, _ => u32(rng.between(longest / 2, longest)))
  unknown = lengths.map(length => u32(length / rng.between(2, 5) + rng.below(2)))
  suitable =
    List.filled_by(size, text => u32(text)).filter(text => 2 * Int(unknown[text]) <= lengths[text])
  expected = suitable.sorted_by(text => -(i128(unknown[text]) << 64) / lengths[text])
  expect rank(lengths, unknown, Threshold.percent(50), unknown, 1) == expected
}
