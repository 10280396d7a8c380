import random

test "every count comes back, however far it is from its base" (seed: u64) {
  var rng = random.new(seed)
  base = List.filled_by(128, _ => u32.wrap(rng.between(-200, 200)))
  spread = rng.between(0, 300)
  counts = base.map(count => count +% u32.wrap(rng.between(-spread, spread)))
  packed = PackedCounts.new(counts, base)
  expect List.filled_by(128, text => packed.get(base, text)) == counts

  expect packed.unpack(base) == counts

  var most = List.filled(128, u32(7)), totals = List.filled(128, u32(7))
  packed.add_to(base, edit most, edit totals)
  expect most == counts.map(count => max(count, 7))
  expect totals == counts.map(count => count +% 7)
}
