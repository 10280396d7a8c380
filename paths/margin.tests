import random

fn unglossed(counts: [u32], limit: Int) -> Int {
  counts.sorted()[..max(counts.size - limit, 0)].sum(count => Int(count))
}

test "a word can be lost exactly if the best glossary still leaves few enough" (seed: u64) {
  var rng = random.new(seed)
  limit = rng.below(5)
  first = List.filled_by(rng.below(6), _ => u32(rng.between(1, 6)))
  allowance = unglossed(first, limit) + rng.below(12)
  var margin = Margin.new(allowance, first.map(count => Entry { word: 0, count }), limit)
  var lost = List<u32>()
  for _ in 0..30 {
    count = u32(rng.between(1, 6))
    is_lost = margin.try_to_lose(count)
    expect is_lost == (unglossed(first + lost + [count], limit) <= allowance)
    if is_lost { lost.push(count) }
    if not lost.is_empty() and rng.chance(0.4) { margin.regain(lost.remove(rng.below(lost.size))) }
  }
}
