test "a small school gives the plain version's answers as it changes" (seed: u64) {
  var rng = random.new(seed)
  words = rng.between(1, 300)
  _ = run(Shape { texts: rng.between(1, 30), learners: 3, words, longest: 30, plans: 2 }, seed)
}

test "so does one with huge counts" (seed: u64) {
  _ = run(Shape { texts: 8, learners: 2, words: 20, longest: 5, most_count: 1 << 30 }, seed)
}
