// Compares the built package with the plain version, on schools that are too large for `stet test`.
// An argument multiplies the number of seeds.
import parallel
import ./trial { Shape }

fn main() {
  effort = Env.args().first()?.to_int() else 1
  compare("small", 400 * effort, Shape { texts: 40, learners: 6, words: 200, longest: 60 })
  compare("graded", 16 * effort, Shape { texts: 400, learners: 20, words: 1500, longest: 400 })
  compare("many learners", 4 * effort, Shape {
    texts: 300,
    learners: 1100,
    words: 2500,
    longest: 300,
    terms: 2,
    plans: 1,
  })

  compare("large counts", 20 * effort, Shape {
    texts: 150,
    learners: 150,
    words: 400,
    longest: 100,
    most_count: 100_000,
  })

  compare("huge counts", 20 * effort, Shape {
    texts: 150,
    learners: 150,
    words: 400,
    longest: 40,
    most_count: 1 << 30,
  })

  compare("over 65,536 words", 2 * effort, Shape {
    texts: 60,
    learners: 12,
    words: 300_000,
    longest: 30_000,
    terms: 2,
    plans: 2,
  })

  compare("over 65,536 texts", 2 * effort, Shape {
    texts: 67_000,
    learners: 8,
    words: 400,
    longest: 12,
    terms: 2,
    plans: 2,
  })
}

fn compare(name: Str, seeds: Int, shape: Shape) {
  start = Clock.monotonic()
  steps = parallel.filled_by(seeds, seed => trial.run(shape, u64(seed))).sum()
  Console.print("{name}: the same, with {steps} steps on paths, in {Clock.monotonic() - start}")
}
