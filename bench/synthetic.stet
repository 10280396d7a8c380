// Makes up a large school, whose words follow Zipf's law as a real language's do.
import nextbook { School, Threshold }
import random { Rng }

const dictionary_size = 60_000

pub fn school(text_count: Size, learner_count: Size) -> School {
  spellings = List.filled_by(dictionary_size, rank => "hitz{rank}")
  var rng = random.new(1), made = School.new()
  for number in 0..text_count {
    counts = any_counts(edit rng)
    _ = made.add_text("text {number}", counts.map((rank, count) => (spellings[rank][..], count)))
  }

  for number in 0..learner_count {
    known = any_vocabulary(edit rng).map(rank => spellings[rank][..])
    _ = made.add_learner("learner {number}", known, Threshold.percent(rng.between(95, 98)))
  }

  made
}

// One text in fifty is a novel. Like a graded reader, a text keeps to the words below some rank.
fn any_counts(edit rng: Rng) -> Map<Int, Int> {
  length = if rng.chance(0.02) { rng.between(30_000, 100_000) } else { rng.between(300, 4000) }
  level = log_uniform(edit rng, 300, dictionary_size)
  var counts = Map<Int, Int>()
  for _ in 0..length { counts.increment(log_uniform(edit rng, 1, level) - 1) }
  counts
}

// A learner knows nearly all the words up to some rank, and a few beyond it.
fn any_vocabulary(edit rng: Rng) -> List<Int> {
  level = log_uniform(edit rng, 500, 15_000)
  var ranks = List<Int>()
  for rank in 0..2 * level {
    if rng.chance(if rank < level { 0.995 } else { 0.2 }) { ranks.push(rank) }
  }

  ranks
}

fn log_uniform(edit rng: Rng, low: Int, high: Int) -> Int {
  (F64(low) * (F64(high) / F64(low)).pow(rng.float())).to_int_clamped(low, high)
}
