// A small change should cost as little in a large school as in a small one. A test can't time it,
// so these go by the memory that it asks for.
import nextbook { School, Threshold }
import sim
import ./helpers { add_learner, add_text }

test "adding a text doesn't take a byte for each word of the dictionary" {
  var school = School.new()
  names = List.filled_by(20_000, at => "name{at}")
  _ = school.add_text("names", names.map(name => (name[..], 1)))
  for _ in 0..2 { _ = add_learner(edit school, "ur", 95) }
  _ = add_text(edit school, "ur ur")
  expect sim.bytes_allocated(() => { _ = add_text(edit school, "ur") }) < names.size
}

type Change = add_text | add_learner | learn | forget | set_threshold
type Few = Int where 1 <= it <= 50

// Has this many texts, learners and names. The learners share a threshold, so there's a ladder.
fn school_of(size: Int) -> School {
  var school = School.new()
  for at in 0..size { _ = add_text(edit school, "ur name{at}") }
  for _ in 0..size { _ = add_learner(edit school, "ur", 50) }
  school
}

// Returns the least that a change takes in a few tries, since a list has to grow now and then.
fn cost_of(take school: School, change: Change, new_words: Few, count: Few) -> Int {
  learner = school.learners()[0]
  var least = Int.max_value()
  for attempt in 0..8 {
    spellings = List.filled_by(new_words, at => "new{attempt}_{at}")
    words = spellings.map(word => word[..])
    counts = words.map(word => (word, Int(count))) + [("ur", new_words * count)]
    cost = sim.bytes_allocated(() => match change {
      :add_text => { _ = school.add_text("text", counts) }
      :add_learner => {
        _ = school.add_learner("learner", words, Threshold.percent(50))
      }
      :learn => school.learn(learner, words)
      :forget => school.forget(learner, words + ["ur"])
      :set_threshold => school.set_threshold(learner, Threshold.percent(50))
    })

    least = min(least, cost)
  }

  least
}

// Dividing a vocabulary afresh does take a bit for each word, so this leaves room for that.
test "no change takes a byte for each word, text or learner" (new_words: Few, count: Few) {
  (small, large) = (school_of(500), school_of(2500))
  for change in Change.all {
    extra = cost_of(large, change, new_words, count) - cost_of(small, change, new_words, count)
    expect extra < 1000
  }
}
