import nextbook { Coverage, School }
import random
import ./helpers { add_learner, add_text }
import ./loading { school_of }
import ./worlds { World, any_world }

// Checks a table of the learners who have these numbers.
fn check_table(world: World, numbers: [Int]) {
  school = school_of(world)
  learners = school.learners()
  counted = school.coverage_table(numbers.map(number => learners[number]))
  for text in school.texts() {
    words = world.texts[Int(text)]
    for number in numbers {
      known = world.readers[number].count_known(words)
      expected = Coverage { known: u32(known), length: u32(words.size) }
      expect counted.get(learners[number], text) == expected
      expect school.coverage(learners[number], text) == expected
    }
  }
}

test "coverage equals a word-by-word count, for learners in any order or repeated" (seed: u64) {
  var rng = random.new(seed)
  world = any_world(edit rng, rng.below(6), 20, rng.between(1, 200))
  check_table(world, List.filled_by(rng.below(40), _ => rng.below(20)))
}

test "coverage is exact on both sides of a block's edge" {
  readers = each(1, 16, 17, 511, 512, 513, 1030)
  var rng = random.new(u64(readers))
  check_table(any_world(edit rng, 3, readers, 70), List.filled_by(readers, number => number))
}

test "a table has only the learners who were asked for, and what was true at the time" {
  var school = School.new()
  first = add_text(edit school, "ur su")
  ane = add_learner(edit school, "ur", 95)
  jon = add_learner(edit school, "su", 95)
  earlier = school.coverage_table([ane])
  school.learn(ane, ["su"])
  second = add_text(edit school, "su")
  expect earlier.has_learner(ane) and not earlier.has_learner(jon)
  expect earlier.has_text(first) and not earlier.has_text(second)
  expect earlier.get(ane, first).known == 1
  expect school.coverage_table([ane]).get(ane, first).known == 2
}

test "a school with no learners yet has a table too" {
  var school = School.new()
  text = add_text(edit school, "ur su")
  counted = school.coverage_table([])
  expect counted.has_text(text) and counted.recommend_for_class([]) == []
}
