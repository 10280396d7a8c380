import nextbook { School }
import random { Rng }
import ./loading { add_reader, add_words, school_of }
import ./worlds { World, any_graded_course, any_world }

// Adds the texts in their order and the learners in theirs, but mixes the two at random.
fn mixed_school(edit rng: Rng, world: World) -> School {
  var school = School.new()
  var turns = List.filled(world.texts.size, true) + List.filled(world.readers.size, false)
  rng.shuffle(edit turns)
  for is_text in turns {
    if is_text {
      add_words(edit school, world.texts[school.texts().size])
    } else {
      add_reader(edit school, world.readers[school.learners().size])
    }
  }

  school
}

test "the order of adding texts and learners changes no answer" (seed: u64, is_graded: Bool) {
  var rng = random.new(seed)
  world = if is_graded {
    any_graded_course(edit rng, 16)
  } else {
    any_world(edit rng, rng.between(1, 20), 4, rng.between(1, 40))
  }

  (first, mixed) = (school_of(world), mixed_school(edit rng, world))
  learners = first.learners()
  (expected, counted) = (first.coverage_table(learners), mixed.coverage_table(learners))
  limit = rng.below(3)
  meetings = if is_graded { 10 } else { rng.between(1, 3) }
  expect counted.recommend_for_class(learners) == expected.recommend_for_class(learners)
  expect mixed.recommend_for_class_with_glossary(learners, limit)
    == first.recommend_for_class_with_glossary(learners, limit)

  for text in first.texts() {
    learner = learners[rng.below(learners.size)]
    expect counted.get(learner, text) == expected.get(learner, text)
    expect counted.recommend(learner) == expected.recommend(learner)
    expect mixed.unknown_words(learner, text) == first.unknown_words(learner, text)
    expect mixed.glossary(learner, text) == first.glossary(learner, text)
    expect mixed.plan(learner, text, meetings, glossary_limit: limit)
      == first.plan(learner, text, meetings, glossary_limit: limit)
  }
}
