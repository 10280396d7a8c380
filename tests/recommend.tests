import nextbook { Coverage, Recommendation, School, TextId, Threshold }
import random
import sim
import tasks
import ./helpers { add_learner, add_text }
import ./loading { school_of }
import ./worlds { any_world }

fn ids(found: [Recommendation]) -> List<TextId> { found.map(item => item.text) }

test "the suitable text with the most to learn comes first, and ties keep their order" {
  var school = School.new()
  all_known = add_text(edit school, "ur su")
  _ = add_text(edit school, "ur su lur")
  one_in_five = add_text(edit school, "ur ur su su lur")
  one_in_four = add_text(edit school, "ur ur su lur")
  two_in_eight = add_text(edit school, "ur ur ur su su su lur haize")
  ane = add_learner(edit school, "ur su", 75)
  found = school.coverage_table([ane]).recommend(ane)
  expect ids(found) == [one_in_four, two_in_eight, one_in_five, all_known]

  school.set_threshold(ane, Threshold.percent(100))
  expect ids(school.coverage_table([ane]).recommend(ane)) == [all_known]
}

test "a class is judged member by member, and not by its shared words or its average" {
  var school = School.new()
  half_each = add_text(edit school, "ur su")
  _ = add_text(edit school, "ur ur su")
  members = [add_learner(edit school, "ur", 50), add_learner(edit school, "su", 40)]
  counted = school.coverage_table(members)
  coverage = Coverage { known: 1, length: 2 }
  expect counted.recommend_for_class(members)
    == [Recommendation { text: half_each, coverage, total_unknown: 2 }]
  expect counted.recommend_for_class([]) == []
}

test "a member whom the table doesn't have is a panic, even if no text suits the others" {
  var school = School.new()
  _ = add_text(edit school, "ur")
  (ane, jon) = (add_learner(edit school, each("ur", ""), 95), add_learner(edit school, "ur", 95))
  counted = school.coverage_table([ane])
  sim.allow_panics(1)
  expect tasks.isolated(() => counted.recommend_for_class([ane, jon])) fails tasks.StopReport { .. }
}

test "a class gets exactly the texts that suit every member, in order" (seed: u64) {
  var rng = random.new(seed)
  world = any_world(edit rng, rng.below(30), 6, rng.between(1, 20))
  school = school_of(world)
  members = List.filled_by(rng.between(1, 4), _ => school.learners()[rng.below(6)])
  readers = Set.of(members).map(member => world.readers[Int(member)])

  var expected = List<Recommendation>()
  for text in school.texts() {
    words = world.texts[Int(text)]
    if not readers.all(reader => reader.can_read(words)) { continue }
    counts = readers.map(reader => reader.count_known(words)).sorted()
    coverage = Coverage { known: u32(counts[0]), length: u32(words.size) }
    expected.push(Recommendation { text, coverage, total_unknown: counts.sum(n => words.size - n) })
  }

  expected.sort_by(item => -F64(item.total_unknown) / F64(item.coverage.length))
  expect school.coverage_table(school.learners()).recommend_for_class(members) == expected
  expect school.coverage_table(members).recommend_for_class(members) == expected
}
