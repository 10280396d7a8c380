import random
import ./tests/loading { school_of }
import ./tests/worlds { any_graded_course }

// tests/plan_model.tests counts on this, but can't see inside a school.
test "graded courses have ladders, long paths, and goals that one skipped text cuts off" {
  var with_ladders = 0, long_paths = 0, cut_off = 0
  for seed in 0..40 {
    var rng = random.new(u64(seed))
    school = school_of(any_graded_course(edit rng, 16))
    (learner, goal) = (school.learners()[0], school.texts()[15])
    ladders = school.ladders.find(school.roster.learners[learner].threshold, 10, 0)
    with_ladders += Int(ladders.any(ladder => ladder.texts_read() >= 4))
    if school.plan(learner, goal) is :path(steps) and steps.size >= 3 {
      long_paths += 1
      cut_off += Int(school.plan(learner, goal, skip: [steps[0].text]) is :unreachable(_))
    }
  }

  expect with_ladders >= 30 and long_paths >= 10 and cut_off >= 4
}

// Counting is only quick if the words that most texts have come first.
test "texts that come after the learners are indexed, however much the learners know" {
  var school = School.new()
  names = List.filled_by(100, at => "name{at}")
  known = names.map(name => name[..])
  ane = school.add_learner("Ane", known, Threshold.percent(95))
  for _ in 0..each(0, 100) { school.learn(ane, known) }
  for name in names[..each(3, 100)] { _ = school.add_text(name, [(name[..], 1), ("ur", 1)]) }
  expect school.library.dictionary.find("ur") == 0
}
