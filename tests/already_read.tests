// Plans for a learner who has already read some texts.
import nextbook { Coverage, Gap, School, TextId, WordCount }
import ./helpers { add_learner, add_numbered, step }

fn add_story(edit school: School) -> TextId { add_numbered(edit school, [("izan", 95), ("su", 5)]) }

fn add_goal(edit school: School) -> TextId { school.add_text("goal", [("izan", 60), ("su", 40)]) }

fn one_word_gap(known: u32, word: Str, count: Int) -> Gap {
  Gap {
    coverage: Coverage { known, length: 100 },
    missing: [WordCount { word, count }],
    words_to_teach: 1,
  }
}

test "a text that's been read gives its meetings, and one that's only skipped doesn't" {
  var school = School.new()
  (a, b, goal) = (add_story(edit school), add_story(edit school), add_goal(edit school))
  ane = add_learner(edit school, "izan", 95)
  expect school.plan(ane, goal, already_read: [a])
    == :path([step(b, 95, 100, ["su"]), step(goal, 100, 100)])
  expect school.plan(ane, goal, skip: [a]) == :unreachable(one_word_gap(60, "su", 40))
}

test "a word that's been met often enough is known from the start, but only in the plan" {
  var school = School.new()
  (a, b, goal) = (add_story(edit school), add_story(edit school), add_goal(edit school))
  ane = add_learner(edit school, "izan", 95)
  expect school.plan(ane, goal, skip: [b], already_read: [a, b]) == :path([step(goal, 100, 100)])
  expect school.coverage(ane, goal) == Coverage { known: 60, length: 100 }
}

test "a text that's listed twice counts once, and the goal doesn't count" {
  var school = School.new()
  (a, goal) = (add_story(edit school), add_goal(edit school))
  ane = add_learner(edit school, "izan", 95)
  expect school.plan(ane, goal, already_read: [a, a, goal])
    == :unreachable(one_word_gap(60, "su", 40))
}

test "a gap allows for a text that's been read, even one that doesn't suit the learner" {
  var school = School.new()
  hard = school.add_text("hard", [("su", 10), ("ur", 10)])
  goal = school.add_text("goal", [("izan", 50), ("su", 30), ("ke", 20)])
  ane = add_learner(edit school, "izan", 95)
  expect school.plan(ane, goal, already_read: [hard]) == :unreachable(one_word_gap(80, "ke", 20))
}

test "a goal that's listed as read still ends the path, and gives its meetings there" {
  var school = School.new()
  a = add_story(edit school)
  goal = school.add_text("goal", [("izan", 95), ("su", 5)])
  ane = add_learner(edit school, "izan", 95)
  expect school.plan(ane, goal, already_read: [goal, a]) == :path([step(goal, 95, 100, ["su"])])
}
