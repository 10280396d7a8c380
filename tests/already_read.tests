// Plans for a learner who has already read some texts.
import nextbook { Coverage, School, TextId }
import ./helpers { add_learner, summary_of }

fn add_story(edit school: School, title: Str) -> TextId {
  school.add_text(title, [("izan", 95), ("su", 5)])
}

fn add_goal(edit school: School) -> TextId { school.add_text("goal", [("izan", 60), ("su", 40)]) }

test "a text that's been read gives its meetings, and one that's only skipped doesn't" {
  var school = School.new()
  (a, _, goal) = (add_story(edit school, "A"), add_story(edit school, "B"), add_goal(edit school))
  ane = add_learner(edit school, "izan", 95)
  expect summary_of(school, school.plan(ane, goal, already_read: [a]))
    == ["B, 95 of 100, 95 of 100 [] [su]", "goal, 100 of 100, 100 of 100 [] []"]
  expect summary_of(school, school.plan(ane, goal, skip: [a])) == ["60 of 100 [su:40], teach 1"]
}

test "a word that's been met often enough is known from the start, but only in the plan" {
  var school = School.new()
  (a, b, goal) = (add_story(edit school, "A"), add_story(edit school, "B"), add_goal(edit school))
  ane = add_learner(edit school, "izan", 95)
  expect summary_of(school, school.plan(ane, goal, skip: [b], already_read: [a, b]))
    == ["goal, 100 of 100, 100 of 100 [] []"]
  expect school.coverage(ane, goal) == Coverage { known: 60, length: 100 }
}

test "a text that's listed twice counts once, and the goal doesn't count" {
  var school = School.new()
  (a, goal) = (add_story(edit school, "A"), add_goal(edit school))
  ane = add_learner(edit school, "izan", 95)
  expect summary_of(school, school.plan(ane, goal, already_read: [a, a, goal]))
    == ["60 of 100 [su:40], teach 1"]
}

test "a gap allows for a text that's been read, even one that doesn't suit the learner" {
  var school = School.new()
  hard = school.add_text("hard", [("su", 10), ("ur", 10)])
  goal = school.add_text("goal", [("izan", 50), ("su", 30), ("ke", 20)])
  ane = add_learner(edit school, "izan", 95)
  expect summary_of(school, school.plan(ane, goal, already_read: [hard]))
    == ["80 of 100 [ke:20], teach 1"]
}

test "a goal that's listed as read still ends the path, and gives its meetings there" {
  var school = School.new()
  a = add_story(edit school, "A")
  goal = school.add_text("goal", [("izan", 95), ("su", 5)])
  ane = add_learner(edit school, "izan", 95)
  expect summary_of(school, school.plan(ane, goal, already_read: [goal, a]))
    == ["goal, 95 of 100, 95 of 100 [] [su]"]
}

test "a text that's been read gives its meetings even with a word that's been forgotten" {
  var school = School.new()
  story = school.add_text("story", [("izan", 190), ("su", 10)])
  goal = school.add_text("goal", [("izan", 80), ("su", 20)])
  ben = add_learner(edit school, "izan", 95)
  school.learn(ben, ["su"])
  school.forget(ben, ["su"])
  expect school.coverage(ben, goal) == Coverage { known: 80, length: 100 }
  expect summary_of(school, school.plan(ben, goal, already_read: [story]))
    == ["goal, 100 of 100, 100 of 100 [] []"]
  expect summary_of(school, school.plan(ben, goal))
    == ["story, 190 of 200, 190 of 200 [] [su]", "goal, 100 of 100, 100 of 100 [] []"]
}
