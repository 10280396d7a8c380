// Plans with a limit on the glossary.
import nextbook { School }
import ./helpers { add_learner, summary_of, texts_on }

test "each word that's allowed brings the goal nearer" {
  var school = School.new()
  _ = school.add_text("A", [("izan", 80), ("su", 10), ("ur", 10)])
  goal = school.add_text("goal", [("izan", 40), ("su", 25), ("ur", 20), ("ke", 15)])
  ane = add_learner(edit school, "izan", 95)
  expect summary_of(school, school.plan(ane, goal, glossary_limit: 1))
    == ["40 of 100 [su:25 ur:20 ke:15], teach 2"]
  expect summary_of(school, school.plan(ane, goal, glossary_limit: 2)) == [
    "A, 80 of 100, 100 of 100 [su:10 ur:10] [su ur]",
    "goal, 85 of 100, 100 of 100 [ke:15] [ke]",
  ]
  expect summary_of(school, school.plan(ane, goal, glossary_limit: each(3, Int.max_value())))
    == ["goal, 40 of 100, 100 of 100 [su:25 ur:20 ke:15] [ke su ur]"]
}

test "a gap is what's left after all the reading that glossaries allow" {
  var school = School.new()
  _ = school.add_text("A", [("izan", 80), ("su", 10), ("ur", 10)])
  goal = school.add_text("goal", [
    ("izan", 30),
    ("ke", 20),
    ("lur", 18),
    ("hitz", 12),
    ("su", 10),
    ("ur", 10),
  ])
  ane = add_learner(edit school, "izan", 95)
  expect summary_of(school, school.plan(ane, goal, glossary_limit: 2))
    == ["50 of 100 [ke:20 lur:18 hitz:12], teach 1"]
}

test "a glossed word is unknown again in the next text, until it's been met often enough" {
  var school = School.new()
  b = school.add_text("B", [("izan", 45), ("su", 5)])
  c = school.add_text("C", [("izan", 45), ("su", 5)])
  goal = school.add_text("goal", [("izan", 40), ("su", 30), ("ke", 30)])
  ane = add_learner(edit school, "izan", 95)
  path: List<Text> = [
    "B, 45 of 50, 50 of 50 [su:5] []",
    "C, 45 of 50, 50 of 50 [su:5] [su]",
    "goal, 70 of 100, 100 of 100 [ke:30] [ke]",
  ]

  expect summary_of(school, school.plan(ane, goal, glossary_limit: 1)) == path
  expect summary_of(school, school.plan(ane, goal, already_read: [b], glossary_limit: 1))
    == path[1..]
  expect summary_of(school, school.plan(ane, goal, skip: [each(b, c)], glossary_limit: 1))
    == ["40 of 100 [ke:30 su:30], teach 1"]
}

test "texts of the greatest length can be glossed" {
  var school = School.new()
  goal = school.add_text("goal", [("su", 0x8000_0000), ("ke", 0x7fff_ffff)])
  first = school.add_text("first", [("su", 0xffff_fff0), ("ur", 15)])
  second = school.add_text("second", [("ur", 0xffff_ffff)])
  ane = add_learner(edit school, "", 100)
  expect texts_on(school.plan(ane, goal, glossary_limit: 1)) == [second, first, goal]
  expect school.plan(ane, goal, skip: [second], glossary_limit: 1) is :unreachable(_)
}

test "a text that's all glossary comes before a longer one that needs none" {
  var school = School.new()
  a = school.add_text("A", [("ke", 49), ("ur", 40), ("su", 10)])
  _ = school.add_text("B", [("izan", 190), ("su", 10)])
  goal = school.add_text("goal", [("izan", 60), ("su", 10), ("a", 10), ("b", 10), ("c", 10)])
  ben = add_learner(edit school, "izan", 95)
  last = "goal, 70 of 100, 100 of 100 [a:10 b:10 c:10] [a b c]"
  expect summary_of(school, school.plan(ben, goal, glossary_limit: 3))
    == ["A, 0 of 99, 99 of 99 [ke:49 ur:40 su:10] [ke su ur]", last]
  expect summary_of(school, school.plan(ben, goal, skip: [a], glossary_limit: 3))
    == ["B, 190 of 200, 190 of 200 [] [su]", last]
}
