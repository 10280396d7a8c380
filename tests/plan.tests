import nextbook { School, TextId }
import ./helpers { add_learner, add_numbered, add_text, summary_of, texts_on }

test "a text can be on the path without sharing a word with the goal" {
  var school = School.new()
  goal = add_text(edit school, "lur")
  _ = add_text(edit school, "su su lur lur")
  _ = add_text(edit school, "ur ur su su")
  ane = add_learner(edit school, "ur", 50)
  expect summary_of(school, school.plan(ane, goal, meetings: 2)) == [
    "ur ur su su, 2 of 4, 2 of 4 [] [su]",
    "su su lur lur, 2 of 4, 2 of 4 [] [lur]",
    "lur, 1 of 1, 1 of 1 [] []",
  ]
}

test "meetings add up across texts, but no text is read twice" {
  var school = School.new()
  goal = add_text(edit school, "su")
  first = add_text(edit school, "ur su")
  _ = add_text(edit school, "ur ur su")
  ane = add_learner(edit school, "ur", 50)
  expect texts_on(school.plan(ane, goal, meetings: 2)).size == 3
  expect school.plan(ane, goal, meetings: each(3, Int.max_value())) is :unreachable(_)
  expect school.plan(ane, goal, meetings: 2, skip: [first]) is :unreachable(_)
}

test "a goal that's readable today is the whole path, even if it's to be skipped" {
  var school = School.new()
  _ = add_text(edit school, "ur")
  goal = add_text(edit school, "ur su")
  learner = each(add_learner(edit school, "ur", 50), add_learner(edit school, "", 0))
  expect texts_on(school.plan(learner, goal)) == [goal]
  expect texts_on(school.plan(learner, goal, skip: [goal, goal])) == [goal]
}

test "a text doesn't prepare the way for itself" {
  var school = School.new()
  _ = add_text(edit school, "ur su su su")
  goal = add_text(edit school, "ur su su")
  ane = add_learner(edit school, "ur", 50)
  expect school.plan(ane, goal, meetings: 1) is :unreachable(_)
}

test "of texts that teach the same, the shortest is chosen" {
  var school = School.new()
  goal = add_text(edit school, "su")
  _ = add_text(edit school, "ur ur ur ur su su")
  short = add_text(edit school, "ur ur ur su")
  _ = add_text(edit school, "ur ur ur su lur")
  ane = add_learner(edit school, "ur", 50)
  expect texts_on(school.plan(ane, goal, meetings: 1)) == [short, goal]
}

test "texts of the greatest length can be planned with" {
  var school = School.new()
  goal = school.add_text("goal", [("su", 0xffff_ffff)])
  first = school.add_text("first", [("ur", 0x0fff_ffff), ("su", 0xf000_0000)])
  ane = add_learner(edit school, "ur", 6)
  expect texts_on(school.plan(ane, goal, meetings: 0xf000_0000)) == [first, goal]
  expect school.plan(ane, goal, meetings: 0xf000_0001) is :unreachable(_)
}

test "a long chain keeps every link, and none of the texts beside it" {
  var school = School.new(), chain = List<TextId>()
  for n in 0..2000 {
    _ = add_text(edit school, "w{n} aside{n}")
    chain.push(add_text(edit school, "w{n} w{n + 1}"))
  }

  ane = add_learner(edit school, "w0", 50)
  expect texts_on(school.plan(ane, chain[1999], meetings: 1)) == chain
}

test "the missing words leave out those that reading would teach" {
  var school = School.new()
  _ = add_text(edit school, "ur ur ur ur su")
  goal = add_text(edit school, "ur su su lur lur lur haize haize izar elur")
  ane = add_learner(edit school, "ur", 80)
  expect summary_of(school, school.plan(ane, goal, meetings: 1))
    == ["3 of 10 [lur:3 haize:2 elur:1 izar:1], teach 2"]
}

test "fewer words than those to teach can be enough, if they open up more reading" {
  var school = School.new()
  goal = school.add_text("goal", [("izan", 40), ("su", 25), ("ur", 20), ("ke", 15)])
  _ = school.add_text("story", [("izan", 60), ("ke", 20), ("su", 10), ("ur", 10)])
  ben = add_learner(edit school, "izan", 80)
  expect summary_of(school, school.plan(ben, goal)) == ["40 of 100 [su:25 ur:20 ke:15], teach 2"]

  school.learn(ben, ["ke"])
  expect summary_of(school, school.plan(ben, goal))
    == ["story, 80 of 100, 80 of 100 [] [su ur]", "goal, 100 of 100, 100 of 100 [] []"]
}

test "meetings are counted exactly on both sides of what a byte holds" {
  var school = School.new()
  goal = add_text(edit school, "su")
  second = each(1, 254, 255, 256)
  for count in [300, second] { _ = add_numbered(edit school, [("ur", 1000), ("su", count)]) }
  ane = add_learner(edit school, "ur", 50)
  expect texts_on(school.plan(ane, goal, meetings: 300 + second)).size == 3
  expect school.plan(ane, goal, meetings: 301 + second) is :unreachable(_)
}

test "the best text is chosen even if its value is a multiple of 2 to the 32" {
  var school = School.new()
  goal = school.add_text("goal", [("su", 1 << 16)])
  _ = school.add_text("long", [("ur", 1 << 20), ("su", 1 << 16), ("lur", 1 << 22)])
  short = school.add_text("short", [("ur", 1 << 16), ("su", 1 << 16)])
  for _ in 0..2 {
    _ = add_numbered(edit school, [("ur", 1 << 20), ("su", 1 << 15)])
  }

  ane = add_learner(edit school, "ur", 10)
  expect texts_on(school.plan(ane, goal, meetings: 1 << 16)) == [short, goal]
}

test "a skipped text can't lead anywhere, though others with the same threshold could use it" {
  var school = School.new(), chain = List<TextId>()
  ane = add_learner(edit school, "w0", 50)
  for n in 0..200 {
    (known, taught) = ("w{n}", "w{n + 1}")
    chain.push(school.add_text("", [(known[..], 10), (taught[..], 10)]))
  }

  _ = add_learner(edit school, "w0", 50)
  expect texts_on(school.plan(ane, chain[199])) == chain
  expect school.plan(ane, chain[199], skip: [chain[each(0, 100, 198)]]) is :unreachable(_)
}
