// Plans for a learner whom one text would get to the goal.
import nextbook { School, TextId }
import ./helpers { add_learner, summary_of, texts_on }

// Lists each of w1 to w100 with this count.
fn add_hundred(edit school: School, title: Str, others: [(Str, Int)], count: Int) -> TextId {
  words = List.filled_by(100, at => "w{at + 1}")
  school.add_text(title, others + words.map(word => (word[..], count)))
}

// Lists w1 to w100 as a summary does.
fn hundred_words() -> Text { List.filled_by(100, at => "w{at + 1}").sorted().join(" ") }

// The learner who knows only "izan" is one word short of the goal.
fn add_novel_story_and_goal(edit school: School) -> (TextId, TextId) {
  _ = add_hundred(edit school, "novel", [("izan", 24_000)], 10)
  story = school.add_text("story", [("izan", 290), ("w1", 10)])
  (story, add_hundred(edit school, "goal", [("izan", 1899), ("x", 1)], 1))
}

test "a learner who's one word short gets a story and not a novel, unless the story is skipped" {
  var school = School.new()
  (story, goal) = add_novel_story_and_goal(edit school)
  ane = add_learner(edit school, "izan", 95)
  expect summary_of(school, school.plan(ane, goal))
    == ["story, 290 of 300, 290 of 300 [] [w1]", "goal, 1900 of 2000, 1900 of 2000 [] []"]
  expect summary_of(school, school.plan(ane, goal, skip: [story])) == [
    "novel, 24000 of 25000, 24000 of 25000 [] [{hundred_words()}]",
    "goal, 1999 of 2000, 1999 of 2000 [] []",
  ]
}

test "a shorter text may do, after what's already been read" {
  var school = School.new()
  (_, goal) = add_novel_story_and_goal(edit school)
  r = school.add_text("R", [("izan", 95), ("w2", 5)])
  _ = school.add_text("S", [("izan", 145), ("w2", 5)])
  ane = add_learner(edit school, "izan", 95)
  expect summary_of(school, school.plan(ane, goal, already_read: [r]))
    == ["S, 145 of 150, 145 of 150 [] [w2]", "goal, 1900 of 2000, 1900 of 2000 [] []"]
}

test "of the shortest texts that would do, the first to be added is chosen" {
  var school = School.new()
  (_, goal) = add_novel_story_and_goal(edit school)
  _ = school.add_text("first", [("izan", 280), ("w2", 10), ("su", 9)])
  _ = school.add_text("second", [("izan", 289), ("w3", 10)])
  _ = school.add_text("too few", [("izan", 191), ("w4", 5), ("w5", 4)])
  _ = school.add_text("too hard", [("izan", 189), ("w6", 10)])

  // The first text only opens with this one's word, so the search comes to it after the others.
  earlier = school.add_text("earlier", [("su", 10)])
  ane = add_learner(edit school, "izan", 95)
  expect summary_of(school, school.plan(ane, goal, already_read: [earlier]))
    == ["first, 289 of 299, 289 of 299 [] [w2]", "goal, 1900 of 2000, 1900 of 2000 [] []"]
}

test "a path is kept unless the one text is shorter" {
  var school = School.new()
  extra = each(-1, 0, 1)
  single = school.add_text("single", [("izan", 400 + extra), ("su", 10), ("ur", 10)])
  halves = ["su", "ur"].map(word => school.add_text(word, [("izan", 200), (word, 10)]))
  goal = school.add_text("goal", [("izan", 50), ("su", 30), ("ur", 20)])
  ane = add_learner(edit school, "izan", 95)
  expect texts_on(school.plan(ane, goal)) == (if extra < 0 { [single] } else { halves }) + [goal]
}

test "a story will do if it and the goal each have a glossary, and otherwise it takes the novel" {
  var school = School.new()
  _ = add_hundred(edit school, "novel", [("izan", 24_000)], 10)
  _ = school.add_text("story", [("izan", 90), ("w1", 10)])
  goal = add_hundred(edit school, "goal", [("izan", 1879), ("Miren", 20), ("x", 1)], 1)
  ane = add_learner(edit school, "izan", 95)
  expect summary_of(school, school.plan(ane, goal, glossary_limit: 1)) == [
    "story, 90 of 100, 100 of 100 [w1:10] [w1]",
    "goal, 1880 of 2000, 1900 of 2000 [Miren:20] [Miren]",
  ]

  expect summary_of(school, school.plan(ane, goal, glossary_limit: 0)) == [
    "novel, 24000 of 25000, 24000 of 25000 [] [{hundred_words()}]",
    "goal, 1979 of 2000, 1979 of 2000 [] [Miren]",
  ]
}

test "teaching a word of the goal's glossary is only worth the word that takes its place" {
  var school = School.new()
  _ = school.add_text("name", [("izan", 10), ("Miren", 10)])
  two_words = school.add_text("two words", [("izan", 400), ("w1", 10), ("w2", 10)])
  _ = add_hundred(edit school, "novel", [("izan", 19_000)], 10)
  goal = add_hundred(edit school, "goal", [("izan", 1878), ("Miren", 20), ("x", 1), ("y", 1)], 1)
  ane = add_learner(edit school, "izan", 95)
  expect texts_on(school.plan(ane, goal, glossary_limit: 1)) == [two_words, goal]
}
