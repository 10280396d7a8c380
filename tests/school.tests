import nextbook { Coverage, School, Threshold }
import ./helpers { add_learner, add_text, show }

test "coverage counts running words, and adds up a word that's listed twice" {
  var school = School.new()
  text = school.add_text("Etxea", [("etxe", 3), ("handi", 2), ("etxe", 4), ("zahar", 0)])
  ane = school.add_learner("Ane", ["etxe", "etxe", "mendi"], Threshold.percent(95))
  expect school.coverage(ane, text) == Coverage { known: 7, length: 9 }
  expect show(school.unknown_words(ane, text)) == "handi:2"
  expect school.title(text) == "Etxea" and school.name(ane) == "Ane"
}

test "a word counts even if it was known before any text had it" {
  var school = School.new()
  ane = add_learner(edit school, "ñabar", 95)
  text = add_text(edit school, "ñabar nabar Ñabar")
  expect school.coverage(ane, text).known == 1
}

test "learning and forgetting change only that learner's words" {
  var school = School.new()
  text = add_text(edit school, "ur su su lur haize")
  ane = add_learner(edit school, "ur", 95)
  jon = add_learner(edit school, "ur", 95)
  school.learn(ane, ["su", "lur"])
  school.forget(ane, ["ur", "haize", "elur"])
  expect show(school.unknown_words(ane, text)) == "haize:1 ur:1"
  expect show(school.unknown_words(jon, text)) == "su:2 haize:1 lur:1"
}

test "a text with impossible counts is refused" {
  var school = School.new()
  expect school.add_text("", []) fails :empty
  expect school.add_text("", [("ur", 0)]) fails :empty
  expect school.add_text("", [("ur", 2), ("su", -1)]) fails :negative_count("su")
  expect school.add_text("", [("ur", 0xffff_ffff), ("su", 1)]) fails :too_long
  expect school.add_text("", [("ur", 1), ("su", Int.max_value())]) fails :too_long
  expect Int(school.add_text("", [("ur", 0xffff_fffe), ("ur", 1)])) == 0
}

fn refusal_of(edit school: School, counts: [(Str, Int)]) -> Text {
  _ = school.add_text("Sua", counts) catch refusal { return "{refusal}" }
  "accepted"
}

test "a refusal prints its reason, which is the first fault in the listing" {
  var school = School.new()
  expect refusal_of(edit school, []) == "the text has no words"
  expect refusal_of(edit school, [("ur", 4_294_967_295), ("su", 1), ("ke", -1)])
    == "the text has more than 4,294,967,295 running words"
  expect refusal_of(edit school, [("ke", -1), ("ur", 4_294_967_295), ("su", 1)])
    == "the count of \"ke\" is negative"
  expect refusal_of(edit school, [("su", 1)]) == "accepted"
  expect refusal_of(edit school, [("su", 1)]) == "the text has the same title and counts as text 0"
}

test "the two Unicode forms of a word are different words" {
  var school = School.new()
  text = school.add_text("text", [("izan", 90), ("\u{f1}abar", 10)])
  ben = add_learner(edit school, "izan n\u{303}abar", 95)
  expect school.coverage(ben, text) == Coverage { known: 90, length: 100 }
  expect school.coverage_table([ben]).recommend(ben) == []

  school.learn(ben, ["\u{f1}abar"])
  expect school.coverage_table([ben]).recommend(ben).map(item => (item.text, item.coverage))
    == [(text, Coverage { known: 100, length: 100 })]
}
