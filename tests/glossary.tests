import nextbook { Coverage, School, TextId, WordCount }
import random
import ./helpers { add_learner, add_text, show }
import ./model { any_world, commonest_first, sheet_for }

fn add_three_texts(edit school: School) -> (TextId, TextId, TextId) {
  t = school.add_text("T", [("izan", 85), ("su", 8), ("ke", 4), ("ur", 2), ("lur", 1)])
  u = school.add_text("U", [("izan", 94), ("ur", 3), ("ke", 3)])
  (t, u, school.add_text("V", [("izan", 95), ("su", 5)]))
}

test "a glossary has the commonest unknown words, and stops at the threshold" {
  var school = School.new()
  (t, u, v) = add_three_texts(edit school)
  ane = add_learner(edit school, "izan", 95)
  expect show(school.glossary(ane, t)) == "su:8 ke:4"
  expect show(school.glossary(ane, u)) == "ke:3"
  expect school.glossary(ane, v) == []
  expect school.coverage(ane, t) == Coverage { known: 85, length: 100 }
}

test "ties go by bytes, and a word that's listed twice has one count" {
  var school = School.new()
  text = add_text(edit school, "ñu ur zu Zu a ur")
  expect show(school.glossary(add_learner(edit school, "", 100), text)) == "ur:2 Zu:1 a:1 zu:1 ñu:1"
  expect school.glossary(add_learner(edit school, "", 0), text) == []
}

test "a glossary is the model's, and no shorter choice of words would do" (seed: u64) {
  var rng = random.new(seed)
  world = any_world(edit rng, 3, 1, rng.between(1, 12))
  (school, reader) = (world.school(rng.below(4)), world.readers[0])
  for text in school.texts() {
    words = world.texts[Int(text)]
    glossary = school.glossary(school.learners()[0], text)
    expect glossary == reader.glossary(words)

    var choices: List<List<WordCount>> = [[]]
    for item in commonest_first(words) { choices += choices.map(choice => choice + [item]) }
    shorter = choices.filter(choice => choice.size < glossary.size)
    expect not shorter.any(choice => reader.given(choice).can_read(words))
  }
}

test "a class's sheet has each word of any member's glossary, once" {
  var school = School.new()
  (t, u, v) = add_three_texts(edit school)
  members = [add_learner(edit school, "izan", 95), add_learner(edit school, "izan su ke", 98)]
  expect show(school.glossary_for_class(members, t)) == "su:8 ke:4 ur:2"
  expect show(school.glossary_for_class(members, u)) == "ke:3 ur:3"
  expect school.glossary_for_class(members, v) == []
  expect school.glossary_for_class([], t) == []
}

test "a sheet keeps a member's word, even if another's word would do for both" {
  var school = School.new()
  text = school.add_text("text", [("izan", 88), ("su", 7), ("ur", 5)])
  members = [add_learner(edit school, "izan", 93), add_learner(edit school, "izan su", 100)]
  expect show(school.glossary_for_class(members, text)) == "su:7 ur:5"
}

test "a sheet is the model's, and every member can read its text with it" (seed: u64) {
  var rng = random.new(seed)
  world = any_world(edit rng, 5, 6, rng.between(1, 30))
  school = world.school(rng.below(6))
  members = List.filled_by(rng.below(6), _ => school.learners()[rng.below(6)])
  readers = members.map(member => world.readers[Int(member)])
  for text in school.texts() {
    words = world.texts[Int(text)]
    sheet = school.glossary_for_class(members, text)
    expect sheet == sheet_for(readers, words)
    expect readers.all(reader => reader.given(sheet).can_read(words))
  }
}
