import nextbook { Coverage, GlossedRecommendation, School, TextId, WordCount }
import random
import ./helpers { add_learner, add_text, show }
import ./loading { school_of }
import ./model { commonest_first, full_sheet, is_spare, sheet_for }
import ./worlds { any_world }

fn add_three_texts(edit school: School) -> (TextId, TextId, TextId) {
  t = school.add_text("T", [("izan", 85), ("su", 8), ("ke", 4), ("ur", 2), ("lur", 1)])
  u = school.add_text("U", [("izan", 94), ("ur", 3), ("ke", 3)])
  (t, u, school.add_text("V", [("izan", 95), ("su", 5)]))
}

test "a glossary has the commonest unknown words, and stops at the threshold" {
  var school = School.new()
  (t, u, v) = add_three_texts(edit school)
  ane = add_learner(edit school, "izan", 95)
  expect show(school.glossary(ane, t)) == "su:8 ke:4"
  expect show(school.glossary(ane, u)) == "ke:3"
  expect school.glossary(ane, v) == []
  expect school.coverage(ane, t) == Coverage { known: 85, length: 100 }
}

test "ties go by bytes, and a word that's listed twice has one count" {
  var school = School.new()
  text = add_text(edit school, "ñu ur zu Zu a ur")
  expect show(school.glossary(add_learner(edit school, "", 100), text)) == "ur:2 Zu:1 a:1 zu:1 ñu:1"
  expect school.glossary(add_learner(edit school, "", 0), text) == []
}

test "a glossary is the model's, and no shorter choice of words would do" (seed: u64) {
  var rng = random.new(seed)
  world = any_world(edit rng, 3, 1, rng.between(1, 12))
  (school, reader) = (school_of(world, rng.below(4)), world.readers[0])
  for text in school.texts() {
    words = world.texts[Int(text)]
    glossary = school.glossary(school.learners()[0], text)
    expect glossary == reader.glossary(words)

    var choices: List<List<WordCount>> = [[]]
    for item in commonest_first(words) { choices += choices.map(choice => choice + [item]) }
    shorter = choices.filter(choice => choice.size < glossary.size)
    expect not shorter.any(choice => reader.given(choice).suits(words))
  }
}

test "a class's sheet has the words of its members' glossaries that aren't spare" {
  var school = School.new()
  (t, u, v) = add_three_texts(edit school)
  members = [add_learner(edit school, "izan", 95), add_learner(edit school, "izan su ke", 98)]
  expect show(school.glossary_for_class(members, t)) == "su:8 ur:2"
  expect show(school.glossary_for_class(members, u)) == "ur:3"
  expect school.glossary_for_class(members, v) == []
  expect school.glossary_for_class([], t) == []

  ane = members[0]
  expect show(school.glossary(ane, t)) == "su:8 ke:4"
  expect show(school.glossary_for_class([ane], t)) == "su:8 ke:4"
  expect show(school.glossary_for_class([ane, ane], t)) == "su:8 ke:4"
}

test "a sheet keeps each word that someone needs" {
  var school = School.new()
  w = school.add_text("W", [("izan", 80), ("su", 10), ("ur", 10)])
  members = [add_learner(edit school, "izan", 95), add_learner(edit school, "izan su ke", 98)]
  expect show(school.glossary_for_class(members, w)) == "su:10 ur:10"
}

test "a sheet loses a member's word, if another's word does for both" {
  var school = School.new()
  text = school.add_text("text", [("izan", 88), ("su", 7), ("ur", 5)])
  members = [add_learner(edit school, "izan", 93), add_learner(edit school, "izan su", 100)]
  expect show(school.glossary_for_class(members, text)) == "ur:5"
}

test "of two spare words that can't both go, the later one does" {
  (su, ke, expected) = each((6, 4, "su:6 ur:4"), (4, 6, "ke:6 ur:4"), (5, 5, "ke:5 ur:4"))
  var school = School.new()
  text = school.add_text("text", [("izan", 86), ("su", su), ("ke", ke), ("ur", 4)])
  var members = [add_learner(edit school, "izan", 94), add_learner(edit school, "izan su ke", 100)]
  if each(false, true) { members.reverse() }
  expect show(school.glossary_for_class(members, text)) == expected
}

test "no word is swapped for another, even if that would shorten the sheet" {
  var school = School.new()
  text = school.add_text("text", [("izan", 84), ("su", 6), ("ke", 6), ("ur", 4)])
  members = [add_learner(edit school, "izan su", 94), add_learner(edit school, "izan ke", 94)]
  expect show(school.glossary_for_class(members, text)) == "ke:6 su:6"  // ur would do for both.
}

test "a sheet is the model's, and every member can read its text with it" (seed: u64) {
  var rng = random.new(seed)
  world = any_world(edit rng, 5, 6, rng.between(1, 30))
  school = school_of(world, rng.below(6))
  members = List.filled_by(rng.below(6), _ => school.learners()[rng.below(6)])
  readers = members.map(member => world.readers[Int(member)])
  for text in school.texts() {
    words = world.texts[Int(text)]
    sheet = school.glossary_for_class(members, text)
    expect sheet == sheet_for(readers, words)
    expect readers.all(reader => reader.given(sheet).suits(words))
    expect not sheet.any(item => is_spare(item, sheet, readers, words))
    expect sheet == full_sheet(readers, words).filter(item => sheet.has(item))
  }
}

fn summary(school: School, found: [GlossedRecommendation]) -> List<Text> {
  found.map(item => {
    "{school.title(item.text)}, {item.coverage}, {item.glossed_coverage} [{show(item.glossary)}]"
  })
}

test "each word that's allowed adds texts to the end of a learner's list" {
  var school = School.new()
  (t, _, _) = add_three_texts(edit school)
  ane = add_learner(edit school, "izan", 95)
  all: List<Text> = [
    "V, 95 of 100, 95 of 100 []",
    "U, 94 of 100, 97 of 100 [ke:3]",
    "T, 85 of 100, 97 of 100 [su:8 ke:4]",
  ]

  (limit, count) = each((0, 1), (1, 2), (2, 3), (Int.max_value(), 3))
  expect summary(school, school.recommend_with_glossary(ane, limit)) == all[..count]
  expect school.coverage(ane, t) == Coverage { known: 85, length: 100 }
}

test "a class's limit is on its shared sheet" {
  var school = School.new()
  (t, _, _) = add_three_texts(edit school)
  members = [add_learner(edit school, "izan", 95), add_learner(edit school, "izan su ke", 98)]
  all: List<Text> = [
    "V, 95 of 100, 95 of 100 []",
    "U, 94 of 100, 97 of 100 [ur:3]",
    "T, 85 of 100, 95 of 100 [su:8 ur:2]",
  ]

  (limit, count) = each((0, 1), (1, 2), (2, 3), (3, 3))
  expect summary(school, school.recommend_for_class_with_glossary(members, limit)) == all[..count]
  for member in members {
    expect school.recommend_with_glossary(member, 2).any(item => item.text == t)
  }
}

test "a text can be within each member's limit, and over the class's" {
  var school = School.new()
  _ = add_text(edit school, "su ur")
  members = [add_learner(edit school, "su", 100), add_learner(edit school, "ur", 100)]
  expect members.all(member => school.recommend_with_glossary(member, 1).size == 1)
  expect school.recommend_for_class_with_glossary(members, 1) == []
}

test "a class's texts are in the order of their sheets without the spare words" {
  var school = School.new()
  _ = school.add_text("Y", [("izan", 97), ("lur", 3)])
  _ = school.add_text("U", [("izan", 94), ("ur", 3), ("ke", 3)])
  members = [add_learner(edit school, "izan", 95), add_learner(edit school, "izan su ke", 98)]
  expect summary(school, school.recommend_for_class_with_glossary(members, 2))
    == ["U, 94 of 100, 97 of 100 [ur:3]", "Y, 97 of 100, 100 of 100 [lur:3]"]
}

test "a sheet can lose all of one member's glossary, and come within the limit" {
  var school = School.new()
  x = school.add_text("X", [
    ("izan", 180),
    ("su", 5),
    ("ke", 5),
    ("ur", 4),
    ("lur", 3),
    ("hitz", 3),
  ])
  members = [add_learner(edit school, "izan", 95), add_learner(edit school, "izan su ke", 100)]
  expect show(school.glossary_for_class(members, x)) == "ur:4 hitz:3 lur:3"
  expect summary(school, school.recommend_for_class_with_glossary(members, 3))
    == ["X, 180 of 200, 190 of 200 [ur:4 hitz:3 lur:3]"]
  expect school.recommend_for_class_with_glossary(members, 2) == []
}

test "a class can lose a recommendation when a member learns a word" {
  var school = School.new()
  t = school.add_text("T", [("izan", 87), ("su", 5), ("ke", 5), ("ur", 3)])
  (ane, ben) = (add_learner(edit school, "izan su", 95), add_learner(edit school, "izan ke", 95))
  kepa = add_learner(edit school, "izan su ke", 100)
  members = [ane, ben, kepa]
  expect show(school.glossary_for_class(members, t)) == "ur:3"
  found = school.recommend_for_class_with_glossary(members, 1)
  expect summary(school, found) == ["T, 92 of 100, 95 of 100 [ur:3]"]
  expect found[0].total_unknown == 19

  school.learn(kepa, ["ur"])
  expect show(school.glossary_for_class(members, t)) == "ke:5 su:5"
  expect school.recommend_for_class_with_glossary(members, 1) == []
}

test "an empty class gets nothing, and nor does anyone in a school with no texts" {
  var school = School.new(), empty = School.new()
  _ = add_three_texts(edit school)
  expect school.recommend_for_class_with_glossary([], 5) == []
  ane = add_learner(edit empty, "izan", 95)
  expect empty.recommend_with_glossary(ane, 5) == []
}

test "a class gets exactly the texts whose sheets are within its limit, in order" (seed: u64) {
  var rng = random.new(seed)
  world = any_world(edit rng, rng.below(30), 6, rng.between(1, 20))
  school = school_of(world, rng.below(world.texts.size + 1))
  members = List.filled_by(rng.between(1, 4), _ => school.learners()[rng.below(6)])
  readers = Set.of(members).map(member => world.readers[Int(member)])

  var all = school.texts().map(text => {
    words = world.texts[Int(text)]
    glossary = sheet_for(readers, words)
    known = readers.map(reader => reader.count_known(words)).sorted()
    glossed = readers.map(reader => reader.given(glossary).count_known(words)).sorted()
    GlossedRecommendation {
      text,
      coverage: Coverage { known: u32(known[0]), length: u32(words.size) },
      total_unknown: known.sum(count => words.size - count),
      glossed_coverage: Coverage { known: u32(glossed[0]), length: u32(words.size) },
      glossary,
    }
  })

  all.sort_by(item => (item.glossary.size, -F64(item.total_unknown) / F64(item.coverage.length)))
  for limit in [0, 1, 2, rng.below(20)] {
    expect school.recommend_for_class_with_glossary(members, limit)
      == all.filter(item => item.glossary.size <= limit)
  }

  expect school.recommend_for_class_with_glossary(members, 0).map(item => item.plain())
    == school.coverage_table(members).recommend_for_class(members)
}
