import nextbook { School }
import ./helpers { add_learner, add_text, summary_of }

const story: List<(Str, Int)> = [("izan", 95), ("su", 5)]
const goal: List<(Str, Int)> = [("izan", 80), ("su", 20)]

test "a story that's imported again is only read once" {
  var school = School.new()
  (sua, kea) = (school.add_text("Sua", story), school.add_text("Kea", goal))
  ben = add_learner(edit school, "izan", 95)
  expect school.add_text("Sua", story) fails :repeat(sua)
  expect summary_of(school, school.plan(ben, kea)) == ["80 of 100 [su:20], teach 1"]
  expect school.texts() == [sua, kea]
  expect school.coverage_table([ben]).recommend(ben).map(item => item.text) == [sua]
}

test "a repeat is refused however it's listed, and whatever was added since" {
  var school = School.new()
  sua = school.add_text("Sua", story)
  if each(false, true) { _ = add_learner(edit school, "izan", 95) }
  for at in 0..each(0, 1000) { _ = add_text(edit school, "su w{at}") }
  expect school.add_text("Sua", [("su", 2), ("ur", 0), ("izan", 95), ("su", 3)]) fails :repeat(sua)
  expect school.add_text("Sua", [("izan", 95), ("su", 6), ("su", -1)]) fails :negative_count("su")
}

test "another title, or any other count, makes another text" {
  var school = School.new()
  _ = school.add_text("Sua", story)
  kea = school.add_text("Kea", goal)
  ben = add_learner(edit school, "izan", 95)
  _ = school.add_text("sua", story)
  expect summary_of(school, school.plan(ben, kea)) == [
    "Sua, 95 of 100, 95 of 100 [] []",
    "sua, 95 of 100, 95 of 100 [] [su]",
    "Kea, 100 of 100, 100 of 100 [] []",
  ]

  expect Int(school.add_text("Sua", [("izan", 190), ("su", 10)])) == 3
  expect Int(school.add_text("Sua", [("izan", 5), ("su", 95)])) == 4
}

// These two have the same fingerprint.
test "a title isn't taken for a word" {
  var school = School.new()
  (su, ur) = (school.add_text("su", [("ur", 1)]), school.add_text("ur", [("su", 1)]))
  expect school.add_text("su", [("ur", 1)]) fails :repeat(su)
  expect school.add_text("ur", [("su", 1)]) fails :repeat(ur)
}

test "texts of the greatest length are told apart by one running word" {
  var school = School.new()
  first = school.add_text("Luzea", [("izan", 4_294_967_294), ("su", 1)])
  second = school.add_text("Luzea", [("izan", 4_294_967_293), ("su", 2)])
  _ = add_learner(edit school, "izan", 95)
  expect school.add_text("Luzea", [("su", 1), ("izan", 4_294_967_293), ("izan", 1)]) fails :repeat(
    first
  )
  expect school.add_text("Luzea", [("su", 2), ("izan", 4_294_967_293)]) fails :repeat(second)
}
