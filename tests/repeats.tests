import nextbook { LearnerId, School, TextId }
import ./helpers { add_learner, summary_of }

const story: List<(Str, Int)> = [("izan", 95), ("su", 5)]
const goal: List<(Str, Int)> = [("izan", 80), ("su", 20)]

test "a story that's imported again is only read once" {
  var school = School.new()
  (sua, kea) = (school.add_text("Sua", story), school.add_text("Kea", goal))
  ben = add_learner(edit school, "izan", 95)
  _ = school.add_text("Sua", story) catch _ {}
  expect summary_of(school, school.plan(ben, kea)) == ["80 of 100 [su:20], teach 1"]
  expect school.texts() == [sua, kea]
  expect school.coverage_table([ben]).recommend(ben).map(item => item.text) == [sua]
}
