// A small change should cost as little in a large school as in a small one.
import nextbook { School }
import sim
import ./helpers { add_learner, add_text }

test "adding a text doesn't take a byte for each word of the dictionary" {
  var school = School.new()
  names = List.filled_by(20_000, at => "name{at}")
  _ = school.add_text("names", names.map(name => (name[..], 1)))
  for _ in 0..2 { _ = add_learner(edit school, "ur", 95) }
  _ = add_text(edit school, "ur")
  expect sim.bytes_allocated(() => { _ = add_text(edit school, "ur") }) < names.size
}
