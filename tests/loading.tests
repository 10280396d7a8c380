// Loads the model's texts and readers into a real school.
import nextbook { School, Threshold }
import ./helpers { add_numbered }
import ./model { Reader }
import ./worlds { World }

// The last `late` texts are added after the learners.
pub fn school_of(world: World, late: Size = 0) -> School {
  var school = School.new()
  for text in world.texts[..world.texts.size - late] { add_words(edit school, text) }
  for reader in world.readers { add_reader(edit school, reader) }
  for text in world.texts.last_items(late) { add_words(edit school, text) }
  school
}

pub fn add_reader(edit school: School, reader: Reader) {
  known = reader.known.keys()
  threshold = Threshold { basis_points: reader.basis_points }
  _ = school.add_learner("learner", known.map(word => word[..]), threshold)
}

pub fn add_words(edit school: School, text: [Text]) {
  _ = add_numbered(edit school, text.map(word => (word[..], 1)))
}
