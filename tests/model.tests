// A slow and obvious school, written from SPEC.md. It keeps each text as its running words, and
// only uses the package in `school`, to load the same data into the real thing.
import nextbook { School, Threshold }
import random { Rng }

pub data Reader { known: Set<Text>, basis_points: Int }
pub data World { texts: List<List<Text>>, readers: List<Reader> }

pub fn Reader.count_known(self, text: [Text]) -> Int { text.count(word => @known.has(word)) }

pub fn Reader.can_read(self, text: [Text]) -> Bool {
  @count_known(text) * 10_000 >= @basis_points * text.size
}

pub fn World.school(self) -> School {
  var school = School.new()
  for text in @texts { _ = school.add_text("text", text.map(word => (word[..], 1))) }
  for reader in @readers {
    known = reader.known.keys()
    threshold = Threshold { basis_points: reader.basis_points }
    _ = school.add_learner("learner", known.map(word => word[..]), threshold)
  }

  school
}

// Words with low numbers are commoner, both in texts and in vocabularies.
pub fn any_world(edit rng: Rng, texts: Size, readers: Size, words: Size) -> World {
  World {
    texts: List.filled_by(texts, _ => any_words(edit rng, rng.between(1, words), words)),
    readers: List.filled_by(readers, _ => any_reader(edit rng, words)),
  }
}

fn any_reader(edit rng: Rng, words: Size) -> Reader {
  // Round thresholds make for texts that are exactly on them.
  basis_points = if rng.chance(0.7) { 1000 * rng.between(0, 10) } else { rng.between(0, 10_000) }
  Reader { known: Set.of(any_words(edit rng, rng.below(words + 1), words)), basis_points }
}

fn any_words(edit rng: Rng, count: Size, words: Size) -> List<Text> {
  List.filled_by(count, _ => "w{rng.below(rng.between(1, words))}")
}
