// Makes up texts and readers for the model.
import random { Rng }
import ./model { Reader }

pub data World { texts: List<List<Text>>, readers: List<Reader> }

// Words with low numbers are commoner, both in texts and in vocabularies.
pub fn any_world(edit rng: Rng, texts: Size, readers: Size, words: Size) -> World {
  World {
    texts: List.filled_by(texts, _ => any_words(edit rng, rng.between(1, words), words)),
    readers: List.filled_by(readers, _ => any_reader(edit rng, words)),
  }
}

fn any_reader(edit rng: Rng, words: Size) -> Reader {
  // Round thresholds make for texts that are exactly on them.
  basis_points = if rng.chance(0.7) { 1000 * rng.between(0, 10) } else { rng.between(0, 10_000) }
  Reader { known: Set.of(any_words(edit rng, rng.below(words + 1), words)), basis_points }
}

fn any_words(edit rng: Rng, count: Size, words: Size) -> List<Text> {
  List.filled_by(count, _ => "w{rng.below(rng.between(1, words))}")
}

// Makes one beginner, and texts that each go a little beyond the one before, so that paths are
// often long. The hardest text is the last, and the others are shuffled.
pub fn any_course(edit rng: Rng, text_count: Size) -> World {
  var texts = List.filled_by(text_count, level => {
    List.filled_by(rng.between(4, 16), _ => "w{level + rng.below(5)}")
  })

  rng.shuffle(edit texts[..text_count - 1])
  known = Set.of(List.filled_by(rng.between(3, 5), word => "w{word}"))
  World { texts, readers: [Reader { known, basis_points: 1000 * rng.between(2, 8) }] }
}

// Makes a course that's large enough for a ladder, and whose words come often enough to be learned
// in ten meetings. Every text has the same 64 common words, and the first few have little else. The
// two readers share a threshold, and may each lack a few of those words.
pub fn any_graded_course(edit rng: Rng, text_count: Size) -> World {
  common = List.filled_by(64, word => "common{word}")
  var texts = List.filled_by(text_count, at => {
    var words = copy common
    level = at / 3
    for word in max(level - 2, 0)..=level { words.grow_by(rng.between(4, 6), "w{word}") }
    words.grow_by(rng.below(2), "w{rng.below(text_count)}")
    words
  })

  rng.shuffle(edit texts[..text_count - 1])
  basis_points = 100 * rng.between(87, 91)
  readers = List.filled_by(2, _ => {
    known = Set.of(common[rng.below(2)..] + ["w{rng.below(text_count)}"])
    Reader { known, basis_points }
  })

  World { texts, readers }
}

// Makes a reader who lacks a few of the last text's words, and other texts that each show some of
// them about often enough. A long one tends to teach more than is needed.
pub fn any_near_goal(edit rng: Rng, text_count: Size, meetings: Int) -> World {
  var texts = List.filled_by(text_count - 1, _ => {
    share = rng.float()
    var words = List<Text>()
    for word in 0..8 {
      if rng.chance(share) { words.grow_by(meetings + rng.between(-1, 1), "w{word}") }
    }

    words + List.filled(words.size + rng.between(1, 3 * meetings), "common")
  })

  var goal = List<Text>()
  for word in 0..8 { goal.grow_by(rng.between(1, 3), "w{word}") }
  texts.push(goal + List.filled(goal.size - rng.between(1, 8), "common"))
  basis_points = rng.choice([5000, 5000, 6000]) else 0
  World { texts, readers: [Reader { known: Set.of(["common"]), basis_points }] }
}
