import random
import ./closure { Rules }
import ./libraries { add_words, library_of, vocabulary_of }
import ../tests/worlds { any_course }

// In a course, each text depends on a few before it, so taking one out sets off a long cascade.
test "a search that joins a ladder ends as one that reads everything itself" (seed: u64) {
  var rng = random.new(seed), library = library_of([]), ladder: Ladder? = none
  world = any_course(edit rng, rng.between(2, 30))
  threshold = Threshold { basis_points: world.readers[0].basis_points }
  _ = library.find_or_add_words(["w0", "w1", "w2", "w3"])
  texts = world.texts + any_course(edit rng, rng.between(1, 30)).texts
  built_at = rng.below(texts.size)
  for at, text in texts {
    earlier = library.shelf.texts
    add_words(edit library, text, rng.choice([1, 2, 3, 5, 100]) else 1)
    if edit ladder is some(built) { built.add_text(library, earlier) }
    if at == built_at { ladder = Ladder.new(library, threshold, 4) }
  }

  word_count = library.dictionary.word_count()
  extra: Text = library.dictionary.spelling(WordId(rng.below(word_count)))
  vocabulary = vocabulary_of(edit library, ["w0", "w1", "w2", "w3", extra])
  today = Memory.new(word_count, vocabulary, usual_meetings)
  excluded = List.filled_by(rng.below(6), _ => u32(rng.below(texts.size)))
  words = List.filled_by(word_count, word => WordId(word))
  rules: ProofOnly<Rules> =
    proof_only(Rules { texts: library.shelf.texts, threshold, meetings: usual_meetings, excluded })
  expected =
    Search.new(library, today, vocabulary, threshold, excluded).read_toward(library, words, rules)
  joined = (ladder else panic("it was built")).join(library, today, excluded)
  expect joined.read_toward(library, words, rules).left == expected.left
}

test "a word is lost with the texts of the very round that taught it" {
  text = List<Text>.filled(1000, "ur") + List<Text>.filled(11, "su")
  var library = library_of([text, text])
  vocabulary = vocabulary_of(edit library, ["ur"])
  today = Memory.new(2, vocabulary, usual_meetings)
  ladder = Ladder.new(library, Threshold.percent(50), 1)
  expect ladder.join(library, today, [0]).memory.knows(1)
  expect not ladder.join(library, today, [0, 1]).memory.knows(1)
}
