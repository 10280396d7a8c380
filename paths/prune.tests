// The planner's own orders seldom leave a close call, so these are wasteful ones.
import random
import ../core/threshold { Threshold }
import ../tests/model { Reader }
import ../tests/worlds { any_world }
import ./libraries { library_of, vocabulary_of }

test "what's left of any readable order is readable, and all needed" (seed: u64) {
  var rng = random.new(seed), texts = List<List<Text>>()
  meetings = rng.between(1, 4)
  limit = each(0, 1, 2)
  reader = Reader {
    known: Set.of(["w0", "w1", "w2"]),
    basis_points: 1000 * rng.between(5, 8),
    glossary_limit: limit,
  }

  for text in any_world(edit rng, 20, 0, 12).texts {
    if reader.after_reading(texts, meetings).can_read(text) { texts.push(text) }
  }

  var library = library_of(texts)
  vocabulary = vocabulary_of(edit library, reader.known.keys())
  today = Memory.new(library.dictionary.word_count(), vocabulary, meetings)
  threshold = Threshold { basis_points: reader.basis_points }

  var picks = List<Pick>(), memory = copy today, sieve = Sieve.new(), learned = List<u32>()
  for goal, document in library.texts {
    _ = sieve.sift_all(library.shelf.entries(goal), memory)
    allowance = document.length - threshold.words_needed(document.length)
    margin = Margin.new(allowance, sieve.found(), limit)
    met = route.meet_all(edit memory, sieve.found(), edit learned)
    picks.push(Pick { text: u32(goal), margin, meetings: met })
    path = needed_texts(library, today, picks).map(text => texts[text])
    expect path.last() == texts[goal]
    expect reader.can_read_in_turn(path, meetings)
    for left_out in 0..path.size - 1 {
      expect not reader.can_read_in_turn(path[..left_out] + path[left_out + 1..], meetings)
    }
  }
}
