import random
import ../tests/model { Reader }
import ../tests/worlds { any_course, any_world }
import ./libraries { library_of, vocabulary_of }

test "a search with glossaries learns just what reading would teach" (seed: u64) {
  var rng = random.new(seed)
  world = if each(true, false) { any_course(edit rng, 20) } else { any_world(edit rng, 20, 1, 30) }
  (meetings, limit) = (rng.between(1, 6), rng.between(1, 3))
  var reader = Reader { ..world.readers[0], basis_points: 9000, glossary_limit: limit }
  var library = library_of(world.texts)
  vocabulary = vocabulary_of(edit library, reader.known.keys())
  word_count = library.dictionary.word_count()

  var unread = copy world.texts
  while unread.find_where(text => reader.can_read(text)) is some(at) {
    reader = reader.after_reading([unread.remove(at)], meetings)
  }

  threshold = Threshold.percent(90)
  today = Memory.new(word_count, vocabulary, meetings)
  var search = Search.new(library, today, vocabulary, threshold, [], limit), sieve = Sieve.new()
  search.confirm_all(library, edit sieve)
  words = List.filled_by(word_count, word => WordId(word))
  rules: ProofOnly<Rules> =
    proof_only(Rules { texts: library.shelf.texts, threshold, meetings, excluded: [] })
  eventual = search.read_toward(library, words, rules)
  for word in words {
    expect eventual.knows(word) == reader.known.has(library.dictionary.spelling(word))
  }
}
