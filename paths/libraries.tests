// Builds libraries and vocabularies for the tests that work below a school.
import ../core/library { Library }
import ../core/vocabulary { Vocabulary }

// Each text is a list of its running words. The library is numbered once it has them all.
pub fn library_of(texts: [List<Text>]) -> Library {
  var library = Library.new()
  for text in texts { add_words(edit library, text) }
  _ = library.renumber()
  library
}

// Adds a text that has each of these running words this many times.
pub fn add_words(edit library: Library, words: [Text], times: Int = 1) {
  _ = library.add_text("text", words.map(word => (word[..], times)), u32(words.size * times))
}

// The library gets a number for each of the words that it doesn't have yet.
pub fn vocabulary_of(edit library: Library, known: [Text]) -> Vocabulary {
  words = library.find_or_add_words(known.map(word => word[..]))
  var vocabulary = Vocabulary.new()
  vocabulary.add_all(words, library.dictionary.word_count())
  vocabulary
}
