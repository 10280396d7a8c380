// A school's texts, with each dictionary form replaced by a number.
import ./dictionary { Dictionary, WordId }
import ./entries { Entry, Shelf }
import ./index { Index }
import ./renumbering
import ./threshold { Coverage }

pub type TextId = index of Library.texts

pub data Document { title: Text, length: u32 }

pub data WordCount { word: Text, count: Int }

// Counting is fastest when common words have low numbers. So texts are only stored as they come,
// until `renumber` is first called, and nothing can be counted before that.
pub type Library {
  pub readonly texts: List<Document> = [],
  // A text's counts add up to its length. Once the library is numbered, it has one entry for each
  // distinct word, in the order of their numbers.
  pub readonly shelf: Shelf = Shelf.new(),
  pub readonly index: Index = Index.new([], 0),
  pub readonly dictionary: Dictionary = Dictionary.new(),
  pub readonly longest: u32 = 0,
  entry_count: Int = 0,
  entries_when_numbered: Int? = none,
}

// An empty text is refused because it would meet every threshold, and be recommended to everyone.
pub type InvalidText = empty | too_long | negative_count(Text)

InvalidText is Shown {
  fn text(self) -> Text {
    match self {
      :empty => "the text has no words"
      :too_long => "the text has more than 4,294,967,295 running words"
      :negative_count(word) => "the count of \"{word}\" is negative"
    }
  }
}

pub fn Library.new() -> Library { Library {} }

pub fn Library.text_ids(self) -> List<TextId> {
  List.filled_by(@texts.size, at => TextId.at(@texts, at))
}

pub fn Library.coverage(self, text: TextId, is_known: fn(WordId) -> Bool) -> Coverage {
  known = @shelf.entries(Int(text)).count_where(is_known)
  Coverage { known, length: @texts[text].length }
}

pub fn Library.find_or_add_words(edit self, spellings: [Str]) -> List<WordId> {
  words = @dictionary.find_or_add_all(spellings)
  if @entries_when_numbered is not none { @index.grow_to(@dictionary.word_count()) }
  words
}

pub fn Library.add_text(edit self, title: Str, counts: [(Str, Int)]) -> TextId fails InvalidText {
  claim if fails { identical(self, old self) }

  length = checked_length(counts)
  listed = if counts.all(is_present) {
    @entries_for(counts)
  } else {
    @entries_for(counts.filter(is_present))
  }

  @longest = max(@longest, length)
  @entry_count += listed.size
  if @entries_when_numbered is none {
    @shelf.add(listed)
  } else {
    @shelf.add(renumbering.merge(listed))
    @index.add_texts(@shelf, @texts.size)
  }

  @texts.push(Document { title, length })
  TextId.at(@texts, @texts.size - 1)
}

// Renumbering rewrites every text and vocabulary, so it waits until the new texts are a good share
// of all that. Its cost for each text that's added is then bounded.
pub fn Library.should_renumber(self, words_taught: Int) -> Bool {
  earlier = @entries_when_numbered else return true
  @entry_count - earlier > earlier + words_taught / 8
}

// Numbers the words by how many texts have them, and returns the new number for each old one.
pub fn Library.renumber(edit self) -> List<WordId> {
  var text_counts = List.filled(@dictionary.word_count(), 0)
  for text in 0..@texts.size {
    @shelf.entries(text).each((_, entry) => { text_counts[entry.word] += 1 })
  }

  (order, numbers) = renumbering.by_falling_count(text_counts)
  @dictionary.renumber(order)
  renumbering.rewrite(edit @shelf, numbers)
  @index = Index.new(order.map(word => text_counts[word]), @texts.size)
  @index.add_texts(@shelf, 0)
  @entries_when_numbered = @entry_count
  numbers
}

fn checked_length(counts: [(Str, Int)]) -> u32 fails InvalidText {
  var length: u32 = 0
  for (word, count) in counts {
    if count < 0 { fail :negative_count(word) }
    if count > u32.max_value() - length { fail :too_long }
    length += u32(count)
  }

  if length == 0 { fail :empty }
  length
}

fn is_present(listed: (Str, Int)) -> Bool { listed.1 > 0 }

fn Library.entries_for(edit self, counts: [(Str, Int)]) -> List<Entry> {
  words = @find_or_add_words(counts.map(((spelling, _)) => spelling))
  List.filled_by(words.size, at => Entry { word: words[at], count: u32(counts[at].1) })
}

// Lists a text's unknown words, commonest first. Ties are in the order of the words' bytes.
pub fn Library.unknown_words(self, text: TextId, is_known: fn(WordId) -> Bool) -> List<WordCount> {
  var counts = @shelf.entries(Int(text)).filter(entry => not is_known(entry.word)).map(entry => {
    WordCount { word: @dictionary.spelling(entry.word), count: entry.count }
  })

  counts.sort_by(item => (-item.count, item.word[..]))
  counts
}
