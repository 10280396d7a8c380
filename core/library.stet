// A school's texts, with each dictionary form replaced by a number.
import ./bitslice { SlicedText }
import ./dictionary { Dictionary, WordId }
import ./index { Index }
import ./threshold { Coverage }

pub type TextId = index of Library.texts

// How often a word appears in a text. A count is never 0.
pub data Entry { word: WordId, count: u32 }

// There's one entry for each distinct word, and their counts add up to the length.
pub data Document { title: Text, length: u32, entries: List<Entry>, sliced: SlicedText }

pub fn Document.coverage(self, is_known: fn(WordId) -> Bool) -> Coverage {
  known = @entries.sum(entry => if is_known(entry.word) { Int(entry.count) } else { 0 })
  Coverage { known: u32(known), length: @length }
}

pub data WordCount { word: Text, count: Int }

// Counting is fastest when common words have low numbers. So texts are only stored as they come,
// until `renumber` is first called, and nothing can be counted before that.
pub type Library {
  pub readonly texts: List<Document> = [],
  pub readonly index: Index = Index.new([], 0),
  pub readonly dictionary: Dictionary = Dictionary.new(),
  entry_count: Int = 0,
  entries_when_numbered: Int? = none,
}

// An empty text is refused because it would meet every threshold, and be recommended to everyone.
pub type InvalidText = empty | too_long | negative_count(Text)

InvalidText is Shown {
  fn text(self) -> Text {
    match self {
      :empty => "the text has no words"
      :too_long => "the text has more than 4,294,967,295 running words"
      :negative_count(word) => "the count of \"{word}\" is negative"
    }
  }
}

pub fn Library.new() -> Library { Library {} }

pub fn Library.text_ids(self) -> List<TextId> {
  List.filled_by(@texts.size, at => TextId.at(@texts, at))
}

pub fn Library.find_or_add_words(edit self, spellings: [Str]) -> List<WordId> {
  words = @dictionary.find_or_add_all(spellings)
  if @entries_when_numbered is not none { @index.grow_to(@dictionary.word_count()) }
  words
}

pub fn Library.add_text(edit self, title: Str, counts: [(Str, Int)]) -> TextId fails InvalidText {
  claim if fails { identical(self, old self) }

  length = checked_length(counts)
  listed = if counts.all(is_present) {
    @entries_for(counts)
  } else {
    @entries_for(counts.filter(is_present))
  }

  @entry_count += listed.size
  is_numbered = @entries_when_numbered is not none
  entries = if is_numbered { merged(listed) } else { listed }
  @texts.push(Document { title, length, sliced: SlicedText.new([]), entries })
  text = TextId.at(@texts, @texts.size - 1)
  if is_numbered { @index_text(text) }
  text
}

fn Library.index_text(edit self, text: TextId) {
  @texts[text].sliced = SlicedText.new(@texts[text].entries)
  @index.add_text(u32(Int(text)), @texts[text].entries)
}

// Renumbering rewrites every text and vocabulary, so it waits until the new texts are a good share
// of all that. Its cost for each text that's added is then bounded.
pub fn Library.should_renumber(self, words_taught: Int) -> Bool {
  earlier = @entries_when_numbered else return true
  @entry_count - earlier > earlier + words_taught / 8
}

// Numbers the words by how many texts have them, and returns the new number for each old one.
pub fn Library.renumber(edit self) -> List<WordId> {
  var text_counts = List.filled(@dictionary.word_count(), 0)
  for document in @texts {
    for entry in document.entries { text_counts[entry.word] += 1 }
  }

  var order = List.filled_by(text_counts.size, word => WordId(word))
  order.sort_by_int(word => -text_counts[word])
  var numbers = List.filled(order.size, WordId(0))
  for number, word in order { numbers[word] = WordId(number) }

  @dictionary.renumber(order)
  @texts.parallel_each((_, edit document) => {
    document.entries =
      merged(document.entries.map(entry => Entry { ..entry, word: numbers[entry.word] }))
  })

  @index = Index.new(order.map(word => text_counts[word]), @texts.size)
  for text in @text_ids() { @index_text(text) }
  @entries_when_numbered = @entry_count
  numbers
}

fn checked_length(counts: [(Str, Int)]) -> u32 fails InvalidText {
  var length: u32 = 0
  for (word, count) in counts {
    if count < 0 { fail :negative_count(word) }
    if count > u32.max_value() - length { fail :too_long }
    length += u32(count)
  }

  if length == 0 { fail :empty }
  length
}

fn is_present(listed: (Str, Int)) -> Bool { listed.1 > 0 }

fn Library.entries_for(edit self, counts: [(Str, Int)]) -> List<Entry> {
  words = @find_or_add_words(counts.map(((spelling, _)) => spelling))
  List.filled_by(words.size, at => Entry { word: words[at], count: u32(counts[at].1) })
}

// Puts the words in order, and adds together the counts of one that's listed more than once.
fn merged(take listed: List<Entry>) -> List<Entry> {
  listed.sort_by_int(entry => entry.word)
  listed.chunks_by(entry => entry.word).map(same => {
    Entry { word: same[0].word, count: u32(same.sum(entry => Int(entry.count))) }
  })
}

// Spells out some entries, commonest first. Ties are in the order of the words' bytes.
pub fn Library.word_counts(self, entries: [Entry]) -> List<WordCount> {
  var counts = entries.map(entry => {
    WordCount { word: @dictionary.spelling(entry.word), count: entry.count }
  })

  counts.sort_by(item => (-item.count, item.word[..]))
  counts
}
