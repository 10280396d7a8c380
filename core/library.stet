// A school's texts, with each dictionary form replaced by a number.
import ./bitslice { SlicedText }
import ./dictionary { Dictionary, WordId }
import ./threshold { Coverage }

pub type TextId = index of Library.texts

// How often a word appears in a text, as seen from the text and from the word. A count is never 0.
pub data Entry { word: WordId, count: u32 }
pub data Appearance { text: TextId, count: u32 }

pub data Word { appearances: List<Appearance> = [] }

// There's one entry for each distinct word, and their counts add up to the length.
pub data Document { title: Text, length: u32, entries: List<Entry>, sliced: SlicedText }

pub fn Document.coverage(self, is_known: fn(WordId) -> Bool) -> Coverage {
  known = @entries.sum(entry => if is_known(entry.word) { Int(entry.count) } else { 0 })
  Coverage { known: u32(known), length: @length }
}

pub data WordCount { word: Text, count: Int }

pub type Library {
  pub readonly texts: List<Document> = [],
  pub readonly words: List<Word> = [],
  pub readonly dictionary: Dictionary = Dictionary.new(),
}

// An empty text is refused because it would meet every threshold, and be recommended to everyone.
pub type InvalidText = empty | too_long | negative_count(Text)

InvalidText is Shown {
  fn text(self) -> Text {
    match self {
      :empty => "the text has no words"
      :too_long => "the text has more than 4,294,967,295 running words"
      :negative_count(word) => "the count of \"{word}\" is negative"
    }
  }
}

pub fn Library.new() -> Library { Library {} }

pub fn Library.text_ids(self) -> List<TextId> {
  List.filled_by(@texts.size, at => TextId.at(@texts, at))
}

pub fn Library.find_or_add_words(edit self, spellings: [Str]) -> List<WordId> {
  words = @dictionary.find_or_add_all(spellings)
  @words.grow_to(@dictionary.word_count(), Word {})
  words
}

pub fn Library.add_text(edit self, title: Str, counts: [(Str, Int)]) -> TextId fails InvalidText {
  claim if fails { identical(self, old self) }

  length = checked_length(counts)
  entries = @entries_for(counts)
  @texts.push(Document { title, length, sliced: SlicedText.new(entries), entries })
  text = TextId.at(@texts, @texts.size - 1)
  for entry in @texts[text].entries {
    @words[entry.word].appearances.push(Appearance { text, count: entry.count })
  }

  text
}

fn checked_length(counts: [(Str, Int)]) -> u32 fails InvalidText {
  var length: u32 = 0
  for (word, count) in counts {
    if count < 0 { fail :negative_count(word) }
    if count > u32.max_value() - length { fail :too_long }
    length += u32(count)
  }

  if length == 0 { fail :empty }
  length
}

// Numbers the words, and adds together the counts of one that's listed more than once.
fn Library.entries_for(edit self, counts: [(Str, Int)]) -> List<Entry> {
  present = counts.filter(((_, count)) => count > 0)
  words = @find_or_add_words(present.map(((spelling, _)) => spelling))
  var listed =
    List.filled_by(words.size, at => Entry { word: words[at], count: u32(present[at].1) })
  listed.sort_by_int(entry => entry.word)
  listed.chunks_by(entry => entry.word).map(same => {
    Entry { word: same[0].word, count: u32(same.sum(entry => Int(entry.count))) }
  })
}

// Spells out some entries, commonest first. Ties are in the order of the words' bytes.
pub fn Library.word_counts(self, entries: [Entry]) -> List<WordCount> {
  var counts = entries.map(entry => {
    WordCount { word: @dictionary.spelling(entry.word), count: entry.count }
  })

  counts.sort_by(item => (-item.count, item.word[..]))
  counts
}
