// Lets a text into a library, or says why it's refused.
import ./library { Library, TextId }
import ./listing { is_valid, length_of, present }
import ./repeats { Register, has_text }

// An empty text is refused because it would meet every threshold, and be recommended to everyone.
// A repeat comes with the id of the text that has the same title and counts.
pub type InvalidText = empty | too_long | negative_count(Text) | repeat(TextId)

InvalidText is Shown {
  fn text(self) -> Text {
    match self {
      :empty => "the text has no words"
      :too_long => "the text has more than 4,294,967,295 running words"
      :negative_count(word) => "the count of \"{word}\" is negative"
      :repeat(text) => "the text has the same title and counts as text {Int(text)}"
    }
  }
}

pub fn add_text(
  edit library: Library,
  edit register: Register,
  title: Str,
  counts: [(Str, Int)],
) -> TextId fails InvalidText {
  proved require register.is_for(library)
  claim register.is_for(library), library.keeps_numbers(old library)
  claim succeeds
    == (is_valid(counts) and every text: Int { not has_text(old library, text, title, counts) })
  claim if fails :repeat(text) {
    is_valid(counts) and has_text(library, Int(text), title, counts)
  }

  claim if fails {
    identical(library, old library) and identical(register, old register)
  }

  claim if succeeds {
    Int(result) == (old library.given).size
      and library.given == old library.given + [present(counts)]
  }

  claim if succeeds {
    library.texts.last() is some(last)
      and last.title == title
      and library.texts == old library.texts + [last]
  }

  claim if succeeds {
    library.shelf.texts.last() is some(last)
      and library.shelf.texts == old library.shelf.texts + [last]
  }

  length = checked_length(counts)
  key = repeats.fingerprint_of(title, counts)
  if register.find(library, title, counts, key) is some(text) { fail :repeat(text) }

  register.add(library.texts.size, key)
  library.add_text(title, counts, length)
}

fn checked_length(counts: [(Str, Int)]) -> u32 fails InvalidText {
  claim succeeds == is_valid(counts)
  claim if succeeds { result == length_of(present(counts)) == length_of(counts) }

  var length: u32 = 0
  for (word, count) in counts {
    if count < 0 { fail :negative_count(word) }
    if count > u32.max_value() - length { fail :too_long }
    length += u32(count)
  }

  if length == 0 { fail :empty }
  length
}
