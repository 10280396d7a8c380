// Gives a plan the meetings of the texts that its learner has already read.
import ../core/dictionary { WordId }
import ../core/library { Library, TextId }
import ./memory { Memory }
import ./reading { credited, count_in_texts }
import ./sieve { Sieve }

pub fn texts_to_credit(already_read: [TextId], goal: TextId) -> List<TextId> {
  claim result == credited(already_read, goal)

  var seen = Set<Int>(), texts = List<TextId>()
  for at, next in already_read {
    invariant texts == credited(already_read[..at], goal)
    invariant every text: TextId { seen.has(Int(text)) == texts.has(text) }

    if next != goal and seen.add(Int(next)) { texts.push(next) }
  }

  texts
}

// Meets the words of the earlier texts, readable or not, and returns those that become known.
pub fn recall(edit memory: Memory, library: Library, earlier: [TextId]) -> List<WordId> {
  spec texts = library.shelf.texts

  proved require library.is_numbered()
  claim memory.has_learned(old memory, result)
  claim every word: WordId {
    memory.needs(word) == max((old memory).needs(word) - count_in_texts(texts, earlier, word), 0)
  }

  var sieve = Sieve.new(), learned = List<WordId>()
  for at, text in earlier {
    invariant every word: WordId {
      memory.needs(word)
        == max((old memory).needs(word) - count_in_texts(texts, earlier[..at], word), 0)
    }

    _ = sieve.sift_all(library.shelf.entries(Int(text)), memory)
    memory.meet(sieve.found(), edit learned)
  }

  learned
}
