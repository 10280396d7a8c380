// Tells when a text is one that a library already has.
part proofs/repeats

import ./dictionary { hash_of }
import ./library { Document, Library, TextId }
import ./listing { are_same_counts, count_of_spelling }

// Finds a library's texts by their fingerprints.
pub type Register {
  texts: Map<u64, List<Int>> = Map(),
  pub readonly fingerprints: ProofOnly<List<u64>> = proof_only([]),
}
  claim every text, key in @fingerprints { @texts.get(key) is some(found) and found.has(text) }

pub spec fn Register.is_for(self, library: Library) -> Bool {
  are_fingerprints(@fingerprints, library.texts, library.given)
}

pub spec fn are_fingerprints(keys: [u64], texts: [Document], given: [List<(Text, Int)>]) -> Bool {
  opaque
  keys.size == texts.size == given.size
    and every text, counts in given { keys[text] == fingerprint(texts[text].title, counts) }
}

pub spec fn has_text(library: Library, text: Int, title: Text, counts: [(Text, Int)]) -> Bool {
  0 <= text < library.given.size
    and library.texts[text].title == title
    and are_same_counts(library.given[text], counts)
}

pub fn Register.new() -> Register {
  claim result.fingerprints.is_empty()

  Register {}
}

pub fn Register.add(edit self, text: Size, key: u64) {
  proved require text == @fingerprints.size
  claim @fingerprints == old @fingerprints + [key]

  @texts.get_or_insert(key, []).push(text)
  @fingerprints = proof_only(@fingerprints + [key])
}

// Returns the library's text with this title and these counts, whose fingerprint is `key`.
pub fn Register.find(
  self,
  library: Library,
  title: Str,
  counts: [(Str, Int)],
  key: u64,
) -> TextId? {
  proved require @is_for(library), key == fingerprint(title, counts)
  claim if result is some(text) {
    has_text(library, Int(text), title, counts)
  } else {
    every text: Int { not has_text(library, text, title, counts) }
  }

  prove every text, given in library.given {
    if has_text(library, text, title, counts) { @fingerprints[text] == key }
  } by {
    same_counts_weigh_the_same(given, counts)
  }

  candidates = @texts.get(key) else return none
  for at, text in candidates {
    invariant every earlier in candidates[..at] { not has_text(library, earlier, title, counts) }

    id = TextId.at(library.texts, text)
    if library.texts[id].title == title and have_same_counts(library.counts_of(text), counts) {
      return id
    }
  }

  none
}

fn have_same_counts(a: [(Str, Int)], b: [(Str, Int)]) -> Bool {
  claim result == are_same_counts(a, b)

  var surplus = Map<Text, Int>()
  for at, (word, count) in a {
    invariant every other: Text {
      (surplus.get(other) else 0) == count_of_spelling(a[..at], other)
    }

    surplus.get_or_insert(word, 0) += count
  }

  for at, (word, count) in b {
    invariant every other: Text {
      (surplus.get(other) else 0) == count_of_spelling(a, other) - count_of_spelling(b[..at], other)
    }

    surplus.get_or_insert(word, 0) -= count
  }

  prove every word, count in surplus {
    count == count_of_spelling(a, word) - count_of_spelling(b, word)
  }

  surplus.all((_, count) => count == 0)
}

// Texts with the same title and counts have the same fingerprint, and others seldom do.
pub spec fn fingerprint(title: Text, counts: [(Text, Int)]) -> Int {
  weight([(title, 1)]) + weight(counts)
}

pub spec fn weight(counts: [(Text, Int)]) -> Int {
  counts.sum(item => item.1 * word_weight(item.0))
}

pub spec fn word_weight(word: Text) -> Int {
  if word.size <= Size.max_items() { hash_of(word) } else { 0 }
}

// This fits, since a valid text's counts add up to a u32.
pub fn fingerprint_of(title: Str, counts: [(Str, Int)]) -> u64 {
  claim result == fingerprint(title, counts)

  var total = u64(hash_of(title))
  for (word, count) in counts { total += u64(count) * hash_of(word) }

  total
}
