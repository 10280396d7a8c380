// Tells when a text is one that a library already has.
import ./dictionary { hash_of }
import ./listing { are_same_counts, count_of_spelling }

pub fn have_same_counts(a: [(Str, Int)], b: [(Str, Int)]) -> Bool {
  claim result == are_same_counts(a, b)

  var surplus = Map<Text, Int>()
  for at, (word, count) in a {
    invariant every other: Text {
      (surplus.get(other) else 0) == count_of_spelling(a[..at], other)
    }

    surplus.get_or_insert(word, 0) += count
  }

  for at, (word, count) in b {
    invariant every other: Text {
      (surplus.get(other) else 0) == count_of_spelling(a, other) - count_of_spelling(b[..at], other)
    }

    surplus.get_or_insert(word, 0) -= count
  }

  prove every word, count in surplus {
    count == count_of_spelling(a, word) - count_of_spelling(b, word)
  }

  surplus.all((_, count) => count == 0)
}

// Texts with the same title and counts have the same fingerprint, and others seldom do.
pub spec fn fingerprint(title: Text, counts: [(Text, Int)]) -> Int {
  weight([(title, 1)]) + weight(counts)
}

pub spec fn weight(counts: [(Text, Int)]) -> Int {
  counts.sum(item => item.1 * word_weight(item.0))
}

pub spec fn word_weight(word: Text) -> Int {
  if word.size <= Size.max_items() { hash_of(word) } else { 0 }
}

// This fits, since a valid text's counts add up to a u32.
pub fn fingerprint_of(title: Str, counts: [(Str, Int)]) -> u64 {
  claim result == fingerprint(title, counts)

  var total = u64(hash_of(title))
  for at, (word, count) in counts {
    invariant total == word_weight(title) + weight(counts[..at])

    total += u64(count) * hash_of(word)
  }

  total
}

pub proof fn same_counts_weigh_the_same(a: [(Text, Int)], b: [(Text, Int)]) {
  require are_same_counts(a, b)
  decreases a.size + b.size
  claim weight(a) == weight(b)

  if (a.last() else b.last()) is some((word, _)) {
    one_word_is_taken_out(a, word)
    one_word_is_taken_out(b, word)
    same_counts_weigh_the_same(without(a, word), without(b, word))
  }
}

spec fn without(counts: [(Text, Int)], word: Text) -> [(Text, Int)] {
  counts.filter(item => item.0 != word)
}

proof fn one_word_is_taken_out(counts: [(Text, Int)], word: Text) {
  claim weight(counts)
    == weight(without(counts, word)) + count_of_spelling(counts, word) * word_weight(word)
  claim every other: Text {
    count_of_spelling(without(counts, word), other)
      == if other == word { 0 } else { count_of_spelling(counts, other) }
  }

  if counts.size > 0 { one_word_is_taken_out(counts[..counts.size - 1], word) }
}

// Finds texts by their fingerprints.
pub type Register {
  texts: Map<u64, List<Int>> = Map(),
  pub readonly fingerprints: ProofOnly<List<u64>> = proof_only([]),
}
  claim every text, key in @fingerprints { @texts.get(key) is some(found) and found.has(text) }

pub fn Register.new() -> Register {
  claim result.fingerprints.is_empty()

  Register {}
}

pub fn Register.add(edit self, text: Size, key: u64) {
  proved require text == @fingerprints.size
  claim @fingerprints == old @fingerprints + [key]

  @texts.get_or_insert(key, []).push(text)
  @fingerprints = proof_only(@fingerprints + [key])
}

pub fn Register.find(self, key: u64) -> [Int] {
  claim every text, other in @fingerprints { other != key or result.has(text) }

  found = @texts.get(key) else return []
  found
}
