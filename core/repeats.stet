// Tells when a text is one that a library already has.
import ./dictionary { hash_of }
import ./library { count_where }

pub spec fn times_in(counts: [(Text, Int)], word: Text) -> Int {
  count_where(counts, other => other == word)
}

// The order doesn't matter, a word that's listed twice is added up, and a count of 0 adds nothing.
pub spec fn are_same_counts(a: [(Text, Int)], b: [(Text, Int)]) -> Bool {
  every word: Text { times_in(a, word) == times_in(b, word) }
}

pub fn have_same_counts(a: [(Str, Int)], b: [(Str, Int)]) -> Bool {
  claim result == are_same_counts(a, b)

  var surplus = Map<Text, Int>()
  for at, (word, count) in a {
    invariant every other: Text { (surplus.get(other) else 0) == times_in(a[..at], other) }

    surplus.get_or_insert(word, 0) += count
  }

  for at, (word, count) in b {
    invariant every other: Text {
      (surplus.get(other) else 0) == times_in(a, other) - times_in(b[..at], other)
    }

    surplus.get_or_insert(word, 0) -= count
  }

  prove every word, count in surplus { count == times_in(a, word) - times_in(b, word) }
  surplus.all((_, count) => count == 0)
}

// Texts with the same title and counts have the same fingerprint, and others seldom do.
pub spec fn fingerprint(title: Text, counts: [(Text, Int)]) -> Int {
  weight([(title, 1)]) + weight(counts)
}

pub spec fn weight(counts: [(Text, Int)]) -> Int {
  counts.sum(item => item.1 * word_weight(item.0))
}

pub spec fn word_weight(word: Text) -> Int {
  if word.size <= Size.max_items() { hash_of(word) } else { 0 }
}

// This fits, since a valid text's counts add up to a u32.
pub fn fingerprint_of(title: Str, counts: [(Str, Int)]) -> u64 {
  claim result == fingerprint(title, counts)

  var total = u64(hash_of(title))
  for at, (word, count) in counts {
    invariant total == word_weight(title) + weight(counts[..at])

    total += u64(count) * hash_of(word)
  }

  total
}

pub proof fn same_counts_weigh_the_same(a: [(Text, Int)], b: [(Text, Int)]) {
  require are_same_counts(a, b)
  decreases a.size + b.size
  claim weight(a) == weight(b)

  if (a.last() else b.last()) is some((word, _)) {
    one_word_is_taken_out(a, word)
    one_word_is_taken_out(b, word)
    same_counts_weigh_the_same(without(a, word), without(b, word))
  }
}

spec fn without(counts: [(Text, Int)], word: Text) -> [(Text, Int)] {
  counts.filter(item => item.0 != word)
}

proof fn one_word_is_taken_out(counts: [(Text, Int)], word: Text) {
  claim weight(counts) == weight(without(counts, word)) + times_in(counts, word) * word_weight(word)
  claim every other: Text {
    times_in(without(counts, word), other)
      == if other == word { 0 } else { times_in(counts, other) }
  }

  if counts.size > 0 { one_word_is_taken_out(counts[..counts.size - 1], word) }
}

// Finds texts by their fingerprints.
pub type Register {
  texts: Map<u64, List<Int>> = Map(),
  pub readonly fingerprints: ProofOnly<List<u64>> = proof_only([]),
}
  claim every text, key in @fingerprints { @texts.get(key) is some(found) and found.has(text) }

pub fn Register.new() -> Register {
  claim result.fingerprints.is_empty()

  Register {}
}

pub fn Register.add(edit self, text: Size, key: u64) {
  proved require text == @fingerprints.size
  claim @fingerprints == old @fingerprints + [key]

  @texts.get_or_insert(key, []).push(text)
  @fingerprints = proof_only(@fingerprints + [key])
}

pub fn Register.find(self, key: u64) -> [Int] {
  claim every text, other in @fingerprints { other != key or result.has(text) }

  found = @texts.get(key) else return []
  found
}
