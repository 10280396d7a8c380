part of dictionary

spec fn are_spelled(words: [Text], spellings: [u8], starts: [Int]) -> Bool {
  starts.size == words.size + 1
    and starts[words.size] == spellings.size
    and every at, word in words {
      0 <= starts[at] <= starts[at + 1] <= spellings.size
        and spellings[starts[at]..starts[at + 1]] == word
    }
}

spec fn key_or(spelling: [u8], otherwise: SpellingKey) -> SpellingKey {
  opaque
  if 1 <= spelling.size <= longest_keyed { key_of(spelling) } else { otherwise }
}

spec fn are_keys(keys: [SpellingKey], words: [Text]) -> Bool {
  keys.size == words.size and every at, word in words { keys[at] == key_or(word, no_key) }
}

spec fn is_match(keys: [SpellingKey], word: WordId, spelling: [u8]) -> Bool {
  word < keys.size and keys[word] == key_or(spelling, unmatched_key)
}

// It leads to each of the first `count` words, and to no wrong word.
spec fn Lookup.has_first(self, count: Int, keys: [SpellingKey], words: [Text]) -> Bool {
  count <= min(words.size, vacant)
    and keys.size == words.size
    and (every spelling, word in @overflow { word < count and words[word] == spelling })
    and every word in 0..count { @finds(word, keys[word], words[word]) }
}

spec fn Lookup.finds(self, word: Int, key: SpellingKey, spelling: Text) -> Bool {
  (key != no_key
      and any probe in 0..most_probes { @probed(key, probe) == word and @is_full(key, probe) })
    or (@overflow.has(spelling) and (key == no_key or @is_full(key, most_probes)))
}

// None of a key's first slots is vacant.
spec fn Lookup.is_full(self, key: SpellingKey, probes: Int) -> Bool {
  every probe in 0..probes { @probed(key, probe) != vacant }
}

spec fn Lookup.probed(self, key: SpellingKey, probe: Int) -> WordId {
  if not 0 <= probe < most_probes { return vacant }
  @slots.get(key.slot(probe, @slots.size)) else vacant
}

proof fn still_found(before: Lookup, after: Lookup, word: Int, key: SpellingKey, spelling: Text) {
  require before.finds(word, key, spelling), word != vacant, after.slots.size == before.slots.size
  require every at, slot in before.slots { slot == vacant or after.slots[at] == slot }
  require if before.overflow.has(spelling) { after.overflow.has(spelling) }
  claim after.finds(word, key, spelling)

  prove every probe in 0..most_probes {
    before.probed(key, probe) == vacant or after.probed(key, probe) == before.probed(key, probe)
  }
}

proof fn keys_tell_apart(stored: [u8], sought: [u8]) {
  claim if key_or(stored, no_key) == key_or(sought, unmatched_key) { stored == sought }
  claim key_or(sought, unmatched_key) != no_key
  claim if 1 <= sought.size <= longest_keyed {
    key_or(sought, no_key) == key_or(sought, unmatched_key) == key_of(sought)
  }

  if 1 <= stored.size <= longest_keyed { key_has_sample(stored) }
  if 1 <= sought.size <= longest_keyed { key_has_sample(sought) }
  if 1 <= stored.size <= longest_keyed
      and stored.size == sought.size
      and key_of(stored) == key_of(sought) {
    key_has_every_byte(stored, sought)
  }
}

proof fn key_has_sample(bytes: [u8]) {
  require 1 <= bytes.size <= longest_keyed

  spec sample = key_of(bytes).size_and_sample
  claim (sample & 0xff) == bytes.size, ((sample >> 8) & 0xff) == bytes[0]
  claim ((sample >> 16) & 0xff) == bytes[bytes.size / 2], (sample >> 24) == bytes[bytes.size - 1]
}

proof fn key_has_every_byte(a: [u8], b: [u8]) {
  require 1 <= a.size <= longest_keyed, a.size == b.size, key_of(a) == key_of(b)
  claim a == b

  size = a.size
  if size < 4 { return }

  same_four_bytes(a, b, 0)
  same_four_bytes(a, b, size - 4)
  if size >= 8 {
    loads_same(a, min(4, size - 8), b, min(4, size - 8))
    loads_same(a, min(12, size - 8), b, min(12, size - 8))
  }
}

proof fn same_four_bytes(a: [u8], b: [u8], start: Int) {
  require 0 <= start,
    start + 4 <= a.size,
    a.size == b.size <= longest_keyed,
    a.load_le32(start) == b.load_le32(start)
  claim every at in start..start + 4 { a[at] == b[at] }
}

proof fn vacancy_ends_search(
  lookup: Lookup,
  word: Int,
  key: SpellingKey,
  spelling: Text,
  probes: Int,
) {
  require 0 <= probes <= most_probes, word != vacant, key != no_key
  claim if lookup.finds(word, key, spelling)
      and (every probe in 0..probes { lookup.probed(key, probe) != word })
      and lookup.probed(key, probes) == vacant {
    probes == most_probes and lookup.overflow.has(spelling)
  }
}
