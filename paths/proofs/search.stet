part of search

// A text with any more unknown running words is too hard.
spec fn is_allowance(allowance: Int, threshold: Threshold, length: Int) -> Bool {
  not threshold.is_met(length - allowance - 1, length)
}

pub spec fn are_allowances(allowance: [u32], texts: [Runs], threshold: Threshold) -> Bool {
  texts.size <= allowance.size
    and every text, runs in texts { is_allowance(allowance[text], threshold, total(runs.all())) }
}

spec fn has_room(
  allowance: Int,
  entries: [Entry],
  memory: Memory,
  threshold: Threshold,
  limit: Int,
) -> Bool {
  opaque
  allowance >= total(entries)
    or is_allowance(allowance - memory.glossed_in(entries, limit), threshold, total(entries))
}

pub spec fn Search.is_counted(self, texts: [Runs]) -> Bool {
  are_allowances(@allowance, texts, @threshold)
    and are_countdowns(@countdown, @allowance, @memory.unknown_in_each(texts))
    and @allows_glossaries(texts)
}

proof fn learning_keeps_allowances(before: Search, after: Search, texts: [Runs]) {
  require every runs in texts { is_text(runs) }
  require before.allows_glossaries(texts), after.memory.knows_all_of(before.memory)
  require after.allowance == before.allowance,
    after.threshold == before.threshold,
    after.glossary_limit == before.glossary_limit
  claim after.allows_glossaries(texts)

  if after.glossary_limit > 0 {
    prove every text, runs in texts {
      has_room(
        after.allowance[text],
        runs.all(),
        after.memory,
        after.threshold,
        after.glossary_limit,
      )
    } by {
      learning_shrinks_glossaries(before.memory, after.memory, runs.all(), after.glossary_limit)
    }
  }
}

pub proof fn open_texts_are_listed(search: Search, rules: Rules) {
  require search.follows(rules)
  claim every text in 0..rules.texts.size {
    if rules.is_open(search.memory, text) {
      has_mark(search.done, text) or is_listed(search.seem_readable, text)
    }
  }
}

pub spec fn countdown_for(unknown: Int, allowance: Int) -> Int {
  opaque
  (unknown - allowance - 1).floor_mod(1 << 32)
}

pub spec fn are_countdowns(countdown: [u32], allowance: [u32], unknown: [Int]) -> Bool {
  unknown.size <= min(countdown.size, allowance.size)
    and every text, count in unknown { countdown[text] == countdown_for(count, allowance[text]) }
}

spec fn knows_first(memory: Memory, words: [WordId], count: Int) -> Bool {
  count <= words.size and every at in 0..count { memory.needs(words[at]) == 0 }
}

pub spec fn Search.has_recounted(self, before: Search, texts: [Runs], words: [WordId]) -> Bool {
  opaque
  @countdown.size == before.countdown.size
    and every text in 0..min(@countdown.size, @is_allowed.size) {
      is_noted = is_listed(@seem_readable, text) or not @is_allowed[text]
      is_down(
        @countdown[text],
        before.countdown[text],
        count_of_words(text_at(texts, text), words),
        is_noted,
      ) and (is_noted or not is_listed(before.seem_readable, text))
    }
}

pub proof fn countdowns_move(unknown: Int, allowance: Int, amount: Int) {
  claim moved(countdown_for(unknown, allowance), minus_one, amount)
    == countdown_for(unknown - amount, allowance)
  claim moved(countdown_for(unknown, allowance), 1, amount)
    == countdown_for(unknown + amount, allowance)
  claim if 0 <= allowance < unknown < 1 << 32 {
    countdown_for(unknown, allowance) == unknown - allowance - 1
  }
}

proof fn vocabulary_counts_alike(
  entries: [Entry],
  vocabulary: Vocabulary,
  recalled: [WordId],
  memory: Memory,
) {
  require knows_besides(memory, vocabulary, recalled)
  claim memory.unknown_in(entries)
    == total(entries) - sums.known_in(entries, vocabulary) - count_of_words(entries, recalled)

  sums.listed_words_add_up(
    entries,
    recalled,
    word => memory.needs(word) == 0 and not vocabulary.holds(word),
  )
}

// `earlier` is the memory that the counts were last right for.
pub proof fn recounting_catches_up(
  before: Search,
  after: Search,
  earlier: Memory,
  words: [WordId],
  rules: Rules,
  done: [u32],
) {
  spec was = earlier.unknown_in_each(rules.texts)
  spec now = after.memory.unknown_in_each(rules.texts)

  require every runs in rules.texts { is_text(runs) }
  require before.counts(rules, was), before.has_listed(rules, was, done)
  require after.memory.has_learned(earlier, words), after.has_recounted(before, rules.texts, words)
  require after.allowance == before.allowance, after.is_allowed == before.is_allowed

  claim after.counts(rules, now), after.has_listed(rules, now, done)

  learning_lowers_each(earlier, after.memory, words, rules.texts)
  unfold after.has_recounted(before, rules.texts, words)
  prove every text, runs in rules.texts {
    is_noted = is_listed(after.seem_readable, text) or not after.is_allowed[text]
    after.countdown[text] == countdown_for(now[text], after.allowance[text])
      and (is_noted or not now[text] <= after.allowance[text] < was[text])
      and (is_noted or not is_listed(before.seem_readable, text))
  } by {
    countdowns_move(was[text], after.allowance[text], count_of_words(runs.all(), words))
  }
}

proof fn finished_search_is_closed(search: Search, rules: Rules) {
  require search.follows(rules), search.seem_readable.is_empty()
  claim rules.is_closed(search.memory)

  open_texts_are_listed(search, rules)
  marks.fewer_marks_meet_less(rules.texts, rules.open_marks(search.memory), search.done)
}
