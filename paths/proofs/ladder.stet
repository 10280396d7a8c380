part of ladder

spec fn rules_for(texts: [Runs], threshold: Threshold) -> Rules {
  Rules { texts, threshold, meetings: usual_meetings, excluded: [] }
}

// This is true between the rounds of a climb.
spec fn Ladder.is_partway(self, texts: [Runs], ripe: [WordId]) -> Bool {
  @top.memory.meetings == usual_meetings
    and @top.threshold == @threshold
    and @top.glossary_limit == 0
    and @top.is_up_to_date(rules_for(texts, @threshold), @text_rounds)
    and @has_words(ripe)
    and @has_meetings(texts)
}

spec fn Ladder.met(self, word: WordId) -> Int { @meetings.get(word) else 0 }

// The rounds, the meetings, the top's memory and the ripe words agree with each other.
spec fn Ladder.has_words(self, ripe: [WordId]) -> Bool {
  every word: WordId {
    is_taught = (@word_rounds.get(word) else no_round) != no_round
    @top.memory.needs(word) == (if is_taught { 0 } else { max(usual_meetings - @met(word), 1) })
      and ripe.count_of(word) == Int(not is_taught and @met(word) >= usual_meetings)
  }
}

// No meeting with an unknown word has gone uncounted.
spec fn Ladder.has_meetings(self, texts: [Runs]) -> Bool {
  texts.size <= @text_rounds.size
    and (every text in texts.size..@text_rounds.size { @text_rounds[text] == unread })
    and every word: WordId {
      @top.memory.needs(word) == 0 or @met(word) >= min(met_in(texts, @text_rounds, word), 255)
    }
}

// How often a word is met in the texts that have a round, and in some more.
spec fn met_with(texts: [Runs], rounds: [u32], more: [u32], word: WordId) -> Int {
  met_in(texts, rounds, word) + more.sum(text => count_in(text_at(texts, text), word))
}

// The memory has had all those meetings. The pending texts' are still to be taken back.
spec fn has_had(memory: Memory, texts: [Runs], rounds: [u32], pending: [u32]) -> Bool {
  every word: WordId {
    memory.needs(word) == 0
      or memory.needs(word) + met_with(texts, rounds, pending, word) <= usual_meetings
  }
}

// Each is listed once, and was known at the top but now has too few meetings.
spec fn Ladder.are_lost(self, lost: [WordId], meetings: [u8]) -> Bool {
  every word: WordId {
    lost.count_of(word)
      <= Int(@top.memory.needs(word) == 0 and (meetings.get(word) else 0) < usual_meetings)
  }
}
