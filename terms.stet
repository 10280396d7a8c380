// The terms that a school's claims use. They go by spellings, and not by word numbers.
part of nextbook

// This is each text's words and counts as they were given, without those whose count is 0.
pub spec fn School.counts(self) -> [List<(Text, Int)>] { @library.given }

pub spec fn School.titles(self) -> [Text] { @library.texts.map(document => document.title) }

// The text with this id has this title, byte for byte, and the same count of every word.
pub spec fn School.has_text(self, text: Int, title: Text, counts: [(Text, Int)]) -> Bool {
  0 <= text < @counts().size
    and @titles()[text] == title
    and listing.are_same_counts(@counts()[text], counts)
}

pub spec fn School.knows(self, learner: LearnerId, word: Text) -> Bool {
  @roster.learners.get(Int(learner)) is some(found)
    and people.knows(found.vocabulary, @library.dictionary.words, word)
}

// This is none if there's no such learner.
pub spec fn School.threshold(self, learner: LearnerId) -> Threshold? {
  @roster.learners.get(Int(learner))?.threshold
}

// The word-by-word count of a text's running words that a learner knows.
pub spec fn School.count_known(self, learner: LearnerId, counts: [(Text, Int)]) -> Int {
  listing.count_where(counts, word => @knows(learner, word))
}

pub spec fn School.can_read(self, learner: LearnerId, counts: [(Text, Int)]) -> Bool {
  @threshold(learner) is some(threshold)
    and threshold.is_met(@count_known(learner, counts), listing.length_of(counts))
}

pub spec fn School.counts_of(self, text: TextId) -> [(Text, Int)] {
  if Int(text) < @counts().size { @counts()[Int(text)] } else { [] }
}

// It has no word that the learner knows, it's enough, and no shorter choice of words is.
pub spec fn School.is_glossary(
  self,
  glossary: [WordCount],
  learner: LearnerId,
  text: TextId,
) -> Bool {
  @threshold(learner) is some(threshold)
    and is_own_glossary(glossary, @counts_of(text), word => @knows(learner, word), threshold)
}

// The word-by-word count of a text's running words that are known or glossed.
pub spec fn School.count_glossed(
  self,
  learner: LearnerId,
  text: TextId,
  glossary: [WordCount],
) -> Int {
  count_with(@counts_of(text), word => @knows(learner, word), words_of(glossary))
}

pub spec fn School.is_enough_for(
  self,
  glossary: [WordCount],
  learner: LearnerId,
  text: TextId,
) -> Bool {
  @threshold(learner) is some(threshold)
    and threshold.is_met(
      @count_glossed(learner, text, glossary),
      listing.length_of(@counts_of(text)),
    )
}

// Someone lacks each word. It's enough for every member, and wouldn't be with any word left off. A
// class of one has their own glossary.
pub spec fn School.is_sheet(
  self,
  glossary: [WordCount],
  members: [LearnerId],
  text: TextId,
) -> Bool {
  has_counts(glossary, @counts_of(text))
    and (every item in glossary {
      any member in members { not @knows(member, item.word) }
    })
    and (every member in members { @is_enough_for(glossary, member, text) })
    and (every at in 0..glossary.size {
      any member in members { not @is_enough_for(glossary.without(at), member, text) }
    })
    and (members.size != 1 or @is_glossary(glossary, members[0], text))
}

// Each coverage is the lowest word-by-word count of any member, without the glossary and with it.
pub spec fn School.has_least_coverages(
  self,
  item: GlossedRecommendation,
  members: [LearnerId],
) -> Bool {
  counts = @counts_of(item.text)
  glossed.is_lowest(
    item.coverage,
    members.map(member => @count_known(member, counts)),
    listing.length_of(counts),
  )
    and glossed.is_lowest(
      item.glossed_coverage,
      members.map(member => @count_glossed(member, item.text, item.glossary)),
      listing.length_of(counts),
    )
}

pub spec fn School.times_in(self, text: TextId, word: Text) -> Int {
  listing.count_where(@counts_of(text), other => other == word)
}

// Whether a learner would know a word after reading some texts.
pub spec fn School.knows_after(
  self,
  learner: LearnerId,
  done: [TextId],
  meetings: Int,
  word: Text,
) -> Bool {
  @knows(learner, word) or done.sum(text => @times_in(text, word)) >= meetings
}

pub spec fn School.count_known_after(
  self,
  learner: LearnerId,
  done: [TextId],
  meetings: Int,
  text: TextId,
) -> Int {
  opaque
  listing.count_where(@counts_of(text), word => @knows_after(learner, done, meetings, word))
}

// Some choice of at most `limit` words would be glossary enough.
pub spec fn School.can_read_after(
  self,
  learner: LearnerId,
  done: [TextId],
  meetings: Int,
  limit: Int,
  text: TextId,
) -> Bool {
  @threshold(learner) is some(threshold)
    and is_readable(
      @counts_of(text),
      word => @knows_after(learner, done, meetings, word),
      threshold,
      limit,
    )
}

// The step has the learner's own glossary by then, and the word-by-word count with it.
pub spec fn School.has_glossary_after(
  self,
  learner: LearnerId,
  done: [TextId],
  meetings: Int,
  step: Step,
) -> Bool {
  opaque
  counts = @counts_of(step.text)
  @threshold(learner) is some(threshold)
    and is_own_glossary(
      step.glossary,
      counts,
      word => @knows_after(learner, done, meetings, word),
      threshold,
    )
    and step.coverage.known + step.glossary.sum(item => item.count) == count_with(
      counts,
      word => @knows_after(learner, done, meetings, word),
      words_of(step.glossary),
    )
}

// After the earlier texts, a learner could read these in turn on the way to a goal.
pub spec fn School.may_read(
  self,
  learner: LearnerId,
  earlier: [TextId],
  order: [TextId],
  meetings: Int,
  limit: Int,
  goal: TextId,
  skip: [TextId],
) -> Bool {
  order.all_distinct(text => text) and every at, text in order {
    text != goal
      and not skip.has(text)
      and not earlier.has(text)
      and @can_read_after(learner, earlier + order[..at], meetings, limit, text)
  }
}

pub spec fn School.has_vocabularies_of(self, other: School) -> Bool {
  every learner: LearnerId {
    every word: Text { @knows(learner, word) == other.knows(learner, word) }
  }
}

pub spec fn School.has_thresholds_of(self, other: School) -> Bool {
  every learner: LearnerId { @threshold(learner) == other.threshold(learner) }
}

pub spec fn School.has_forgotten(self, before: School, learner: LearnerId, words: [Text]) -> Bool {
  every id: LearnerId {
    every word: Text {
      @knows(id, word) == (before.knows(id, word) and not (id == learner and words.has(word)))
    }
  }
}
