part of nextbook

proof fn new_words_are_unknown(before: School, after: School) {
  require after.library.keeps_numbers(before.library), identical(after.roster, before.roster)
  claim after.has_vocabularies_of(before)

  prove every learner in before.roster.learners {
    every word: Text {
      people.knows(learner.vocabulary, after.library.dictionary.words, word)
        == people.knows(learner.vocabulary, before.library.dictionary.words, word)
    }
  } by {
    people.new_words_are_unknown(
      learner.vocabulary, before.library.dictionary.words, after.library.dictionary.words,
    )
  }
}

proof fn counts_agree(school: School, learner: LearnerId, vocabulary: Vocabulary, text: Int) {
  spec library = school.library

  require Int(learner) < school.roster.learners.size, 0 <= text < library.given.size
  require identical(vocabulary, school.roster.learners[learner].vocabulary)

  claim library.texts[text].length == listing.length_of(library.given[text])
  claim school.count_known(learner, library.given[text])
    == library.shelf.texts[text].all()
      .sum(entry => if vocabulary.holds(entry.word) { entry.count } else { 0 })

  catalog.counts_by_spelling(
    library,
    text,
    word => vocabulary.holds(word),
    word => school.knows(learner, word),
  )
}

// The planner's claims are about a Reader, who goes by word numbers. The next lemmas show that
// going by spellings comes to the same.
spec fn School.reader(
  self,
  learner: LearnerId,
  meetings: Meetings,
  earlier: [TextId],
  limit: GlossaryLimit,
) -> Reader {
  require Int(learner) < @roster.learners.size

  Reader.of(@library, @roster.learners[learner], meetings, earlier, limit)
}

proof fn one_word_agrees(school: School, text: TextId, word: WordId) {
  spec words = school.library.dictionary.words

  require word < words.size

  claim sums.count_in(sums.text_at(school.library.shelf.texts, Int(text)), word)
    == school.times_in(text, words[word])

  if Int(text) < school.counts().size {
    spelling = words[word]
    catalog.counts_by_spelling(
      school.library,
      Int(text),
      other => other == word,
      other => other == spelling,
    )
  }
}

proof fn meetings_agree(school: School, done: [TextId], word: WordId) {
  spec texts = school.library.shelf.texts
  spec words = school.library.dictionary.words

  require word < words.size

  claim reading.count_in_texts(texts, done, word)
    == done.sum(text => school.times_in(text, words[word]))

  prove every text in done {
    sums.count_in(sums.text_at(texts, Int(text)), word) == school.times_in(text, words[word])
  } by {
    one_word_agrees(school, text, word)
  }
}

proof fn knowledge_agrees(
  school: School,
  learner: LearnerId,
  earlier: [TextId],
  done: [TextId],
  meetings: Meetings,
  limit: GlossaryLimit,
) {
  spec words = school.library.dictionary.words

  require Int(learner) < school.roster.learners.size

  claim every word: WordId {
    if word < words.size {
      school.reader(learner, meetings, earlier, limit).knows(done, word)
        == school.knows_after(learner, earlier + done, meetings, words[word])
    }
  } by {
    meetings_agree(school, earlier, word)
    meetings_agree(school, done, word)
  }
}

spec fn School.agrees_on(
  self,
  learner: LearnerId,
  earlier: [TextId],
  done: [TextId],
  meetings: Meetings,
  limit: GlossaryLimit,
  text: TextId,
) -> Bool {
  require Int(learner) < @roster.learners.size

  reader = @reader(learner, meetings, earlier, limit)
  reader.count_known(done, text) == @count_known_after(learner, earlier + done, meetings, text)
    and sums.total(reader.entries(text)) == listing.length_of(@counts_of(text))
    and reader.can_read(done, text)
      == @can_read_after(learner, earlier + done, meetings, limit, text)
}

proof fn readers_agree(
  school: School,
  learner: LearnerId,
  earlier: [TextId],
  done: [TextId],
  meetings: Meetings,
  limit: GlossaryLimit,
  text: TextId,
) {
  require Int(learner) < school.roster.learners.size
  claim school.agrees_on(learner, earlier, done, meetings, limit, text)

  reader = school.reader(learner, meetings, earlier, limit)

  // With these names, the closures below are the very ones that the terms use.
  all_read = earlier + done
  needed: Int = meetings
  if Int(text) < school.counts().size {
    knowledge_agrees(school, learner, earlier, done, meetings, limit)
    catalog.lengths_agree(school.library, Int(text))
    catalog.counts_by_spelling(
      school.library,
      Int(text),
      word => reader.knows(done, word),
      word => school.knows_after(learner, all_read, needed, word),
    )
    prove reader.count_known(done, text)
      == school.count_known_after(learner, earlier + done, meetings, text)
    readable.top_decides(
      school.library,
      Int(text),
      word => reader.knows(done, word),
      word => school.knows_after(learner, all_read, needed, word),
      reader.threshold,
      limit,
    )
  }
}

proof fn glossaries_agree(
  school: School,
  learner: LearnerId,
  earlier: [TextId],
  done: [TextId],
  meetings: Meetings,
  limit: GlossaryLimit,
  step: Step,
  reader: Reader,
) {
  require Int(learner) < school.roster.learners.size
  require identical(reader, school.reader(learner, meetings, earlier, limit))
  require walk.is_coverage(step.coverage, reader, done, step.text)
  require walk.is_glossary(step.glossary, school.library.dictionary, reader, done, step.text)

  claim step.glossary.size <= limit,
    school.has_glossary_after(learner, earlier + done, meetings, step)

  all_read = earlier + done
  needed: Int = meetings
  knowledge_agrees(school, learner, earlier, done, meetings, limit)
  readers_agree(school, learner, earlier, done, meetings, limit, step.text)
  readable.choice_is_own(
    school.library,
    Int(step.text),
    word => reader.knows(done, word),
    word => school.knows_after(learner, all_read, needed, word),
    reader.threshold,
    step.glossary,
  )
  unfold school.count_known_after(learner, earlier + done, meetings, step.text)
}

// With a limit of 0, a text is readable exactly if the words that are known meet the threshold.
pub proof fn no_glossary_is_plain_reading(
  school: School,
  learner: LearnerId,
  done: [TextId],
  meetings: Meetings,
  text: TextId,
) {
  claim school.can_read_after(learner, done, meetings, 0, text)
    == (school.threshold(learner) is some(threshold)
      and threshold.is_met(
        school.count_known_after(learner, done, meetings, text),
        listing.length_of(school.counts_of(text)),
      ))

  if Int(learner) < school.roster.learners.size {
    readers_agree(school, learner, [], done, meetings, 0, text)
  }
}

proof fn readers_agree_along(
  school: School,
  learner: LearnerId,
  earlier: [TextId],
  order: [TextId],
  meetings: Meetings,
  limit: GlossaryLimit,
) {
  require Int(learner) < school.roster.learners.size
  claim every at, text in order {
    school.agrees_on(learner, earlier, order[..at], meetings, limit, text)
  } by {
    readers_agree(school, learner, earlier, order[..at], meetings, limit, text)
  }
}

proof fn gap_counts_agree(
  school: School,
  learner: LearnerId,
  gap: Gap,
  limit: GlossaryLimit,
  goal: TextId,
) {
  require Int(learner) < school.roster.learners.size
  require gaps.is_gap_in(
    gap,
    school.library,
    school.roster.learners[learner].threshold,
    limit,
    goal,
  )
  claim gap.coverage.length == listing.length_of(school.counts_of(goal))
  claim every item in gap.missing { item.count == school.times_in(goal, item.word) }

  words = school.library.dictionary.words
  prove every word: WordId {
    if word < words.size {
      sums.count_in(sums.text_at(school.library.shelf.texts, Int(goal)), word)
        == school.times_in(goal, words[word])
    }
  } by {
    one_word_agrees(school, goal, word)
  }
}

proof fn gap_words_agree(
  school: School,
  learner: LearnerId,
  gap: Gap,
  earlier: [TextId],
  order: [TextId],
  meetings: Meetings,
  limit: GlossaryLimit,
  goal: TextId,
) {
  require Int(learner) < school.roster.learners.size
  require gaps.outlasts(
    gap,
    school.library,
    school.reader(learner, meetings, earlier, limit),
    order,
    goal,
  )
  claim not school.can_read_after(learner, earlier + order, meetings, limit, goal)
  claim every item in gap.missing {
    not school.knows_after(learner, earlier + order, meetings, item.word)
  }

  readers_agree(school, learner, earlier, order, meetings, limit, goal)
  knowledge_agrees(school, learner, earlier, order, meetings, limit)
}

// `ids` has each of the members, and `learners` has their records.
spec fn School.are_selected(
  self,
  members: [LearnerId],
  ids: [LearnerId],
  learners: [people.Learner],
) -> Bool {
  (every id: LearnerId { ids.has(id) == members.has(id) })
    and (members.size != 1 or ids == members)
    and learners.size == ids.size
    and every at, id in ids {
      Int(id) < @roster.learners.size and identical(learners[at], @roster.learners[id])
    }
}

// The learner's own glossary gets as far as this word.
spec fn School.reaches(self, learner: LearnerId, text: TextId, item: WordCount) -> Bool {
  opaque
  all = sums.text_at(@library.shelf.texts, Int(text))
  @roster.learners.get(Int(learner)) is some(member) and any entry in all {
    @library.dictionary.spells(entry.word, item.word)
      and entry.count == item.count
      and precedence.is_reached(
        entry,
        sheet.unknown_to(member.vocabulary, all),
        @library.dictionary.words,
        sums.total(all),
        member.threshold,
      )
  }
}

spec fn School.has_each_reached(
  self,
  glossary: [WordCount],
  learner: LearnerId,
  text: TextId,
) -> Bool {
  every item: WordCount {
    if @reaches(learner, text, item) { glossary.has(item) }
  }
}

proof fn reached_words_agree(
  school: School,
  learner: LearnerId,
  text: TextId,
  glossary: [WordCount],
) {
  spec all = sums.text_at(school.library.shelf.texts, Int(text))
  spec member = school.roster.learners[learner]

  require Int(learner) < school.roster.learners.size
  require glossing.has_each_reached(
    glossary,
    school.library.dictionary,
    sheet.unknown_to(member.vocabulary, all),
    sums.total(all),
    member.threshold,
  )

  claim school.has_each_reached(glossary, learner, text)

  prove every item: WordCount {
    if school.reaches(learner, text, item) { glossary.has(item) }
  } by {
    unfold school.reaches(learner, text, item)
  }
}

proof fn members_reach_each_word(
  school: School,
  members: [LearnerId],
  ids: [LearnerId],
  learners: [people.Learner],
  text: TextId,
  glossary: [WordCount],
) {
  require school.are_selected(members, ids, learners)
  require sheet.is_from_members(glossary, school.library, learners, Int(text))
  claim every item in glossary {
    any member in members { school.reaches(member, text, item) }
  }

  all = sums.text_at(school.library.shelf.texts, Int(text))
  words = school.library.dictionary.words
  prove every item in glossary {
    any id in ids { school.reaches(id, text, item) }
  } by {
    prove every entry in all {
      if school.library.dictionary.spells(entry.word, item.word)
          and entry.count == item.count
          and sheet.is_reached_by_any(entry, learners, all, words) {
        any id in ids { school.reaches(id, text, item) }
      }
    } by {
      prove every at, member in learners {
        if precedence.is_reached(
          entry,
          sheet.unknown_to(member.vocabulary, all),
          words,
          sums.total(all),
          member.threshold,
        ) {
          school.reaches(ids[at], text, item)
        }
      }
    }
  }
}

proof fn glossed_counts_agree(
  school: School,
  learner: LearnerId,
  text: TextId,
  glossary: [WordCount],
) {
  spec member = school.roster.learners[learner]

  require Int(learner) < school.roster.learners.size, Int(text) < school.counts().size
  require has_counts(glossary, school.counts_of(text))

  claim school.count_glossed(learner, text, glossary)
    == sheet.known_with(glossary, school.library, member, Int(text))

  counts_agree(school, learner, member.vocabulary, Int(text))
  readable.counts_add(
    glossary,
    school.library.given[Int(text)],
    word => school.knows(learner, word),
  )
}

proof fn one_word_is_left_off(
  school: School,
  learner: LearnerId,
  text: TextId,
  glossary: [WordCount],
  at: Int,
) {
  require has_counts(glossary, school.counts_of(text)), 0 <= at < glossary.size
  claim school.count_glossed(learner, text, glossary.without(at))
    == school.count_glossed(learner, text, glossary)
      - if school.knows(learner, glossary[at].word) { 0 } else { glossary[at].count }

  readable.counts_add(
    glossary.without(at),
    school.counts_of(text),
    word => school.knows(learner, word),
  )
}

proof fn sheets_agree(
  school: School,
  members: [LearnerId],
  ids: [LearnerId],
  learners: [people.Learner],
  text: TextId,
  glossary: [WordCount],
) {
  spec library = school.library

  require library.is_numbered(),
    Int(text) < school.counts().size,
    school.are_selected(members, ids, learners)
  require sheet.is_sheet(glossary, library, learners, Int(text))

  claim school.is_sheet(glossary, members, text)

  unfold sheet.is_sheet(glossary, library, learners, Int(text))
  readable.entries_have_counts(library, Int(text), glossary)
  catalog.lengths_agree(library, Int(text))
  prove every at, id in ids {
    school.count_glossed(id, text, glossary)
      == sheet.known_with(glossary, library, learners[at], Int(text))
  } by {
    glossed_counts_agree(school, id, text, glossary)
  }

  prove every id in ids {
    school.threshold(id) is some(threshold)
      and threshold.is_met(
        school.count_glossed(id, text, glossary),
        listing.length_of(school.counts_of(text)),
      )
  }

  prove every item in glossary {
    any id in ids { not school.knows(id, item.word) }
  }

  prove every at in 0..glossary.size {
    any id in ids { not school.is_enough_for(glossary.without(at), id, text) }
  } by {
    prove every id in ids {
      school.count_glossed(id, text, glossary.without(at))
        == school.count_glossed(id, text, glossary)
          - if school.knows(id, glossary[at].word) { 0 } else { glossary[at].count }
    } by {
      one_word_is_left_off(school, id, text, glossary, at)
    }
  }

  if members.size == 1 {
    (learner, vocabulary) = (members[0], learners[0].vocabulary)
    people.knows_by_number(vocabulary, library.dictionary.words)
    readable.choice_is_own(
      library,
      Int(text),
      word => vocabulary.holds(word),
      word => school.knows(learner, word),
      learners[0].threshold,
      glossary,
    )
  }
}

proof fn recommendations_agree(
  school: School,
  members: [LearnerId],
  ids: [LearnerId],
  learners: [people.Learner],
  item: GlossedRecommendation,
) {
  spec library = school.library

  require library.is_numbered(),
    school.are_selected(members, ids, learners),
    glossed.is_for(item, library, learners)

  claim school.is_sheet(item.glossary, members, item.text),
    school.has_least_coverages(item, members)

  (text, counts) = (Int(item.text), school.counts_of(item.text))
  sheets_agree(school, members, ids, learners, item.text, item.glossary)
  catalog.lengths_agree(library, text)
  prove every at, id in ids {
    school.count_known(id, counts)
        == sums.known_in(sums.text_at(library.shelf.texts, text), learners[at].vocabulary)
      and school.count_glossed(id, item.text, item.glossary)
        == sheet.known_with(item.glossary, library, learners[at], text)
  } by {
    counts_agree(school, id, learners[at].vocabulary, text)
    glossed_counts_agree(school, id, item.text, item.glossary)
  }

  same_members_same_lowest(
    ids,
    members,
    item.coverage,
    listing.length_of(counts),
    id => school.count_known(id, counts),
  )
  same_members_same_lowest(
    ids,
    members,
    item.glossed_coverage,
    listing.length_of(counts),
    id => school.count_glossed(id, item.text, item.glossary),
  )
}

proof fn same_members_same_lowest(
  ids: [LearnerId],
  members: [LearnerId],
  coverage: Coverage,
  length: Int,
  count: fn(LearnerId) -> Int,
) {
  require every id: LearnerId { ids.has(id) == members.has(id) }
  require glossed.is_lowest(coverage, ids.map(id => count(id)), length)
  claim glossed.is_lowest(coverage, members.map(id => count(id)), length)

  prove every id in ids { coverage.known <= count(id) }
  prove any id in members { coverage.known == count(id) }
}
