part of nextbook

proof fn new_words_are_unknown(before: School, after: School) {
  require after.library.keeps_numbers(before.library), identical(after.roster, before.roster)
  claim after.has_vocabularies_of(before)

  prove every learner in before.roster.learners {
    every word: Text {
      people.knows(learner.vocabulary, after.library.dictionary.words, word)
        == people.knows(learner.vocabulary, before.library.dictionary.words, word)
    }
  } by {
    people.new_words_are_unknown(
      learner.vocabulary, before.library.dictionary.words, after.library.dictionary.words,
    )
  }
}

proof fn counts_agree(school: School, learner: LearnerId, vocabulary: Vocabulary, text: Int) {
  spec library = school.library

  require Int(learner) < school.roster.learners.size, 0 <= text < library.given.size
  require identical(vocabulary, school.roster.learners[learner].vocabulary)

  claim library.texts[text].length == catalog.length_of(library.given[text])
  claim school.count_known(learner, library.given[text])
    == library.shelf.texts[text].all()
      .sum(entry => if vocabulary.holds(entry.word) { entry.count } else { 0 })

  catalog.lengths_agree(library, text)
  people.knows_by_number(vocabulary, library.dictionary.words)
  catalog.counts_by_spelling(
    library,
    text,
    word => vocabulary.holds(word),
    word => school.knows(learner, word),
  )
}
