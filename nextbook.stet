// Finds what each language learner can read next.
//
// A word is a dictionary form, and two words are the same if their bytes are.

pub module

import ./core/coverage_table
import ./core/learners as people
import ./core/library as catalog
import ./core/threshold as shares
import ./paths/ladders { Ladders }
import ./paths/memory
import ./paths/planner

pub type Recommendation = coverage_table.Recommendation
pub type Meetings = memory.Meetings
pub type Plan = planner.Plan
pub type Step = planner.Step
pub type Gap = planner.Gap

pub type TextId = catalog.TextId
pub type WordCount = catalog.WordCount
pub type InvalidText = catalog.InvalidText
pub type LearnerId = people.LearnerId
pub type Threshold = shares.Threshold
pub type Percent = shares.Percent
pub type BasisPoints = shares.BasisPoints
pub type Coverage = shares.Coverage
pub type CoverageTable = coverage_table.CoverageTable

// Texts and learners, which can be added in any order. Each kind of id counts up from 0, and only
// means something to the school that gave it out.
pub type School { library: catalog.Library, roster: people.Roster, ladders: Ladders }

pub fn School.new() -> School {
  School { library: catalog.Library.new(), roster: people.Roster {}, ladders: Ladders.new() }
}

// Adds a text, given how often each word appears in it. If a word is listed more than once, its
// counts are added up. A text that's refused changes nothing.
pub fn School.add_text(edit self, title: Str, counts: [(Str, Int)]) -> TextId fails InvalidText {
  claim if fails { identical(self, old self) }

  text = @library.add_text(title, counts)
  @ladders.add_text(@library)
  @catch_up()
  text
}

// Nothing can be asked until there's a learner, so a library that's loaded first is indexed once.
fn School.catch_up(edit self) {
  if @roster.learners.is_empty() { return }
  if @library.should_renumber(@roster.words_taught) {
    @roster.renumber(@library.renumber())
    @ladders.rebuild(@library)
  }
}

// Adds a learner. They may know words that aren't in any text yet.
pub fn School.add_learner(edit self, name: Str, known: [Str], threshold: Threshold) -> LearnerId {
  learner = @roster.add(name, threshold)
  @catch_up()
  @ladders.add_threshold(@library, threshold)
  @learn(learner, known)
  learner
}

// Adds words to a learner's vocabulary.
pub fn School.learn(edit self, learner: LearnerId, words: [Str]) {
  numbered = @library.find_or_add_words(words)
  @roster.teach(learner, numbered, @library.dictionary.word_count())
}

// Takes words out of a learner's vocabulary, if they're in it.
pub fn School.forget(edit self, learner: LearnerId, words: [Str]) {
  for word in words {
    if @library.dictionary.find(word) is some(id) {
      @roster.learners[learner].vocabulary.remove(id)
    }
  }
}

pub fn School.set_threshold(edit self, learner: LearnerId, threshold: Threshold) {
  @roster.learners[learner].threshold = threshold
  @ladders.add_threshold(@library, threshold)
}

pub fn School.texts(self) -> List<TextId> { @library.text_ids() }

pub fn School.learners(self) -> List<LearnerId> { @roster.ids() }

pub fn School.title(self, text: TextId) -> Str { @library.texts[text].title }

pub fn School.name(self, learner: LearnerId) -> Str { @roster.learners[learner].name }

// Counts how much of one text one learner can read.
pub fn School.coverage(self, learner: LearnerId, text: TextId) -> Coverage {
  vocabulary = @roster.learners[learner].vocabulary
  @library.coverage(text, word => vocabulary.has(word))
}

// Lists the words of a text that a learner doesn't know today, commonest first.
pub fn School.unknown_words(self, learner: LearnerId, text: TextId) -> List<WordCount> {
  vocabulary = @roster.learners[learner].vocabulary
  @library.unknown_words(text, word => vocabulary.has(word))
}

// Counts how much of every text each of these learners can read. Pass `learners()` for the whole
// school. Learners are counted faster together than one at a time. The table usually takes a little
// over a byte for each learner and text, and two more if the text suits them.
pub fn School.coverage_table(self, learners: [LearnerId]) -> CoverageTable {
  coverage_table.count(@library, @roster, learners)
}

// Plans what a learner should read to be ready for a goal, or says which words are in the way.
//
// A word becomes known at the end of the text in which it's met for the `meetings`th time, counting
// from the start of the path. No text is read twice. The texts in `skip`, such as those already
// read or out on loan, aren't used on the way.
pub fn School.plan(
  self,
  learner: LearnerId,
  goal: TextId,
  meetings: Meetings = memory.usual_meetings,
  skip: [TextId] = [],
) -> Plan {
  planner.plan(@library, @ladders, @roster.learners[learner], goal, meetings, skip)
}
