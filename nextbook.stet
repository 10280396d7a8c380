// Finds what each language learner can read next.
//
// A word is a dictionary form, and two words are the same if their bytes are.

pub module

part terms, proofs/nextbook

import ./core/coverage_table
import ./core/dictionary { WordId }
import ./core/glossary as glossing
import ./core/glossed
import ./core/intake
import ./core/learners as people
import ./core/library as catalog
import ./core/listing
import ./core/precedence
import ./core/readable { count_with, has_counts, is_own_glossary, is_readable, words_of }
import ./core/repeats { Register }
import ./core/sheet
import ./core/sums
import ./core/threshold as shares
import ./core/vocabulary { Vocabulary }
import ./core/word_lists
import ./paths/gaps
import ./paths/ladders { Ladders }
import ./paths/memory
import ./paths/planner
import ./paths/reading { Reader, credited }
import ./paths/request { Request }
import ./paths/walk

pub type Recommendation = coverage_table.Recommendation
pub type GlossedRecommendation = glossed.GlossedRecommendation
pub type GlossaryLimit = glossing.GlossaryLimit
pub type Meetings = memory.Meetings
pub type Plan = planner.Plan
pub type Step = walk.Step
pub type Gap = gaps.Gap

pub type TextId = catalog.TextId
pub type WordCount = word_lists.WordCount
pub type InvalidText = intake.InvalidText
pub type LearnerId = people.LearnerId
pub type Threshold = shares.Threshold
pub type Percent = shares.Percent
pub type BasisPoints = shares.BasisPoints
pub type Coverage = shares.Coverage
pub type CoverageTable = coverage_table.CoverageTable

// Texts and learners, which can be added in any order. Each kind of id counts up from 0, and only
// means something to the school that gave it out.
pub type School {
  library: catalog.Library,
  register: Register,
  roster: people.Roster,
  ladders: Ladders,
}
  claim @roster.learners.is_empty() or @library.is_numbered()
  claim every learner in @roster.learners {
    people.is_within(learner.vocabulary, @library.dictionary.words.size)
  }
  claim @register.is_for(@library)
  claim @ladders.are_for(@library)
  // No two texts have the same title and counts.
  claim every text, counts in @counts() {
    every earlier in 0..text { not @has_text(earlier, @titles()[text], counts) }
  }
  claim every pub method except [add_text] {
    @counts() == (old self).counts() and @titles() == (old self).titles()
  }
  claim every pub method {
    if (old self).is_indexed() { @is_indexed() }
  }

// Whatever order a school was filled in, its index has kept up with its texts.
spec fn School.is_indexed(self) -> Bool {
  @roster.learners.is_empty() or (@library.is_fresh() and @library.is_compact())
}

pub fn School.new() -> School {
  claim result.counts().is_empty(), every learner: LearnerId { result.threshold(learner) is none }
  claim result.is_indexed()

  School {
    library: catalog.Library.new(),
    register: Register.new(),
    roster: people.Roster {},
    ladders: Ladders.new(),
  }
}

// Adds a text, given how often each word appears in it. If a word is listed more than once, its
// counts are added up. It's refused as a repeat if the school has one with the same title and
// counts. A text that's refused changes nothing.
pub fn School.add_text(edit self, title: Str, counts: [(Str, Int)]) -> TextId fails InvalidText {
  claim succeeds
    == (listing.is_valid(counts)
      and every text: Int { not (old self).has_text(text, title, counts) })
  claim if fails :repeat(text) {
    listing.is_valid(counts) and @has_text(Int(text), title, counts)
  }

  claim if fails { identical(self, old self) }
  claim if succeeds {
    Int(result) == (old self).counts().size
      and @counts() == (old self).counts() + [listing.present(counts)]
      and @titles() == (old self).titles() + [title]
  }

  claim @has_vocabularies_of(old self), @has_thresholds_of(old self)

  text = intake.add_text(edit @library, edit @register, title, counts)
  proof listing.absent_words_add_nothing(counts)
  @ladders.add_text(@library, proof_only(old @library.shelf.texts))
  proof new_words_are_unknown(old self, self)

  // Nothing can be asked until there's a learner, so a library that's loaded first is indexed once.
  if not @roster.learners.is_empty() { @catch_up() }
  text
}

fn School.catch_up(edit self) {
  claim @library.is_numbered(), @library.is_fresh(), @library.is_compact()
  claim @counts() == (old self).counts()
  claim @has_vocabularies_of(old self), @has_thresholds_of(old self)

  if @library.should_renumber() {
    numbers = @library.renumber()
    @roster.renumber(numbers)
    prove every at, learner in @roster.learners {
      people.is_within(learner.vocabulary, @library.dictionary.words.size) and every word: Text {
        people.knows(learner.vocabulary, @library.dictionary.words, word) == people.knows(
          (old @roster.learners)[at].vocabulary,
          old @library.dictionary.words,
          word,
        )
      }
    } by {
      people.renumbering_keeps_words(
        (old @roster.learners)[at].vocabulary,
        learner.vocabulary,
        old @library.dictionary.words,
        @library.dictionary.words,
        numbers,
      )
    }

    @ladders.rebuild(@library)
  }
}

// Adds a learner. They may know words that aren't in any text yet.
pub fn School.add_learner(edit self, name: Str, known: [Str], threshold: Threshold) -> LearnerId {
  claim (old self).threshold(result) is none
  claim every id: LearnerId {
    @threshold(id) == if id == result { threshold } else { (old self).threshold(id) }
  }

  claim every id: LearnerId {
    every word: Text {
      @knows(id, word) == if id == result { known.has(word) } else { (old self).knows(id, word) }
    }
  }

  @catch_up()
  learner = @roster.add(name, threshold)
  @ladders.add_threshold(@library, threshold)
  @learn(learner, known)
  learner
}

// Adds words to a learner's vocabulary.
pub fn School.learn(edit self, learner: LearnerId, words: [Str]) {
  claim @has_thresholds_of(old self)
  claim every id: LearnerId {
    every word: Text {
      @knows(id, word) == ((old self).knows(id, word) or (id == learner and words.has(word)))
    }
  }

  numbered = @library.find_or_add_words(words)
  proof new_words_are_unknown(old self, self)
  spec before = self
  @roster.teach(learner, numbered, @library.dictionary.word_count())
  proof if not words.is_empty() {
    people.teaching_adds_words(
      before.roster.learners[learner].vocabulary,
      @roster.learners[learner].vocabulary,
      @library.dictionary.words,
      numbered,
      words,
    )
  }
}

// Takes words out of a learner's vocabulary, if they're in it.
pub fn School.forget(edit self, learner: LearnerId, words: [Str]) {
  claim @has_thresholds_of(old self)
  claim @has_forgotten(old self, learner, words)

  for at, word in words {
    invariant @has_forgotten(old self, learner, words[..at])

    if @library.dictionary.find(word) is some(id) {
      edit vocabulary = @roster.learners[learner].vocabulary
      spec before = vocabulary
      vocabulary.remove(id)
      proof people.forgetting_takes_one_word(before, vocabulary, old @library.dictionary.words, id)
    }
  }
}

pub fn School.set_threshold(edit self, learner: LearnerId, threshold: Threshold) {
  claim @has_vocabularies_of(old self)
  claim every id: LearnerId {
    @threshold(id) == if id == learner { threshold } else { (old self).threshold(id) }
  }

  @roster.learners[learner].threshold = threshold
  @ladders.add_threshold(@library, threshold)
}

pub fn School.texts(self) -> List<TextId> { @library.text_ids() }

pub fn School.learners(self) -> List<LearnerId> { @roster.ids() }

pub fn School.title(self, text: TextId) -> Str { @library.texts[text].title }

pub fn School.name(self, learner: LearnerId) -> Str { @roster.learners[learner].name }

// Counts how much of one text one learner can read.
pub fn School.coverage(self, learner: LearnerId, text: TextId) -> Coverage {
  claim @counts().get(Int(text)) is some(counts)
    and result.known == @count_known(learner, counts)
    and result.length == listing.length_of(counts)

  vocabulary = @roster.learners[learner].vocabulary
  coverage = @library.coverage(text, word => vocabulary.has(word))
  proof counts_agree(self, learner, vocabulary, Int(text))
  coverage
}

// Lists the words of a text that a learner doesn't know today, commonest first. Ties are in the
// order of the words' bytes.
pub fn School.unknown_words(self, learner: LearnerId, text: TextId) -> List<WordCount> {
  vocabulary = @roster.learners[learner].vocabulary
  unknown = @library.shelf.entries(Int(text)).filter(entry => not vocabulary.has(entry.word))
  word_lists.spell(@library.dictionary, word_lists.rank(@library.dictionary, unknown))
}

// Lists the words to hand a learner with a text. They're the first of `unknown_words`, up to where
// counting them as known meets the threshold, so there are none if the text suits the learner.
pub fn School.glossary(self, learner: LearnerId, text: TextId) -> List<WordCount> {
  claim @is_glossary(result, learner, text), @has_each_reached(result, learner, text)

  vocabulary = @roster.learners[learner].vocabulary
  threshold = @roster.learners[learner].threshold
  coverage = @coverage(learner, text)
  proof counts_agree(self, learner, vocabulary, Int(text))
  proof readable.filter_keeps_counts(
    @library.shelf.texts[Int(text)].all(),
    word => vocabulary.holds(word),
  )
  glossary = glossing.choose(@library, text, coverage, threshold, word => vocabulary.has(word))
  prove readable.unknown_in(@library, Int(text), word => vocabulary.has(word))
    == readable.unknown_in(@library, Int(text), word => vocabulary.holds(word))
  prove coverage.length == sums.total(@library.shelf.texts[Int(text)].all())
  proof people.knows_by_number(vocabulary, @library.dictionary.words)
  proof readable.choice_is_own(
    @library,
    Int(text),
    word => vocabulary.holds(word),
    word => @knows(learner, word),
    threshold,
    glossary,
  )
  proof reached_words_agree(self, learner, text, glossary)
  glossary
}

// Lists the words of the members' glossaries once each, in the same order, and leaves off the spare
// ones, starting from the end. A different choice of words may still be shorter.
pub fn School.glossary_for_class(self, members: [LearnerId], text: TextId) -> List<WordCount> {
  claim if members.is_empty() { result.is_empty() } else { @is_sheet(result, members, text) }
  claim every item in result {
    any member in members {
      if @glossary(member, text) returns own { own.has(item) }
    }
  }

  if members.is_empty() { return [] }
  learners = @roster.select(people.once_each(members))
  glossary = sheet.words_for(@library, learners, text)
  proof sheets_agree(self, members, people.once_each(members), learners, text, glossary)
  proof members_reach_each_word(self, members, people.once_each(members), learners, text, glossary)

  // A member's glossary has each word that it gets as far as.
  prove every item in glossary {
    every member in members {
      if @reaches(member, text, item) {
        if @glossary(member, text) returns own { own.has(item) }
      }
    }
  }

  glossary
}

// Counts how much of every text each of these learners can read. Pass `learners()` for the whole
// school. Learners are counted faster together than one at a time. The table usually takes a little
// over a byte for each learner and text, and two more if the text suits them, or four in a library
// of over 65,536 texts.
pub fn School.coverage_table(self, learners: [LearnerId]) -> CoverageTable {
  claim every id: LearnerId { result.has_learner(id) == learners.has(id) }
  claim every id: TextId { result.has_text(id) == (Int(id) < @counts().size) }
  claim every learner in learners {
    every row, counts in @counts() {
      result.known(learner, row) == @count_known(learner, counts)
        and result.length(row) == listing.length_of(counts)
    }
  }

  claim every learner in learners {
    every row: Int {
      result.suits(learner, row)
        == (@counts().get(row) is some(counts) and @can_read(learner, counts))
    }
  }

  counted = coverage_table.count(@library, @roster, learners)
  prove every learner in learners {
    every row, counts in @counts() {
      counted.known(learner, row) == @count_known(learner, counts)
        and counted.length(row) == listing.length_of(counts)
    }
  } by {
    counts_agree(self, learner, @roster.learners[learner].vocabulary, row)
  }

  counted
}

// Lists every text whose glossary has at most `limit` words. Shorter glossaries come first, and
// those of one size are in the order of a table's `recommend`, so this begins with that list.
pub fn School.recommend_with_glossary(
  self,
  learner: LearnerId,
  limit: GlossaryLimit,
) -> List<GlossedRecommendation> {
  claim every item in result {
    item.glossary.size <= limit
      and @is_glossary(item.glossary, learner, item.text)
      and @has_least_coverages(item, [learner])
  }

  claim every text: TextId {
    if Int(text) < @counts().size {
      if @glossary_for_class([learner], text) returns words {
        glossed.is_listed_if(words.size <= limit, result, text, words)
      }
    }
  }

  @recommend_for_class_with_glossary([learner], limit)
}

// The same for a class, whose shared sheet has to be within the limit. A member who's listed twice
// counts once, and an empty class gets no texts.
pub fn School.recommend_for_class_with_glossary(
  self,
  members: [LearnerId],
  limit: GlossaryLimit,
) -> List<GlossedRecommendation> {
  claim if members.is_empty() { result.is_empty() }
  claim every item in result {
    Int(item.text) < @counts().size
      and item.glossary.size <= limit
      and @is_sheet(item.glossary, members, item.text)
      and @has_least_coverages(item, members)
  }

  claim every text: TextId {
    if Int(text) < @counts().size and not members.is_empty() {
      if @glossary_for_class(members, text) returns words {
        glossed.is_listed_if(words.size <= limit, result, text, words)
      }
    }
  }

  if members.is_empty() { return [] }
  ids = people.once_each(members)
  found = glossed.recommend(@library, @roster, ids, limit)
  prove every item in found {
    @is_sheet(item.glossary, members, item.text) and @has_least_coverages(item, members)
  } by {
    recommendations_agree(self, members, ids, @roster.select(ids), item)
  }

  found
}

// Plans what a learner should read to be ready for a goal, or says which words are in the way.
//
// A word becomes known at the end of the text in which it's met for the `meetings`th time. No text
// is read twice. The texts in `skip`, such as those out on loan, aren't used on the way. Nor are
// those in `already_read`, but each of them except the goal gives its meetings before the path.
// A text, including the goal, is readable if its glossary by then is within `glossary_limit`.
pub fn School.plan(
  self,
  learner: LearnerId,
  goal: TextId,
  meetings: Meetings = memory.usual_meetings,
  skip: [TextId] = [],
  already_read: [TextId] = [],
  glossary_limit: GlossaryLimit = 0,
) -> Plan {
  spec earlier = credited(already_read, goal)

  // A path ends with the goal, and each step meets the threshold with only its glossary and the
  // words that are known by then. These two hold because every path is checked, and a bad one would
  // be a panic.
  claim if result is :path(steps) {
    walk.is_route(steps.map(step => step.text), goal, skip + already_read)
  }

  claim if result is :path(steps) {
    order = steps.map(step => step.text)
    every at, step in steps {
      done = earlier + order[..at]
      @can_read_after(learner, done, meetings, glossary_limit, step.text)
        and step.glossary.size <= glossary_limit
        and @has_glossary_after(learner, done, meetings, step)
        and step.coverage.known == @count_known_after(learner, done, meetings, step.text)
        and step.coverage.length == listing.length_of(@counts_of(step.text))
    }
  }

  // If one text would get the learner to the goal, the path has no more to read than those two.
  claim if result is :path(steps) {
    every text: TextId {
      if @may_read(learner, earlier, [text], meetings, glossary_limit, goal, skip)
          and @can_read_after(learner, earlier + [text], meetings, glossary_limit, goal) {
        steps.sum(step => step.coverage.length)
          <= listing.length_of(@counts_of(text)) + listing.length_of(@counts_of(goal))
      }
    }
  }

  // A goal is unreachable only if no reading gets there, and no reading teaches a missing word.
  claim if result is :unreachable(gap) {
    every order: List<TextId> {
      if @may_read(learner, earlier, order, meetings, glossary_limit, goal, skip) {
        done = earlier + order
        not @can_read_after(learner, done, meetings, glossary_limit, goal)
          and every item in gap.missing { not @knows_after(learner, done, meetings, item.word) }
      }
    }
  }

  // The missing words have the goal's counts. That reading would teach all its others is only
  // tested.
  claim if result is :unreachable(gap) {
    @threshold(learner) is some(threshold)
      and gap.adds_up(threshold, glossary_limit)
      and gap.coverage.length == listing.length_of(@counts_of(goal))
      and every item in gap.missing { item.count == @times_in(goal, item.word) }
  }

  request = Request.new(
    @library,
    @roster.learners[learner],
    goal,
    meetings,
    skip,
    already_read,
    glossary_limit,
  )
  plan = planner.plan(@library, @ladders, request)
  proof if plan is :unreachable(gap) {
    gap_counts_agree(self, learner, gap, glossary_limit, goal)
    prove every order: List<TextId> {
      if @may_read(learner, earlier, order, meetings, glossary_limit, goal, skip) {
        done = earlier + order
        not @can_read_after(learner, done, meetings, glossary_limit, goal)
          and every item in gap.missing { not @knows_after(learner, done, meetings, item.word) }
      }
    } by {
      readers_agree_along(self, learner, earlier, order, meetings, glossary_limit)
      prove @reader(learner, meetings, earlier, glossary_limit)
        .may_read(order, goal, skip + already_read)
      gap_words_agree(self, learner, gap, earlier, order, meetings, glossary_limit, goal)
    }
  }

  proof if plan is :path(steps) {
    readers_agree_along(
      self,
      learner,
      earlier,
      steps.map(step => step.text),
      meetings,
      glossary_limit,
    )
    reader = @reader(learner, meetings, earlier, glossary_limit)
    order = steps.map(step => step.text)
    prove every at, step in steps {
      step.glossary.size <= glossary_limit
        and @has_glossary_after(learner, earlier + order[..at], meetings, step)
    } by {
      glossaries_agree(self, learner, earlier, order[..at], meetings, glossary_limit, step, reader)
    }

    prove steps.sum(step => step.coverage.length)
      == steps.map(step => step.text).sum(text => sums.total(reader.entries(text)))
    prove every text: TextId {
      if @may_read(learner, earlier, [text], meetings, glossary_limit, goal, skip)
          and @can_read_after(learner, earlier + [text], meetings, glossary_limit, goal) {
        steps.sum(step => step.coverage.length)
          <= listing.length_of(@counts_of(text)) + listing.length_of(@counts_of(goal))
      }
    } by {
      readers_agree(self, learner, earlier, [], meetings, glossary_limit, text)
      readers_agree(self, learner, earlier, [text], meetings, glossary_limit, goal)
      prove reader.is_bridge(text, goal, skip + already_read)
    }
  }

  plan
}
