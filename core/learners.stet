// A school's learners, and the words that each of them knows.
part proofs/learners

import ./dictionary { WordId }
import ./threshold { Threshold }
import ./vocabulary { Vocabulary }

pub type LearnerId = index of Roster.learners

pub data Learner { name: Text, threshold: Threshold, vocabulary: Vocabulary }

pub data Roster { learners: List<Learner> = [] }

// Whether a learner knows a spelling. `words` has the spelling of each number.
pub spec fn knows(vocabulary: Vocabulary, words: [Text], spelling: Text) -> Bool {
  opaque
  any word: WordId {
    vocabulary.holds(word) and word < words.size and words[word] == spelling
  }
}

pub spec fn is_within(vocabulary: Vocabulary, word_count: Int) -> Bool {
  every word: WordId { word < word_count or not vocabulary.holds(word) }
}

pub fn Roster.ids(self) -> List<LearnerId> {
  List.filled_by(@learners.size, at => LearnerId.at(@learners, at))
}

pub fn once_each(ids: [LearnerId]) -> List<LearnerId> {
  claim every id: LearnerId { result.has(id) == ids.has(id) }
  claim ids.size != 1 or result == ids

  Set.of(ids).keys()
}

pub fn Roster.select(self, ids: [LearnerId]) -> List<Learner> {
  claim result.size == ids.size and every at, id in ids {
    Int(id) < @learners.size and identical(result[at], @learners[id])
  }

  ids.map(id => @learners[id])
}

// Adds a learner who doesn't know any words yet.
pub fn Roster.add(edit self, name: Str, threshold: Threshold) -> LearnerId {
  claim Int(result) == (old @learners).size == @learners.size - 1
  claim every at, learner in old @learners { identical(@learners[at], learner) }
  claim @learners[result].threshold == threshold, is_within(@learners[result].vocabulary, 0)

  @learners.push(Learner { name, threshold, vocabulary: Vocabulary.new() })
  LearnerId.at(@learners, @learners.size - 1)
}

pub fn Roster.teach(edit self, learner: LearnerId, words: [WordId], word_count: Size) {
  if words.is_empty() { return }
  @learners[learner].vocabulary.add_all(words, word_count)
}

pub fn Roster.renumber(edit self, numbers: [WordId]) {
  claim @learners.size == (old @learners).size and every at, before in old @learners {
    @learners[at].threshold == before.threshold
      and @learners[at].vocabulary.is_renumbered(before.vocabulary, numbers)
  }

  @learners.parallel_each((_, edit learner) => learner.vocabulary.renumber(numbers))
}
