// A school's learners, and the words that each of them knows.
import ./dictionary { WordId }
import ./threshold { Threshold }
import ./vocabulary { Vocabulary }

pub type LearnerId = index of Roster.learners

pub data Learner { name: Text, threshold: Threshold, vocabulary: Vocabulary }

pub data Roster { learners: List<Learner> = [], words_taught: Int = 0 }

pub fn Roster.ids(self) -> List<LearnerId> {
  List.filled_by(@learners.size, at => LearnerId.at(@learners, at))
}

// Adds a learner who doesn't know any words yet.
pub fn Roster.add(edit self, name: Str, threshold: Threshold) -> LearnerId {
  @learners.push(Learner { name, threshold, vocabulary: Vocabulary.new() })
  LearnerId.at(@learners, @learners.size - 1)
}

pub fn Roster.teach(edit self, learner: LearnerId, words: [WordId], word_count: Size) {
  if words.is_empty() { return }
  @learners[learner].vocabulary.add_all(words, word_count)
  @words_taught += words.size
}

pub fn Roster.renumber(edit self, numbers: [WordId]) {
  @learners.parallel_each((_, edit learner) => learner.vocabulary.renumber(numbers))
}
