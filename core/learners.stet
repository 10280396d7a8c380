// A school's learners, and the words that each of them knows.
import bitset { BitSet }
import ./threshold { Threshold }

pub type LearnerId = index of Roster.learners

// The vocabulary is a set of WordIds.
pub data Learner { name: Text, threshold: Threshold, vocabulary: BitSet }

pub data Roster { learners: List<Learner> = [] }

pub fn Roster.ids(self) -> List<LearnerId> {
  List.filled_by(@learners.size, at => LearnerId.at(@learners, at))
}

// Adds a learner who doesn't know any words yet.
pub fn Roster.add(edit self, name: Str, threshold: Threshold) -> LearnerId {
  @learners.push(Learner { name, threshold, vocabulary: BitSet.new() })
  LearnerId.at(@learners, @learners.size - 1)
}
