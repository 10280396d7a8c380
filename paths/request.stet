// What one plan is asked for.
import ../core/counters { is_listed }
import ../core/glossary { GlossaryLimit }
import ../core/learners { Learner }
import ../core/library { Library, TextId }
import ./closure { Rules }
import ./history
import ./memory { Meetings }
import ./reading { Reader, credited }

pub type Request {
  pub readonly learner: read Learner,
  pub readonly goal: TextId,
  pub readonly meetings: Meetings,
  pub readonly glossary_limit: GlossaryLimit,
  pub readonly earlier: List<TextId>,   // The texts whose meetings the plan starts with.
  pub readonly unusable: List<TextId>,  // The texts that are skipped or already read.
  pub readonly excluded: List<u32>,     // The numbers of those and of the goal, for a search.
}
  claim every text: TextId {
    text == @goal or @unusable.has(text) or not is_listed(@excluded, Int(text))
  }

pub spec fn Request.reader(self, library: Library) -> Reader {
  Reader.of(library, @learner, @meetings, @earlier, @glossary_limit)
}

pub spec fn Request.rules(self, library: Library) -> Rules { Rules.of(@reader(library), @excluded) }

pub fn Request.new(
  library: Library,
  learner: Learner,
  goal: TextId,
  meetings: Meetings,
  skip: [TextId],
  already_read: [TextId],
  glossary_limit: GlossaryLimit,
) -> Request {
  from learner
  claim identical(result.learner, learner), result.goal == goal
  claim result.meetings == meetings, result.glossary_limit == glossary_limit
  claim result.earlier == credited(already_read, goal), result.unusable == skip + already_read

  earlier = history.texts_to_credit(already_read, goal)
  unusable = skip + already_read
  excluded = numbers_of(library, unusable + [goal])
  Request { learner, goal, meetings, glossary_limit, earlier, unusable, excluded }
}

fn numbers_of(library: Library, texts: [TextId]) -> List<u32> {
  claim every text: TextId { texts.has(text) or not is_listed(result, Int(text)) }

  texts.map(text => u32(Int(TextId.at(library.texts, Int(text)))))
}
