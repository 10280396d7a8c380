// Rules that take more than one call to state.
import ./nextbook { GlossaryLimit, LearnerId, Meetings, School, TextId }
import ./paths/reading { credited }

// A learner who reads the first texts of a path, and plans again, still has the goal within reach.
pub fn planning_again_keeps_the_goal(
  school: School,
  learner: LearnerId,
  goal: TextId,
  meetings: Meetings,
  skip: [TextId],
  already_read: [TextId],
  limit: GlossaryLimit,
  count: Size,
) -> Bool {
  claim result

  :path(steps) = school.plan(learner, goal, meetings, skip, already_read, limit) else return true
  order = steps.map(step => step.text)
  finished = order.first_items(count)
  now_read = already_read + finished

  // The rest of the old path still leads there.
  spec earlier = credited(already_read, goal)
  spec done = min(count, order.size - 1)
  spec rest = order[done..order.size - 1]
  spec later = credited(now_read, goal)
  prove every text in order[..order.size - 1] {
    text != goal and not skip.has(text) and not already_read.has(text)
  }

  prove later == earlier + order[..done] by {
    new_texts_are_credited(already_read, order[..done], goal)
  }

  prove every at in 0..=rest.size {
    school.can_read_after(learner, later + rest[..at], meetings, limit, order[done + at])
  }

  // An unreachable goal's claim rules out such an order.
  prove school.may_read(learner, later, rest, meetings, limit, goal, skip)
    and school.can_read_after(learner, later + rest, meetings, limit, goal)
  school.plan(learner, goal, meetings, skip, now_read, limit) is :path(_)
}

proof fn new_texts_are_credited(already_read: [TextId], added: [TextId], goal: TextId) {
  require added.all_distinct(text => text)
  require every text in added { text != goal and not already_read.has(text) }
  claim credited(already_read + added, goal) == credited(already_read, goal) + added

  if added.size > 0 {
    new_texts_are_credited(already_read, added[..added.size - 1], goal)
  }
}

// Allowing a longer glossary never takes away a recommendation. One learner is a class of one.
pub fn longer_glossaries_keep_recommendations(
  school: School,
  members: [LearnerId],
  text: TextId,
  limit: GlossaryLimit,
  longer: GlossaryLimit,
) -> Bool {
  require limit <= longer
  claim result

  few = school.recommend_for_class_with_glossary(members, limit)
  if not few.any(item => item.text == text) { return true }
  sheet = school.glossary_for_class(members, text)
  more = school.recommend_for_class_with_glossary(members, longer)
  more.any(item => item.text == text and item.glossary == sheet)
}

// Allowing a longer glossary never puts a goal out of reach.
pub fn longer_glossaries_keep_the_goal(
  school: School,
  learner: LearnerId,
  goal: TextId,
  meetings: Meetings,
  skip: [TextId],
  already_read: [TextId],
  limit: GlossaryLimit,
  longer: GlossaryLimit,
) -> Bool {
  require limit <= longer
  claim result

  :path(steps) = school.plan(learner, goal, meetings, skip, already_read, limit) else return true

  // The same path still leads there.
  spec order = steps.map(step => step.text)
  spec earlier = credited(already_read, goal)
  spec on_the_way = order[..order.size - 1]
  prove every at in 0..=on_the_way.size {
    school.can_read_after(learner, earlier + on_the_way[..at], meetings, longer, order[at])
  }

  // An unreachable goal's claim rules out such an order.
  prove school.may_read(learner, earlier, on_the_way, meetings, longer, goal, skip)
    and school.can_read_after(learner, earlier + on_the_way, meetings, longer, goal)
  school.plan(learner, goal, meetings, skip, already_read, longer) is :path(_)
}
