// Compares plans with the model. In each world, the first reader aims for the last text.
import nextbook { Coverage, Gap, Plan, Step }
import random
import ./model { World, any_course, any_world }

fn plan_for(world: World, meetings: Int) -> Plan {
  school = world.school()
  school.plan(school.learners()[0], school.texts()[world.texts.size - 1], meetings)
}

fn check_path(world: World, meetings: Int, steps: [Step]) {
  numbers = steps.map(step => Int(step.text))
  expect numbers.last() == world.texts.size - 1
  expect Set.of(numbers).size == steps.size

  texts = numbers.map(number => world.texts[number])
  for at, step in steps {
    reader = world.readers[0].after_reading(texts[..at], meetings)
    later = world.readers[0].after_reading(texts[..at + 1], meetings)
    expect reader.can_read(texts[at])
    expect step.coverage
      == Coverage { known: u32(reader.count_known(texts[at])), length: u32(texts[at].size) }
    expect step.learned == later.known.difference(reader.known).keys().sorted()
  }

  for left_out in 0..texts.size - 1 {
    expect not world.readers[0].can_read_in_turn(
      texts[..left_out] + texts[left_out + 1..],
      meetings,
    )
  }
}

fn check_gap(world: World, meetings: Int, gap: Gap) {
  var unread = copy world.texts, done = List<List<Text>>(), reader = copy world.readers[0]
  goal = unread.pop() else panic("a world has a goal")
  while unread.find_where(text => reader.can_read(text)) is some(at) {
    done.push(unread.remove(at))
    reader = world.readers[0].after_reading(done, meetings)
  }

  expect not reader.can_read(goal)
  expect gap.coverage == Coverage { known: u32(reader.count_known(goal)), length: u32(goal.size) }

  missing = gap.missing.map(item => item.word)
  expect missing.sorted() == Set.of(goal).difference(reader.known).keys().sorted()
  expect gap.missing.all(item => item.count == goal.count(word => word == item.word))

  reader.known.extend(missing[..gap.words_to_teach - 1])
  expect not reader.can_read(goal)

  var taught = copy world
  taught.readers[0].known.extend(missing[..gap.words_to_teach])
  expect plan_for(taught, meetings) is :path(_)
}

test "every step is readable and needed, and every gap has the right words" (seed: u64) {
  var rng = random.new(seed)
  for world in [
    any_course(edit rng, rng.between(1, 20)),
    any_world(edit rng, rng.between(1, 20), 1, 20),
  ] {
    meetings = rng.between(1, 5)
    match plan_for(world, meetings) {
      :path(steps) => check_path(world, meetings, steps)
      :unreachable(gap) => check_gap(world, meetings, gap)
    }
  }
}

test "a goal is unreachable only if no order of reading gets there" (seed: u64) {
  var rng = random.new(seed)
  world = any_course(edit rng, 6)
  meetings = rng.between(1, 4)
  is_reachable = world.readers[0].can_reach(world.texts[5], [], world.texts[..5], meetings)
  expect (plan_for(world, meetings) is :path(_)) == is_reachable
}
