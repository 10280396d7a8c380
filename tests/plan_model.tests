// Compares plans with the model. In each world, the first reader aims for the last text.
import nextbook { Coverage, Gap, Plan, Step }
import random { Rng }
import ./model { World, any_course, any_graded_course, any_world }

fn plan_for(world: World, meetings: Int, skip: [Int], late: Size = 0) -> Plan {
  school = world.school(late)
  texts = school.texts()
  school.plan(school.learners()[0], texts[texts.size - 1], meetings, skip.map(at => texts[at]))
}

fn check_plan(world: World, meetings: Int, skip: [Int], late: Size) {
  match plan_for(world, meetings, skip, late) {
    :path(steps) => check_path(world, meetings, skip, steps)
    :unreachable(gap) => check_gap(world, meetings, skip, gap)
  }
}

fn allowed_texts(world: World, skip: [Int]) -> List<List<Text>> {
  others = List.filled_by(world.texts.size - 1, at => at)
  others.filter(at => not skip.has(at)).map(at => world.texts[at])
}

fn any_skip(edit rng: Rng, world: World) -> List<Int> {
  List.filled_by(rng.below(4), _ => rng.below(world.texts.size))
}

fn check_path(world: World, meetings: Int, skip: [Int], steps: [Step]) {
  numbers = steps.map(step => Int(step.text))
  expect numbers.last() == world.texts.size - 1
  expect Set.of(numbers).size == steps.size
  expect not numbers[..steps.size - 1].any(number => skip.has(number))

  texts = numbers.map(number => world.texts[number])
  for at, step in steps {
    reader = world.readers[0].after_reading(texts[..at], meetings)
    later = world.readers[0].after_reading(texts[..at + 1], meetings)
    expect reader.can_read(texts[at])
    expect step.coverage
      == Coverage { known: u32(reader.count_known(texts[at])), length: u32(texts[at].size) }
    expect step.learned == later.known.difference(reader.known).keys().sorted()
  }

  for left_out in 0..texts.size - 1 {
    expect not world.readers[0].can_read_in_turn(
      texts[..left_out] + texts[left_out + 1..],
      meetings,
    )
  }
}

fn check_gap(world: World, meetings: Int, skip: [Int], gap: Gap) {
  var unread = allowed_texts(world, skip), done = List<List<Text>>(), reader = copy world.readers[0]
  goal = world.texts[world.texts.size - 1]
  while unread.find_where(text => reader.can_read(text)) is some(at) {
    done.push(unread.remove(at))
    reader = world.readers[0].after_reading(done, meetings)
  }

  expect not reader.can_read(goal)
  expect gap.coverage == Coverage { known: u32(reader.count_known(goal)), length: u32(goal.size) }

  missing = gap.missing.map(item => item.word)
  expect missing.sorted() == Set.of(goal).difference(reader.known).keys().sorted()
  expect gap.missing.all(item => item.count == goal.count(word => word == item.word))

  reader.known.extend(missing[..gap.words_to_teach - 1])
  expect not reader.can_read(goal)

  var taught = copy world
  taught.readers[0].known.extend(missing[..gap.words_to_teach])
  expect plan_for(taught, meetings, skip) is :path(_)
}

test "every step is readable and needed, and every gap has the right words" (seed: u64) {
  var rng = random.new(seed)
  for world in [
    any_course(edit rng, rng.between(1, 20)),
    any_world(edit rng, rng.between(1, 20), 1, 20),
  ] {
    meetings = rng.between(1, 5)
    check_plan(world, meetings, [], 0)
    check_plan(world, meetings, any_skip(edit rng, world), rng.below(world.texts.size + 1))
  }
}

test "so it is with a ladder, when texts are skipped or were added after it was built" (seed: u64) {
  var rng = random.new(seed)
  world = any_graded_course(edit rng, rng.between(4, 24))
  for _ in 0..6 {
    check_plan(world, 10, any_skip(edit rng, world), rng.below(world.texts.size / 2))
  }
}

fn check_every_order(world: World, meetings: Int, skip: [Int]) {
  goal = world.texts[world.texts.size - 1]
  is_reachable = world.readers[0].can_reach(goal, [], allowed_texts(world, skip), meetings)
  expect (plan_for(world, meetings, skip) is :path(_)) == is_reachable
}

test "a goal is unreachable only if no order of reading gets there" (seed: u64) {
  var rng = random.new(seed)
  world = any_course(edit rng, 6)
  meetings = rng.between(1, 4)
  check_every_order(world, meetings, [])
  check_every_order(world, meetings, any_skip(edit rng, world))

  graded = any_graded_course(edit rng, 6)
  check_every_order(graded, 10, any_skip(edit rng, graded))
}
