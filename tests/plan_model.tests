// Compares plans with the model. In each world, the first reader aims for the last text.
import nextbook { Coverage, Gap, Plan, Step }
import random { Rng }
import ./loading { school_of }
import ./model { Reader }
import ./worlds { World, any_course, any_graded_course, any_near_goal, any_world }

// The texts go by their positions.
data Request {
  meetings: Int,
  skip: List<Int> = [],
  already_read: List<Int> = [],
  glossary_limit: Int = 0,
}

fn plan_for(world: World, request: Request, late: Size = 0) -> Plan {
  school = school_of(world, late)
  texts = school.texts()
  skip = request.skip.map(at => texts[at])
  already_read = request.already_read.map(at => texts[at])
  school.plan(
    school.learners()[0],
    texts[texts.size - 1],
    request.meetings,
    skip,
    already_read,
    request.glossary_limit,
  )
}

fn check_plan(world: World, request: Request, late: Size) {
  match plan_for(world, request, late) {
    :path(steps) => check_path(world, request, steps)
    :unreachable(gap) => check_gap(world, request, gap)
  }
}

// Lists some of the texts other than the goal.
fn texts_where(world: World, is_chosen: fn(Int) -> Bool) -> List<List<Text>> {
  List.filled_by(world.texts.size - 1, at => at).filter(is_chosen).map(at => world.texts[at])
}

fn Request.allows(self, text: Int) -> Bool { not @skip.has(text) and not @already_read.has(text) }

fn allowed_texts(world: World, request: Request) -> List<List<Text>> {
  texts_where(world, at => request.allows(at))
}

fn reader_at_start(world: World, request: Request) -> Reader {
  earlier = texts_where(world, at => request.already_read.has(at))
  reader = Reader { ..world.readers[0], glossary_limit: request.glossary_limit }
  reader.after_reading(earlier, request.meetings)
}

fn any_texts(edit rng: Rng, world: World) -> List<Int> {
  List.filled_by(rng.below(4), _ => rng.below(world.texts.size))
}

// The same texts are skipped with nothing read, and then with some texts read. Each request is made
// without glossaries, and with them.
fn any_requests(edit rng: Rng, world: World, meetings: Int) -> List<Request> {
  skip = any_texts(edit rng, world)
  plain: List<Request> = [
    Request { meetings, skip },
    Request { meetings, skip, already_read: any_texts(edit rng, world) },
  ]
  plain + plain.map(request => Request { ..request, glossary_limit: rng.between(1, 3) })
}

fn check_path(world: World, request: Request, steps: [Step]) {
  numbers = steps.map(step => Int(step.text))
  expect numbers.last() == world.texts.size - 1
  expect Set.of(numbers).size == steps.size
  expect numbers[..steps.size - 1].all(number => request.allows(number))

  (start, meetings) = (reader_at_start(world, request), request.meetings)
  texts = numbers.map(number => world.texts[number])
  for at, step in steps {
    reader = start.after_reading(texts[..at], meetings)
    later = start.after_reading(texts[..at + 1], meetings)
    expect reader.can_read(texts[at])
    expect step.coverage
      == Coverage { known: u32(reader.count_known(texts[at])), length: u32(texts[at].size) }
    expect step.glossary == reader.glossary(texts[at])
    expect step.glossary.size <= request.glossary_limit
    known = reader.given(step.glossary).count_known(texts[at])
    expect step.glossed_coverage() == Coverage { ..step.coverage, known: u32(known) }
    expect step.learned == later.known.difference(reader.known).keys().sorted()
  }

  for left_out in 0..texts.size - 1 {
    expect not start.can_read_in_turn(texts[..left_out] + texts[left_out + 1..], meetings)
  }

  (on_the_way, goal) = (texts[..texts.size - 1], texts[texts.size - 1])
  for text in allowed_texts(world, request) {
    if start.can_read_in_turn([text, goal], meetings) {
      expect on_the_way.flatten().size <= text.size
    }
  }
}

fn check_gap(world: World, request: Request, gap: Gap) {
  var unread = allowed_texts(world, request), reader = reader_at_start(world, request)
  goal = world.texts[world.texts.size - 1]
  while unread.find_where(text => reader.can_read(text)) is some(at) {
    reader = reader.after_reading([unread.remove(at)], request.meetings)
  }

  expect not reader.can_read(goal)
  expect gap.coverage == Coverage { known: u32(reader.count_known(goal)), length: u32(goal.size) }

  missing = gap.missing.map(item => item.word)
  expect missing.sorted() == Set.of(goal).difference(reader.known).keys().sorted()
  expect gap.missing.all(item => item.count == goal.count(word => word == item.word))

  reader.known.extend(missing[..gap.words_to_teach - 1])
  expect not reader.can_read(goal)

  reader.known.add(missing[gap.words_to_teach - 1])
  expect reader.can_read(goal)

  var taught = copy world
  taught.readers[0].known.extend(missing[..gap.words_to_teach])
  expect plan_for(taught, request) is :path(_)
}

test "every step is readable and needed, and every gap has the right words" (seed: u64) {
  var rng = random.new(seed)
  for world in [
    any_course(edit rng, rng.between(1, 20)),
    any_world(edit rng, rng.between(1, 20), 1, 20),
  ] {
    meetings = rng.between(1, 5)
    check_plan(world, Request { meetings }, 0)
    for request in any_requests(edit rng, world, meetings) {
      check_plan(world, request, rng.below(world.texts.size + 1))
    }
  }
}

test "so it is with a ladder, when texts are skipped, read or added after it's built" (seed: u64) {
  var rng = random.new(seed)
  world = any_graded_course(edit rng, rng.between(4, 24))
  for _ in 0..6 {
    for request in any_requests(edit rng, world, 10) {
      check_plan(world, request, rng.below(world.texts.size / 2))
    }
  }
}

test "no path to a near goal is longer than one text that would do" (seed: u64) {
  var rng = random.new(seed)
  meetings = rng.choice([1, 2, 3, 10]) else 1
  world = any_near_goal(edit rng, rng.between(2, 12), meetings)
  for request in any_requests(edit rng, world, meetings) { check_plan(world, request, 0) }
}

fn check_every_order(world: World, request: Request) {
  goal = world.texts[world.texts.size - 1]
  start = reader_at_start(world, request)
  is_reachable = start.can_reach(goal, [], allowed_texts(world, request), request.meetings)
  expect (plan_for(world, request) is :path(_)) == is_reachable
}

test "a goal is unreachable only if no order of reading gets there" (seed: u64) {
  var rng = random.new(seed)
  world = any_course(edit rng, 6)
  meetings = rng.between(1, 4)
  check_every_order(world, Request { meetings })
  for request in any_requests(edit rng, world, meetings) { check_every_order(world, request) }

  graded = any_graded_course(edit rng, 6)
  for request in any_requests(edit rng, graded, 10) { check_every_order(graded, request) }
}

test "a goal stays within reach, however often its learner stops to plan again" (seed: u64) {
  var rng = random.new(seed)
  for (world, meetings) in [
    (any_course(edit rng, rng.between(1, 20)), rng.between(1, 5)),
    (any_graded_course(edit rng, rng.between(4, 24)), 10),
  ] {
    var request = Request { meetings, skip: any_texts(edit rng, world), glossary_limit: each(0, 1) }
    while plan_for(world, request) is :path(steps) and steps.size > 1 {
      finished = steps[..rng.between(1, steps.size)]
      request.already_read += finished.map(step => Int(step.text))
      expect plan_for(world, request) is :path(_)
    }
  }
}

test "allowing a longer glossary never puts a goal out of reach" (seed: u64) {
  var rng = random.new(seed)
  world = any_course(edit rng, rng.between(1, 20))
  request = Request { meetings: rng.between(1, 12), skip: any_texts(edit rng, world) }
  are_reachable = [0, 1, 2, 3, 4, Int.max_value()].map(glossary_limit => {
    plan_for(world, Request { ..request, glossary_limit }) is :path(_)
  })

  expect are_reachable.is_sorted() and are_reachable.last() == true
}
