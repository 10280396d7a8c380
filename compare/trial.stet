// Takes a School and the plain version through the same made-up history, and panics if an answer
// differs.
import nextbook { LearnerId, School, TextId, Threshold }
import random { Rng }
import ./plain { Book, Reader }

pub data Shape {
  texts: Size,
  learners: Size,
  words: Size,
  longest: Size,         // The most words that a text lists.
  most_count: Int = 20,  // Now and then, a word is listed with a count of up to this.
  terms: Size = 3,       // After each, some of the answers are compared.
  plans: Size = 4,
}

type Trial {
  shape: Shape,
  rng: Rng,
  school: School = School.new(),
  books: List<Book> = [],
  readers: List<Reader> = [],
}

// Returns how many steps the plans had in all.
pub fn run(shape: Shape, seed: u64) -> Int {
  var trial = Trial { shape, rng: random.new(seed) }, steps = 0
  early = trial.rng.choice([0, 0, 1, shape.learners]) else 0
  for _ in 0..early { trial.add_learner() }
  for _ in 0..shape.texts { trial.add_text() }
  for _ in early..shape.learners { trial.add_learner() }
  for term in 0..shape.terms {
    if term > 0 { trial.change() }
    learners = trial.school.learners()
    trial.compare_table(learners)
    trial.compare_table(trial.rng.sample(learners, 1 + term))
    trial.compare_glossaries()
    for _ in 0..shape.plans { steps += trial.compare_plan(0) }
    steps += trial.compare_plan(trial.log_uniform(1, shape.longest))
  }

  steps
}

// Spellings have many lengths, and may differ only at their start, middle or end.
fn spelling(rank: Int) -> Text {
  if rank == 3 {
    ""
  } else {
    "{"ñ".repeat(rank % 7)}{rank / 77}{"a".repeat(rank % 11 * 2)}"
  }
}

fn Trial.log_uniform(edit self, low: Int, high: Int) -> Int {
  (F64(low) * (F64(high + 1) / F64(low)).pow(@rng.float())).to_int_clamped(low, high)
}

fn Trial.any_level(edit self) -> Int { @log_uniform(1 + @shape.words / 40, @shape.words) }

fn Trial.any_basis_points(edit self) -> Int {
  if @rng.chance(0.1) { return @rng.choice([0, 10_000, @rng.below(10_000)]) else 0 }
  @rng.choice([8000, 9000, 9000, 9500]) else 0
}

fn Trial.any_learner(edit self) -> LearnerId { @school.learners()[@rng.below(@readers.size)] }

fn Trial.add_text(edit self) {
  level = @any_level()
  var listed = List<(Text, Int)>()
  for _ in 0..@rng.between(1, @shape.longest) { listed.push((spelling(@log_uniform(1, level)), 1)) }

  for _ in 0..@rng.below(4) {
    rank = if @rng.chance(0.3) { @rng.below(2 * @shape.words) } else { @log_uniform(1, level) }
    listed.push((spelling(rank), @log_uniform(1, @shape.most_count + 1) - 1))
  }

  // Two texts may have the same counts, and their titles keep the later from being a repeat.
  counts = listed.map(((word, count)) => (word[..], count))
  @books.push(Book.new(@school.add_text("text {@books.size}", counts), counts))
}

fn Trial.add_learner(edit self) {
  level = @any_level()
  sureness = @rng.choice([1.0, 0.99, 0.99, 0.9, @rng.float()]) else 1.0
  var known = List<Text>()
  for rank in 0..2 * level {
    if @rng.chance(if rank < level { sureness } else { 0.2 }) { known.push(spelling(rank)) }
  }

  for _ in 0..@rng.below(5) { known.push(spelling(@rng.below(3 * @shape.words))) }
  basis_points = @any_basis_points()
  _ = @school.add_learner("learner", known.map(word => word[..]), Threshold { basis_points })
  @readers.push(Reader { known: Set.of(known), basis_points })
}

fn Trial.change(edit self) {
  for _ in 0..@log_uniform(1, 1 + @shape.texts / 2) { @add_text() }
  @add_learner()
  for _ in 0..@shape.learners {
    learner = @any_learner()
    words = List.filled_by(@log_uniform(1, 80), _ => spelling(@log_uniform(1, 3 * @shape.words)))
    match @rng.below(6) {
      0 => {
        @school.forget(learner, words.map(word => word[..]))
        for word in words { _ = @readers[Int(learner)].known.swap_remove(word) }
      }
      1 => {
        basis_points = @any_basis_points()
        @school.set_threshold(learner, Threshold { basis_points })
        @readers[Int(learner)].basis_points = basis_points
      }
      else => {
        @school.learn(learner, words.map(word => word[..]))
        @readers[Int(learner)].known.extend(words)
      }
    }
  }
}

fn Trial.compare_table(edit self, learners: [LearnerId]) {
  counted = @school.coverage_table(learners)
  for learner in @rng.sample(learners, 4 + learners.size / 4) {
    reader = @readers[Int(learner)]
    for book in @books {
      expected = reader.coverage(book)
      if counted.get(learner, book.id) != expected { panic("a count in the table differs") }
      if @school.coverage(learner, book.id) != expected { panic("a single count differs") }
    }

    if counted.recommend(learner) != plain.recommend(@books, [reader]) {
      panic("a learner's recommendations differ")
    }
  }

  members = @rng.sample(learners, @rng.between(1, 4))
  readers = members.map(member => @readers[Int(member)])
  if counted.recommend_for_class(members + members[..1]) != plain.recommend(@books, readers) {
    panic("a class's recommendations differ")
  }
}

fn Trial.compare_glossaries(edit self) {
  members = @rng.sample(@school.learners(), @rng.between(1, 4))
  readers = members.map(member => @readers[Int(member)])
  with_repeat = members + members[..1]
  for _ in 0..4 {
    book = @books[@rng.below(@books.size)]
    if @school.glossary(members[0], book.id) != readers[0].glossary(book) {
      panic("a glossary differs")
    }

    if @school.glossary_for_class(with_repeat, book.id) != plain.sheet(book, readers) {
      panic("a sheet differs")
    }
  }

  limit = @log_uniform(1, @shape.longest + 1) - 1
  if @school.recommend_with_glossary(members[0], limit)
      != plain.recommend_with_glossary(@books, readers[..1], limit) {
    panic("a learner's recommendations with glossaries differ")
  }

  if @school.recommend_for_class_with_glossary(with_repeat, limit)
      != plain.recommend_with_glossary(@books, readers, limit) {
    panic("a class's recommendations with glossaries differ")
  }
}

fn Trial.compare_plan(edit self, glossary_limit: Int) -> Int {
  learner = @any_learner()
  meetings = if @rng.chance(0.6) { 10 } else { @log_uniform(1, 20 * @shape.most_count) }
  skip = @rng.sample(@school.texts(), @log_uniform(1, min(@books.size, 200)) - 1)
  goal = @books[@rng.below(@books.size)]
  reader = @readers[Int(learner)]
  if @school.unknown_words(learner, goal.id) != reader.unknown_words(goal) {
    panic("the unknown words differ")
  }

  order = @compare_path(learner, goal, meetings, skip, [], glossary_limit)

  // The learner reads the start of the path, and perhaps other texts, of which some may repeat.
  texts = @school.texts()
  others = List.filled_by(@log_uniform(1, 40) - 1, _ => texts[@rng.below(texts.size)])
  already_read = order[..@rng.below(order.size + 1)] + others
  order.size + @compare_path(learner, goal, meetings, skip, already_read, glossary_limit).size
}

// Returns the texts on the path, if there is one.
fn Trial.compare_path(
  self,
  learner: LearnerId,
  goal: Book,
  meetings: Int,
  skip: [TextId],
  already_read: [TextId],
  glossary_limit: Int,
) -> List<TextId> {
  plan = @school.plan(learner, goal.id, meetings, skip, already_read, glossary_limit)
  reader = Reader { ..@readers[Int(learner)], glossary_limit }
  expected = plain.plan(@books, reader, goal, meetings, skip, already_read)
  if plan != expected { panic("a plan differs") }
  if plan is :path(steps) { steps.map(step => step.text) } else { [] }
}
