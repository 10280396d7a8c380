// Times ten weeks at a large school, and then some calls with glossaries. Only the package's calls
// are timed, and not making up the data.
//
// With the argument `check`, the digest covers the whole of every answer and not just its start,
// and part of each week's table is counted again a pair at a time.
import nextbook { CoverageTable, LearnerId, School, TextId, Threshold }
import random { Rng }
import ./digest { Digest }
import ./synthetic { Language }

const text_count = 10_000
const learner_count = 5_000
const class_size = 20
const weeks = 10

data Pupil { id: LearnerId, level: Int, threshold: Threshold }

type Stopwatch { spent: Map<Text, Duration> = Map() }

fn Stopwatch.time<T, E>(edit self, job: Str, work: fn() -> T fails E) -> T fails E {
  start = Clock.monotonic()
  answer = work()
  elapsed = Clock.monotonic() - start
  @spent.get_or_insert(job, 0s) += elapsed
  answer
}

type Term {
  is_checked: Bool,
  rng: Rng,
  school: School = School.new(),
  pupils: List<Pupil> = [],
  watch: Stopwatch = Stopwatch {},
  digest: Digest = Digest {},
  recommended: Int = 0,
  path_sizes: List<Int> = [],
}

fn main() {
  var term = Term { is_checked: Env.args().any(arg => arg == "check"), rng: random.new(1) }
  language = Language.new(edit term.rng)
  for _ in 0..text_count { term.add_text(language, "load texts") }
  for _ in 0..learner_count { term.add_pupil(language) }

  by_level = term.pupils.sorted_by(pupil => pupil.level).map(pupil => pupil.id)
  classes = by_level.chunks(class_size).list()
  planners = term.rng.sample(term.pupils, 100 * weeks)
  for week in 0..weeks {
    for _ in 0..20 { term.add_text(language, "add texts") }
    term.teach(language)
    everyone = term.count_everyone()
    term.recommend(everyone, classes)
    term.recommend_afresh(classes)
    for pupil in planners.chunk(week, 100) { term.plan(everyone, pupil) }
  }

  term.report()
  term.use_glossaries(classes)
}

// How many items of each answer go into the digest.
fn Term.items_read(self) -> Size {
  if @is_checked { 1 << 32 } else { 10 }
}

fn Term.add_text(edit self, language: Language, job: Str) {
  names = synthetic.any_names(edit @rng)
  counts = language.any_text(edit @rng, names)
  _ = @watch.time(job, () => @school.add_text(names[0], counts))
}

fn Term.add_pupil(edit self, language: Language) {
  level = synthetic.any_level(edit @rng)
  known = language.any_vocabulary(edit @rng, level)
  threshold = Threshold.percent(@rng.between(95, 98))
  name = "learner {@pupils.size}"
  id = @watch.time("load learners", () => @school.add_learner(name, known, threshold))
  @pupils.push(Pupil { id, level, threshold })
}

fn Term.teach(edit self, language: Language) {
  for pupil in @pupils {
    words = language.any_lesson(edit @rng, pupil.level, 20)
    @watch.time("teach", () => @school.learn(pupil.id, words))
  }
}

fn Term.count_everyone(edit self) -> CoverageTable {
  everyone = @watch.time("count everyone", () => @school.coverage_table(@school.learners()))
  if not @is_checked { return everyone }
  for at in @school.texts().size % 499..@pupils.size by 499 {
    for text in @school.texts() {
      coverage = everyone.get(@pupils[at].id, text)
      if coverage != @school.coverage(@pupils[at].id, text) {
        panic("the table differs from a plain count")
      }

      @digest.add_coverage(coverage)
    }
  }

  everyone
}

fn Term.recommend(edit self, everyone: CoverageTable, classes: [[LearnerId]]) {
  for pupil in @pupils {
    found = @watch.time("recommend to learners", () => everyone.recommend(pupil.id))
    @recommended += found.size
    @digest.add_recommendations(found, @items_read())
  }

  for members in classes {
    found = @watch.time("recommend to classes", () => everyone.recommend_for_class(members))
    @digest.add_recommendations(found, @items_read())
  }
}

fn Term.recommend_afresh(edit self, classes: [[LearnerId]]) {
  for pupil in @rng.sample(@pupils, 50) {
    found = @watch.time("learners afresh", () => {
      @school.coverage_table([pupil.id]).recommend(pupil.id)
    })

    @digest.add_recommendations(found, @items_read())
  }

  for _ in 0..10 {
    members = classes[@rng.below(classes.size)]
    found = @watch.time("classes afresh", () => {
      @school.coverage_table(members).recommend_for_class(members)
    })

    @digest.add_recommendations(found, @items_read())
  }
}

// The goal is the nearest, the middle or the farthest of some texts that are too hard.
fn Term.plan(edit self, everyone: CoverageTable, pupil: Pupil) {
  var readable = List<TextId>(), too_hard = List<TextId>()
  for text in @school.texts() {
    is_readable = everyone.get(pupil.id, text).meets(pupil.threshold)
    if is_readable { readable.push(text) } else { too_hard.push(text) }
  }

  goals = @rng.sample(too_hard, 30).sorted_by(text => {
    coverage = everyone.get(pupil.id, text)
    F64(coverage.known) / F64(coverage.length)
  })

  goal = goals[(goals.size - 1) * @rng.below(3) / 2]
  skip = @rng.sample(readable, 30)
  plan = @watch.time("plan", () => @school.plan(pupil.id, goal, skip: skip))
  if plan is :path(steps) { @path_sizes.push(steps.size) }
  @digest.add_plan(plan, @items_read())
}

fn Term.report(self) {
  var total = 0s
  for job, spent in @watch.spent {
    Console.print("{job}: {spent.ms()} ms")
    total += spent
  }

  Console.print("in all: {total.ms()} ms")
  Console.print("{@recommended / (weeks * learner_count)} texts suit the average learner")
  sizes = @path_sizes.sorted()
  quartiles = [1, 2, 3].map(quarter => sizes[sizes.size * quarter / 4])
  Console.print(
    "{sizes.size} goals are reachable, and their paths' quartiles are {quartiles} texts"
  )
  Console.print("digest: {@digest.value.hex(16)}")
}

// The classes range from the weakest to the strongest, and one member of each aims for a novel.
fn Term.use_glossaries(edit self, classes: [[LearnerId]]) {
  chosen = List.filled_by(5, at => classes[(classes.size - 1) * at / 4])
  novels = @school.texts().filter(text => @school.coverage(chosen[0][0], text).length >= 30_000)
  var digest = Digest {}
  for limit in [10, 100, 1000] {
    var recommending = 0s, planning = 0s
    for members in chosen {
      goal = novels[@rng.below(novels.size)]
      start = Clock.monotonic()
      found = @school.recommend_for_class_with_glossary(members, limit)
      middle = Clock.monotonic()
      plan = @school.plan(members[0], goal, glossary_limit: limit)
      planning = max(planning, Clock.monotonic() - middle)
      recommending = max(recommending, middle - start)
      digest.add_glossed(found, @items_read())
      digest.add_plan(plan, @items_read())
    }

    Console.print(
      "a limit of {limit}: at most {recommending.ms()} ms for a class, {planning.ms()} ms for a plan"
    )
  }

  Console.print("digest with glossaries: {digest.value.hex(16)}")
}
