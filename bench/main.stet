// Times the package on a large school, and checks its answers at that size and on real threads.
import nextbook { CoverageTable, School }
import random
import ./synthetic

const text_count = 10_000
const learner_count = 5_000
const plan_count = 100

fn main() {
  school = timed("make up and load {text_count} texts and {learner_count} learners", () => {
    synthetic.school(text_count, learner_count)
  })

  learners = school.learners()
  _ = timed("table for one learner", () => school.coverage_table(learners[..1]))
  _ = timed("table for a class of 30", () => school.coverage_table(learners[..30]))
  everyone = timed("table for everyone", () => school.coverage_table(learners))
  timed("recount 1% of the learners, a pair at a time", () => recount_sample(school, everyone))

  found =
    timed("recommend to each learner", () => learners.sum(one => everyone.recommend(one).size))
  shared = timed("recommend to a class of 30", () => everyone.recommend_for_class(learners[..30]))
  Console.print(
    "{found / learners.size} texts suit the average learner, and {shared.size} the class"
  )

  timed("plan {plan_count} paths", () => plan_sample(school, everyone))
}

// Gives each of some learners a goal that they can't read today.
fn plan_sample(school: School, everyone: CoverageTable) {
  var rng = random.new(2), paths = 0, texts = 0, words = 0
  for learner in school.learners()[..plan_count] {
    readable = Set.of(everyone.recommend(learner).map(item => item.text))
    too_hard = school.texts().filter(text => not readable.has(text))
    goal = rng.choice(too_hard) else panic("nobody in this school can read everything")
    :path(steps) = school.plan(learner, goal) else continue
    paths += 1
    texts += steps.size
    words += steps.sum(step => Int(step.coverage.length))
  }

  Console.print("{paths} goals are reachable, by {texts} texts of {words} running words in all")
}

fn recount_sample(school: School, everyone: CoverageTable) {
  learners = school.learners()
  for text in school.texts() {
    for at in 0..learners.size by 101 {
      if everyone.get(learners[at], text) != school.coverage(learners[at], text) {
        panic("the table differs from a plain count")
      }
    }
  }
}

fn timed<T, E>(label: Str, work: fn() -> T fails E) -> T fails E {
  start = Clock.monotonic()
  answer = work()
  Console.print("{label}: {Clock.monotonic() - start}")
  answer
}
