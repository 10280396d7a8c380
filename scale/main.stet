// Checks what a school costs as it grows, at sizes that only the built package can reach. Each run
// makes the one check that its arguments name, so that the peak of memory is that check's own. It
// panics if the check fails.
import nextbook { Coverage, Recommendation, School, Threshold }
import ./history { Batch, Texts, any_history, school_of, with_texts_first }
import ./usage

// Each word is in one text in 22, which is just often enough to be thought common.
const scattered_words: List<Batch> = [
  :texts(Texts { count: 4000, language: :basque, length: 1500, spread: :even(32_000) }),
  :learners(1, :basque),
  :texts(Texts { count: 3900, language: :basque, length: 20 }),
]

const second_language: List<Batch> = [
  :texts(Texts { count: 10_500, language: :basque, length: 800 }),
  :learners(1, :basque),
  :texts(Texts { count: 9500, language: :spanish, length: 800 }),
  :learners(5000, :spanish),
]

fn main() {
  match Env.args() {
    ["sentences"] => add_sentences_after_novels()
    ["repeats"] => import_twice()
    ["memory"] => compare_memory("scattered words", scattered_words)
    ["memory", seed] => compare_memory("history {seed}", history_for(seed))
    ["table"] => compare_tables("a second language", second_language)
    ["table", seed] => compare_tables("history {seed}", history_for(seed))
    ["recommend"] => compare_recommending(65_000, 66_000, 5000)
    ["doublings"] => for bits in 16..=19 {
      compare_recommending((1 << bits) - 500, (1 << bits) + 500, 200)
    }
    else => panic("there's no such check")
  }
}

fn history_for(seed: [u8]) -> List<Batch> {
  any_history(seed.to_u64() else panic("that's no seed"))
}

fn add_sentences_after_novels() {
  start = Clock.monotonic()
  forms = List.filled_by(45_000, at => "w{at}")
  var school = School.new()
  novels = List.filled_by(300, novel => {
    counts = List.filled_by(15_000, at => (forms[(150 * novel + at) % forms.size][..], 1))
    school.add_text("novel {novel}", counts)
  })

  ane = school.add_learner("Ane", ["w0"], Threshold.percent(95))
  sentence = forms[..20].map(form => (form[..], 1))
  sentences = List.filled_by(200_000, at => school.add_text("sentence {at}", sentence))
  if school.coverage(ane, novels[0]) != (Coverage { known: 1, length: 15_000 })
      or school.coverage(ane, novels[1]) != (Coverage { known: 0, length: 15_000 })
      or sentences.any(text => school.coverage(ane, text) != Coverage { known: 1, length: 20 }) {
    panic("a count is wrong")
  }

  school.learn(ane, forms[1..19].map(form => form[..]))
  found = school.coverage_table([ane]).recommend(ane)
  if found.map(item => item.text) != sentences
      or found.any(item => item.coverage != Coverage { known: 19, length: 20 }) {
    panic("the recommendations are wrong")
  }

  peak = usage.peak_megabytes()
  Console.print("sentences after novels: {peak} MB, {(Clock.monotonic() - start).ms()} ms")
  if peak > 400 { panic("the sentences took too much memory") }
}

// The second school can use the memory that the first has given back.
fn compare_memory(name: Str, batches: [Batch]) {
  _ = school_of(with_texts_first(batches))
  first = usage.peak_megabytes()
  _ = school_of(batches)
  mixed = usage.peak_megabytes()
  Console.print("{name}: {mixed} MB, and {first} MB with the texts first")
  if mixed > 3 * first { panic("the late texts took many times the memory") }
}

fn compare_tables(name: Str, batches: [Batch]) {
  (first, mixed) = (school_of(with_texts_first(batches)), school_of(batches))
  learners = first.learners()
  (first_time, mixed_time) = usage.time_both(
    () => { _ = first.coverage_table(learners) },
    () => { _ = mixed.coverage_table(learners) },
  )

  Console.print(
    "{name}: a table in {mixed_time.ms()} ms, and {first_time.ms()} ms with the texts first"
  )
  if mixed_time > first_time * 3 { panic("the late texts made the table slow") }

  (expected, counted) = (first.coverage_table(learners), mixed.coverage_table(learners))
  texts = first.texts()
  for learner in learners {
    if counted.recommend(learner) != expected.recommend(learner)
        or texts.any(text => counted.get(learner, text) != expected.get(learner, text)) {
      panic("the order of adding changed an answer")
    }
  }
}

// The larger library begins with the smaller one's texts.
fn compare_recommending(fewer: Size, more: Size, learner_count: Size) {
  (smaller, larger) = (sentence_school(fewer, learner_count), sentence_school(more, learner_count))
  learners = smaller.learners()
  classes = learners.chunks(20).list()
  (before, after) = (smaller.coverage_table(learners), larger.coverage_table(learners))
  check_growth(
    "learners, from {fewer} texts to {more}",
    usage.time_both(
      () => for learner in learners { _ = before.recommend(learner) },
      () => for learner in learners { _ = after.recommend(learner) },
    ),
  )

  check_growth(
    "classes, from {fewer} texts to {more}",
    usage.time_both(
      () => for members in classes { _ = before.recommend_for_class(members) },
      () => for members in classes { _ = after.recommend_for_class(members) },
    ),
  )

  if learners.any(id => among_first(fewer, after.recommend(id)) != before.recommend(id))
      or classes.any(
        ids => among_first(fewer, after.recommend_for_class(ids)) != before.recommend_for_class(ids)
      ) {
    panic("later texts changed the recommendations of earlier ones")
  }
}

fn sentence_school(count: Size, learners: Size) -> School {
  school_of([:texts(Texts { count, language: :basque, length: 30 }), :learners(learners, :basque)])
}

fn among_first(count: Size, found: [Recommendation]) -> List<Recommendation> {
  found.filter(item => Int(item.text) < count)
}

fn check_growth(name: Str, times: (Duration, Duration)) {
  (before, after) = times
  Console.print("recommending to {name}: {before.ms()} ms, and then {after.ms()} ms")
  if after > before * 2 { panic("a few more texts made recommending slow") }
}

fn import_twice() {
  var school = School.new()
  words = List.filled_by(200_000, at => "w{at}")
  start = usage.processor_time()
  ids = words.map(word => school.add_text("Esaldia", [("izan", 19), (word[..], 1)]))
  middle = usage.processor_time()
  for at, word in words {
    _ = school.add_text("Esaldia", [("izan", 19), (word[..], 1)]) catch refusal {
      if refusal != :repeat(ids[at]) { panic("a repeat was refused for the wrong reason") }
      continue
    }

    panic("a repeat was accepted")
  }

  (first, again) = (middle - start, usage.processor_time() - middle)
  Console.print("texts with one title: added in {first.ms()} ms, and refused in {again.ms()} ms")
  if max(first, again) > 2s { panic("looking for repeats is slow") }
}
