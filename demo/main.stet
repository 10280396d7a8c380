// A small school, with five texts and two learners.
import nextbook { GlossaryLimit, LearnerId, Recommendation, School, TextId, Threshold, WordCount }

fn main() {
  var school = School.new()
  _ = school.add_text("Nire etxea", [("izan", 40), ("etxe", 30), ("handi", 26), ("mendi", 4)])
  _ = school.add_text("Herrian", [("izan", 45), ("etxe", 25), ("joan", 27), ("mendi", 3)])
  _ = school.add_text("Mendira", [("izan", 50), ("joan", 35), ("mendi", 30), ("itsaso", 5)])
  sea = school.add_text("Itsasoa", [("izan", 90), ("itsaso", 70), ("mendi", 36), ("olatu", 4)])
  whale = school.add_text("Balea", [("itsaso", 60), ("balea", 25), ("ontzi", 13), ("olatu", 2)])

  ane = school.add_learner("Ane", ["izan", "etxe", "handi", "joan"], Threshold.percent(95))
  jon = school.add_learner("Jon", ["izan", "etxe", "joan", "mendi"], Threshold.percent(90))

  counted = school.coverage_table(school.learners())
  for text in school.texts() {
    Console.print(
      "{school.title(text)}: Ane {counted.get(ane, text)}, Jon {counted.get(jon, text)}"
    )
  }

  Console.print("\nFor Ane: {titles(school, counted.recommend(ane))}")
  Console.print("For Jon: {titles(school, counted.recommend(jon))}")
  Console.print("For both: {titles(school, counted.recommend_for_class([ane, jon]))}")

  print_plan(school, ane, sea)
  print_plan(school, ane, whale)

  Console.print("\nFor both, with up to two words on a sheet:")
  for item in school.recommend_for_class_with_glossary([ane, jon], 2) {
    Console.print("{school.title(item.text)}: {item.glossed_coverage}{handed_out(item.glossary)}")
  }

  print_plan(school, ane, whale, glossary_limit: 2)
}

fn titles(school: School, found: [Recommendation]) -> Text {
  found.map(item => school.title(item.text)).join(", ")
}

fn handed_out(glossary: [WordCount]) -> Text {
  if glossary.is_empty() { "" } else { " (glossary: {glossary.map(item => item.word).join(", ")})" }
}

fn print_plan(school: School, learner: LearnerId, goal: TextId, glossary_limit: GlossaryLimit = 0) {
  Console.print("\n{school.name(learner)} wants to read {school.title(goal)}.")
  match school.plan(learner, goal, meetings: 5, glossary_limit: glossary_limit) {
    :path(steps) => for at, step in steps {
      learned = if step.learned.is_empty() { "nothing" } else { step.learned.join(", ") }
      knows = "{step.coverage}{handed_out(step.glossary)}"
      Console.print("{at + 1}. {school.title(step.text)}: knows {knows}, learns {learned}")
    }
    :unreachable(gap) => {
      words = gap.missing.map(item => item.word)
      Console.print("Reading only gets to {gap.coverage}. Missing: {words.join(", ")}")
      Console.print("It's enough to teach: {words[..gap.words_to_teach].join(", ")}")
    }
  }
}
