import nextbook { Coverage, LearnerId, Percent, Plan, School, Step, TextId, Threshold, WordCount }

// Adds a text whose title is its running words.
pub fn add_text(edit school: School, words: Str) -> TextId {
  school.add_text(words, words.words().map(word => (word, 1)))
}

// Adds a text whose title has its id, so that it's never refused as a repeat, whatever its counts.
pub fn add_numbered(edit school: School, counts: [(Str, Int)]) -> TextId {
  school.add_text("text {school.texts().size}", counts)
}

pub fn add_learner(edit school: School, known: Str, percent: Percent) -> LearnerId {
  school.add_learner("learner", known.words().list(), Threshold.percent(percent))
}

pub fn show(counts: [WordCount]) -> Text {
  counts.map(item => "{item.word}:{item.count}").join(" ")
}

pub fn texts_on(plan: Plan) -> List<TextId> {
  :path(steps) = plan else return []
  steps.map(item => item.text)
}

pub fn step(text: TextId, known: u32, length: u32, take learned: List<Text> = []) -> Step {
  Step { text, coverage: Coverage { known, length }, learned }
}

// Describes each step of a path, or else the gap.
pub fn summary_of(school: School, plan: Plan) -> List<Text> {
  match plan {
    :path(steps) => steps.map(item => {
      coverages = "{item.coverage}, {item.glossed_coverage()}"
      "{school.title(item.text)}, {coverages} [{show(item.glossary)}] [{item.learned.join(" ")}]"
    })
    :unreachable(gap) => ["{gap.coverage} [{show(gap.missing)}], teach {gap.words_to_teach}"]
  }
}
