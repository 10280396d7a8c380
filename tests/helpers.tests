import nextbook { LearnerId, Percent, Plan, School, TextId, Threshold, WordCount }

// Adds a text whose title is its running words.
pub fn add_text(edit school: School, words: Str) -> TextId {
  school.add_text(words, words.words().map(word => (word, 1)))
}

// Adds a text whose title has its id, so that it's never refused as a repeat, whatever its counts.
pub fn add_numbered(edit school: School, counts: [(Str, Int)]) -> TextId {
  school.add_text("text {school.texts().size}", counts)
}

pub fn add_learner(edit school: School, known: Str, percent: Percent) -> LearnerId {
  school.add_learner("learner", known.words().list(), Threshold.percent(percent))
}

pub fn show(counts: [WordCount]) -> Text {
  counts.map(item => "{item.word}:{item.count}").join(" ")
}

pub fn texts_on(plan: Plan) -> List<TextId> {
  :path(steps) = plan else return []
  steps.map(item => item.text)
}

// Spells out all of a plan. A step has its text's title, its coverage without and with its
// glossary, that glossary, and the words that it teaches. A gap has its coverage, its missing words
// and how many of them to teach.
pub fn summary_of(school: School, plan: Plan) -> List<Text> {
  match plan {
    :path(steps) => steps.map(item => {
      coverages = "{item.coverage}, {item.glossed_coverage()}"
      "{name_of(school, item.text)}, {coverages} [{show(item.glossary)}] [{item.learned.join(" ")}]"
    })
    :unreachable(gap) => ["{gap.coverage} [{show(gap.missing)}], teach {gap.words_to_teach}"]
  }
}

// A title says as much as an id, so long as no other text has it.
fn name_of(school: School, text: TextId) -> Str {
  expect school.texts().count(other => school.title(other) == school.title(text)) == 1
  school.title(text)
}
