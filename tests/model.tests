// A slow and obvious school, written from SPEC.md. It keeps each text as its running words, and
// only uses the package in `school`, to load the same data into the real thing.
import nextbook { School, Threshold, WordCount }
import random { Rng }

pub data Reader {
  known: Set<Text>,
  basis_points: Int,
  met: Map<Text, Int> = Map(),
  glossary_limit: Int = 0,
}

pub data World { texts: List<List<Text>>, readers: List<Reader> }

pub fn Reader.count_known(self, text: [Text]) -> Int { text.count(word => @known.has(word)) }

pub fn Reader.suits(self, text: [Text]) -> Bool {
  @count_known(text) * 10_000 >= @basis_points * text.size
}

pub fn Reader.can_read(self, text: [Text]) -> Bool {
  @suits(text) or (@glossary_limit > 0 and @glossary(text).size <= @glossary_limit)
}

// Returns the reader as they'd be if these words counted as known.
pub fn Reader.given(self, glossary: [WordCount]) -> Reader {
  Reader { ..self, known: @known.union(Set.of(glossary.map(item => item.word))) }
}

pub fn commonest_first(text: [Text]) -> List<WordCount> {
  var counts = Map<Text, Int>()
  for word in text { counts.increment(word) }
  all = counts.map((word, count) => WordCount { word, count })
  all.sorted_by(item => (-item.count, item.word[..]))
}

pub fn Reader.glossary(self, text: [Text]) -> List<WordCount> {
  unknown = commonest_first(text.filter(word => not @known.has(word)))
  var size = 0
  while not @given(unknown[..size]).suits(text) { size += 1 }
  copy unknown[..size]
}

// Returns each word of any member's glossary.
pub fn full_sheet(members: [Reader], text: [Text]) -> List<WordCount> {
  glossaries = members.map(member => member.glossary(text))
  commonest_first(text).filter(item => glossaries.any(glossary => glossary.has(item)))
}

pub fn is_spare(item: WordCount, sheet: [WordCount], members: [Reader], text: [Text]) -> Bool {
  rest = sheet.filter(other => other != item)
  members.all(member => member.given(rest).suits(text))
}

// Strikes out the last spare word, until there's none.
pub fn sheet_for(members: [Reader], text: [Text]) -> List<WordCount> {
  var sheet = full_sheet(members, text)
  loop {
    last = sheet.find_last_where(item => is_spare(item, sheet, members, text)) else return sheet
    _ = sheet.remove(last)
  }
}

// Returns the reader as they'd be after reading these texts, a word at a time.
pub fn Reader.after_reading(self, texts: [List<Text>], meetings: Int) -> Reader {
  var later = copy self
  for word in texts.flatten() {
    later.met.increment(word)
    if later.met[word] >= meetings { later.known.add(word) }
  }

  later
}

pub fn Reader.can_read_in_turn(self, texts: [List<Text>], meetings: Int) -> Bool {
  for at, text in texts {
    if not @after_reading(texts[..at], meetings).can_read(text) { return false }
  }

  true
}

// Tries every order of every choice of the other texts.
pub fn Reader.can_reach(
  self,
  goal: [Text],
  done: [List<Text>],
  others: [List<Text>],
  meetings: Int,
) -> Bool {
  now = @after_reading(done, meetings)
  if now.can_read(goal) { return true }
  for at, text in others {
    rest = others[..at] + others[at + 1..]
    if now.can_read(text) and @can_reach(goal, done + [text], rest, meetings) { return true }
  }

  false
}

// The last `late` texts are added after the learners.
pub fn World.school(self, late: Size = 0) -> School {
  var school = School.new()
  for text in @texts[..@texts.size - late] { add_words(edit school, text) }
  for reader in @readers { add_reader(edit school, reader) }
  for text in @texts.last_items(late) { add_words(edit school, text) }
  school
}

pub fn add_reader(edit school: School, reader: Reader) {
  known = reader.known.keys()
  threshold = Threshold { basis_points: reader.basis_points }
  _ = school.add_learner("learner", known.map(word => word[..]), threshold)
}

pub fn add_words(edit school: School, text: [Text]) {
  _ = school.add_text("text {school.texts().size}", text.map(word => (word[..], 1)))
}

// Words with low numbers are commoner, both in texts and in vocabularies.
pub fn any_world(edit rng: Rng, texts: Size, readers: Size, words: Size) -> World {
  World {
    texts: List.filled_by(texts, _ => any_words(edit rng, rng.between(1, words), words)),
    readers: List.filled_by(readers, _ => any_reader(edit rng, words)),
  }
}

fn any_reader(edit rng: Rng, words: Size) -> Reader {
  // Round thresholds make for texts that are exactly on them.
  basis_points = if rng.chance(0.7) { 1000 * rng.between(0, 10) } else { rng.between(0, 10_000) }
  Reader { known: Set.of(any_words(edit rng, rng.below(words + 1), words)), basis_points }
}

fn any_words(edit rng: Rng, count: Size, words: Size) -> List<Text> {
  List.filled_by(count, _ => "w{rng.below(rng.between(1, words))}")
}

// Makes one beginner, and texts that each go a little beyond the one before, so that paths are
// often long. The hardest text is the last, and the others are shuffled.
pub fn any_course(edit rng: Rng, text_count: Size) -> World {
  var texts = List.filled_by(text_count, level => {
    List.filled_by(rng.between(4, 16), _ => "w{level + rng.below(5)}")
  })

  rng.shuffle(edit texts[..text_count - 1])
  known = Set.of(List.filled_by(rng.between(3, 5), word => "w{word}"))
  World { texts, readers: [Reader { known, basis_points: 1000 * rng.between(2, 8) }] }
}

// Makes a course that's large enough for a ladder, and whose words come often enough to be learned
// in ten meetings. Every text has the same 64 common words, and the first few have little else. The
// two readers share a threshold, and may each lack a few of those words.
pub fn any_graded_course(edit rng: Rng, text_count: Size) -> World {
  common = List.filled_by(64, word => "common{word}")
  var texts = List.filled_by(text_count, at => {
    var words = copy common
    level = at / 3
    for word in max(level - 2, 0)..=level { words.grow_by(rng.between(4, 6), "w{word}") }
    words.grow_by(rng.below(2), "w{rng.below(text_count)}")
    words
  })

  rng.shuffle(edit texts[..text_count - 1])
  basis_points = 100 * rng.between(87, 91)
  readers = List.filled_by(2, _ => {
    known = Set.of(common[rng.below(2)..] + ["w{rng.below(text_count)}"])
    Reader { known, basis_points }
  })

  World { texts, readers }
}

// Makes a reader who lacks a few of the last text's words, and other texts that each show some of
// them about often enough. A long one tends to teach more than is needed.
pub fn any_near_goal(edit rng: Rng, text_count: Size, meetings: Int) -> World {
  var texts = List.filled_by(text_count - 1, _ => {
    share = rng.float()
    var words = List<Text>()
    for word in 0..8 {
      if rng.chance(share) { words.grow_by(meetings + rng.between(-1, 1), "w{word}") }
    }

    words + List.filled(words.size + rng.between(1, 3 * meetings), "common")
  })

  var goal = List<Text>()
  for word in 0..8 { goal.grow_by(rng.between(1, 3), "w{word}") }
  texts.push(goal + List.filled(goal.size - rng.between(1, 8), "common"))
  basis_points = rng.choice([5000, 5000, 6000]) else 0
  World { texts, readers: [Reader { known: Set.of(["common"]), basis_points }] }
}
