// A slow and obvious reader, written from the rules. A text is a list of its running words. This
// takes only the type WordCount from the package, and none of its code.
import nextbook { WordCount }

pub data Reader {
  known: Set<Text>,
  basis_points: Int,
  met: Map<Text, Int> = Map(),
  glossary_limit: Int = 0,
}

pub fn Reader.count_known(self, text: [Text]) -> Int { text.count(word => @known.has(word)) }

pub fn Reader.suits(self, text: [Text]) -> Bool {
  @count_known(text) * 10_000 >= @basis_points * text.size
}

pub fn Reader.can_read(self, text: [Text]) -> Bool {
  @suits(text) or (@glossary_limit > 0 and @glossary(text).size <= @glossary_limit)
}

// Returns the reader as they'd be if these words counted as known.
pub fn Reader.given(self, glossary: [WordCount]) -> Reader {
  Reader { ..self, known: @known.union(Set.of(glossary.map(item => item.word))) }
}

pub fn commonest_first(text: [Text]) -> List<WordCount> {
  var counts = Map<Text, Int>()
  for word in text { counts.increment(word) }
  all = counts.map((word, count) => WordCount { word, count })
  all.sorted_by(item => (-item.count, item.word[..]))
}

pub fn Reader.glossary(self, text: [Text]) -> List<WordCount> {
  unknown = commonest_first(text.filter(word => not @known.has(word)))
  var size = 0
  while not @given(unknown[..size]).suits(text) { size += 1 }
  copy unknown[..size]
}

// Returns each word of any member's glossary.
pub fn full_sheet(members: [Reader], text: [Text]) -> List<WordCount> {
  glossaries = members.map(member => member.glossary(text))
  commonest_first(text).filter(item => glossaries.any(glossary => glossary.has(item)))
}

pub fn is_spare(item: WordCount, sheet: [WordCount], members: [Reader], text: [Text]) -> Bool {
  rest = sheet.filter(other => other != item)
  members.all(member => member.given(rest).suits(text))
}

// Strikes out the last spare word, until there's none.
pub fn sheet_for(members: [Reader], text: [Text]) -> List<WordCount> {
  var sheet = full_sheet(members, text)
  loop {
    last = sheet.find_last_where(item => is_spare(item, sheet, members, text)) else return sheet
    _ = sheet.remove(last)
  }
}

// Returns the reader as they'd be after reading these texts, a word at a time.
pub fn Reader.after_reading(self, texts: [List<Text>], meetings: Int) -> Reader {
  var later = copy self
  for word in texts.flatten() {
    later.met.increment(word)
    if later.met[word] >= meetings { later.known.add(word) }
  }

  later
}

pub fn Reader.can_read_in_turn(self, texts: [List<Text>], meetings: Int) -> Bool {
  for at, text in texts {
    if not @after_reading(texts[..at], meetings).can_read(text) { return false }
  }

  true
}

// Tries every order of every choice of the other texts.
pub fn Reader.can_reach(
  self,
  goal: [Text],
  done: [List<Text>],
  others: [List<Text>],
  meetings: Int,
) -> Bool {
  now = @after_reading(done, meetings)
  if now.can_read(goal) { return true }
  for at, text in others {
    rest = others[..at] + others[at + 1..]
    if now.can_read(text) and @can_reach(goal, done + [text], rest, meetings) { return true }
  }

  false
}
