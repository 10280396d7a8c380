// The package's answers, worked out plainly from spellings. It has no index, and shares only the
// types of its answers with the package.
import nextbook {
  Coverage, Gap, GlossedRecommendation, Plan, Recommendation, Step, TextId, WordCount,
}

pub data Book { id: TextId, counts: Map<Text, Int>, length: Int }

// `met` is how often each word has been met, in the texts already read and along a path.
pub data Reader {
  known: Set<Text>,
  basis_points: Int,
  met: Map<Text, Int> = Map(),
  glossary_limit: Int = 0,
}

pub fn Book.new(id: TextId, listed: [(Str, Int)]) -> Book {
  var counts = Map<Text, Int>()
  for (word, count) in listed {
    if count > 0 { counts.get_or_insert(word, 0) += count }
  }

  Book { id, counts, length: listed.sum(((_, count)) => count) }
}

pub fn Reader.coverage(self, book: Book) -> Coverage {
  var known = 0
  for word, count in book.counts {
    if @known.has(word) { known += count }
  }

  Coverage { known: u32(known), length: u32(book.length) }
}

fn Reader.is_enough(self, known: Int, book: Book) -> Bool {
  known * 10_000 >= @basis_points * book.length
}

fn Reader.can_read(self, book: Book) -> Bool {
  @is_enough(@coverage(book).known, book)
    or (@glossary_limit > 0 and @glossary(book).size <= @glossary_limit)
}

pub fn Reader.glossary(self, book: Book) -> List<WordCount> {
  var known = Int(@coverage(book).known), glossary = List<WordCount>()
  for item in @unknown_words(book) {
    if @is_enough(known, book) { break }
    known += item.count
    glossary.push(item)
  }

  glossary
}

pub fn Reader.unknown_words(self, book: Book) -> List<WordCount> {
  all = book.counts.map((word, count) => WordCount { word, count })
  all.filter(item => not @known.has(item.word)).sorted_by(item => (-item.count, item.word[..]))
}

// Returns the words that become known.
fn Reader.read_book(edit self, book: Book, meetings: Int) -> List<Text> {
  var learned = List<Text>()
  for word, count in book.counts {
    if @known.has(word) { continue }
    @met.get_or_insert(word, 0) += count
    if @met[word] >= meetings { learned.push(word) }
  }

  @known.extend(learned)
  learned.sorted()
}

pub fn recommend(books: [Book], members: [Reader]) -> List<Recommendation> {
  var found = List<Recommendation>()
  for book in books {
    if not members.all(member => member.can_read(book)) { continue }
    known = members.map(member => member.coverage(book).known)
    coverage = Coverage { known: known.min() else continue, length: u32(book.length) }
    total_unknown = known.sum(count => book.length - count)
    found.push(Recommendation { text: book.id, coverage, total_unknown })
  }

  found.sort_with((a, b) => {
    i128(a.total_unknown) * b.coverage.length > i128(b.total_unknown) * a.coverage.length
  })

  found
}

pub fn sheet(book: Book, members: [Reader]) -> List<WordCount> {
  all = Set.of(members.flat_map(member => member.glossary(book))).keys()
  var words = all.sorted_by(item => (-item.count, item.word[..]))
  var known = members.map(member => member.coverage(book).known + member.count_unknown(words))
  for at in reverse 0..words.size {
    without =
      List.filled_by(members.size, who => known[who] - members[who].count_unknown([words[at]]))
    if every who, member in members { member.is_enough(without[who], book) } {
      _ = words.remove(at)
      known = without
    }
  }

  words
}

fn Reader.count_unknown(self, words: [WordCount]) -> Int {
  words.sum(item => if @known.has(item.word) { 0 } else { item.count })
}

pub fn recommend_with_glossary(
  books: [Book],
  members: [Reader],
  limit: Int,
) -> List<GlossedRecommendation> {
  // Every text suits a threshold of 0, so this has them all in the usual order.
  all = recommend(books, members.map(member => Reader { ..member, basis_points: 0 }))
  var found = List<GlossedRecommendation>()
  for Recommendation { text, coverage, total_unknown } in all {
    book = books[Int(text)]
    glossary = sheet(book, members)
    if glossary.size > limit { continue }
    known = members.map(member => member.coverage(book).known + member.count_unknown(glossary))
    glossed_coverage = Coverage { ..coverage, known: u32(known.min() else continue) }
    found.push(GlossedRecommendation { text, coverage, total_unknown, glossary, glossed_coverage })
  }

  found.sorted_by(item => item.glossary.size)
}

pub fn plan(
  books: [Book],
  take reader: Reader,
  goal: Book,
  meetings: Int,
  skip: [TextId],
  already_read: [TextId],
) -> Plan {
  for book in books {
    if book.id != goal.id and already_read.has(book.id) { _ = reader.read_book(book, meetings) }
  }

  if reader.can_read(goal) { return :path(walk(books, reader, [Int(goal.id)], meetings)) }
  others = books
    .map(book => book.id)
    .filter(id => id != goal.id and not skip.has(id) and not already_read.has(id))
  allowed = others.map(id => Int(id))
  eventual = read_everything(books, reader, allowed, meetings)
  if not eventual.can_read(goal) { return :unreachable(find_gap(eventual, goal)) }

  var order = choose(books, reader, eventual, allowed, goal, meetings) + [Int(goal.id)]
  for at in reverse 0..order.size - 1 {
    without = order[..at] + order[at + 1..]
    if walk(books, reader, without, meetings).size == without.size { order = without }
  }

  for at in allowed {
    direct = [at, Int(goal.id)]
    is_shorter = length_of(books, direct) < length_of(books, order)
    if is_shorter and walk(books, reader, direct, meetings).size == 2 { order = direct }
  }

  :path(walk(books, reader, order, meetings))
}

fn length_of(books: [Book], order: [Int]) -> Int { order.sum(at => books[at].length) }

fn read_everything(
  books: [Book],
  take reader: Reader,
  take unread: List<Int>,
  meetings: Int,
) -> Reader {
  loop {
    readable = unread.filter(at => reader.can_read(books[at]))
    if readable.is_empty() { return reader }
    unread.retain(at => not reader.can_read(books[at]))
    for at in readable { _ = reader.read_book(books[at], meetings) }
  }
}

fn choose(
  books: [Book],
  take reader: Reader,
  eventual: Reader,
  take unread: List<Int>,
  goal: Book,
  meetings: Int,
) -> List<Int> {
  var order = List<Int>()
  while not reader.can_read(goal) {
    readable = unread.filter(at => reader.can_read(books[at]))
    ranked = readable.map(at => (value_of(books[at], reader, eventual, goal, meetings), -at))
    best = -(ranked.max() else panic("the goal is reachable")).1
    _ = reader.read_book(books[best], meetings)
    unread.retain(at => at != best)
    order.push(best)
  }

  order
}

fn value_of(book: Book, reader: Reader, eventual: Reader, goal: Book, meetings: Int) -> (F64, F64) {
  var toward_goal: u64 = 0, in_all: u64 = 0
  for word, count in book.counts {
    if reader.known.has(word) { continue }
    useful = u64(min(count, meetings - (reader.met.get(word) else 0)))
    in_all += useful
    if eventual.known.has(word) { toward_goal += useful * u64(goal.counts.get(word) else 0) }
  }

  (F64(toward_goal) / F64(book.length), F64(in_all) / F64(book.length))
}

// Stops at the first text that's too hard.
fn walk(books: [Book], today: Reader, order: [Int], meetings: Int) -> List<Step> {
  var reader = copy today, steps = List<Step>()
  for at in order {
    book = books[at]
    if not reader.can_read(book) { break }
    (coverage, glossary) = (reader.coverage(book), reader.glossary(book))
    steps.push(Step {
      text: book.id,
      coverage,
      glossary,
      learned: reader.read_book(book, meetings),
    })
  }

  steps
}

fn find_gap(reader: Reader, goal: Book) -> Gap {
  coverage = reader.coverage(goal)
  missing = reader.unknown_words(goal)
  var known = Int(coverage.known), words_to_teach: Size = 0
  while not reader.is_enough(
    known + missing[words_to_teach..].first_items(reader.glossary_limit).sum(item => item.count),
    goal,
  ) {
    known += missing[words_to_teach].count
    words_to_teach += 1
  }

  Gap { coverage, missing, words_to_teach }
}
