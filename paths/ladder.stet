// Keeps the reading that's open to nearly everyone with a given threshold.
//
// A plan has to know what its learner could learn by reading all that they can. Once someone knows
// a few hundred of the commonest words, that comes out almost the same whoever they are. So a
// ladder does that reading once, in rounds, starting from just those "seed" words.
//
// A plan can't use the texts that it skips. It takes them out of the ladder, with each word that
// depended on them, each text that depended on those words, and so on. What's left can still be
// read in the ladder's order, so the plan's search goes on from there, and ends where it would have
// anyway.
import ../core/dictionary { WordId }
import ../core/entries { Entry }
import ../core/library { Library }
import ../core/threshold { Threshold }
import ../core/vocabulary { Vocabulary }
import ./memory { Memory, usual_meetings }
import ./search { Search }
import ./sieve { Sieve }

const safe_risk = 12

// After this many rounds of one climb, nothing more is put off, since each round looks at all that
// is.
const patience = 300

const unread: u32 = 0
const no_round = u32.max_value()

pub type Ladder {
  threshold: Threshold,
  pub readonly seed_size: Size,
  top: Search,  // As it is after the last round. Only the texts that are unread are allowed.
  round: u32 = 0,
  // For each text, the round that reads it, and how many more running words could be unknown then.
  text_rounds: List<u32>,
  margins: List<u32>,
  // For each word, the round after which it counts as known, and its meetings by then, up to 255.
  word_rounds: List<u32>,
  meetings: List<u8>,
}

pub fn Ladder.new(library: Library, threshold: Threshold, seed_size: Size) -> Ladder {
  word_count = library.dictionary.word_count()
  var seed = Vocabulary.new()
  seed.add_all(List.filled_by(seed_size, word => WordId(word)), word_count)
  top = Search.new(library, Memory.new(word_count, seed, usual_meetings), seed, threshold, [])
  var ladder = Ladder {
    threshold,
    seed_size,
    text_rounds: List.filled(library.index.counter_count(), unread),
    margins: List.filled(library.texts.size, 0),
    word_rounds: List.filled_by(word_count, word => if word < seed_size { 0 } else { no_round }),
    meetings: List.filled(word_count, 0),
    top,
  }

  ladder.climb(library)
  ladder
}

pub fn Ladder.texts_read(self) -> Int { @text_rounds.count(round => round != unread) }

// Counts the words up to this number that the ladder doesn't teach.
pub fn Ladder.untaught(self, end: Size) -> Int {
  @word_rounds[..end].count(round => round == no_round)
}

// Takes in the library's newest text.
pub fn Ladder.add_text(edit self, library: Library) {
  @text_rounds.grow_to(library.index.counter_count(), unread)
  @margins.push(0)
  @word_rounds.grow_to(library.dictionary.word_count(), no_round)
  @meetings.grow_to(library.dictionary.word_count(), 0)
  @top.add_text(library, @threshold)
  @climb(library)
}

// Reads all that can be read. Texts that are barely readable and words that are barely learned are
// put off while there are others, so that little depends on any one text.
fn Ladder.climb(edit self, library: Library) {
  var sieve = Sieve.new(), ripe = List<WordId>()
  var most_in_one_text = List.filled(@meetings.size, u8(0))
  first_round = @round
  while not (@top.opened.is_empty() and ripe.is_empty()) {
    @round += 1
    is_hasty = @round - first_round > patience
    risks = @top.opened.map(text => @risk_of(text))
    most_risk = if ripe.is_empty() { max(2 * (risks.min() else 0), safe_risk) } else { safe_risk }
    texts = take_where(edit @top.opened, (at, _) => is_hasty or risks[at] <= most_risk)
    for at, text in texts {
      library.shelf.prefetch_ahead(texts, at)
      @text_rounds[text] = @round
      @margins[text] = @top.margin_of(text)
      @top.is_allowed[text] = false
      _ = sieve.sift(library.shelf.entries(text), @top.memory, @top.unknown_in(text))
      for entry in sieve.found() {
        (before, count) = (@meetings[entry.word], u8(min(entry.count, 255)))
        @meetings[entry.word] = before.saturating_add(count)
        most_in_one_text[entry.word] = max(most_in_one_text[entry.word], count)
        if before < usual_meetings <= @meetings[entry.word] { ripe.push(entry.word) }
        @top.memory.set_meetings_left(
          entry.word,
          max(usual_meetings - Int(@meetings[entry.word]), 1),
        )
      }
    }

    words = take_where(edit ripe, (_, word) => {
      texts.is_empty() or is_hasty or @meetings[word] - most_in_one_text[word] > usual_meetings
    })

    for word in words {
      @word_rounds[word] = @round
      @top.memory.set_meetings_left(word, 0)
    }

    @top.learn(library, words)
  }
}

// A text is at risk if its margin is small beside the words that it could lose. A longer text has
// more of those, but even a short one may repeat a word many times.
fn Ladder.risk_of(self, text: u32) -> Int {
  (Int(@top.allowance[text]) + 40) / (Int(@top.margin_of(text)) + 1)
}

fn take_where(edit items: List<u32>, is_taken: fn(Int, u32) -> Bool) -> List<u32> {
  var taken = List<u32>()
  for at, item in items.take() {
    if is_taken(at, item) { taken.push(item) } else { items.push(item) }
  }

  taken
}

// Lists the words of the seed that aren't known.
pub fn Ladder.missing_seed(self, memory: Memory) -> List<WordId> {
  List.filled_by(@seed_size, word => WordId(word)).filter(word => not memory.knows(word))
}

// Returns the search of someone who knows the seed, after they've read all of the ladder that
// doesn't depend on the excluded texts.
pub simd fn Ladder.join(self, library: Library, known: Memory, excluded: [u32]) -> Search {
  var search = copy @top, rounds = copy @text_rounds
  search.memory.grow_to(library.dictionary.word_count())
  lost = @take_out(library, known, excluded, edit rounds, edit search.memory)

  // A word that isn't known in time for its round may well be by the top.
  met = library.index.count_marked(lost, rounds)
  for at, word in lost {
    search.memory.set_meetings_left(word, max(usual_meetings - met[at], 0))
  }

  library.index.add_to(lost.filter(word => not search.memory.knows(word)), edit search.countdown)
  library.index.subtract_from(search.memory.learn_from(known), edit search.countdown)
  for text, edit is_allowed in search.is_allowed[..library.texts.size] {
    is_allowed = rounds[text] == unread
  }

  for text in excluded { search.is_allowed[text] = false }
  search.open_readable(proof_only(search.memory.unknown_in_each(library.shelf.texts)))
  search
}

// Marks as unread the excluded texts and those that depend on them, and takes back their meetings
// with words that the ladder doesn't teach. Returns the words that depend on them.
simd fn Ladder.take_out(
  self,
  library: Library,
  known: Memory,
  excluded: [u32],
  edit rounds: [u32],
  edit memory: Memory,
) -> List<WordId> {
  var margins = copy @margins, meetings = copy @meetings, sieve = Sieve.new(), lost = List<WordId>()
  var texts = excluded.filter(text => replace(edit rounds[text], unread) != unread)
  while not texts.is_empty() {
    first_lost = lost.size
    for at, text in texts {
      if texts.get(at + 1) is some(later) { library.shelf.entries(later).prefetch_most() }
      _ = sieve.sift_all(library.shelf.entries(text), known)
      for entry in sieve.found() { @word_rounds.prefetch(entry.word) }
      for Entry { word, count } in sieve.found() {
        if @word_rounds[word] == no_round {
          memory.set_meetings_left(word, memory.meetings_left(word) + count)
        } else if @word_rounds[word] >= @text_rounds[text] and meetings[word] >= usual_meetings {
          meetings[word] = u8(max(Int(meetings[word]) - count, 0))
          if meetings[word] < usual_meetings { lost.push(word) }
        }
      }
    }

    var users = List<(u32, u32)>()
    words = lost[first_lost..]
    library.index.each_marked(
      words,
      rounds,
      words.map(word => @word_rounds[word]),
      (_, text, count) => { users.push((text, count)) },
    )

    texts.clear()
    for (text, count) in users {
      if count <= margins[text] {
        margins[text] -= count
      } else if replace(edit rounds[text], unread) != unread {
        texts.push(text)
      }
    }
  }

  lost
}
