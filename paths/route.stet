// Chooses what to read toward a goal. Finding the least reading is NP-hard, as it includes set
// cover, so each step greedily takes the text that helps most for its length.
//
// A text's value only falls as others are read, so the one that's stored is an upper bound. It's
// only brought up to date when the text comes to the top.
import ../core/dictionary { WordId }
import ../core/entries { Entry }
import ../core/library { Library }
import ./candidates { Candidate, Candidates }
import ./margin { Margin }
import ./memory { Meetings, Memory }
import ./search { Search }
import ./sieve { Sieve }
import ./worth { Worth }

pub data Pick {
  text: u32,
  margin: Margin,
  meetings: List<Meeting>,  // This has every unknown word, and may have others.
}

// A word's appearances in a text, and how many meetings it had left before them.
pub data Meeting { word: WordId, count: u32, left: Int }

// Reads a text, given its unknown words, and returns what was met.
pub fn meet_all(
  edit memory: Memory,
  unknown: [Entry],
  edit learned: List<WordId>,
) -> List<Meeting> {
  meetings = unknown.map(entry => {
    Meeting { word: entry.word, count: entry.count, left: memory.meetings_left(entry.word) }
  })

  memory.meet(unknown, edit learned)
  meetings
}

// Where a text's entries are in `unknown`. It's empty until the text is first valued.
type Span { start: u32, size: u32 }

type Chooser {
  search: Search,
  worth: Worth,
  helpful: Candidates = Candidates.new(),
  // The texts that teach nothing of the goal. Most paths need none, so they wait in a list.
  others: Candidates = Candidates.new(),
  waiting: List<u32> = [],
  // A readable text has few unknown words, so valuing it again by just those is much quicker.
  spans: List<Span>,
  unknown: List<Entry> = [],
  sieve: Sieve = Sieve.new(),
}

// Returns texts that can be read in turn, ending with the goal. `wanted` has the goal's unknown
// words that reading can teach, and they have to be enough. The search's texts have to have been
// confirmed.
pub fn choose(
  library: Library,
  take search: Search,
  wanted: [Entry],
  goal: u32,
  meetings: Meetings,
) -> List<Pick> {
  spans = List.filled(library.texts.size, Span { start: 0, size: 0 })
  var chooser = Chooser { search, worth: Worth.new(library, wanted, meetings), spans }
  var picks = List<Pick>(), learned = List<WordId>()
  while not chooser.search.confirm(library, goal, edit chooser.sieve) {
    chooser.admit(library)
    text = chooser.pop_best(library)
    chooser.prefetch_rivals(library)

    Span { start, size } = chooser.spans[text]
    margin = chooser.search.margin_of(library, text, edit chooser.sieve)
    learned.clear()
    met = meet_all(edit chooser.search.memory, chooser.unknown[start..][..size], edit learned)
    picks.push(Pick { text, margin, meetings: met })
    chooser.search.learn(library, learned)
    chooser.search.confirm_all(library, edit chooser.sieve)
    library.shelf.prefetch_ahead(chooser.search.seem_readable, 0)
    chooser.worth.learn(library, learned)
  }

  margin = chooser.search.margin_of(library, goal, edit chooser.sieve)
  picks.push(Pick { text: goal, margin, meetings: [] })
  picks
}

fn Chooser.prefetch_rivals(self, library: Library) {
  rivals = if @helpful.top() is none { @others.leaders() } else { @helpful.leaders() }
  for rival in rivals {
    if @spans[rival.text].size == 0 { library.shelf.entries(rival.text).prefetch_rare() }
  }
}

// Returns a bound on a text's value, from the running totals.
inline fn Chooser.estimate(self, library: Library, text: u32) -> Candidate {
  length = F64(library.index.lengths()[text])
  Candidate {
    toward_goal: @worth.bound(text) / length,
    in_all: F64(@search.unknown_in(text)) / length,
    text,
  }
}

// Makes candidates of the texts that have been confirmed as readable.
fn Chooser.admit(edit self, library: Library) {
  var helpful = List<Candidate>()
  for text in @search.seem_readable {
    if @worth.bound(text) > 0.0 {
      helpful.push(@estimate(library, text))
    } else {
      @waiting.push(text)
    }
  }

  @helpful.add_all(helpful)
  @search.seem_readable.clear()
}

fn Chooser.pop_best(edit self, library: Library) -> u32 {
  while @helpful.top() is some(top) {
    estimate = @estimate(library, top.text)
    is_stale = estimate.toward_goal < top.toward_goal
    fresh = if is_stale { estimate } else { @value(library, top) }
    if fresh.toward_goal == 0.0 {
      @helpful.remove_top()
      @waiting.push(top.text)
    } else if @helpful.replace_top(fresh) and not is_stale {
      @helpful.remove_top()
      return top.text
    }
  }

  @others.add_all(@waiting.map(text => Candidate { ..@estimate(library, text), toward_goal: 0.0 }))
  @waiting.clear()
  loop {
    top = @others.top() else panic("the goal is known to be reachable")
    in_all = @estimate(library, top.text).in_all
    if in_all < top.in_all {
      _ = @others.replace_top(Candidate { ..top, in_all })
    } else if @others.replace_top(@value(library, top)) {
      @others.remove_top()
      return top.text
    }
  }
}

fn Chooser.value(edit self, library: Library, earlier: Candidate) -> Candidate {
  text = earlier.text
  memory = @search.memory
  if @spans[text].size == 0 {
    _ = @sieve.sift(library.shelf.entries(text), memory, @search.unknown_in(text))
    @spans[text] = Span { start: u32(@unknown.size), size: u32(@sieve.found().size) }
    @unknown.extend(@sieve.found())
  }

  // The counts and the weights each add up to a u32, so their products add up to a u64.
  var toward_goal: u64 = 0, in_all: u64 = 0
  entries = @unknown[@spans[text].start..][..@spans[text].size]
  if earlier.toward_goal == 0.0 {
    for entry in entries {
      in_all += u64(min(Int(entry.count), memory.meetings_left(entry.word)))
    }
  } else {
    for entry in entries {
      useful = u64(min(Int(entry.count), memory.meetings_left(entry.word)))
      toward_goal += useful * @worth.weights[entry.word]
      in_all += useful
    }
  }

  length = F64(library.index.lengths()[text])
  Candidate { toward_goal: F64(toward_goal) / length, in_all: F64(in_all) / length, text }
}
