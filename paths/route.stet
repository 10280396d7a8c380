// Chooses what to read toward a goal. Finding the least reading is NP-hard, as it includes set
// cover, so each step greedily takes the text that helps most for its length.
//
// A text's value only falls as others are read, so the one that's stored is an upper bound. It's
// only brought up to date when the text comes to the top.
import ../core/dictionary { WordId }
import ../core/entries { Entry }
import ../core/library { Library }
import ./candidates { Candidate, Candidates }
import ./memory { Meetings, Memory }
import ./search { Search }
import ./sieve { Sieve }

pub data Pick {
  text: u32,
  margin: u32,  // How many more running words are known than the threshold needs.
  first_met: Size,
}

// Texts that can be read in turn. `met` has the meetings that each of them added to the memory, one
// text after another.
pub data Route { picks: List<Pick>, met: List<Entry>, memory: Memory }

// Where a text's entries are in `unknown`. It's empty until the text is first valued.
type Span { start: u32, size: u32 }

type Chooser {
  search: Search,
  weights: List<u32>,  // For each word, its count in the goal if it's wanted.
  helpful: Candidates = Candidates.new(),
  // The texts that teach nothing of the goal. Most paths need none, so they wait in a list.
  others: Candidates = Candidates.new(),
  waiting: List<Candidate> = [],
  // A readable text has few unknown words, so valuing it again by just those is much quicker.
  spans: List<Span>,
  unknown: List<Entry> = [],
  sieve: Sieve = Sieve.new(),
}

// Returns a route that ends with the goal. `wanted` has the goal's unknown words that reading can
// teach, and they have to be enough.
pub fn choose(
  library: Library,
  take search: Search,
  wanted: [Entry],
  goal: u32,
  meetings: Meetings,
) -> Route {
  var weights = List.filled(library.dictionary.word_count(), u32(0))
  for entry in wanted { weights[entry.word] = entry.count }
  spans = List.filled(library.texts.size, Span { start: 0, size: 0 })
  var chooser = Chooser { search, weights, spans }
  bounds = library.index.weigh(wanted, meetings)
  chooser.admit(library, bounds)

  var picks = List<Pick>(), met = List<Entry>(), learned = List<WordId>()
  loop {
    text = if chooser.search.can_read(goal) { goal } else { chooser.pop_best(library) }
    margin = chooser.search.margin_of(text)
    first_met = met.size
    picks.push(Pick { text, margin, first_met })
    if text == goal { return Route { picks, met, memory: chooser.search.memory } }

    Span { start, size } = chooser.spans[text]
    met.extend(chooser.unknown[start..][..size])
    learned.clear()
    chooser.search.memory.meet(edit met[first_met..], edit learned)
    chooser.search.learn(library, learned)
    chooser.admit(library, bounds)
  }
}

// Makes candidates of the texts that have become readable.
fn Chooser.admit(edit self, library: Library, bounds: [u32]) {
  lengths = library.index.lengths()
  library.shelf.prefetch_ahead(@search.opened, 0)
  var helpful = List<Candidate>()
  for text in @search.opened {
    length = F64(lengths[text])
    bound = if bounds[text] == u32.max_value() { F64.infinity() } else { F64(bounds[text]) }
    candidate = Candidate {
      toward_goal: bound / length,
      in_all: F64(@search.unknown_in(text)) / length,
      text,
    }

    if bound > 0.0 { helpful.push(candidate) } else { @waiting.push(candidate) }
  }

  @helpful.add_all(helpful)
  @search.opened.clear()
}

fn Chooser.pop_best(edit self, library: Library) -> u32 {
  while @helpful.top() is some(top) {
    valued = @value(library, top)
    if valued.toward_goal == 0.0 {
      @helpful.remove_top()
      @waiting.push(valued)
    } else if @helpful.replace_top(valued) {
      @helpful.remove_top()
      return top.text
    }
  }

  @others.add_all(@waiting)
  @waiting.clear()
  loop {
    top = @others.top() else panic("the goal is known to be reachable")
    if @others.replace_top(@value(library, top)) {
      @others.remove_top()
      return top.text
    }
  }
}

fn Chooser.value(edit self, library: Library, earlier: Candidate) -> Candidate {
  text = earlier.text
  memory = @search.memory
  if @spans[text].size == 0 {
    _ = @sieve.sift(library.shelf.entries(text), memory, @search.unknown_in(text))
    @spans[text] = Span { start: u32(@unknown.size), size: u32(@sieve.found().size) }
    @unknown.extend(@sieve.found())
  }

  // The counts and the weights each add up to a u32, so their products add up to a u64.
  var toward_goal: u64 = 0, in_all: u64 = 0
  entries = @unknown[@spans[text].start..][..@spans[text].size]
  if earlier.toward_goal == 0.0 {
    for entry in entries {
      in_all += u64(min(Int(entry.count), memory.meetings_left(entry.word)))
    }
  } else {
    for entry in entries {
      useful = u64(min(Int(entry.count), memory.meetings_left(entry.word)))
      toward_goal += useful * @weights[entry.word]
      in_all += useful
    }
  }

  length = F64(library.index.lengths()[text])
  Candidate { toward_goal: F64(toward_goal) / length, in_all: F64(in_all) / length, text }
}
