// Chooses what to read toward a goal. Finding the least reading is NP-hard, as it includes set
// cover, so each step greedily takes the text that helps most for its length.
import ../core/entries { Entry }
import ../core/library { Document, Library, TextId }
import ./memory { Memory }
import ./search { Search }

// What a text teaches for each running word: first of the goal's words, and then of any words,
// since those may open other texts. It only orders the texts, so rounding can't make a path wrong.
type Value = (F64, F64)

// A readable text has few unknown words, so valuing it again by just those is much quicker.
type Candidate { text: TextId, length: u32, unknown: List<Entry>, value: Value }

// Returns texts that can be read in turn, after which the goal is readable. `eventual` is what the
// learner would know after reading all that they can, and has to be enough for the goal.
pub fn choose(
  library: Library,
  take search: Search,
  eventual: Memory,
  goal: TextId,
) -> List<TextId> {
  // There's no use in meeting a word that can't be met often enough.
  var weights = List.filled(library.dictionary.word_count(), u32(0))
  for entry in library.texts[goal].entries.filter(_ => true) {
    if eventual.knows(entry.word) { weights[entry.word] = entry.count }
  }

  var order = List<TextId>(), candidates = Heap<Candidate>()
  while not search.can_read(goal) {
    while search.next_opened() is some(text) {
      candidates.push(Candidate.new(text, library.texts[text], search.memory, weights), is_better)
    }

    best = pop_best(edit candidates, search.memory, weights)
    search.read_text(library, best)
    order.push(best)
  }

  order
}

// A text's value only falls as others are read, so the one that's stored is an upper bound. It's
// only brought up to date when the text comes to the top.
fn pop_best(edit candidates: Heap<Candidate>, memory: Memory, weights: [u32]) -> TextId {
  loop {
    var top = candidates.pop(is_better) else panic("the goal is known to be reachable")
    top.unknown.retain(entry => not memory.knows(entry.word))
    top.value = value_of(top.unknown, top.length, memory, weights)
    rival = candidates.peek() else return top.text
    if is_better(top, rival) { return top.text }
    candidates.push(top, is_better)
  }
}

fn is_better(a: Candidate, b: Candidate) -> Bool {
  a.value > b.value or (a.value == b.value and a.text < b.text)
}

fn Candidate.new(text: TextId, document: Document, memory: Memory, weights: [u32]) -> Candidate {
  unknown = document.entries.filter(entry => not memory.knows(entry.word))
  value = value_of(unknown, document.length, memory, weights)
  Candidate { text, length: document.length, unknown, value }
}

fn value_of(entries: [Entry], length: u32, memory: Memory, weights: [u32]) -> Value {
  // The counts and the weights each add up to a u32, so their products add up to a u64.
  var toward_goal: u64 = 0, in_all: u64 = 0
  for entry in entries {
    useful = u64(min(Int(entry.count), memory.meetings_left[entry.word]))
    toward_goal += useful * weights[entry.word]
    in_all += useful
  }

  (F64(toward_goal) / F64(length), F64(in_all) / F64(length))
}
