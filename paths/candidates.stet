// A heap of the texts that a path could take next, with the most valuable on top.

pub data Candidate {
  // What the text teaches for each running word: first of the goal's words, and then of any words,
  // since those may open other texts. They only order the texts, so rounding can't make a path
  // wrong.
  toward_goal: F64,
  in_all: F64,
  text: u32,
}

pub type Candidates { heap: List<Candidate> = [] }

pub fn Candidates.new() -> Candidates { Candidates {} }

pub fn Candidates.top(self) -> Candidate? { try @heap.first() }

// The best candidate, and the two of which one is second.
pub fn Candidates.leaders(self) -> [Candidate] { @heap.first_items(3) }

pub fn Candidates.add_all(edit self, more: [Candidate]) {
  if more.size <= @heap.size {
    for candidate in more { @add(candidate) }
    return
  }

  @heap.extend(more)
  for at in reverse 0..@heap.size / 2 { _ = sink(edit @heap, at, copy @heap[at]) }
}

pub fn Candidates.add(edit self, candidate: Candidate) {
  var at = @heap.size
  @heap.push(candidate)
  while at > 0 and is_better(candidate, @heap[(at - 1) / 2]) {
    @heap[at] = @heap[(at - 1) / 2]
    at = (at - 1) / 2
  }

  @heap[at] = candidate
}

// Returns true if the new candidate is on top.
pub fn Candidates.replace_top(edit self, candidate: Candidate) -> Bool {
  sink(edit @heap, 0, candidate) == 0
}

pub fn Candidates.remove_top(edit self) {
  last = @heap.pop() else panic("there's a candidate to remove")
  if not @heap.is_empty() { _ = sink(edit @heap, 0, last) }
}

// Puts a candidate at a position or below it, and returns where.
fn sink(edit heap: [Candidate], start: Size, candidate: Candidate) -> Int {
  var at = start
  while 2 * at + 1 < heap.size {
    var child = 2 * at + 1
    if child + 1 < heap.size { child += Int(is_better(heap[child + 1], heap[child])) }
    if is_better(candidate, heap[child]) { break }
    heap[at] = heap[child]
    at = child
  }

  heap[at] = candidate
  at
}

inline fn is_better(a: Candidate, b: Candidate) -> Bool {
  if a.toward_goal != b.toward_goal { return a.toward_goal > b.toward_goal }
  if a.in_all != b.in_all { a.in_all > b.in_all } else { a.text < b.text }
}
