// Takes the texts that aren't needed out of a path.
//
// One pass from the end is enough. A text is kept because a later one that was kept needs it, and
// dropping earlier texts can only make that need greater.
import ../core/entries { Entry }
import ../core/library { Library }
import ./memory { Memory }
import ./route { Route }
import ./sieve { Sieve }

// A word's appearances in a kept text. Kept texts are numbered from the end of the path.
type Use { kept: u32, count: u32, next: u32 }

// The pass has a position in the path. It has decided on the texts after that, and it assumes for
// now that all those before it are read.
type Pass {
  memory: Memory,  // As it is at the position.
  // Each word's uses are linked in the order of the path. Use 0 marks the end.
  first_use: List<u32>,
  uses: List<Use> = [Use { kept: 0, count: 0, next: 0 }],
  // For each kept text, how many more running words are known than its threshold needs.
  margins: List<u32> = [],
  lost: List<Use> = [],
}

// Returns some of a route's texts that still lead to its last, and of which no one can be left out.
pub fn needed_texts(library: Library, today: Memory, take route: Route) -> List<u32> {
  Route { picks, met, memory } = take route
  var pass = Pass { memory, first_use: List.filled(today.left.size, 0) }
  var needed = List<u32>(), sieve = Sieve.new(), end = met.size
  for at, pick in reverse picks {
    if at >= 2 { library.shelf.entries(picks[at - 2].text).prefetch_most() }
    meetings = met[pick.first_met..end]
    end = pick.first_met
    pass.memory.unmeet(meetings)
    if not needed.is_empty() and pass.try_to_drop(meetings) { continue }
    _ = sieve.sift_all(library.shelf.entries(pick.text), today)
    pass.keep(sieve.found(), pick.margin)
    needed.push(pick.text)
  }

  needed.reversed()
}

fn Pass.keep(edit self, unknown_today: [Entry], margin: u32) {
  (kept, first) = (u32(@margins.size), @uses.size)
  @uses.grow_by(unknown_today.size, Use { kept: 0, count: 0, next: 0 })
  edit added = @uses[first..][..unknown_today.size]
  edit first_use = @first_use[..]
  for at, entry in unknown_today {
    added[at] = Use {
      kept,
      count: entry.count,
      next: replace(edit first_use[entry.word], u32(first + at)),
    }
  }

  @margins.push(margin)
}

// Drops the text that follows the position, unless that would make a kept text too hard.
fn Pass.try_to_drop(edit self, meetings: [Entry]) -> Bool {
  @lost.clear()
  for entry in meetings {
    if @try_to_lose(entry) { continue }
    for loss in @lost { @margins[loss.kept] += loss.count }
    return false
  }

  true
}

// Gives up the uses at which a word is known with these meetings, and isn't without them.
inline fn Pass.try_to_lose(edit self, entry: Entry) -> Bool {
  var left = @memory.meetings_left(entry.word), next = @first_use[entry.word]
  while next != 0 and left > 0 {
    later = @uses[next]
    if left <= entry.count {
      if @margins[later.kept] < later.count { return false }
      @margins[later.kept] -= later.count
      @lost.push(later)
    }

    left -= later.count
    next = later.next
  }

  true
}
