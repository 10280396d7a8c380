// Takes the texts that aren't needed out of a path.
//
// One pass from the end is enough. A text is kept because a later one that was kept needs it, and
// dropping earlier texts can only make that need greater.
import ../core/entries { Entry }
import ../core/library { Library }
import ./margin { Margin }
import ./memory { Memory }
import ./route { Meeting, Pick }
import ./sieve { Sieve }

// A word's appearances in a kept text, and the position of its next use along the path. Position 0
// has no use, and marks the end.
type Use { count: u32, next: u32 }

// Each kept text's uses start at a multiple of this.
const block_size = 16

// The pass has a position in the path. It has decided on the texts after that, and it assumes for
// now that all those before it are read.
type Pass {
  first_uses: List<u32>,  // For each word.
  uses: List<Use> = [Use { count: 0, next: 0 }],
  // For each block of uses, its text. They're numbered from the path's end.
  owners: List<u32> = [0],
  margins: List<Margin> = [],  // For each kept text.
  lost: List<(u32, u32)> = [],
}

// Given texts that can be read in turn, returns some of them that still lead to the last, and of
// which no one can be left out.
pub fn needed_texts(library: Library, today: Memory, picks: [Pick]) -> List<u32> {
  var pass = Pass { first_uses: List.filled(today.left.size, 0) }
  pass.uses.reserve(picks.sum(pick => library.shelf.entries(pick.text).count()) / 2)
  var needed = List<u32>(), sieve = Sieve.new()
  for at, pick in reverse picks {
    if at >= 2 {
      library.shelf.entries(picks[at - 2].text).prefetch_most()
      picks[at - 2].meetings.prefetch(0)
    }

    if at < picks.size - 1 and pass.try_to_drop(pick.meetings) { continue }
    _ = sieve.sift_all(library.shelf.entries(pick.text), today)
    pass.keep(sieve.found(), pick.margin)
    needed.push(pick.text)
  }

  needed.reversed()
}

fn Pass.keep(edit self, unknown_today: [Entry], take margin: Margin) {
  first = @uses.size.round_up(block_size)
  @uses.grow_to(first + unknown_today.size, Use { count: 0, next: 0 })
  @owners.grow_to(@uses.size.ceil_div(block_size), u32(@margins.size))
  @margins.push(margin)

  edit added = @uses[first..][..unknown_today.size]
  edit first_uses = @first_uses[..]
  for at, entry in unknown_today {
    added[at] = Use { count: entry.count, next: first_uses[entry.word] }
    first_uses[entry.word] = u32(first + at)
  }
}

// Drops the text that follows the position, unless that would make a kept text too hard.
fn Pass.try_to_drop(edit self, meetings: [Meeting]) -> Bool {
  @lost.clear()
  for meeting in meetings {
    if @try_to_lose(meeting) { continue }
    for (kept, count) in @lost { @margins[kept].regain(count) }
    return false
  }

  true
}

// Gives up the uses at which a word is known with this meeting, and isn't without it.
inline fn Pass.try_to_lose(edit self, meeting: Meeting) -> Bool {
  var left = meeting.left, position = @first_uses[meeting.word]
  while position != 0 and left > 0 {
    kept = @owners[position / block_size]
    Use { count, next } = @uses[position]
    if left <= meeting.count {
      if not @margins[kept].try_to_lose(count) { return false }
      @lost.push((kept, count))
    }

    left -= count
    position = next
  }

  true
}
