// Takes the texts that aren't needed out of a path.
//
// One pass from the end is enough. A text is kept because a later one that was kept needs it, and
// dropping earlier texts can only make that need greater.
import ../core/dictionary { WordId }
import ../core/library { Library }
import ./memory { Memory }
import ./route { Meeting, Pick }
import ./sieve { Sieve }

// A text that's needed, with all of its words that are unknown at the start of the path.
pub data Kept { text: u32, uses: List<Use> }

// A word's appearances in a kept text, and where it's next used.
pub data Use { word: WordId, count: u32, next: Link }

// Kept texts are numbered from the end of the path, starting at 1. A link to 0 leads nowhere.
pub data Link { kept: u32, position: u32 }

// The pass has a position in the path. It has decided on the texts after that, and it assumes for
// now that all those before it are read.
type Pass {
  first_uses: List<Link>,  // For each word.
  kept: List<Kept> = [],
  // For each kept text, how many more running words are known than its threshold needs.
  margins: List<u32> = [],
  lost: List<(u32, u32)> = [],
}

// Given texts that can be read in turn, returns some of them that still lead to the last, and of
// which no one can be left out.
pub fn needed_texts(library: Library, today: Memory, picks: [Pick]) -> List<Kept> {
  var pass = Pass { first_uses: List.filled(today.left.size, Link { kept: 0, position: 0 }) }
  var sieve = Sieve.new()
  for at, pick in reverse picks {
    if at >= 2 {
      library.shelf.entries(picks[at - 2].text).prefetch_most()
      picks[at - 2].meetings.prefetch(0)
    }

    if at < picks.size - 1 and pass.try_to_drop(pick.meetings) { continue }
    _ = sieve.sift_all(library.shelf.entries(pick.text), today)
    pass.keep(pick, sieve)
  }

  pass.kept.reverse()
  pass.kept
}

fn Pass.keep(edit self, pick: Pick, sieve: Sieve) {
  (kept, unknown) = (u32(@kept.size + 1), sieve.found())
  edit first_uses = @first_uses[..]
  uses = List.filled_by(unknown.size, at => {
    next = replace(edit first_uses[unknown[at].word], Link { kept, position: u32(at) })
    Use { word: unknown[at].word, count: unknown[at].count, next }
  })

  @kept.push(Kept { text: pick.text, uses })
  @margins.push(pick.margin)
}

// Drops the text that follows the position, unless that would make a kept text too hard.
fn Pass.try_to_drop(edit self, meetings: [Meeting]) -> Bool {
  @lost.clear()
  for meeting in meetings {
    if @try_to_lose(meeting) { continue }
    for (kept, count) in @lost { @margins[kept] += count }
    return false
  }

  true
}

// Gives up the uses at which a word is known with this meeting, and isn't without it.
inline fn Pass.try_to_lose(edit self, meeting: Meeting) -> Bool {
  var left = meeting.left, link = @first_uses[meeting.word]
  while link.kept != 0 and left > 0 {
    kept = link.kept - 1
    Use { count, next, .. } = @kept[kept].uses[link.position]
    if left <= meeting.count {
      if @margins[kept] < count { return false }
      @margins[kept] -= count
      @lost.push((kept, count))
    }

    left -= count
    link = next
  }

  true
}
