// Keeps ladders for a school's usual thresholds. A plan without one only takes longer.
import parallel
import ../core/library { Library }
import ../core/threshold { Threshold }
import ./ladder { Ladder }
import ./memory { Meetings, usual_meetings }

// A ladder takes about as long to make as a plan that has none, and a few bytes for each word.
const most_thresholds = 8
const most_for_a_threshold = 4

// The smallest seed is enough to read one text in this many.
const seed_share = 16

// One threshold's ladders, from the smallest seed to the largest.
type Family { threshold: Threshold, ladders: List<Ladder> }

pub type Ladders { families: List<Family> = [], seen: Set<Int> = Set() }

pub fn Ladders.new() -> Ladders { Ladders {} }

pub fn Ladders.find(self, threshold: Threshold, meetings: Meetings) -> [Ladder] {
  if meetings != usual_meetings { return [] }
  family = @families.first_where(family => family.threshold == threshold) else return []
  family.ladders
}

// Notes that a learner was given this threshold. It gets its ladders the second time.
pub fn Ladders.add_threshold(edit self, library: Library, threshold: Threshold) {
  if @families.size == most_thresholds or @families.any(family => family.threshold == threshold) {
    return
  }

  if not @seen.add(threshold.basis_points) { @families.push(Family.new(library, threshold)) }
}

// Takes in the library's newest text.
pub fn Ladders.add_text(edit self, library: Library) {
  for edit family in @families {
    for edit ladder in family.ladders { ladder.add_text(library) }
  }
}

pub fn Ladders.rebuild(edit self, library: Library) {
  @families = parallel.map(@families, family => Family.new(library, family.threshold))
}

// At a strict threshold, reading from a small seed soon runs out, which leaves much for a strong
// learner's plan to do. So there's then another ladder, from a seed that the last one didn't reach.
fn Family.new(library: Library, threshold: Threshold) -> Family {
  var ladders = List<Ladder>(), seed_size = smallest_seed(library, threshold)
  while ladders.size < most_for_a_threshold and seed_size <= library.dictionary.word_count() {
    is_useful = ladders.last_items(1).all(last => {
      4 * last.texts_read() < 3 * library.texts.size and 10 * last.untaught(seed_size) > seed_size
    })

    if is_useful { ladders.push(Ladder.new(library, threshold, seed_size)) }
    seed_size += seed_size / 2 + 64
  }

  Family { threshold, ladders }
}

fn smallest_seed(library: Library, threshold: Threshold) -> Int {
  lengths = library.index.lengths()[..library.texts.size]
  for cut in library.index.cuts {
    var readable = 0
    for text, length in lengths { readable += Int(threshold.allows(cut.tail[text], length)) }
    if readable * seed_share >= lengths.size { return cut.word }
  }

  0
}
