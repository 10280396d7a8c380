// Keeps ladders for a school's usual thresholds. A plan without one only takes longer.
import parallel
import ../core/entries { Runs }
import ../core/glossary { GlossaryLimit }
import ../core/library { Library }
import ../core/threshold { Threshold }
import ./ladder { Ladder }
import ./memory { Meetings, usual_meetings }
import ./search { is_one_more }

// A ladder takes about as long to make as a plan that has none, and a few bytes for each word.
const most_thresholds = 8
const most_for_a_threshold = 4

// The smallest seed is enough to read one text in this many.
const seed_share = 16

// One threshold's ladders, from the smallest seed to the largest.
type Family { threshold: Threshold, ladders: List<Ladder> }

pub type Ladders { families: List<Family> = [], seen: Set<Int> = Set() }

pub spec fn Ladders.are_for(self, library: Library) -> Bool {
  @have_texts(library.shelf.texts) and (library.is_numbered() or @are_none())
}

pub spec fn Ladders.are_none(self) -> Bool { @families.is_empty() }

pub spec fn Ladders.have_texts(self, texts: [Runs]) -> Bool {
  every family in @families { all_have(family.ladders, texts, family.threshold) }
}

pub spec fn all_have(ladders: [Ladder], texts: [Runs], threshold: Threshold) -> Bool {
  every ladder in ladders { ladder.has_texts(texts) and ladder.threshold == threshold }
}

pub fn Ladders.new() -> Ladders { Ladders {} }

// A ladder's reading has the usual meetings and no glossaries, so other plans get none.
pub fn Ladders.find(
  self,
  threshold: Threshold,
  meetings: Meetings,
  limit: GlossaryLimit,
) -> [Ladder] {
  claim (meetings == usual_meetings and limit == 0) or result.is_empty()

  if meetings != usual_meetings or limit > 0 { return [] }
  family = @families.first_where(family => family.threshold == threshold) else return []
  family.ladders
}

// Notes that a learner was given this threshold. It gets its ladders the second time.
pub fn Ladders.add_threshold(edit self, library: Library, threshold: Threshold) {
  proved require library.is_numbered(), @are_for(library)
  claim @are_for(library)

  if @families.size == most_thresholds or @families.any(family => family.threshold == threshold) {
    return
  }

  if not @seen.add(threshold.basis_points) { @families.push(Family.new(library, threshold)) }
}

// Takes in the library's newest text.
pub fn Ladders.add_text(edit self, library: Library, earlier: ProofOnly<List<Runs>>) {
  proved require library.is_numbered() or @are_none()
  proved require is_one_more(library.shelf.texts, earlier), @have_texts(earlier)
  claim @are_for(library)

  for next in 0..@families.size { @families[next].add_text(library, earlier) }
}

fn Family.add_text(edit self, library: Library, earlier: ProofOnly<List<Runs>>) {
  proved require library.is_numbered(),
    is_one_more(library.shelf.texts, earlier),
    all_have(@ladders, earlier, @threshold)
  claim all_have(@ladders, library.shelf.texts, @threshold)

  for next in 0..@ladders.size { @ladders[next].add_text(library, earlier) }
}

pub fn Ladders.rebuild(edit self, library: Library) {
  proved require library.is_numbered()
  claim @are_for(library)

  @families = parallel.map(@families, family => Family.new(library, family.threshold))
}

// At a strict threshold, reading from a small seed soon runs out, which leaves much for a strong
// learner's plan to do. So there's then another ladder, from a seed that the last one didn't reach.
fn Family.new(library: Library, threshold: Threshold) -> Family {
  proved require library.is_numbered()
  claim all_have(result.ladders, library.shelf.texts, result.threshold)

  var ladders = List<Ladder>(), seed_size = smallest_seed(library, threshold)
  while ladders.size < most_for_a_threshold and seed_size <= library.dictionary.word_count() {
    is_useful = ladders.last_items(1).all(last => {
      4 * last.texts_read() < 3 * library.texts.size and 10 * last.untaught(seed_size) > seed_size
    })

    if is_useful { ladders.push(Ladder.new(library, threshold, seed_size)) }
    seed_size += seed_size / 2 + 64
  }

  Family { threshold, ladders }
}

fn smallest_seed(library: Library, threshold: Threshold) -> Int {
  lengths = library.index.lengths()[..library.texts.size]
  for cut in library.index.cuts {
    var readable = 0
    for text, length in lengths { readable += Int(threshold.allows(cut.tail[text], length)) }
    if readable * seed_share >= lengths.size { return cut.word }
  }

  0
}
