// Counts every text for any number of learners.
//
// Learners of a like level agree on most words. So a block of them is only counted by masks in the
// zone of words where they differ, and each learner's few exceptions outside it go through the
// index.
import parallel
import ./bitslice
import ./index { Index }
import ./learners { Learner, LearnerId, Roster }
import ./library { Library }
import ./planes { block_size }
import ./table_column { Column }

// What a zone costs, as the number of postings that take as long to read.
const cost_of_an_entry = 3
const cost_of_a_mask = 30
const cost_of_a_text = 300

// Returns each learner's column, by level.
pub fn count_all(
  library: Library,
  roster: Roster,
  learners: [LearnerId],
) -> List<(LearnerId, Column)> {
  claim every (_, column) in result { column.fits(library.index) }

  var by_level = learners.map(id => (roster.learners[id].vocabulary.count(), id))
  by_level.sort_by_int(((level, _)) => level)
  ids = by_level.map(((_, id)) => id)
  blocks = ids.size.ceil_div(block_size)
  var finished = List<(LearnerId, Column)>()
  for at in 0..blocks {
    block = ids[ids.size * at / blocks..ids.size * (at + 1) / blocks]
    finished.append(count_block(library, roster, block))
  }

  finished
}

fn count_block(library: Library, roster: Roster, block: [LearnerId]) -> List<(LearnerId, Column)> {
  claim every (_, column) in result { column.fits(library.index) }

  index = library.index
  (first, last) = best_zone(index, roster, block) else return parallel.map(block, id => {
    learner = roster.learners[id]
    (id, Column.new(library, learner.threshold, index.count_unknown(learner.vocabulary)))
  })

  start = index.cuts[first]
  end = index.cuts[last]
  bit_sets = block.map(id => roster.learners[id].vocabulary.bits[..])
  totals = bitslice.count_known(library.shelf, bit_sets, start, end)
  parallel.filled_by(block.size, at => {
    learner = roster.learners[block[at]]
    var unknown = copy start.tail
    totals.subtract_from(at, edit unknown)
    index.add_to(learner.vocabulary.missing_before(start.word), edit unknown)

    // The masks only have the words that are in the bit set.
    masks_end = (64 * bit_sets[at].size).clamp(start.word, end.word)
    index.subtract_from(learner.vocabulary.words_from(masks_end), edit unknown)
    (block[at], Column.new(library, learner.threshold, unknown))
  })
}

// Returns the positions of the two cuts between which masks save the most time, or none if it's
// quicker to count each learner alone.
fn best_zone(index: Index, roster: Roster, block: [LearnerId]) -> (Size, Size)? {
  // Each of these is the least cost of the words so far, if the next are before the zone, in it or
  // after it.
  var before = 0, inside = (0, 0), after = (0, 0, 0), without_zone = 0
  for cut in 1..index.cuts.size {
    (start, end) = (index.cuts[cut - 1].word, index.cuts[cut].word)
    known = block.sum(id => roster.learners[id].vocabulary.count_bits(start, end))
    unknown = block.size * (end - start) - known
    word_cost = index.word_cost(cut - 1)
    mask_cost = cost_of_a_mask + cost_of_an_entry * index.cuts[cut - 1].text_count

    before += unknown * word_cost
    inside = min((inside.0 + (end - start) * mask_cost, inside.1), (before, cut))
    after = min((after.0 + known * word_cost, after.1, after.2), (inside.0, inside.1, cut))
    without_zone += block.sum(id => {
      count = roster.learners[id].vocabulary.count_bits(start, end)
      min(count, end - start - count) * word_cost
    })
  }

  if after.0 + cost_of_a_text * index.counter_count() < without_zone {
    (after.1, after.2)
  } else {
    none
  }
}
