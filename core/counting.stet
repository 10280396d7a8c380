// Counts every text for any number of learners.
//
// Learners of a like level agree on most words. So a block of them is only counted by masks in the
// zone of words where they differ, and each learner's few exceptions outside it go through the
// index.
import parallel
import ./bitslice { BlockTotals }
import ./counters { minus_one, moved }
import ./cuts { Cut, tail_of }
import ./entries { Entry }
import ./index { Index, left_to_count }
import ./learners { Learner, LearnerId, Roster }
import ./library { Library }
import ./planes { Seat, block_size }
import ./table_column { Column }
import ./vocabulary { Vocabulary }
import ./zone { count_between }

// What a zone costs, as the number of postings that take as long to read.
const cost_of_an_entry = 3
const cost_of_a_mask = 30
const cost_of_a_text = 300

// Returns each learner's column, by level.
pub fn count_all(
  library: Library,
  roster: Roster,
  learners: [LearnerId],
) -> List<(LearnerId, Column)> {
  proved require library.is_numbered() or roster.learners.is_empty()
  claim is_permutation(result.map(item => item.0), learners)
  claim are_columns(result, library, roster)

  ids = by_level(roster, learners)
  blocks = ids.size.ceil_div(block_size)
  var finished = List<(LearnerId, Column)>()
  for at in 0..blocks {
    invariant are_columns(finished, library, roster)
      and every done, item in finished { item.0 == ids[done] }

    finished.append(count_block(library, roster, ids[finished.size..ids.size * (at + 1) / blocks]))
  }

  prove finished.map(item => item.0) == ids
  finished
}

pub spec fn are_columns(counted: [(LearnerId, Column)], library: Library, roster: Roster) -> Bool {
  every (id, column) in counted {
    Int(id) < roster.learners.size and column.is_for(roster.learners[id], library.index)
  }
}

fn by_level(roster: Roster, learners: [LearnerId]) -> List<LearnerId> {
  claim is_permutation(result, learners), learners.is_empty() or not roster.learners.is_empty()

  var levels = learners.map(id => (roster.learners[id].vocabulary.count(), id))
  spec unsorted = levels
  levels.sort_by_int(((level, _)) => level)
  prove unsorted.map(item => item.1) == learners
  levels.map(item => item.1)
}

fn count_block(library: Library, roster: Roster, block: [LearnerId]) -> List<(LearnerId, Column)> {
  proved require library.is_numbered()
  claim are_columns_of(result, block, library, roster)

  if best_zone(library.index, roster, block) is some((first, last)) {
    count_together(library, roster, block, library.index.cuts[first], library.index.cuts[last])
  } else {
    parallel.map(block, id => (id, count_alone(library, roster.learners[id])))
  }
}

spec fn are_columns_of(
  counted: [(LearnerId, Column)],
  block: [LearnerId],
  library: Library,
  roster: Roster,
) -> Bool {
  counted.size == block.size and every at, id in block {
    counted[at].0 == id
      and Int(id) < roster.learners.size
      and counted[at].1.is_for(roster.learners[id], library.index)
  }
}

fn count_together(
  library: Library,
  roster: Roster,
  block: [LearnerId],
  start: Cut,
  end: Cut,
) -> List<(LearnerId, Column)> {
  proved require library.is_numbered()
  proved require start.has_texts(library.shelf.texts), end.has_texts(library.shelf.texts)
  claim are_columns_of(result, block, library, roster)

  bit_sets = block.map(id => roster.learners[id].vocabulary.bits[..])
  totals = bitslice.count_known(library.shelf, bit_sets, start, end)

  // Each learner's seat is their position in the block.
  prove every seat, id in block {
    Int(id) < roster.learners.size
      and has_masks_of(totals, seat, roster.learners[id], library, start, end.word)
  }

  parallel.filled_by(block.size, at => {
    (block[at], count_from_totals(library, roster.learners[block[at]], totals, at, start, end.word))
  })
}

fn count_alone(library: Library, learner: Learner) -> Column {
  claim result.is_for(learner, library.index)

  Column.new(library, learner.threshold, library.index.count_unknown(learner.vocabulary))
}

spec fn has_masks_of(
  totals: BlockTotals,
  seat: Seat,
  learner: Learner,
  library: Library,
  start: Cut,
  end: Int,
) -> Bool {
  opaque
  start.has_texts(library.index.texts) and every text, runs in library.index.texts {
    totals.known.by(seat, text)
      == count_between(runs.all(), learner.vocabulary.bits, start.word, end)
  }
}

fn count_from_totals(
  library: Library,
  learner: Learner,
  totals: BlockTotals,
  seat: Seat,
  start: Cut,
  end: Size,
) -> Column {
  claim if has_masks_of(totals, seat, learner, library, start, end) {
    result.is_for(learner, library.index)
  }

  var unknown = copy start.tail
  totals.subtract_from(seat, edit unknown)

  // The masks only have the words that are in the bit set.
  masks_end = (64 * learner.vocabulary.bits.size).clamp(start.word, end)
  proof if has_masks_of(totals, seat, learner, library, start, end) {
    prove every text, runs in library.index.texts {
      unknown[text] == left_to_count(runs.all(), learner.vocabulary, start.word, masks_end)
    } by {
      masks_leave_the_rest(runs.all(), learner.vocabulary, start.word, end, masks_end)
    }
  }

  library.index.finish_count(learner.vocabulary, start.word, masks_end, edit unknown)
  Column.new(library, learner.threshold, unknown)
}

// Returns the positions of the two cuts between which masks save the most time, or none if it's
// quicker to count each learner alone.
fn best_zone(index: Index, roster: Roster, block: [LearnerId]) -> (Size, Size)? {
  // Each of these is the least cost of the words so far, if the next are before the zone, in it or
  // after it.
  var before = 0, inside = (0, 0), after = (0, 0, 0), without_zone = 0
  for cut in 1..index.cuts.size {
    (start, end) = (index.cuts[cut - 1].word, index.cuts[cut].word)
    known = block.sum(id => roster.learners[id].vocabulary.count_bits(start, end))
    unknown = block.size * (end - start) - known
    word_cost = index.word_cost(cut - 1)
    mask_cost = cost_of_a_mask + cost_of_an_entry * index.cuts[cut - 1].text_count

    before += unknown * word_cost
    inside = min((inside.0 + (end - start) * mask_cost, inside.1), (before, cut))
    after = min((after.0 + known * word_cost, after.1, after.2), (inside.0, inside.1, cut))
    without_zone += block.sum(id => {
      count = roster.learners[id].vocabulary.count_bits(start, end)
      min(count, end - start - count) * word_cost
    })
  }

  if after.0 + cost_of_a_text * index.counter_count() < without_zone {
    (after.1, after.2)
  } else {
    none
  }
}

proof fn masks_leave_the_rest(
  entries: [Entry],
  known: Vocabulary,
  start: Int,
  end: Int,
  masks_end: Int,
) {
  spec masked = count_between(entries, known.bits, start, end)

  require start <= end,
    masks_end == max(start, min(64 * known.bits.size, end)),
    tail_of(entries, start) < 1 << 32

  claim moved(tail_of(entries, start), minus_one, masked)
    == left_to_count(entries, known, start, masks_end)

  prove tail_of(entries, start) - masked == left_to_count(entries, known, start, masks_end) >= 0
}
