// Says which words are in the way of a goal that's out of reach.
import ../core/commonest
import ../core/dictionary { WordId }
import ../core/glossary { GlossaryLimit }
import ../core/library { Library, TextId }
import ../core/sums { count_in, total }
import ../core/threshold { Coverage, Threshold }
import ../core/word_lists { WordCount }
import ./closure { knows_enough }
import ./memory { Memory }
import ./reading { Reader }
import ./request { Request }
import ./standing { Standing }

// What would still keep a learner from the goal after all the reading that's open to them.
pub data Gap {
  coverage: Coverage,
  missing: List<WordCount>,  // The goal's words that would still be unknown, commonest first.
  words_to_teach: Size,  // Teaching this many from the start of `missing` makes the goal reachable.
}

// The missing words are the goal's, each once, and they're all that the coverage leaves out.
pub spec fn is_gap_in(
  gap: Gap,
  library: Library,
  threshold: Threshold,
  limit: GlossaryLimit,
  goal: TextId,
) -> Bool {
  entries = sums.text_at(library.shelf.texts, Int(goal))
  gap.adds_up(threshold, limit)
    and gap.coverage.length == total(entries)
    and every item in gap.missing {
      any word: WordId {
        library.dictionary.spells(word, item.word) and item.count == count_in(entries, word)
      }
    }
}

// No word is listed twice, the counts make up the length, and the words to teach are just enough,
// with a glossary of the words that follow them.
pub spec fn Gap.adds_up(self, threshold: Threshold, limit: GlossaryLimit) -> Bool {
  @missing.all_distinct(item => item.word)
    and @coverage.known + @missing.sum(item => item.count) == @coverage.length
    and 0 < @words_to_teach <= @missing.size - limit
    and @is_closed_by(@missing[..@words_to_teach + limit], threshold)
    and not @is_closed_by(@missing[..@words_to_teach + limit - 1], threshold)
}

pub spec fn Gap.is_closed_by(self, taught: [WordCount], threshold: Threshold) -> Bool {
  threshold.is_met(@coverage.known + taught.sum(item => item.count), @coverage.length)
}

// After these texts, the goal is still too hard, and each missing word is still unknown.
pub spec fn outlasts(
  gap: Gap,
  library: Library,
  reader: Reader,
  order: [TextId],
  goal: TextId,
) -> Bool {
  not reader.can_read(order, goal) and every item in gap.missing {
    any word: WordId {
      library.dictionary.spells(word, item.word) and not reader.knows(order, word)
    }
  }
}

// `standing` is with the goal, after all the reading that's open.
pub fn find(
  library: Library,
  request: Request,
  standing: Standing,
  memory: ProofOnly<Memory>,
) -> Gap {
  spec entries = sums.text_at(library.shelf.texts, Int(request.goal))

  proved require library.is_numbered(), standing.is_for(entries, memory)
  proved require not knows_enough(
    entries, memory, request.learner.threshold, request.glossary_limit,
  )
  claim is_gap_in(result, library, request.learner.threshold, request.glossary_limit, request.goal)
  claim every item in result.missing {
    any word: WordId {
      library.dictionary.spells(word, item.word) and memory.needs(word) > 0
    }
  }

  (threshold, limit) = (request.learner.threshold, request.glossary_limit)
  Standing { coverage, unknown } = standing
  proof sums.counts_are_whole(entries)
  ranked = word_lists.rank(library.dictionary, unknown)
  to_gloss = glossary.count_to_make_up(ranked, coverage.shortfall(threshold))
  proof commonest.any_order_gives_top(ranked, unknown, to_gloss)
  proof if to_gloss <= limit { commonest.longer_makes_up_more(unknown, to_gloss, limit) }
  missing = word_lists.spell(library.dictionary, ranked)
  prove missing[..to_gloss].sum(item => item.count) == total(ranked[..to_gloss])
  prove missing[..to_gloss - 1].sum(item => item.count) == total(ranked[..to_gloss - 1])
  prove to_gloss > limit and missing.all_distinct(item => item.word)
  prove coverage.length == total(entries)
    and coverage.known + missing.sum(item => item.count) == coverage.length
  prove every entry in ranked { entry.count == count_in(entries, entry.word) }
  gap = Gap { coverage, missing, words_to_teach: to_gloss - limit }
  prove gap.adds_up(threshold, limit)
  gap
}
