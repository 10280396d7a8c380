// What the best glossary of some size makes up of a text's unknown words, for claims.
import ./dictionary { WordId }
import ./entries { Entry }
import ./sums { count_in, has_no_repeats, total }

pub spec fn is_falling(entries: [Entry]) -> Bool {
  every j in 0..entries.size {
    every i in 0..j { entries[i].count >= entries[j].count }
  }
}

pub spec fn first(entries: [Entry], limit: Int) -> [Entry] {
  entries[..min(max(limit, 0), entries.size)]
}

spec fn in_order(entries: [Entry]) -> [Entry] {
  opaque

  claim is_permutation(result, entries), is_falling(result)

  last = entries.last() else return []
  inserted(in_order(entries[..entries.size - 1]), last)
}

spec fn inserted(entries: [Entry], added: Entry) -> [Entry] {
  claim is_permutation(result, entries + [added])
  claim if is_falling(entries) { is_falling(result) }

  last = entries.last() else return [added]
  if last.count >= added.count { return entries + [added] }
  inserted(entries[..entries.size - 1], added) + [last]
}

// The running words of the `limit` commonest entries.
pub spec fn top(entries: [Entry], limit: Int) -> Int {
  opaque

  claim 0 <= result <= total(entries), limit > 0 or result == 0

  total(first(in_order(entries), limit))
}

pub spec fn top_words(entries: [Entry], limit: Int) -> [Int] {
  first(in_order(entries), limit).map(entry => Int(entry.word))
}

pub spec fn count_among(entries: [Entry], words: [Int]) -> Int {
  entries.sum(entry => if words.has(Int(entry.word)) { entry.count } else { 0 })
}

pub proof fn no_words_beat_top(entries: [Entry], words: [Int], limit: Int) {
  require has_no_repeats(entries), words.size <= limit
  claim count_among(entries, words) <= top(entries, limit)

  no_words_beat_first(in_order(entries), entries, words, limit)
}

pub proof fn top_words_make_top(entries: [Entry], limit: Int) {
  require limit >= 0
  claim top_words(entries, limit).size <= limit
  claim count_among(entries, top_words(entries, limit)) >= top(entries, limit)

  first_words_make_first(in_order(entries), entries, limit)
}

// It doesn't matter how ties are broken.
pub proof fn any_order_gives_top(ranked: [Entry], entries: [Entry], limit: Int) {
  require has_no_repeats(entries), is_permutation(ranked, entries), is_falling(ranked), limit >= 0
  claim total(first(ranked, limit)) == top(entries, limit)

  first_words_make_first(ranked, entries, limit)
  no_words_beat_top(entries, first(ranked, limit).map(entry => Int(entry.word)), limit)
  no_words_beat_first(ranked, entries, top_words(entries, limit), limit)
}

pub proof fn longer_makes_up_more(entries: [Entry], limit: Int, longer: Int) {
  require limit <= longer
  claim top(entries, limit) <= top(entries, longer)
}

// With fewer unknown words, a glossary makes up no more, and leaves no more over.
pub proof fn fewer_words_are_easier(fewer: [Entry], more: [Entry], limit: Int) {
  require has_no_repeats(fewer), has_no_repeats(more), limit >= 0
  require every word: WordId { count_in(fewer, word) <= count_in(more, word) }
  claim top(fewer, limit) <= top(more, limit)
  claim total(fewer) - top(fewer, limit) <= total(more) - top(more, limit)

  (of_fewer, of_more) = (top_words(fewer, limit), top_words(more, limit))
  top_words_make_top(fewer, limit)
  no_words_beat_top(more, of_fewer, limit)
  sums.smaller_sums(fewer, more, word => of_fewer.has(Int(word)))
  no_words_beat_top(fewer, of_more, limit)
  sums.smaller_sums(fewer, more, word => not of_more.has(Int(word)))
  the_rest_is_left(fewer, of_more)
  the_rest_is_left(more, of_more)
}

proof fn the_rest_is_left(entries: [Entry], words: [Int]) {
  claim total(entries) - count_among(entries, words)
    == entries.sum(entry => if not words.has(Int(entry.word)) { entry.count } else { 0 })
}

proof fn no_words_beat_first(ranked: [Entry], entries: [Entry], words: [Int], limit: Int) {
  require has_no_repeats(entries), is_permutation(ranked, entries), is_falling(ranked)
  require words.size <= limit
  claim count_among(entries, words) <= total(first(ranked, limit))

  permutation_distinct(ranked, entries, entry => entry.word)
  pigeonhole(ranked.filter(entry => words.has(Int(entry.word))), entry => Int(entry.word), words)
  few_entries_make_less(ranked, words, limit)
}

proof fn few_entries_make_less(ranked: [Entry], words: [Int], limit: Int) {
  require is_falling(ranked), ranked.count(entry => words.has(Int(entry.word))) <= limit
  decreases ranked.size
  claim count_among(ranked, words) <= total(first(ranked, limit))

  if ranked.size > limit and ranked.last() is some(last) {
    few_entries_make_less(ranked[..ranked.size - 1], words, limit - Int(words.has(Int(last.word))))
  }
}

proof fn first_words_make_first(ranked: [Entry], entries: [Entry], limit: Int) {
  spec chosen = first(ranked, limit)
  spec words = chosen.map(entry => Int(entry.word))

  require is_permutation(ranked, entries)

  claim count_among(entries, words) >= total(chosen)

  prove count_among(chosen, words) == total(chosen)
}
