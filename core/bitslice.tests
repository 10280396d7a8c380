import random
import ./entries { Entry }
import ./index { Index }

fn fast_totals(entries: [Entry], vocabularies: [List<u64>], word_count: Size) -> List<u32> {
  length = u32(entries.sum(entry => Int(entry.count)))
  var shelf = Shelf.new()
  shelf.add(entries)
  var index = Index.new(List.filled(word_count, 1), 1, word_count)
  index.add_texts(shelf, 0)
  bit_sets = vocabularies.map(bits => bits[..])
  totals = count_known(shelf, bit_sets, index.cuts[0], index.cuts[index.cuts.size - 1])
  List.filled_by(vocabularies.size, learner => {
    var unknown = [length; lanes]
    totals.subtract_from(learner, edit unknown)
    length - unknown[0]
  })
}

fn plain_total(entries: [Entry], vocabulary: [u64]) -> u32 {
  var total: u32 = 0
  for entry in entries {
    bits = vocabulary.get(entry.word / 64) else continue
    if ((bits >> Int(entry.word % 64)) & 1) == 1 { total += entry.count }
  }

  total
}

test "each learner of a block gets the plain count" (seed: u64) {
  var rng = random.new(seed), room = Int(u32.max_value()), entries = List<Entry>()
  word_count = rng.between(1, 200)
  most_bits = rng.between(0, 31)
  for word in 0..word_count {
    count = rng.between(1, 1 << rng.between(0, most_bits))
    if count > room { continue }
    room -= count
    entries.push(Entry { word: u32(word), count: u32(count) })
  }

  learners = if rng.chance(0.3) { block_size } else { rng.below(block_size) }
  vocabularies = List.filled_by(learners, _ => List.filled_by(rng.below(5), _ => rng.next()))
  expected = vocabularies.map(vocabulary => plain_total(entries, vocabulary))
  expect fast_totals(entries, vocabularies, word_count) == expected
}

// Someone who knows every word has the longest carries, which random vocabularies seldom reach.
test "no carry is lost as a total passes a power of two" {
  word_count = each(1, 15, 16, 17, 31, 32, 33, 255, 256, 257, 4096)
  count = each(1, 2, 3, 255, Int(u32.max_value()) / word_count)
  entries = List.filled_by(word_count, word => Entry { word: u32(word), count: u32(count) })
  everything = List.filled(word_count.ceil_div(64), u64.max_value())
  expect fast_totals(entries, [everything, []], word_count) == [u32(word_count * count), 0]
}
