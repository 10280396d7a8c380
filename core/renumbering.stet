// Puts a text's entries in order, and gives their words new numbers.
import parallel
import sorted/numbers as sorting
import ./dictionary { WordId }
import ./entries { Entries, Entry, Runs, Shelf }
import ./sums { count_in, is_merged, is_ordered, same_counts }

// This many texts are rewritten together, on one core.
const part_size = 64

pub spec fn renumbered(entries: [Entry], numbers: [WordId]) -> [Entry] {
  entries.map(entry => Entry { word: numbers.get(entry.word) else 0, count: entry.count })
}

pub spec fn is_rewritten(after: Runs, before: Runs, numbers: [WordId]) -> Bool {
  opaque
  is_merged(after) and same_counts(after.all(), renumbered(before.all(), numbers))
}

pub spec fn undoes(back: [WordId], forth: [WordId]) -> Bool {
  every from, to in forth { to < back.size and back[to] == from }
}

// Returns the words from the highest count to the lowest, and each word's position in that list.
pub fn by_falling_count(counts: [Int]) -> (List<WordId>, List<WordId>) {
  claim result.0.size == result.1.size == counts.size
  claim undoes(result.0, result.1), undoes(result.1, result.0)

  var order = List.filled_by(counts.size, word => WordId(word))
  order.sort_by_int(word => -counts[word])

  var numbers = List.filled(order.size, WordId(0))
  for number, word in order { numbers[word] = WordId(number) }

  (order, numbers)
}

// Replaces each word w by numbers[w], and merges each text.
pub fn rewrite(edit shelf: Shelf, numbers: [WordId]) {
  claim are_rewritten(shelf.texts, old shelf.texts, 0, (old shelf.texts).size, numbers)

  count = shelf.text_count()
  parts = parallel.filled_by(count.ceil_div(part_size), part => {
    rewrite_part(shelf, part_size * part, min(part_size * (part + 1), count), numbers)
  })

  proof parts_join(parts, shelf.texts, numbers)
  shelf.refill(parts)
}

// These are the texts from `start` to `end`, rewritten.
pub spec fn are_rewritten(
  after: [Runs],
  before: [Runs],
  start: Int,
  end: Int,
  numbers: [WordId],
) -> Bool {
  0 <= start
    and end <= before.size
    and after.size == end - start
    and every at, runs in after { is_rewritten(runs, before[start + at], numbers) }
}

fn rewrite_part(shelf: Shelf, start: Size, end: Size, numbers: [WordId]) -> Shelf {
  require start <= end <= shelf.text_count()
  claim are_rewritten(result.texts, shelf.texts, start, end, numbers)

  var part = Shelf.new()
  for text in start..end {
    entries = merged(pack_all(shelf.entries(text), numbers))
    prove is_rewritten(Runs.of(entries), shelf.texts[text], numbers) by {
      sums.runs_keep_counts(entries)
      sums.runs_keep_order(entries)
    }

    part.add(entries)
  }

  part
}

inline fn pack_all(entries: Entries, numbers: [WordId]) -> List<u64> {
  claim result.map(item => unpacked(item)) == renumbered(entries.runs().all(), numbers)

  var listed = List<u64>()
  listed.reserve(entries.count())
  spec expected = renumbered(entries.runs().all(), numbers)
  entries.each((at, entry) => {
    invariant listed.size == at <= expected.size
      and every done, item in listed { unpacked(item) == expected[done] }

    listed.push(packed(Entry { ..entry, word: numbers[entry.word] }))
  })

  listed
}

// Puts entries in order, and adds together the counts of a word that's listed more than once.
pub fn merge(entries: [Entry]) -> List<Entry> {
  claim is_ordered(result), same_counts(result, entries)

  listed = entries.map(packed)
  merged(listed)
}

fn merged(take listed: List<u64>) -> List<Entry> {
  claim is_ordered(result), same_counts(result, listed.map(item => unpacked(item)))

  sorting.sort_u64s(edit listed)
  spec all = listed.map(item => unpacked(item))

  var entries = List<Entry>()
  entries.reserve(listed.size)
  for at, item in listed {
    invariant is_ordered(entries) and same_counts(entries, all[..at])
    invariant at == listed.size or every done in entries { done.word <= all[at].word }

    entry = unpacked(item)
    if edit entries.last() is some(last) and last.word == entry.word {
      last.count += entry.count
    } else {
      entries.push(entry)
    }
  }

  entries
}

fn packed(entry: Entry) -> u64 {
  claim unpacked(result) == entry

  (u64(entry.word) << 32) | entry.count
}

fn unpacked(item: u64) -> Entry { Entry { word: u32(item >> 32), count: u32.wrap(item) } }

pub proof fn renumbering_keeps_counts(a: [Entry], b: [Entry], numbers: [WordId]) {
  require same_counts(a, b)
  claim same_counts(renumbered(a, numbers), renumbered(b, numbers))
  claim sums.total(renumbered(b, numbers)) == sums.total(b)

  prove every number: WordId {
    count_in(renumbered(a, numbers), number) == count_in(renumbered(b, numbers), number)
  } by {
    sums.same_sums(a, b, word => (numbers.get(word) else 0) == number)
  }
}

proof fn parts_join(parts: [Shelf], texts: [Runs], numbers: [WordId]) {
  require every at, part in parts {
    are_rewritten(part.texts, texts, part_size * at, min(part_size * (at + 1), texts.size), numbers)
  }

  claim are_rewritten(
    parts.flat_map(part => part.texts),
    texts,
    0,
    min(part_size * parts.size, texts.size),
    numbers,
  )

  if parts.size > 0 { parts_join(parts[..parts.size - 1], texts, numbers) }
}
