// Counts how much of one text each of 512 learners knows, within a range of words.
//
// Each word has a mask, with a bit for each learner who knows it. Its count is split into powers of
// two, so a word that appears 5 times is added once at plane 0 and once at plane 2.
part proofs/zone

import ./columns { Row, lanes }
import ./cuts { Cut, splits, tail_of }
import ./entries { Entries, Entry, Runs, is_wide, pairs_in, singles_in }
import ./planes {
  Planes, Seat, bit_of, bits_in, block_size, group_size, is_unless_over, mask_bit, total_from,
  add_masks, changes_are_scaled,
}
import ./sums { text_at }
import ./transposes
import ./vocabulary { is_set }

// The words from one cut up to another. Word w's mask is in slot w - start.word. Nobody knows the
// last slot, which fills up a group that's short.
pub type Zone {
  start: read Cut,
  end: read Cut,
  masks: List<Row>,
  pub readonly texts: ProofOnly<List<Runs>>,
}
  claim @start.has_texts(@texts), @end.has_texts(@texts)
  claim are_masks(@masks, @start.word, @end.word)

// What a zone's masks say that each learner knows of each text.
pub spec type Known { masks: List<Row>, first_word: Int, texts: List<Runs> }

pub spec fn Zone.known(self) -> Known {
  Known { masks: @masks, first_word: @start.word, texts: @texts }
}

pub spec fn Known.by(self, seat: Seat, text: Int) -> Int {
  opaque

  claim result >= 0

  masked(text_at(@texts, text), @masks, @first_word, seat)
}

pub spec fn count_between(entries: [Entry], bits: [u64], start: Int, end: Int) -> Int {
  entries.sum(entry => if start <= entry.word < end and is_set(bits, entry.word) {
    entry.count
  } else {
    0
  })
}

// A bit set of words may end early, and the learner then knows none of the later ones.
pub fn Zone.new(vocabularies: [[u64]], start: Cut, end: Cut, texts: ProofOnly<List<Runs>>) -> Zone {
  require vocabularies.size <= block_size, start.word <= end.word
  proved require start.has_texts(texts), end.has_texts(texts)
  claim result.texts == texts
  claim every seat, bits in vocabularies {
    every text, runs in texts {
      result.known().by(seat, text) == count_between(runs.all(), bits, start.word, end.word)
    }
  } by {
    masks_count_bits(runs.all(), result.masks, seat, bits, start.word, end.word)
  }

  Zone { start, end, masks: make_masks(vocabularies, start.word, end.word), texts }
}

fn make_masks(vocabularies: [[u64]], start: Size, end: Size) -> List<Row> {
  require vocabularies.size <= block_size, start <= end, start % 64 == 0, end % 64 == 0
  claim are_masks(result, start, end)
  claim every slot in 0..end - start { is_mask(result[slot], vocabularies, start + slot) }

  var masks = List.filled(end - start + 1, [u32(0); lanes])
  fill_all(vocabularies, start, edit masks[..end - start])
  masks
}

fn fill_all(vocabularies: [[u64]], first_word: Size, edit masks: [Row]) {
  require vocabularies.size <= block_size, first_word % 64 == 0, masks.size % 64 == 0
  claim every slot, mask in masks { is_mask(mask, vocabularies, first_word + slot) }

  masks.parallel_chunks(512, (first, edit some_masks) => {
    fill_some(vocabularies, first_word + first, edit some_masks)
  })
}

fn fill_some(vocabularies: [[u64]], first_word: Size, edit masks: [Row]) {
  require vocabularies.size <= block_size, first_word % 64 == 0, masks.size % 64 == 0
  claim every slot, mask in masks { is_mask(mask, vocabularies, first_word + slot) }

  for at in 0..masks.size / 64 {
    fill_masks(vocabularies, first_word / 64 + at, edit masks[64 * at..64 * at + 64])
  }
}

// Writes the masks of the 64 words that are in item `at` of each bit set.
simd fn fill_masks(vocabularies: [[u64]], at: Size, edit masks: [Row]) {
  require vocabularies.size <= block_size, masks.size == 64
  claim every slot, mask in masks { is_mask(mask, vocabularies, 64 * at + slot) }

  for seat, vocabulary in vocabularies {
    invariant every done in 0..seat { is_seated(masks, done, vocabularies[done].get(at) else 0) }

    bits = vocabulary.get(at) else 0
    (bit, lane) = (seat % 4 * 8 + seat / 4 / lanes, seat / 4 % lanes)
    masks[bit][lane] = u32.wrap(bits)
    masks[32 + bit][lane] = u32(bits >> 32)
  }

  transposes.transpose_words(edit masks)
}

pub fn Zone.running_words(self, text: Size) -> u32 {
  spec entries = text_at(@texts, text)

  claim result == tail_of(entries, @start.word) - tail_of(entries, @end.word)
  claim every seat: Seat { @known().by(seat, text) <= result }

  @start.tail[text] - @end.tail[text]
}

pub proof fn spare_texts_are_empty(zone: Zone) {
  claim every seat: Seat {
    every text: Size { text < zone.texts.size or zone.known().by(seat, text) == 0 }
  }
}

// Returns a text's singles and pairs that are in the zone.
inline fn Zone.runs(self, entries: Entries, text: Size) -> ([u16], [u16]) {
  claim @texts.get(text) != entries.runs() or every seat: Seat {
    @masked(singles_in(result.0), seat) == @masked(entries.runs().singles, seat)
      and @masked(pairs_in(result.1), seat) == @masked(entries.runs().pairs, seat)
  }

  (singles_start, pairs_start) = @start.place_in(entries, text)
  (singles_end, pairs_end) = @end.place_in(entries, text)
  singles = entries.singles[singles_start..singles_end]
  pairs = entries.pairs[2 * pairs_start..2 * pairs_end]
  prove pairs_in(pairs) == entries.runs().pairs[pairs_start..pairs_end]
  proof if @texts.get(text) == entries.runs() {
    only_the_zone_counts(
      entries.runs().singles,
      singles_start,
      singles_end,
      @masks,
      @start.word,
      @end.word,
    )
    only_the_zone_counts(
      entries.runs().pairs,
      pairs_start,
      pairs_end,
      @masks,
      @start.word,
      @end.word,
    )
  }

  (singles, pairs)
}

pub inline fn Zone.prefetch(self, entries: Entries, text: Size) {
  (singles, pairs) = @runs(entries, text)
  for line in 0..min(singles.size / 32 + 2, 16) { singles.prefetch(32 * line) }
  for line in 0..min(pairs.size / 32 + 2, 8) { pairs.prefetch(32 * line) }
}

// The slots to add at the current plane, and what's left of the counts for the higher planes.
pub data Scratch { slots: List<u32> = [], left: List<Entry> = [] }

// Adds what each learner knows of a text to the planes, which start at 0.
pub simd fn Zone.count_text(
  self,
  entries: Entries,
  text: Size,
  edit scratch: Scratch,
  edit planes: Planes,
) {
  proved require @texts.get(text) == entries.runs(), entries.is_whole()
  proved require every seat: Seat { total_from(planes, seat, 0) == 0 }
  claim every seat: Seat { total_from(planes, seat, 0) == @known().by(seat, text) }

  running_words = @running_words(text)
  if running_words == 0 { return }
  scratch.slots.grow_to(entries.count() + group_size, 0)
  scratch.left.grow_to(entries.count(), Entry { word: 0, count: 0 })
  edit slots = scratch.slots[..]
  edit left = scratch.left[..]

  var slot_count: Size = 0, left_count: Size = 0
  @gather(entries, text, edit slots, edit slot_count, edit left, edit left_count)
  width = running_words.bit_width()
  for plane in 0..width {
    invariant slot_count <= slots.size and left_count <= left.size and every seat: Seat {
      total_from(planes, seat, 0) + scaled(
        bits_in(@masks, slots[..slot_count], seat) + @masked(left[..left_count], seat),
        plane,
      ) == @known().by(seat, text)
    }

    spec before = planes
    kept = @take_low_bits(edit slots, edit slot_count, edit left[..left_count])
    padded = @pad(edit slots, slot_count)
    add_masks(edit planes, plane, width, slots[..padded], @masks)
    prove every seat: Seat {
      total_from(planes, seat, 0) + scaled(@masked(left[..kept], seat), plane + 1)
        == @known().by(seat, text)
    } by {
      plane_is_done(
        before,
        planes,
        seat,
        plane,
        width,
        bits_in(@masks, slots[..padded], seat),
        @masked(left[..kept], seat),
      )
    }

    if kept == 0 { return }
    (slot_count, left_count) = (0, kept)
  }
}

// Lists the slots of a text's singles that are in the zone, and its other entries that are.
inline fn Zone.gather(
  self,
  entries: Entries,
  text: Size,
  edit slots: [u32],
  edit slot_count: Size,
  edit left: [Entry],
  edit left_count: Size,
) {
  proved require @texts.get(text) == entries.runs(), entries.is_whole()
  claim slot_count <= slots.size and left_count <= left.size and every seat: Seat {
    bits_in(@masks, slots[..slot_count], seat) + @masked(left[..left_count], seat)
      == @known().by(seat, text)
  }

  (singles, pairs) = @runs(entries, text)
  first_word = u32(@start.word)
  (slot_count, left_count) = (singles.size, pairs.size / 2)
  for at, edit slot in slots[..singles.size] { slot = u32(singles[at]) - first_word }
  for at, edit entry in left[..left_count] {
    entry = Entry { word: pairs[2 * at], count: pairs[2 * at + 1] }
  }

  proof slots_count_singles(slots[..slot_count], singles_in(singles), @masks, first_word)
  prove left[..left_count] == pairs_in(pairs)
  if max(@running_words(text), @end.word) > u16.max_value() {
    @gather_wide(entries, edit left, edit left_count)
  } else {
    proof no_wide_entry_counts(entries.runs(), @masks, @start.word, @end.word)
  }
}

inline fn Zone.gather_wide(self, entries: Entries, edit left: [Entry], edit count: Size) {
  proved require count <= left.size
  claim count <= left.size and every seat: Seat {
    @masked(left[..count], seat)
      == @masked((old left)[..old count], seat) + @masked(entries.runs().wide, seat)
  }

  for at in 0..entries.wide.size / 4 {
    invariant count <= left.size and every seat: Seat {
      @masked(left[..count], seat)
        == @masked((old left)[..old count], seat) + @masked(entries.runs().wide[..at], seat)
    }

    entry = entries.wide_entry(at)
    if @start.word <= entry.word < @end.word {
      left[count] = entry
      count += 1
    }
  }
}

// Adds a slot for each odd count, and halves the counts. Returns how many are left.
inline fn Zone.take_low_bits(
  self,
  edit slots: [u32],
  edit slot_count: Size,
  edit left: [Entry],
) -> Size {
  proved require slot_count <= slots.size
  claim slot_count <= slots.size and result <= left.size and every seat: Seat {
    bits_in(@masks, slots[..slot_count], seat) + 2 * @masked(left[..result], seat)
      == bits_in(@masks, (old slots)[..old slot_count], seat) + @masked(old left, seat)
  }

  first_word = u32(@start.word)
  var kept: Size = 0
  for at in 0..left.size {
    invariant kept <= at and every later in at..left.size { left[later] == (old left)[later] }
    invariant slot_count <= slots.size and every seat: Seat {
      bits_in(@masks, slots[..slot_count], seat) + 2 * @masked(left[..kept], seat)
        == bits_in(@masks, (old slots)[..old slot_count], seat) + @masked((old left)[..at], seat)
    }

    Entry { word, count } = left[at]
    slots[slot_count] = word - first_word
    slot_count += count % 2
    left[kept] = Entry { word, count: count / 2 }
    kept += Int(count > 1)
  }

  kept
}

// Fills up the last group of slots, and returns where it ends.
inline fn Zone.pad(self, edit slots: [u32], count: Size) -> Size {
  claim result <= slots.size and count <= slots.size and every seat: Seat {
    bits_in(@masks, slots[..result], seat) == bits_in(@masks, (old slots)[..count], seat)
  }

  slots[count..count + group_size].copy_from([u32(@masks.size - 1); group_size])
  end = count.round_up(group_size)
  prove slots[..end] == (old slots)[..count] + slots[count..end]
  end
}
