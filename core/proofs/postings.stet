part of postings

spec fn ShortList.count(self, text: Int) -> Int {
  in_pairs(@items[..@pairs_end], @pairs_end / 2, text) + in_singles(@items[@pairs_end..], text)
}

// What the first `count` pairs have for a text.
spec fn in_pairs(items: [u16], count: Int, text: Int) -> Int {
  decreases count

  if count <= 0 or 2 * count > items.size { return 0 }
  in_pairs(items, count - 1, text)
    + if items[2 * count - 2] == text { items[2 * count - 1] } else { 0 }
}

spec fn in_singles(texts: [u16], text: Int) -> Int { texts.count(other => other == text) }

spec fn in_wide(wide: [Wide], text: Int) -> Int {
  wide.sum(item => if item.text == text { item.count } else { 0 })
}
