import ./entries { Entry, Shelf }

test "an entry is unexpected if its word is new, or is in over three times as many texts" {
  var shelf = Shelf.new(), drift = Drift.new([5, 1, 0])
  shelf.add(List.filled_by(4, word => Entry { word: u32(word), count: u32(word + 1) }))
  for expected in [2, 4, 7, 10] {
    drift.add_text(shelf.entries(0))
    expect drift.unexpected == expected
  }
}
