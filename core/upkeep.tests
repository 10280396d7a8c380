import ./entries { Entry, Shelf }

test "an entry is unexpected if its word is new, or is in over three times as many texts" {
  var shelf = Shelf.new(), drift = Drift.new([5, 1, 0], 6)
  shelf.add(List.filled_by(4, word => Entry { word: u32(word), count: u32(word + 1) }))
  for expected in [2, 4, 7, 10] {
    drift.add_text(shelf.entries(0))
    expect drift.unexpected == expected
  }
}

test "a library is indexed again once it has doubled, or its index is too large or too slow" {
  var shelf = Shelf.new(), drift = Drift.new([], 640)
  expect not drift.is_too_far(100, 1280, 128)
  expect drift.is_too_far(100, 1281, 128)
  expect drift.is_too_far(100, 1280, 129)

  shelf.add(List.filled_by(10_110, word => Entry { word: u32(word), count: 1 }))
  drift.add_text(shelf.entries(0))
  expect not drift.is_too_far(100, 1280, 0)
  expect drift.is_too_far(99, 1280, 0) and drift.is_too_far(100, 1279, 0)
}
