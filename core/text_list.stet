// A list of texts' numbers. A table has one for each learner, so a number takes just two bytes in a
// library that's small enough.

pub type TextList = narrow(List<u16>) | wide(List<u32>)

pub spec fn TextList.texts(self) -> [u32] {
  match self {
    :narrow(texts) => texts.map(text => u32(text))
    :wide(texts) => texts
  }
}

pub simd fn TextList.of(take texts: List<u32>) -> TextList {
  claim result.texts() == texts

  var highest: u32 = 0
  for text in texts { highest = max(highest, text) }
  if highest > u16.max_value() { return :wide(texts) }
  narrow = texts.map(text => u16.wrap(text))
  prove every text in texts { text <= highest }
  :narrow(narrow)
}
