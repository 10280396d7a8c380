// Has a search allow for glossaries.
//
// A text's allowance then includes the most that its glossary could make up. That only falls as
// words are learned, so an old allowance is never too small, and no readable text is missed. It
// starts as the text's whole length, and is only brought up to date when it makes the text seem
// readable.
part of search

// Whether a text is readable. If it only seemed so, its countdown starts again.
pub fn Search.confirm(edit self, library: Library, text: u32, edit sieve: Sieve) -> Bool {
  spec counted = @memory.unknown_in_each(library.shelf.texts)

  if not @can_read(text) { return false }
  if @glossary_limit == 0 { return true }
  unknown = @unknown_in(text)
  unglossed = @unglossed_allowance(library, text)

  // Each word of a glossary makes up at least one running word.
  if Int(unknown) - unglossed <= @glossary_limit { return true }
  @sift(library, text, edit sieve, proof_only(counted))
  allowance = unglossed + glossary.most_glossed(sieve.found(), @glossary_limit)
  if unknown <= allowance { return true }

  @allowance[text] = u32(allowance)
  @countdown[text] = start_countdown(unknown, u32(allowance))
  false
}

// Leaves just the readable texts in `opened`. The others come back when their countdowns end.
pub fn Search.confirm_opened(edit self, library: Library, edit sieve: Sieve) {
  if @glossary_limit == 0 { return }
  texts = @opened.take()
  for at, text in texts {
    library.shelf.prefetch_ahead(texts, at)
    if @confirm(library, text, edit sieve) { @opened.push(text) }
  }
}

// The unknown running words that the threshold allows outside a text's glossary.
pub fn Search.unglossed_allowance(self, library: Library, text: u32) -> u32 {
  allowance_of(@threshold, library.texts[TextId(text)].length)
}
