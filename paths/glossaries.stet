// Has a search allow for glossaries. All that differs between a search with them and one without is
// in this file.
//
// With glossaries, a text's allowance includes the most that its glossary could make up. That only
// falls as words are learned, so an old allowance is never too small, and no readable text is
// missed. It's only brought up to date when it makes the text seem readable.
part of search

// A text with more unknown running words than its allowance is too hard, even with a glossary.
pub spec fn Search.allows_glossaries(self, texts: [Runs]) -> Bool {
  @glossary_limit == 0
    or (texts.size <= @allowance.size and every text, runs in texts {
      has_room(@allowance[text], runs.all(), @memory, @threshold, @glossary_limit)
    })
}

// With glossaries, each allowance starts as the text's whole length, since nothing is known yet
// about its glossary. So every text seems readable until it's first confirmed.
inline fn first_allowances(
  library: Library,
  threshold: Threshold,
  limit: GlossaryLimit,
) -> List<u32> {
  proved require library.is_numbered()
  claim are_allowances(result, library.shelf.texts, threshold)
  claim limit == 0 or every text, runs in library.shelf.texts { result[text] == total(runs.all()) }

  lengths = library.index.lengths()
  prove library.index.cuts[0].has_texts(library.shelf.texts)
  if limit == 0 { lengths.map(length => allowance_of(threshold, length)) } else { copy lengths }
}

fn Search.seems_readable(self, text: u32) -> Bool { @unknown_in(text) <= @allowance[text] }

// Whether a text is readable. If it only seemed so, its countdown starts again.
pub fn Search.confirm(edit self, library: Library, text: u32, edit sieve: Sieve) -> Bool {
  spec texts = library.shelf.texts
  spec counted = (old @memory).unknown_in_each(texts)

  claim @allowance.size == (old @allowance).size and every other, allowance in @allowance {
    other == text or allowance == (old @allowance)[other]
  }

  claim if library.is_numbered() and (old self).is_counted(texts) {
    @is_counted(texts) and (result or text >= texts.size or counted[text] > @allowance[text])
  }

  if not @seems_readable(text) { return false }
  if @glossary_limit == 0 { return true }
  unknown = @unknown_in(text)
  unglossed = @unglossed_allowance(library, text)

  // Each word of a glossary makes up at least one running word.
  if Int(unknown) - unglossed <= @glossary_limit { return true }
  _ = sieve.sift(library.shelf.entries(text), @memory, unknown)
  allowance = unglossed + glossary.most_glossed(sieve.found(), @glossary_limit)
  if unknown <= allowance { return true }

  proof if library.is_numbered() and @is_counted(texts) {
    prove unknown == counted[text] and sieve.has_unknown(texts[text].all(), @memory)
    unknown_words_keep_counts(@memory, texts[text].all())
    commonest.fewer_words_are_easier(
      @memory.unknown_of(texts[text].all()),
      sieve.listed(),
      @glossary_limit,
    )
    prove is_allowance(allowance, @threshold, total(texts[text].all()))
    prove has_room(allowance, texts[text].all(), @memory, @threshold, @glossary_limit)
  }

  @allowance[text] = u32(allowance)
  @countdown[text] = start_countdown(unknown, u32(allowance))
  false
}

// Leaves just the readable texts in `seem_readable`. The others come back when their countdowns
// end.
pub fn Search.confirm_all(edit self, library: Library, edit sieve: Sieve) {
  spec texts = library.shelf.texts
  spec counted = (old @memory).unknown_in_each(texts)
  spec is_sound = library.is_numbered() and (old self).is_counted(texts)

  claim if is_sound {
    @is_counted(texts) and every text, count in counted {
      if count > (old @allowance)[text] or is_listed(old @seem_readable, text) {
        count > @allowance[text] or is_listed(@seem_readable, text)
      }
    }
  }

  if @glossary_limit == 0 { return }
  seeming = @seem_readable.take()
  for at, next in seeming {
    invariant if is_sound {
      @is_counted(texts) and every text, count in counted {
        if count > (old @allowance)[text] or is_listed(seeming, text) {
          count > @allowance[text]
            or is_listed(@seem_readable, text)
            or is_listed(seeming[at..], text)
        }
      }
    }

    library.shelf.prefetch_ahead(seeming, at)
    if @confirm(library, next, edit sieve) { @seem_readable.push(next) }
  }
}

// How much more of a readable text could be unknown.
pub fn Search.margin_of(self, library: Library, text: u32, edit sieve: Sieve) -> Margin {
  if @glossary_limit == 0 { return Margin.plain(@spare_in(text)) }
  _ = sieve.sift(library.shelf.entries(text), @memory, @unknown_in(text))
  Margin.new(@unglossed_allowance(library, text), sieve.found(), @glossary_limit)
}

// The unknown running words that the threshold allows outside a text's glossary.
fn Search.unglossed_allowance(self, library: Library, text: u32) -> u32 {
  claim text < library.texts.size and is_allowance(result, @threshold, library.texts[text].length)

  allowance_of(@threshold, library.texts[TextId(text)].length)
}
