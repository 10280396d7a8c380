part of entries

spec fn are_stored(texts: [Runs], items: [u16], spans: [Span]) -> Bool {
  texts.size == spans.size and every text, span in spans { span.has(items, texts[text]) }
}

spec fn Span.has(self, items: [u16], runs: Runs) -> Bool {
  opaque
  pairs_start = @start + @singles_size
  wide_start = pairs_start + @pairs_size
  wide_start <= @end <= items.size
    and @pairs_size % 2 == 0
    and runs.singles == singles_in(items[@start..pairs_start])
    and runs.pairs == pairs_in(items[pairs_start..wide_start])
    and runs.wide == wide_in(items[wide_start..@end])
    and every entry in runs.wide { is_wide(entry) }
}

proof fn span_is_kept(span: Span, items: [u16], more: [u16], runs: Runs) {
  require span.has(items, runs), items.is_prefix_of(more)
  claim span.has(more, runs)

  pairs_start = span.start + span.singles_size
  wide_start = pairs_start + span.pairs_size
  prove more[span.start..pairs_start] == items[span.start..pairs_start]
  prove more[pairs_start..wide_start] == items[pairs_start..wide_start]
  prove more[wide_start..span.end] == items[wide_start..span.end]
}

proof fn one_more_pair(items: [u16], word: u16, count: u16) {
  require items.size % 2 == 0
  claim pairs_in(items + [word, count]) == pairs_in(items) + [Entry { word, count }]
}

proof fn one_more_wide(items: [u16], entry: Entry) {
  spec halves = [
    u16.wrap(entry.word),
    u16(entry.word >> 16),
    u16.wrap(entry.count),
    u16(entry.count >> 16),
  ]

  require items.size % 4 == 0

  claim wide_in(items + halves) == wide_in(items) + [entry]

  prove join(u16.wrap(entry.word), u16(entry.word >> 16)) == entry.word
  prove join(u16.wrap(entry.count), u16(entry.count >> 16)) == entry.count
}
