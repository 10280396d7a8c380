part of entries

spec fn are_stored(texts: [Runs], items: [u16], spans: [Span]) -> Bool {
  texts.size == spans.size and every text, span in spans { span.has(items, texts[text]) }
}

spec fn Span.has(self, items: [u16], runs: Runs) -> Bool {
  opaque
  pairs_start = @start + @singles_size
  wide_start = pairs_start + @pairs_size
  wide_start <= @end <= items.size
    and @pairs_size % 2 == 0
    and runs.singles == singles_in(items[@start..pairs_start])
    and runs.pairs == pairs_in(items[pairs_start..wide_start])
    and runs.wide == wide_in(items[wide_start..@end])
    and every entry in runs.wide { is_wide(entry) }
}

proof fn one_more_wide(items: [u16], entry: Entry) {
  spec halves = [
    u16.wrap(entry.word),
    u16(entry.word >> 16),
    u16.wrap(entry.count),
    u16(entry.count >> 16),
  ]

  require items.size % 4 == 0

  claim wide_in(items + halves) == wide_in(items) + [entry]
}
