// How much more of a readable text could be unknown, and leave it readable.
//
// A glossary has the commonest unknown words. So a word that becomes unknown costs its own count,
// or else takes a place in the glossary, and costs the count of the word that it pushes out.
import ../core/entries { Entry }
import ../core/glossary { GlossaryLimit }

pub type Margin {
  spare: u32,  // In running words, with a glossary that's as long as the limit.
  limit: GlossaryLimit = 0,
  counts: List<u32> = [],  // Those of the unknown words, commonest first, unless the limit is 0.
}

// For a text that has no glossary.
pub fn Margin.plain(spare: u32) -> Margin { Margin { spare } }

// `allowance` is how many unknown running words the threshold allows outside the glossary.
pub fn Margin.new(allowance: Int, unknown: [Entry], limit: GlossaryLimit) -> Margin {
  var counts = unknown.map(entry => entry.count)
  counts.sort_by_int(count => -Int(count))
  unglossed = counts[min(limit, counts.size)..].sum(count => Int(count))
  Margin { spare: u32(allowance - unglossed), limit, counts }
}

// Has a word with this count become unknown, unless that would make the text too hard.
pub inline fn Margin.try_to_lose(edit self, count: u32) -> Bool {
  cost = @cost_of(count)
  if @spare < cost { return false }
  @spare -= cost
  if @limit > 0 { @counts.insert(@end_of(count), count) }
  true
}

// Undoes the loss of a word. Several can be undone in any order.
pub inline fn Margin.regain(edit self, count: u32) {
  if @limit > 0 { _ = @counts.remove(@end_of(count) - 1) }
  @spare += @cost_of(count)
}

inline fn Margin.cost_of(self, count: u32) -> u32 {
  if @limit == 0 { return count }
  if @counts.size < @limit { 0 } else { min(count, @counts[@limit - 1]) }
}

fn Margin.end_of(self, count: u32) -> Size { @counts.partition_point(other => other >= count) }
