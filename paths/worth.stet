// Keeps a bound on how much each text could still teach of a goal, without looking at the texts.
import ../core/columns
import ../core/dictionary { WordId }
import ../core/entries { Entry }
import ../core/library { Library }
import ./memory { Meetings }

pub type Worth {
  pub readonly weights: List<u32>,  // For each word, its count in the goal if it's wanted.
  meetings: Meetings,
  // For each text, a sum of weights times counts. There are none if a sum might not fit.
  bounds: List<u32>,
}

pub fn Worth.new(library: Library, wanted: [Entry], meetings: Meetings) -> Worth {
  var weights = List.filled(library.dictionary.word_count(), u32(0)), bounds = List<u32>()
  for entry in wanted { weights[entry.word] = entry.count }
  total = wanted.sum(entry => Int(entry.count))
  if i128(total) * (i128(meetings) + columns.most_count) <= u32.max_value() {
    bounds = List.filled(library.index.counter_count(), 0)
    for same in wanted.sorted_by(entry => entry.count).chunks_by(entry => entry.count) {
      library.index.add_weighted(
        same.map(entry => entry.word),
        same[0].count,
        meetings,
        edit bounds,
      )
    }
  }

  Worth { weights, meetings, bounds }
}

pub fn Worth.bound(self, text: u32) -> F64 {
  if @bounds.is_empty() { F64.infinity() } else { F64(@bounds[text]) }
}

// Takes off the words that have just been learned.
pub fn Worth.learn(edit self, library: Library, words: [WordId]) {
  if @bounds.is_empty() { return }
  for word in words {
    weight = @weights[word]
    if weight > 0 {
      library.index.add_weighted([word], 0 -% weight, @meetings, edit @bounds)
    }
  }
}
