// Takes the texts that aren't needed out of a path.
//
// One pass from the end is enough. A text is kept because a later one that was kept needs it, and
// dropping earlier texts can only make that need greater.
import ../core/library { Document, Library, TextId }
import ../core/threshold { Threshold }
import ./memory { Memory }

// A word's appearances in a kept text. Kept texts are numbered from the end of the path.
type Use { kept: Size, count: u32 }

// The pass has a position in the path. It has decided on the texts after that, and it assumes for
// now that all those before it are read.
type Pass {
  // For each word, the meetings that are left at the position. It's known at 0 or less.
  meetings_left: List<Int>,
  // For each word, its uses in kept texts, latest first.
  uses: List<List<Use>>,
  // For each kept text, how many more running words are known than its threshold needs.
  margins: List<Int> = [],
}

// Given texts that can be read in turn and lead to the goal, returns some of them that still do,
// and of which no one can be left out.
pub fn needed_texts(
  library: Library,
  today: Memory,
  threshold: Threshold,
  order: [TextId],
  goal: TextId,
) -> List<TextId> {
  var pass = Pass {
    meetings_left: today.meetings_left,
    uses: List.filled(library.dictionary.word_count(), []),
  }

  for text in order {
    for entry in library.texts[text].entries.filter(_ => true) {
      pass.meetings_left[entry.word] -= entry.count
    }
  }

  pass.keep(library.texts[goal], threshold)
  var needed = List<TextId>()
  for text in reverse order {
    document = library.texts[text]
    for entry in document.entries.filter(_ => true) {
      pass.meetings_left[entry.word] += entry.count
    }

    if pass.try_to_drop(document) { continue }
    pass.keep(document, threshold)
    needed.push(text)
  }

  needed.reversed()
}

fn Pass.keep(edit self, document: Document, threshold: Threshold) {
  for entry in document.entries.filter(_ => true) {
    @uses[entry.word].push(Use { kept: @margins.size, count: entry.count })
  }

  coverage = document.coverage(word => @meetings_left[word] <= 0)
  @margins.push(coverage.known - threshold.words_needed(document.length))
}

// Drops the text that follows the position, unless that would make a kept text too hard.
fn Pass.try_to_drop(edit self, document: Document) -> Bool {
  lost = @uses_that_depend_on(document)
  for loss in lost { @margins[loss.kept] -= loss.count }
  if lost.all(loss => @margins[loss.kept] >= 0) { return true }
  for loss in lost { @margins[loss.kept] += loss.count }
  false
}

// Returns the uses at which a word is known if this text is read, and isn't otherwise.
fn Pass.uses_that_depend_on(self, document: Document) -> List<Use> {
  var dependent = List<Use>()
  for entry in document.entries.filter(_ => true) {
    var left = @meetings_left[entry.word]
    for later in reverse @uses[entry.word] {
      if left <= 0 { break }
      if left <= entry.count { dependent.push(later) }
      left -= later.count
    }
  }

  dependent
}
