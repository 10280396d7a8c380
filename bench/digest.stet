// Sums up answers in one number, so that two builds of the package can be compared.
import nextbook { Coverage, GlossedRecommendation, Plan, Recommendation, WordCount }

pub data Digest { value: u64 = 0 }

fn Digest.add(edit self, number: Int) {
  @value = (@value.rotate_left(23) ^ u64(number)) *% 0x9e37_79b9_7f4a_7c15
}

fn Digest.add_word(edit self, word: Str) {
  @add(word.size)
  for byte in word.bytes { @add(byte) }
}

fn Digest.add_counts(edit self, counts: [WordCount]) {
  for item in counts {
    @add_word(item.word)
    @add(item.count)
  }
}

pub fn Digest.add_coverage(edit self, coverage: Coverage) {
  @add(coverage.known)
  @add(coverage.length)
}

// Only the first `most` are looked at.
pub fn Digest.add_recommendations(edit self, found: [Recommendation], most: Size) {
  @add(found.size)
  for item in found.first_items(most) {
    @add(Int(item.text))
    @add_coverage(item.coverage)
    @add(item.total_unknown)
  }
}

pub fn Digest.add_glossed(edit self, found: [GlossedRecommendation], most: Size) {
  @add_recommendations(found.map(item => item.plain()), most)
  for item in found.first_items(most) {
    @add_counts(item.glossary)
    @add_coverage(item.glossed_coverage)
  }
}

// Only the first `most` steps or missing words are looked at.
pub fn Digest.add_plan(edit self, plan: Plan, most: Size) {
  match plan {
    :path(steps) => {
      @add(steps.size)
      for step in steps.first_items(most) {
        @add(Int(step.text))
        @add_coverage(step.coverage)
        for word in step.learned { @add_word(word) }
        @add_counts(step.glossary)
      }
    }
    :unreachable(gap) => {
      @add_coverage(gap.coverage)
      @add(gap.words_to_teach)
      @add_counts(gap.missing.first_items(most))
    }
  }
}
