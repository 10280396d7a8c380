// Makes up texts and vocabularies, whose words follow Zipf's law as a real language's do.
import random { Rng }

const dictionary_size = 60_000

// The forms are in order, from the commonest. A form's position is its rank.
pub type Language { forms: List<Text> }

pub fn Language.new(edit rng: Rng) -> Language {
  var forms = Set<Text>()
  while forms.size < dictionary_size {
    // Common words tend to be short.
    longest = min(4 + forms.size.bit_width(), 20)
    forms.add(any_spelling(edit rng, rng.between(2, longest)))
  }

  Language { forms: forms.keys() }
}

fn any_spelling(edit rng: Rng, letters: Int) -> Text {
  var spelling = ""
  for _ in 0..letters { spelling.push_char(Char(u8(97 + rng.below(26)))) }
  spelling
}

// A text's names aren't in the dictionary.
pub fn any_names(edit rng: Rng) -> List<Text> {
  List.filled_by(rng.between(1, 3), _ => "N{any_spelling(edit rng, rng.between(4, 9))}")
}

// One text in fifty is a novel. Like a graded reader, a text keeps to the words below some rank,
// apart from its names and a few topic words.
pub fn Language.any_text(self, edit rng: Rng, names: [Text]) -> List<(Str, Int)> {
  length = if rng.chance(0.02) { rng.between(30_000, 100_000) } else { rng.between(300, 4000) }
  level = log_uniform(edit rng, 300, dictionary_size)
  var counts = List<(Str, Int)>()
  for name in names { counts.push((name[..], rng.between(2, 2 + length / 200))) }
  for _ in 0..rng.between(3, 6) {
    topic = @forms[log_uniform(edit rng, 1000, dictionary_size) - 1][..]
    counts.push((topic, rng.between(2, 2 + length / 200)))
  }

  var places = List.filled(level, u32(0))
  log_level = F64(level).ln()
  for _ in counts.sum(((_, count)) => count)..length {
    rank = (log_level * rng.float()).exp().to_int_clamped(1, level) - 1
    if places[rank] == 0 {
      places[rank] = u32(counts.size)
      counts.push((@forms[rank][..], 0))
    }

    counts[places[rank]].1 += 1
  }

  counts
}

// Returns about how many words a learner knows.
pub fn any_level(edit rng: Rng) -> Int { log_uniform(edit rng, 500, 15_000) }

// A learner knows nearly all the common words, ever fewer around their level, and a few rare ones.
pub fn Language.any_vocabulary(self, edit rng: Rng, level: Int) -> List<Str> {
  var known = List<Str>()
  scale = 1.05 / F64(level)
  for rank in 0..level * 5 / 2 {
    if rng.float() * (1.0 + (F64(rank) * scale).powi(6)) < 0.995 { known.push(@forms[rank]) }
  }

  for _ in 0..level / 100 { known.push(@forms[rng.below(dictionary_size)]) }
  known
}

// A lesson's words are around the learner's level, or a little beyond it.
pub fn Language.any_lesson(self, edit rng: Rng, level: Int, words: Size) -> List<Str> {
  List.filled_by(words, _ => @forms[rng.between(level * 3 / 4, level * 2)][..])
}

fn log_uniform(edit rng: Rng, low: Int, high: Int) -> Int {
  (F64(low) * (F64(high) / F64(low)).pow(rng.float())).to_int_clamped(low, high)
}
