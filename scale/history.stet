// Makes up the batches of texts and learners that a school gets over time.
import nextbook { School, Threshold }
import random { Rng }

const form_count = 32_000

// Jargon has Basque's forms, but its common ones are Basque's rare ones.
pub type Language = basque | spanish | jargon

// A text draws from its language's commonest 500 forms or more by Zipf's law, or evenly from this
// many forms.
pub type Spread = zipf | even(Size)

pub data Texts { count: Size, language: Language, length: Size, spread: Spread = :zipf }

pub type Batch = texts(Texts) | learners(Size, Language)

// The texts and the learners are the same however the two kinds of batch are mixed.
pub fn school_of(batches: [Batch]) -> School {
  var school = School.new(), for_texts = random.new(1), for_learners = random.new(2), added = 0
  for batch in batches {
    match batch {
      :texts(texts) => {
        forms = forms_of(texts.language)
        for _ in 0..texts.count {
          // Each text has its own title, so that none is refused as a repeat.
          _ = school.add_text("text {added}", any_text(edit for_texts, forms, texts))
          added += 1
        }
      }
      :learners(count, language) => {
        forms = forms_of(language)
        for _ in 0..count {
          known = any_vocabulary(edit for_learners, forms)
          _ = school.add_learner("learner", known, Threshold.percent(95))
        }
      }
    }
  }

  school
}

pub fn with_texts_first(batches: [Batch]) -> List<Batch> {
  batches.sorted_by(batch => batch is :learners(_, _))
}

// A school has some texts and learners, and then gets two batches that may be quite unlike those.
pub fn any_history(seed: u64) -> List<Batch> {
  var rng = random.new(seed)
  early = Texts { ..any_texts(edit rng, 4_000_000), language: :basque }
  late = any_texts(edit rng, 4_000_000 >> rng.below(6))
  last = any_texts(edit rng, 1_000_000 >> rng.below(6))
  [
    :texts(early),
    :learners(rng.between(1, 50), any_language(edit rng)),
    :texts(late),
    :learners(1000, late.language),
    :texts(last),
  ]
}

fn any_texts(edit rng: Rng, running_words: Size) -> Texts {
  length = 20 << (2 * rng.below(6))
  Texts {
    count: running_words / length,
    language: any_language(edit rng),
    length,
    spread: if rng.chance(0.6) {
      :zipf
    } else {
      :even(min(length * rng.between(2, 30), form_count))
    },
  }
}

fn any_language(edit rng: Rng) -> Language { Language.all[rng.below(Language.all.size)] }

// Lists a language's forms, from the commonest.
fn forms_of(language: Language) -> List<Text> {
  List.filled_by(form_count, rank => match language {
    :basque => "eu{rank}"
    :spanish => "es{rank}"
    :jargon => "eu{form_count - 1 - rank}"
  })
}

fn any_text(edit rng: Rng, forms: [Text], texts: Texts) -> List<(Str, Int)> {
  log_level = (500.0 * (F64(form_count) / 500.0).pow(rng.float())).ln()
  var counts = Map<Int, Int>()
  for _ in 0..texts.length {
    counts.increment(match texts.spread {
      :zipf => (log_level * rng.float()).exp().to_int_clamped(1, form_count) - 1
      :even(count) => rng.below(count)
    })
  }

  counts.map((rank, count) => (forms[rank][..], count))
}

// A learner knows the commonest forms, and a third of the next as many.
fn any_vocabulary(edit rng: Rng, forms: [Text]) -> List<Str> {
  level = rng.between(300, 3300)
  var known = List<Str>()
  for rank in 0..2 * level {
    if rank < level or rng.below(3) == 0 { known.push(forms[rank]) }
  }

  known
}
