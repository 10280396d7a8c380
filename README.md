# nextbook

A Stet package that finds what each language learner can read next. Give it texts as counts of dictionary forms, and each learner's known words. It counts how much of every text every learner can read, recommends texts to one learner or a class, and plans a path of texts toward a hard book.

## Using it

Add it to your project with `stet add DIR school/nextbook`, where DIR is this folder.

```stet
import school/nextbook { School, Threshold }

fn main() {
  var school = School.new()
  story = school.add_text("Etxea", [("izan", 110), ("etxe", 80), ("mendi", 10)])
  book = school.add_text("Mendia", [("izan", 60), ("mendi", 40)])
  ane = school.add_learner("Ane", ["izan", "etxe"], Threshold.percent(95))

  counted = school.coverage_table(school.learners())
  Console.print("{counted.get(ane, story)}")  // 190 of 200
  for item in counted.recommend(ane) { Console.print(school.title(item.text)) }  // Etxea

  match school.plan(ane, book) {
    :path(steps) => for step in steps { Console.print(school.title(step.text)) }  // Etxea, Mendia
    :unreachable(gap) => for item in gap.missing { Console.print(item.word) }
  }
}
```

[demo/main.stet](demo/main.stet) also shows a class and an unreachable goal. Run it with `stet build demo/main.stet -o tmp/demo && tmp/demo`.

| Call | What it does |
|-|-|
| `add_text(title, counts)` | Adds a text. A word may be listed more than once. It fails if a count is negative, or the total is 0 or over 4,294,967,295. |
| `add_learner(name, known, threshold)` | Adds a learner. For 97.5%, pass `Threshold { basis_points: 9750 }`. |
| `learn`, `forget`, `set_threshold` | Update a learner. |
| `coverage(learner, text)`, `unknown_words(learner, text)` | Answer for one learner and one text. |
| `coverage_table(learners)` | Counts every text for those learners. The table is a snapshot, so make another after a change. |
| The table's `get(learner, text)` | Returns the known running words, and the text's length. |
| The table's `recommend(learner)`, `recommend_for_class(members)` | List every text that meets each member's own threshold, with the largest share of new words first. |
| `plan(learner, goal, meetings: 10, skip: [])` | Returns a path that ends with the goal, or else the words that no reading would teach, and how many of them it's enough to teach. A word is known once it's been met `meetings` times in earlier texts of the path. The texts in `skip` aren't used. |

Words are compared byte for byte, so give texts and vocabularies the same case and the same Unicode form (ñ has two). Use an id only with the school that gave it out. Asking a table about a learner or a text that it doesn't have is a panic.

A path is found whenever one exists, and none of its texts can be left out. It aims for few running words and not few texts. It's chosen greedily, so it may not be the shortest.

## Speed

[bench/main.stet](bench/main.stet) runs ten weeks at a made-up school of 10,000 texts and 5,000 learners, with a dictionary of 60,000 words and 20,000 names. On four EPYC cores with AVX-512, the package's calls take 4.2 s and the peak is about 250 MB, of which a table of everyone is 90. They take 4.4 s without AVX-512, and 5.6 s on one core.

| Job | Each time | In ten weeks |
|-|-|-|
| Loading the texts and learners | 0.34 s | 0.34 s |
| Adding 20 texts, and teaching everyone 20 words | 5 ms | 0.05 s |
| The table of all 50 million pairs | 63 ms | 0.63 s |
| Recommending from it to a learner, or a class of 20 | 6 µs, or 52 µs | 0.42 s |
| A new table and recommendations for a learner, or a class | 0.12 ms, or 0.7 ms | 0.13 s |
| Planning a path | 2.7 ms on average | 2.7 s |

- **Add the texts before the learners, if you can.** The first `add_learner` indexes the library. After that each new text is indexed as it comes, and the whole library again whenever it has at least doubled.
- **Plans are quickest with the default `meetings`,** and for the first eight thresholds that are each given out twice. For those, the school keeps the reading that's open to nearly everyone ([paths/ladder.stet](paths/ladder.stet)). Other plans can take three times as long.
- **A plan uses one core,** and only reads the school, so `parallel.map` can make several at once.

Where learners of a like level differ, each word has a mask with one bit for each of 512 of them, and vector adders sum a text's counts for all at once ([core/bitslice.stet](core/bitslice.stet)). The words that they agree on come from stored sums ([core/index.stet](core/index.stet)).

## What's proved, and what's tested

**Proved:**
- Whether a count meets a threshold is decided exactly, with no rounding.
- A text that's refused leaves the school as it was.

**Checked on every call:** each text on a path meets the learner's threshold with only the words known by then. `plan` counts each step afresh, and would panic before it returned one that's too hard.

**Tested** against a slow model that reads a word at a time ([tests/model.tests](tests/model.tests)):
- Coverage equals a word-by-word count. A script also compares a million pairs of the benchmark's tables with a scalar count.
- A recommended text suits the learner, or every member of the class, and no text that does so is left out, unless the class is empty. That's proved only for the plain loop that takes over when there are over 65,536 texts, or very long ones.
- Recommendations are in the right order, and have the right numbers.
- Every step of a path is readable and needed.
- A goal is unreachable only if every order of reading fails, and teaching the suggested words makes it reachable.

Every kind of answer, down to which path is chosen, is also tested against a plain version with no index ([compare/plain.stet](compare/plain.stet)), on made-up schools of many shapes that change as they go.
