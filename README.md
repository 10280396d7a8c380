# nextbook

nextbook is a Stet package that finds what each language learner can read next. People enjoy a text when they already know nearly all of its words. You give the package each text as counts of dictionary forms, and each learner's known words. It counts how much of every text every learner can read, recommends texts to one learner or a class, and plans a path of easier texts toward a hard book.

## Getting started

Make a project with `stet new reading tool empty`. Inside it, run `stet add DIR school/nextbook`, where DIR is this folder, and put this in src/main.stet:

```stet
import school/nextbook { School, Threshold }

fn main() {
  var school = School.new()
  _ = school.add_text("Etxea", [("izan", 110), ("etxe", 80), ("mendi", 10)])
  book = school.add_text("Mendia", [("izan", 60), ("mendi", 40)])
  ane = school.add_learner("Ane", ["izan", "etxe"], Threshold.percent(95))
  jon = school.add_learner("Jon", ["izan", "etxe", "mendi"], Threshold.percent(98))

  counted = school.coverage_table(school.learners())
  for item in counted.recommend_for_class([ane, jon]) {
    Console.print("Both can read {school.title(item.text)}.")
  }

  match school.plan(ane, book) {
    :path(steps) => for step in steps {
      Console.print("Ane reads {school.title(step.text)}, and knows {step.coverage} words.")
    }
    :unreachable(gap) => for item in gap.missing { Console.print("Ane lacks {item.word}.") }
  }

  for item in school.glossary(ane, book) {
    Console.print("To read Mendia today, she needs {item.word} in a glossary.")
  }
}
```

Then `stet run src/main.stet` prints:

```text
Both can read Etxea.
Ane reads Etxea, and knows 190 of 200 words.
Ane reads Mendia, and knows 100 of 100 words.
To read Mendia today, she needs mendi in a glossary.
```

Etxea shows Ane the word mendi ten times, so she knows it by the time she starts Mendia. [demo/main.stet](demo/main.stet) is a longer example, which you can run from this folder with `stet run demo/main.stet`.

## The calls

A learner's *coverage* of a text is how many of its running words they know, so a word that appears five times counts five times. A text *suits* them if that meets their *threshold*. A *glossary* is a list of words that's handed out with one text to bring it up to the threshold, and a class shares one, called its *sheet*.

| Call | What it does |
|-|-|
| `add_text(title, counts)` | Adds a text, or fails with the reason for refusing it. |
| `add_learner(name, known, threshold)` | Adds a learner. For 97.5%, pass `Threshold { basis_points: 9750 }`. |
| `learn`, `forget`, `set_threshold` | Update a learner. |
| `coverage(learner, text)`, `unknown_words(learner, text)` | Answer for one learner and one text. |
| `coverage_table(learners)` | Counts every text for those learners. The table's `get(learner, text)` returns one coverage. |
| The table's `recommend(learner)`, `recommend_for_class(members)` | List every text that suits each member, with the largest share of new words first. |
| `glossary(learner, text)`, `glossary_for_class(members, text)` | List the words to hand out with a text, commonest first. |
| `recommend_with_glossary(learner, limit)`, `recommend_for_class_with_glossary(members, limit)` | List every text whose glossary has at most `limit` words, with the shortest glossaries first. |
| `plan(learner, goal, meetings: 10, skip: [], already_read: [], glossary_limit: 0)` | Returns a path that ends with the goal. If there's none, it returns the missing words, and `words_to_teach` says how many of them it's enough to teach. |

A plan takes a word as known once it's been met `meetings` times, in the texts already read and the earlier texts of the path. It uses no text in `skip` or `already_read` on the way, and each step may have a glossary of up to `glossary_limit` words. Every `coverage` leaves glossed words out, and `glossed_coverage` counts them as known. [NOTES.md](NOTES.md) has the finer rules, such as how ties are broken.

## Limits

**What you give it**
- A text has from 1 to 4,294,967,295 running words, and no negative count. `meetings` is at least 1, and a glossary's limit is at least 0.
- A text is refused with `:repeat(id)` if the school has one with the same title and counts. A retitled or corrected copy is another text, which can be recommended and read as well.
- Words and titles are compared byte for byte, so use the same case and the same Unicode form throughout (ñ has two). A mismatch lowers coverage with no warning.
- Use an id only with the school that gave it out, since another school may take it for one of its own.
- A table is a snapshot, so make another after a change. Asking it about a learner or a text that it doesn't have is a panic.
- The school keeps no reading history, so each plan needs all that the learner has read in `already_read`. Those meetings count even for a word that's since been forgotten, and only within the plan. To have a word count elsewhere, pass it to `learn`.

**What it answers**
- A path aims for few running words, but it can be far from the shortest. It may have a novel where two stories would do.
- Teaching fewer words than `words_to_teach` may be enough, if they open up more reading.
- A glossed text needs no least coverage, and a path doesn't aim for few glossed words, so a short text may be all glossary.
- A class's sheet has no spare word, but another choice of words may be shorter. So a class can lose a recommendation when a member leaves or learns a word.

**What slows it down**
- Loading is quickest with the texts before the learners. Later texts can take about three times the memory, and make tables about three times as slow, though most make little difference.
- Recommending takes time in step with the number of texts, and about twice as long again past 524,288 of them. A class is several times slower if its size times the longest text's length reaches 4,294,967,295. With glossaries, a large class or a large limit takes seconds, and both together can take minutes.
- Plans are quickest with no glossary, the default `meetings`, and one of the first eight thresholds that are each given out twice. Others can take tens of times as long. With thousands of `meetings`, a plan can take seconds, or most of a minute in a very large library.
- A plan uses one core. It only reads the school, so `parallel.map` can make several at once.

## What's proved, and what's tested

The claims are in [nextbook.stet](nextbook.stet), [proved.stet](proved.stet) and [core/coverage_table.stet](core/coverage_table.stet). They cover the vector code and every shortcut, after any series of changes to a school.

**These rules are proved** for every call that returns:
- A school has just the texts, words and thresholds that it was given, and never two texts with the same title and counts. A text is refused only for the reasons above, and then changes nothing.
- Coverage equals a word-by-word count, from `coverage`, in a table and in a recommendation. It's compared with a threshold exactly.
- A learner, or a class that isn't empty, is recommended each text that suits them all once, and no other. With a limit, the same goes for the texts whose sheets are within it.
- A learner's glossary has no word that they know. It brings the text up to their threshold, and no shorter choice of words would.
- Every member of a class can read a text with its sheet, and some member couldn't with any one word left off. Each of its words is in some member's own glossary.
- A goal is called unreachable only if no order of reading gets there, and no reading would teach any of its missing words. The words to teach are just enough to close the gap that's shown, with a glossary within the limit.
- If one text that the learner may read now would alone make the goal readable, the path has no more to read before the goal than that text has.
- A goal isn't called unreachable after the learner reads the start of its path and plans again. A longer glossary never takes away a recommendation, or puts a goal out of reach.

**Each path is checked on every call,** with a count that's proved. Every text on it meets the learner's threshold with only the words known by then and a glossary within the limit. It ends with the goal, repeats no text, and has none on the way that's skipped or already read. `plan` would panic before it returned any other path.

**The rest is only tested:**
- A valid call doesn't panic or run forever, so a reachable goal gets a path.
- None of a path's texts can be left out, and each step lists the words that it teaches.
- No missing word is left out, so the learner can reach the coverage that's shown, and teaching the suggested words makes the goal reachable.
- Every list is in the right order, ties go the right way, and the order of adding texts and learners changes no answer.
- `unknown_words`, `total_unknown`, `texts`, `learners`, `title` and `name` are right.
- A growing school takes no more time and memory than the limits above say.

The tests compare the package with a slow model ([tests/model.tests](tests/model.tests)) and with a plain version that has no index ([compare/plain.stet](compare/plain.stet)). Run `stet prove --thorough`, and then `stet test --thorough --scripts`. The scripts run the built package with and without AVX-512. They don't run the code for arm64, or for x86-64 without AVX2, unless that's the processor at hand.

## Speed

[bench/main.stet](bench/main.stet) runs ten weeks at a made-up school of 10,000 texts, 5,000 learners and 80,000 words. Run it with `stet build bench/main.stet -o tmp/bench && tmp/bench`. On four EPYC cores with AVX-512, the package's calls in those weeks take 4.5 s, and the program peaks at about 280 MB.

| Job | Time |
|-|-|
| Loading the texts and learners | 0.43 s |
| Adding 20 texts, and teaching everyone 20 words | 5 ms |
| Making the table of all 50 million pairs | 66 ms |
| Recommending from it to a learner, or a class of 20 | 6 µs, or 54 µs |
| Making a new table and recommending to a learner, or a class | 0.13 ms, or 0.7 ms |
| Planning a path | 2.8 ms on average |
| Recommending to a class with a limit of 10, 100 or 1,000 words | At most 18 ms, 31 ms or 0.24 s |
| Planning for a novel with those limits | At most 64 ms |
