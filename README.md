# nextbook

A Stet package that finds what each language learner can read next. Give it texts as counts of dictionary forms, and each learner's known words. It counts how much of every text every learner can read, recommends texts to one learner or a class, and plans a path of texts toward a hard book. Both can allow for a short glossary that's handed out with each text.

## Using it

Add it to your project with `stet add DIR school/nextbook`, where DIR is this folder.

```stet
import school/nextbook { School, Threshold }

fn main() {
  var school = School.new()
  story = school.add_text("Etxea", [("izan", 110), ("etxe", 80), ("mendi", 10)])
  book = school.add_text("Mendia", [("izan", 60), ("mendi", 40)])
  ane = school.add_learner("Ane", ["izan", "etxe"], Threshold.percent(95))

  counted = school.coverage_table(school.learners())
  Console.print("{counted.get(ane, story)}")  // 190 of 200
  for item in counted.recommend(ane) { Console.print(school.title(item.text)) }  // Etxea

  match school.plan(ane, book) {
    :path(steps) => for step in steps { Console.print(school.title(step.text)) }  // Etxea, Mendia
    :unreachable(gap) => for item in gap.missing { Console.print(item.word) }
  }
}
```

[demo/main.stet](demo/main.stet) also shows a class, an unreachable goal and glossaries. Run it with `stet build demo/main.stet -o tmp/demo && tmp/demo`.

| Call | What it does |
|-|-|
| `add_text(title, counts)` | Adds a text. A word may be listed more than once. It fails if a count is negative, or the total is 0 or over 4,294,967,295. Otherwise, a text that the school already has fails with `:repeat(id)`. |
| `add_learner(name, known, threshold)` | Adds a learner. For 97.5%, pass `Threshold { basis_points: 9750 }`. |
| `learn`, `forget`, `set_threshold` | Update a learner. |
| `coverage(learner, text)`, `unknown_words(learner, text)` | Answer for one learner and one text. |
| `coverage_table(learners)` | Counts every text for those learners. The table is a snapshot, so make another after a change. |
| The table's `get(learner, text)` | Returns the known running words, and the text's length. |
| The table's `recommend(learner)`, `recommend_for_class(members)` | List every text that meets each member's own threshold, with the largest share of new words first. |
| `glossary(learner, text)`, `glossary_for_class(members, text)` | List the words to hand out with a text. See [Glossaries](#glossaries). |
| `recommend_with_glossary(learner, limit)`, `recommend_for_class_with_glossary(members, limit)` | List every text whose glossary has at most `limit` words, with the shortest glossaries first. |
| `plan(learner, goal, meetings: 10, skip: [], already_read: [], glossary_limit: 0)` | Returns a path that ends with the goal, or else the words that no reading would teach, and how many of them it's enough to teach. A word is known once it's been met `meetings` times in the texts already read and the earlier texts of the path. The texts in `skip` or `already_read` aren't used on the way. |

A text is a repeat if its title is the same as another's, byte for byte, and so is every word's count, however the words are listed. Another title, or any other count, makes another text, so a retitled or corrected copy can still be recommended and read as well.

Words are compared byte for byte, so give texts and vocabularies the same case and the same Unicode form (ñ has two). A mismatch lowers coverage with no warning. Use an id only with the school that gave it out, since another school may take it for one of its own. Asking a table about a learner or a text that it doesn't have is a panic.

A path is found whenever one exists, and none of its texts can be left out. It aims for few running words and not few texts. Teaching fewer words than `words_to_teach` may be enough, if they open up more reading.

**If one text would do, the path is no longer than that.** Take the texts that the learner can read at the start, other than the goal and those skipped or already read. If any would alone make the goal readable, the path has no more running words before the goal than the shortest of them. A path is first chosen greedily, and is kept if it does that well. Otherwise the path is that text and then the goal, and a tie goes to the text added first. This only looks at single texts, so a path can still be far from the shortest: it may have a novel where two stories would do.

**To plan again partway, list all that the learner has read in `already_read`.** The school doesn't remember it, and a text that's only in `skip` gives no meetings.
- Each text that's been read gives its meetings once, however often it's listed, and even if it's also in `skip` or doesn't suit the learner. The goal gives none, and still ends the path.
- A word that those texts have shown often enough is known from the start, so no step lists it as learned. An unreachable goal's missing words, coverage and words to teach allow for them too.
- Those meetings count even for a word that the learner has since forgotten.
- That only holds within the plan. To have such a word count in `coverage` or a table, pass it to `learn`.

## Glossaries

```stet
var school = School.new()
_ = school.add_text("Sua", [("izan", 80), ("su", 10), ("ur", 10)])
book = school.add_text("Kea", [("izan", 40), ("su", 25), ("ur", 20), ("ke", 15)])
ane = school.add_learner("Ane", ["izan"], Threshold.percent(95))

for item in school.glossary(ane, book) { Console.print("{item.word} {item.count}") }  // su 25, ur 20, ke 15

for item in school.recommend_with_glossary(ane, 2) {
  Console.print("{school.title(item.text)}: {item.coverage}, then {item.glossed_coverage}")
}  // Sua: 80 of 100, then 100 of 100

if school.plan(ane, book, glossary_limit: 2) is :path(steps) {
  for step in steps {
    words = step.glossary.map(item => item.word).join(" ")
    Console.print("{school.title(step.text)} with {words}: {step.glossed_coverage()}")
  }  // Sua with su ur: 100 of 100, Kea with ke: 100 of 100
}
```

A glossary lists words with their counts in its text, commonest first, with ties in the order of their bytes. A glossed word helps with that text alone, and asking changes nothing in the school. Every `coverage` leaves glossed words out, and `glossed_coverage` counts them as known.

- **A learner's glossary** takes the unknown words in that order, and stops as soon as they meet the threshold. It's empty if the text suits the learner already. A glossed text needs no least coverage, so a very short one may be all glossary.
- **A class shares one sheet,** which has the words of its members' glossaries, once each, without the spare ones. A word is spare if every member would still meet their own threshold with the rest of the sheet. Spare words are left off one at a time, from the end of the sheet, so if two are each spare but can't both go, the earlier one stays. **A different choice of words may still be shorter,** since no word is added or swapped for another. So a class can lose a recommendation when a member leaves or learns a word. A class of one has that learner's glossary, and an empty class has an empty sheet.
- **Recommendations** with a limit come from the school and not from a table, which has no words. For a class, the limit is on the sheet, and each coverage is the lowest of any member. Texts whose glossaries are the same size are in a table's order, which leaves the glossary out, so the list begins with the table's.
- **In a plan,** a text or the goal is readable if its glossary is within `glossary_limit`, going by the words known by then. Every rule above holds with that meaning. Meetings count whether or not a word is glossed, and a word is unknown again in the next text until it's been met often enough. A path aims for few running words, and not for few glossed ones.
- **An unreachable goal's** missing words and coverage are what's left after all such reading, with nothing glossed. Teaching `words_to_teach` of them is just enough to bring the goal's glossary within the limit.

## Speed

[bench/main.stet](bench/main.stet) runs ten weeks at a made-up school of 10,000 texts and 5,000 learners, with a dictionary of 60,000 words and 20,000 names. On four EPYC cores with AVX-512, the package's calls take 4.2 s and the peak is about 250 MB, of which a table of everyone is 90. They take 4.4 s without AVX-512, and 5.6 s on one core.

| Job | Each time | In ten weeks |
|-|-|-|
| Loading the texts and learners | 0.34 s | 0.34 s |
| Adding 20 texts, and teaching everyone 20 words | 5 ms | 0.05 s |
| The table of all 50 million pairs | 63 ms | 0.63 s |
| Recommending from it to a learner, or a class of 20 | 6 µs, or 52 µs | 0.42 s |
| A new table and recommendations for a learner, or a class | 0.12 ms, or 0.7 ms | 0.13 s |
| Planning a path | 2.7 ms on average | 2.7 s |

- **Texts and learners can come in any order,** though loading is quickest with the texts first. The first `add_learner` indexes the library. After that each new text is indexed as it comes, and the whole library again whenever the words listed in `add_text` have doubled, or newer texts would make the index large or slow. In 200 made-up histories, late texts took at most about three times the memory, and their tables at most about three times as long. Most were close to the same.
- **Recommending from a table takes time in step with the number of texts.** Past 524,288, each call can take about twice as long again, to allocate its memory. A class is several times slower if its size times the longest text's length reaches 4,294,967,295.
- **Plans are quickest with the default `meetings`,** and for the first eight thresholds that are each given out twice. For those, the school keeps the reading that's open to nearly everyone ([paths/ladder.stet](paths/ladder.stet)). Other plans can take several times as long, and with tens of thousands of `meetings`, a plan in a very large library can take most of a minute.
- **A plan uses one core,** and only reads the school, so `parallel.map` can make several at once.
- **Glossaries take longer.** The benchmark ends with some, on a machine where the ten weeks take 12 s and not 4.2. With a limit of 10 or 100, a class's recommendations took at most 0.1 s on four cores, and with 1,000, 0.6 s. A limit that lets in every text took 1.2 s for 30 beginners, or 3 s on one core, and a class of all 5,000 took 7.5 s with a limit of 100. A plan for a novel took at most 0.2 s there, and 0.4 s in other trials, since it uses no ladder.

Where learners of a like level differ, each word has a mask with one bit for each of 512 of them, and vector adders sum a text's counts for all at once ([core/zone.stet](core/zone.stet)). The words that they agree on come from stored sums ([core/index.stet](core/index.stet)).

## What's proved, and what's tested

The main claims are in [nextbook.stet](nextbook.stet), [proved.stet](proved.stet) and [core/coverage_table.stet](core/coverage_table.stet). They go by the spellings and counts that you gave ([terms.stet](terms.stet)), and cover the vector code and every shortcut.

**Proved,** after any series of changes to a school:
- A school has just the texts, words and thresholds that it was given. A text is refused only for the reasons above, and then leaves the school as it was.
- A school never has two texts with the same title and counts. A text is refused as a repeat only if it's otherwise valid, and the id that comes with it is of a text with its title and counts.
- Coverage equals a word-by-word count, both from `coverage` and in every cell of a table.
- Whether a count meets a threshold is decided exactly, with no rounding.
- A text that a table recommends suits the learner, or every member of the class. Every text that does so is listed once, unless the class is empty. The coverage that it shows is the learner's, or the class's lowest.
- A learner's glossary has each word once, with its count, and none that the learner knows. It brings the text to the threshold, and no shorter choice of words would. That goes for `glossary`, for a learner's recommendations, and for each step of a path, with the words known by then.
- A class's sheet has each word once, with its count, and none that every member knows. Every member can read the text with it, and with any one word left off, some member couldn't. Each of its words is in some member's own glossary. It needn't be the shortest sheet.
- With a limit, a text is recommended exactly if the sheet from `glossary_for_class` is within that limit, unless the class is empty. So a text can be left out though another choice of words would fit. Each text is listed once, with its sheet. Both of its coverages are word-by-word counts, and the class's lowest.
- Allowing a longer glossary never takes away a recommendation, or puts a goal out of reach.
- A goal is called unreachable only if no order of reading gets there. That reading starts with the meetings from the texts already read, and doesn't use those texts or the skipped ones. Here and below, a text can be read if any choice of words within the limit would be glossary enough.
- No such reading teaches any of an unreachable goal's missing words. Each is listed once, with its count in the goal, and the coverage that comes with them counts all of the goal's other words.
- Teaching the first `words_to_teach` missing words, and glossing the next ones up to the limit, brings that coverage to the threshold. With one word fewer, it falls short.
- If one text that the learner may read at the start would alone make the goal readable, the path has no more running words before the goal than that text has.
- If a learner reads the start of a path, and it's planned again with those texts added to `already_read` and nothing else changed, the goal isn't called unreachable.
- Once there's a learner, the library is indexed again whenever the words listed in `add_text` have doubled. The number of columns in its index, times the number of texts, is at most ten times the words listed.

The proofs are about calls that return. That a valid call doesn't panic or run forever is only tested. So are `texts`, `learners`, `title` and `name`. No speed or use of memory is proved. A test shows that a small change usually takes little memory, but not what the costliest one takes. [test/scale.sh](test/scale.sh) measures large schools as they grow, and slow/scale.sh tries more of them. That the order of adding texts and learners changes no answer, down to its ties, is only tested.

**Checked on every call:** each text on a path meets the learner's threshold with only its glossary and the words known by then, counting the texts already read, and that glossary is within the limit. The path ends with its goal, repeats no text, and has none on the way that's skipped or already read. `plan` would panic before it returned any other path. The check is proved to use the word-by-word count, which is also the coverage that each step shows, without its glossary and with it.

**Only tested,** against a slow model that reads a word at a time ([tests/model.tests](tests/model.tests)), with and without `skip`, `already_read`, glossaries and ladders:
- A reachable goal gets a path and not a panic, and none of a path's texts can be left out.
- The words that each step lists as learned.
- No missing word is left out: reading really would teach all of the goal's other words. Two things rest on that: the learner can reach the coverage that's shown, and teaching the suggested words makes the goal reachable.
- The order of recommendations, and their `total_unknown`.
- The order of a glossary's words, and which of several equally common words it takes. The order of a class's sheet, and which word it keeps when two spare ones can't both go.

Every kind of answer, down to `unknown_words`, the order of the missing words and which path is chosen, with its ties, is also tested against a plain version with no index ([compare/plain.stet](compare/plain.stet)), on made-up schools of many shapes that change as they go. The scripts in test/ run that comparison and the benchmark on the built package, both with this processor's widest vectors and without AVX-512. They don't run the code for arm64, or for x86-64 without AVX2, unless that's the processor at hand.
