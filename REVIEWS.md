# Reviews

## 2027-01-08, at 4c1886e

I found no wrong answer and no panic on a valid call. There's one bug, in memory and time.

### What I tried
All of it was on the built package, from callers that aren't committed, on four cores.
- README's examples, in a new project after `stet add`.
- 20,000 made-up histories against compare/plain.stet, and 8,000 of them again without AVX-512. They had texts of up to 4,294,967,295 running words, thresholds from 0 to 100%, `meetings` from 1 to the largest Int, huge limits, odd spellings, and repeated members and texts. They gave 36,000 paths of more than one text and 106,000 unreachable goals. Teaching `words_to_teach` always made the goal reachable, and reversing a class never changed its recommendations with glossaries.
- A chain of 20,000 texts added in either order, 20,000 texts that tie, a text of a million different words, and a school with no learners or texts.
- Times as one argument changes, with 10,000 texts. The slowest plan took 7 s (`meetings` 1,000 and a limit of 3,000). Recommending with no real limit took 1.5 s for a class of 30 and 16 s for 300. For 5,000 I stopped it after three minutes, and I don't count that as a real class.

### Bug: short texts that are added to a running school of novels take gigabytes
**Input,** in this order, with every count 1:
1. Add 300 novels. Novel k has the 15,000 words `w{(150 * k + j) % 45_000}`, for j from 0 to 14,999.
2. Add one learner, who knows `w0`, at 95%.
3. Add 200,000 short texts, each with the 20 words `w0` to `w19`. That's like importing a bank of sentences.

**The right answer:** about a second, and a few hundred MB at most. With steps 2 and 3 swapped, the same school takes 0.5 s after the novels, and peaks at 116 MB. README advises adding texts first "if you can", but allows any order, and a school that's in use can't. Its own benchmark has more words than this in 250 MB.

**What it did:** step 3 took 37 s, and the peak was 8.6 GB, which would end the program on many computers. The answers that I looked at were the same in both orders.

It happens with more natural texts too. These have words drawn by Zipf's law, 80,000 from 60,000 forms for a novel, and from the first 5,000 forms for the others. The times leave out the novels.

| Novels | Then | Learner in between | Learner last |
|-|-|-|-|
| 100 | 20,000 texts of 30 words | 3 s, 860 MB | 0.15 s, 46 MB |
| 300 | 10,000 texts of 1,000 words | 2.6 s, 650 MB | 0.9 s, 97 MB |
| 300 | 100,000 texts of 30 words | 26 s, 5.9 GB | 0.6 s, 125 MB |
| 300 | 200,000 texts of 20 words | 52 s, 11.5 GB | 0.8 s, 177 MB |

### For the owner to decide
README names each of these gaps, so they aren't bugs. I saw each, and each could hurt a user.
1. **A class can lose a recommendation when a member leaves or learns a word,** since its sheet isn't the shortest. T is izan 87, su 5, ke 5, ur 3. Ane knows izan and su, and Ben knows izan and ke, both at 95%. Kepa knows izan, su and ke, at 100%. The three get the sheet ur, and a limit of 1 recommends T. If Kepa leaves, or learns ur, the sheet is ke, su and T is no longer listed, though ur alone would still do. Should a sheet be allowed a word that's in nobody's own glossary?
2. **A path can be 50 times as much reading as is needed.** Ben knows izan, at 95%. The goal is izan 19,000, su 5, ur 5, and 1,000 other words once each. A novel is izan 190,000 and those 1,000 words ten times each. One story is izan 1,990, su 10, and another is izan 1,990, ur 10. His path is the novel, of 200,000 running words. With the novel skipped it's the two stories, of 4,000. Should a plan look at more than single texts?
3. **An id from another school gets an answer about the wrong text.** Asked about another school's first text, of 7 words, `coverage` gave 90 of 100, for this school's first. Should that be refused?
4. **The two Unicode forms of ñ are different words.** A learner who knows izan and ñabar gets 90 of 100 for izan 90, ñabar 10 if the forms differ, with no warning. Should the package make them the same?
5. **`words_to_teach` can ask for more than is needed.** Ben knows izan, at 80%. The goal is izan 40, su 25, ur 20, ke 15, and a story is izan 60, ke 20, su 10, ur 10. He's told to learn two words, su and ur. Teaching just ke opens the story, and so the goal. Is a number that's enough all that teachers want?

NOTES.md's open question, on which spare word goes, still stands. Its example gives su, ur, as it says.

## 2027-01-08, at d8091b0

I found no new bug: no wrong answer, and no panic on a valid call. The code hasn't changed since the review above, so its bug and its questions stand.

### What I tried
I looked where that review didn't, from callers that aren't committed, on four cores.
- **A judge that doesn't use compare/plain.stet,** written from NOTES.md, which tries every choice of glossary. It checked the plans in 300,000 small histories, and 103,000 of those plans had two texts or more before the goal. Texts were listed a running word at a time, some were added twice, and each came after a refused one.
- **Ladders at full size.** One school had ladders and took in texts as it ran, and its twin had none and got its texts first. They gave the same 149,000 plans, with up to 10,000 texts, both natural ones and long graded courses. Each goal was planned up to 12 times, with the last path's texts skipped or read, and with up to 90% of the library skipped.
- **Several calls at once, and old answers.** Plans, tables and class recommendations ran inside `parallel` loops. A table and a copy of a school kept their answers while the school grew and was indexed again.
- **The code without vectors.** The comparison in compare/ passes in a `--dev` build. I didn't run the package on arm64, whose runtime isn't installed here. The demo builds for Wasm and JavaScript, but I didn't run those.
- **Times in larger libraries.** With 100,000 texts, `meetings` from 1 to 100 and limits from 0 to 3,000, the slowest of 375 plans for novels took 2.1 s. With 500,000 sentences, a path of 38,000 took 0.7 s. Adding 5,000 learners before 65,000 texts took 5.7 s, against 2.8 s the other way round.

### Slow, but not counted as bugs
- Past 65,536 texts, a table's `recommend` is over 20 times slower. For 5,000 learners it took 0.26 s with 65,000 texts, and 6.1 s with 66,000. README doesn't mention that.
- With 10,500 texts in one language, a learner, and then 9,500 texts in another, a table of 5,000 learners of the second took 3.7 s. With all the texts added first, it took 0.3 s.
- Where README says that a huge `meetings` takes seconds, it can be 45 s. That was with 20,000 meetings and 50,000 texts, and with 10,000 meetings and 200,000 sentences, each with a glossary. I don't count those as real settings.

### For the owner to decide
Each follows the rules in README and NOTES.md, so they aren't bugs. I saw each, and each could hurt a user. In all three, Ben knows only izan, at 95%.
1. **A plan counts a forgotten word as known, if it's in a text that's been read.** A story is izan 190, su 10, and the goal is izan 80, su 20. Ben reads the story, and su is passed to `learn` and later to `forget`. With the story in `already_read`, as README advises, his path is just the goal, at 100 of 100, while `coverage` says 80 of 100. Should `forget` cancel the earlier meetings?
2. **A text that's added twice is read twice.** A story is izan 95, su 5, and the goal is izan 80, su 20, which is unreachable. Once the story is imported again, with the same title and counts, the path is the story, the story and the goal. It's also recommended twice, and with one copy in `already_read` he's sent to the other. Should a repeat be refused?
3. **With a glossary, a path can prefer a text of which the learner knows nothing.** One text is ke 49, ur 40, su 10, another is izan 190, su 10, and the goal is izan 60 and su, a, b and c 10 times each. With a limit of 3, Ben is given the first, at 0 of 99 with every word glossed, though the second needs no glossary and teaches su too. Should a glossed text need some least coverage?
