# Reviews

## 2027-01-08, at 4c1886e

I found no wrong answer and no panic on a valid call. There's one bug, in memory and time.

### What I tried
All of it was on the built package, from callers that aren't committed, on four cores.
- README's examples, in a new project after `stet add`.
- 20,000 made-up histories against compare/plain.stet, and 8,000 of them again without AVX-512. They had texts of up to 4,294,967,295 running words, thresholds from 0 to 100%, `meetings` from 1 to the largest Int, huge limits, odd spellings, and repeated members and texts. They gave 36,000 paths of more than one text and 106,000 unreachable goals. Teaching `words_to_teach` always made the goal reachable, and reversing a class never changed its recommendations with glossaries.
- A chain of 20,000 texts added in either order, 20,000 texts that tie, a text of a million different words, and a school with no learners or texts.
- Times as one argument changes, with 10,000 texts. The slowest plan took 7 s (`meetings` 1,000 and a limit of 3,000). Recommending with no real limit took 1.5 s for a class of 30 and 16 s for 300. For 5,000 I stopped it after three minutes, and I don't count that as a real class.

### Bug: short texts that are added to a running school of novels take gigabytes
**Input,** in this order, with every count 1:
1. Add 300 novels. Novel k has the 15,000 words `w{(150 * k + j) % 45_000}`, for j from 0 to 14,999.
2. Add one learner, who knows `w0`, at 95%.
3. Add 200,000 short texts, each with the 20 words `w0` to `w19`. That's like importing a bank of sentences.

**The right answer:** about a second, and a few hundred MB at most. With steps 2 and 3 swapped, the same school takes 0.5 s after the novels, and peaks at 116 MB. README advises adding texts first "if you can", but allows any order, and a school that's in use can't. Its own benchmark has more words than this in 250 MB.

**What it did:** step 3 took 37 s, and the peak was 8.6 GB, which would end the program on many computers. The answers that I looked at were the same in both orders.

It happens with more natural texts too. These have words drawn by Zipf's law, 80,000 from 60,000 forms for a novel, and from the first 5,000 forms for the others. The times leave out the novels.

| Novels | Then | Learner in between | Learner last |
|-|-|-|-|
| 100 | 20,000 texts of 30 words | 3 s, 860 MB | 0.15 s, 46 MB |
| 300 | 10,000 texts of 1,000 words | 2.6 s, 650 MB | 0.9 s, 97 MB |
| 300 | 100,000 texts of 30 words | 26 s, 5.9 GB | 0.6 s, 125 MB |
| 300 | 200,000 texts of 20 words | 52 s, 11.5 GB | 0.8 s, 177 MB |

### For the owner to decide
README names each of these gaps, so they aren't bugs. I saw each, and each could hurt a user.
1. **A class can lose a recommendation when a member leaves or learns a word,** since its sheet isn't the shortest. T is izan 87, su 5, ke 5, ur 3. Ane knows izan and su, and Ben knows izan and ke, both at 95%. Kepa knows izan, su and ke, at 100%. The three get the sheet ur, and a limit of 1 recommends T. If Kepa leaves, or learns ur, the sheet is ke, su and T is no longer listed, though ur alone would still do. Should a sheet be allowed a word that's in nobody's own glossary?
2. **A path can be 50 times as much reading as is needed.** Ben knows izan, at 95%. The goal is izan 19,000, su 5, ur 5, and 1,000 other words once each. A novel is izan 190,000 and those 1,000 words ten times each. One story is izan 1,990, su 10, and another is izan 1,990, ur 10. His path is the novel, of 200,000 running words. With the novel skipped it's the two stories, of 4,000. Should a plan look at more than single texts?
3. **An id from another school gets an answer about the wrong text.** Asked about another school's first text, of 7 words, `coverage` gave 90 of 100, for this school's first. Should that be refused?
4. **The two Unicode forms of ñ are different words.** A learner who knows izan and ñabar gets 90 of 100 for izan 90, ñabar 10 if the forms differ, with no warning. Should the package make them the same?
5. **`words_to_teach` can ask for more than is needed.** Ben knows izan, at 80%. The goal is izan 40, su 25, ur 20, ke 15, and a story is izan 60, ke 20, su 10, ur 10. He's told to learn two words, su and ur. Teaching just ke opens the story, and so the goal. Is a number that's enough all that teachers want?

NOTES.md's open question, on which spare word goes, still stands. Its example gives su, ur, as it says.
