# Notes

## Rules that must always hold
1. My coverage of a text is exactly what I'd get by counting its words one by one.
2. I can read every text that I'm given, at my own threshold, with only the words that I know by then and a glossary within my limit, which is 0 unless I give one. That goes for each step of my path, counting what I've already read, and for every member of my class.
3. Each text that suits my whole class, or whose glossary is within our limit, is recommended once. That goes for me alone too.
4. I'm told that a book is out of reach only if no order of reading gets me there, with glossaries within my limit, and then I'm told which words I'm missing.
5. My path doesn't waste my time. Without any one of its texts, I couldn't read one of the later ones within my limit. If one text that I can read now would get me to my goal, both within my limit, I'm never given more to read than that.
6. If I read the start of my path and plan again with those texts added to what I've read, and nothing else has changed, my goal is still within reach.
7. Allowing a longer glossary never takes away a recommendation, or puts my goal out of reach.
8. My own glossary has no word that I know by then, and no shorter one would do.
9. Every word on my class's sheet is in some member's own glossary, and none is one that we could all do without.
10. The order in which I mix adding texts and adding learners changes no answer, and adding texts late never takes many times the memory that adding them first would.
11. My school never has two texts with the same title and counts, and no other text is refused as a repeat.

## Other rules
- A text that's exactly on a threshold meets it.
- A word that's listed twice in a text has its counts added up, and one whose count is 0 isn't in the text. A repeat is one however its words are listed.
- A text is refused for the first fault in its listing, and as a repeat only if it has none.
- An empty class gets no recommendations and an empty sheet, and a member who's listed twice counts once. A class of one has that learner's glossary.
- A class's coverage is the lowest of any member, with its sheet or without.
- Texts that tie are recommended in the order that they were added. Those whose glossaries are the same size are in a table's order, which leaves the glossary out. A text that's been read is still recommended.
- Words that are equally common in a text are listed in the order of their bytes. A learner's glossary takes the unknown words from the commonest, and stops as soon as they meet the threshold.
- A sheet starts with the words of its members' glossaries, and loses its spare ones one at a time from the end. So if two are each spare but can't both go, the earlier one stays.
- Meetings count whether or not a word is glossed, and it's unknown again in the next text until it's been met often enough.
- Each text in `already_read` gives its meetings once, however often it's listed, and even if it's also in `skip` or doesn't suit the learner. One that's only in `skip` gives none. A word that's been met often enough there is known from the start, so no step lists it as learned.
- The goal is never used to prepare for itself, and it ends the path even if it's in `skip` or `already_read`.
- A path is chosen greedily, and is replaced by one text and the goal only if that's less to read. Of the shortest such texts, the one that was added first is chosen.
- An unreachable goal's coverage and missing words are what's left after all the reading that's open, with nothing glossed. Teaching the first `words_to_teach` of them is just enough to bring its glossary within the limit.
- Planning, and asking for a glossary, change nothing in the school.
