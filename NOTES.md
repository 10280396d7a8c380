# Notes

## Open questions
None.

## Rules that must always hold
1. My coverage of a text is exactly what I'd get by counting its words one by one.
2. I can read every text on my path, at my own threshold, with only its glossary and the words that I know by then, counting what I've already read.
3. A text that's recommended to me or my class suits every one of us, with its glossary if we asked for one. Each text that suits us all, or whose glossary is within our limit, is listed once.
4. I'm told that a book is out of reach only if no order of reading gets me there, with glossaries within my limit, and then I'm told which words I'm missing.
5. No text on my path is a waste of time: without it, I couldn't read one of the later ones within my limit.
6. If I read the start of my path and plan again with those texts added to what I've read, and nothing else has changed, my goal is still within reach.
7. If one text that I can read now would get me to my goal, both within my limit, I'm never given more to read than that.
8. No glossary that comes with a recommendation or a step is over the limit that I gave, which is 0 unless I give one.
9. My own glossary has no word that I know by then, and no shorter one would do.
10. Allowing a longer glossary never takes away a recommendation, or puts my goal out of reach.
11. No word on my class's sheet is one that we could all do without.
12. Every word on our sheet is in some member's own glossary.
13. Adding texts after my learners never takes many times the memory that adding them first would.
14. The order in which I mix adding texts and adding learners changes no answer.
15. My school never has two texts with the same title and counts, and no other text is refused as a repeat.

## Other rules
- Coverage counts running words, and a text that's exactly on a threshold meets it.
- A word whose count is 0 isn't in the text.
- An empty class gets no recommendations and an empty sheet, and a member who's listed twice counts once.
- Meetings add up across texts, and a text is read only once.
- Texts that tie are recommended in the order that they were added.
- The school keeps no reading history. Planning doesn't change a learner, a plan counts only the reading that it's told of, and a text that's been read is still recommended.
- The goal is never used to prepare for itself, and it ends the path even if it's in `skip`.
- A glossed word helps with that text alone, and asking for a glossary changes nothing in the school.
