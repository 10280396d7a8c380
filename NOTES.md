# Notes

## Rules that must always hold
1. My coverage of a text is exactly what I'd get by counting its words one by one.
2. I can read every text that I'm given, at my own threshold, with only the words that I know by then and a glossary within my limit, which is 0 unless I give one. That goes for each step of my path, counting what I've already read, and for every member of my class.
3. Each text that suits my whole class, or whose glossary is within our limit, is recommended once. That goes for me alone too.
4. I'm told that a book is out of reach only if no order of reading gets me there, with glossaries within my limit, and then I'm told which words I'm missing.
5. My path doesn't waste my time. Without any one of its texts, I couldn't read one of the later ones within my limit. If one text that I can read now would get me to my goal, both within my limit, I'm never given more to read than that.
6. If I read the start of my path and plan again with those texts added to what I've read, and nothing else has changed, my goal is still within reach.
7. Allowing a longer glossary never takes away a recommendation, or puts my goal out of reach.
8. My own glossary has no word that I know by then, and no shorter one would do.
9. Every word on my class's sheet is in some member's own glossary, and none is one that we could all do without.
10. The order in which I mix adding texts and adding learners changes no answer, and adding texts late never takes many times the memory that adding them first would.
11. My school never has two texts with the same title and counts, and no other text is refused as a repeat.

## Other rules
- A text that's exactly on a threshold meets it.
- A word whose count is 0 isn't in the text.
- An empty class gets no recommendations, and a member who's listed twice counts once.
- Texts that tie are recommended in the order that they were added, and a text that's been read is still recommended.
- The goal is never used to prepare for itself, and it ends the path even if it's in `skip`.
