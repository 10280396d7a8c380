# Notes

## Open questions
None.

## Rules that must always hold
1. My coverage of a text is exactly what I'd get by counting its words one by one.
2. I can read every text on my path, at my own threshold, with only the words that I know by then, counting what I've already read.
3. A text that's recommended to my class suits every one of us, and each text that suits us all is listed once.
4. I'm told that a book is out of reach only if no order of reading gets me there, and then I'm told which words I'm missing.
5. No text on my path is a waste of time: without it, I couldn't read one of the later ones.
6. If I read the start of my path and plan again with those texts added to what I've read, and nothing else has changed, my goal is still within reach.
7. If one text that I can read now would get me to my goal, I'm never given more to read than that.

## Other rules
- Coverage counts running words, and a text that's exactly on a threshold meets it.
- A word whose count is 0 isn't in the text.
- An empty class gets no recommendations, and a member who's listed twice counts once.
- Meetings add up across texts, and a text is read only once.
- Texts that tie are recommended in the order that they were added.
- The school keeps no reading history. Planning doesn't change a learner, a plan counts only the reading that it's told of, and a text that's been read is still recommended.
- The goal is never used to prepare for itself, and it ends the path even if it's in `skip`.
