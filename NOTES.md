# Notes

## Open questions
- **Should a new plan give credit for texts that have been read?** Today it doesn't. Say that two stories each have "su" five times, and the goal needs it. The path is both stories. After the first, a plan that skips it says that the goal is unreachable, though the second story would get there. The alternative is for `plan` to take the texts that have been read, and count their meetings.
- **How short does a path have to be?** Today each step takes the text that teaches most of the goal for its length, however little the learner still needs. So someone who is one word short can be given a novel of 25,000 words, where a story of 300 would do. The alternative is to try several ways of choosing and keep the shortest, which makes plans slower.

## Rules that must always hold
1. My coverage of a text is exactly what I'd get by counting its words one by one.
2. I can read every text on my path, at my own threshold, with only the words that I know by then.
3. A text that's recommended to my class suits every one of us, and each text that suits us all is listed once.
4. I'm told that a book is out of reach only if no order of reading gets me there, and then I'm told which words I'm missing.
5. No text on my path is a waste of time: without it, I couldn't read one of the later ones.

## Other rules
- Coverage counts running words, and a text that's exactly on a threshold meets it.
- A word whose count is 0 isn't in the text.
- An empty class gets no recommendations, and a member who's listed twice counts once.
- Meetings add up across texts, and a text is read only once.
- Texts that tie are recommended in the order that they were added.
- The school keeps no reading history. Planning doesn't change a learner, each plan counts meetings from 0, and a text that's been read is still recommended.
- The goal is never used to prepare for itself, and it ends the path even if it's in `skip`.
