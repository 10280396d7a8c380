# Notes

## Open questions
- **Should a new plan give credit for texts that have been read?** Today it doesn't. Say that two stories each have "su" five times, and the goal needs it. The path is both stories. After the first, a plan that skips it says that the goal is unreachable, though the second story would get there. The alternative is for `plan` to take the texts that have been read, and count their meetings.
- **How short does a path have to be?** Today each step takes the text that teaches most of the goal for its length, however little the learner still needs. So someone who is one word short can be given a novel of 25,000 words, where a story of 300 would do. The alternative is to try several ways of choosing and keep the shortest, which makes plans slower.
- **Should `words_to_teach` be the fewest that would do?** Today it's enough of the commonest missing words to close the gap directly. It can be nine where one rarer word would open a text that teaches those nine. Finding the fewest takes a search for each choice of words.
- **Are "Baina" and "baina" one word, and the two Unicode forms of "andereño"?** Today they aren't, so a mismatch lowers coverage with no warning. The alternative is to normalize the Unicode form, and perhaps the case, which would merge names with ordinary words.
- **Will one program hold several schools?** Today an id is only a number, so one from another school gives the answer for someone else, with no warning. The alternative is for ids to name their school, and be refused by any other.
- **How often is "often enough"?** SPEC.md gives no number. The caller chooses, and the default is 10 meetings. They add up across the texts of a path, and a text is read only once.
- **Which words are an unreachable goal's "missing words"?** We take them to be the goal's words that would still be unknown after all the reading that's open to the learner, since those are the ones that a teacher has to teach.
- **Which suitable text is best?** We put first the one with the largest share of new words, since a text with none teaches nothing.

## Rules that must always hold
1. My coverage of a text is exactly what I'd get by counting its words one by one.
2. I can read every text on my path, at my own threshold, with only the words that I know by then.
3. A text that's recommended to my class suits every one of us, and each text that suits us all is listed once.
4. I'm told that a book is out of reach only if no order of reading gets me there, and then I'm told which words I'm missing.
5. No text on my path is a waste of time: without it, I couldn't read one of the later ones.

## Other rules
- Coverage counts running words, and a text that's exactly on a threshold meets it.
- A word whose count is 0 isn't in the text.
- An empty class gets no recommendations, and a member who's listed twice counts once.
- Texts that tie are recommended in the order that they were added.
- The school keeps no reading history. Planning doesn't change a learner, each plan counts meetings from 0, and a text that's been read is still recommended.
- The goal is never used to prepare for itself, and it ends the path even if it's in `skip`.
