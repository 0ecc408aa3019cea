# Reviews

## 2027-01-09, after the ruled-out list

### What I tried
- About 500 questions by hand in 15 stories, read against the explanation: red herrings, owners, pronouns, lists, "else", "alone", order, cause and `notes`.
- Up to 4,000 random lines in each of 300 stories. Nothing crashed, and nothing that was ruled out was in the explanation.
- Following the hints in 600 stories, which won them all.
- Odd story numbers, CRLF, NUL, bad UTF-8, deep nesting, a 600 KB list (3 s) and a game of 60,000 lines (1 s).

I found no bug in the ruled-out list. The bugs below are in her answers. Each question is the first of a game.

### Bugs, worst first
1. **She drops "just", gives the opposite answer, and doesn't show her wording.**
   - Input: story 21, "Was just the duchess involved?"
   - Right answer: "No.", as the chauffeur and the butler are involved too, and "Was the duchess involved alone?" gets a no (rule 2). A refusal would do, as "only" gets. At the least she has to show her wording, as README.md promises whenever it differs.
   - What she did: a bare "Yes.", which tells the player that nobody else matters. "Was just the duchess in the garden?" also gets a bare "Yes.", while "…in the garden alone?" gets "No."
2. **She denies that the duchess has servants or guests, or that an animal has its cage or bowl.**
   - Input: story 21, "Did the duchess have a cook?" Story 30, "Did the duchess have a guest?" and "Did the parrot have a cage?" Story 8, "Did the goldfish have a bowl?"
   - Right answer: yes. NOTES.md says "An animal's cage or bowl is its own, and the servants and guests are the duchess's", and that what's always so gets a yes. She accepts "the duchess's cook", "the parrot's cage" and "the goldfish's bowl", and words that very assumption with "had": "That assumes the cat had the bowl". The cage and the bowl are in their chains.
   - What she did: a bare "No." to each.
3. **A right guess at why the door was left open gets a no if it says "house".**
   - Input: story 2, "Did the vicar leave the door open so that someone could get into the house?", or "Did the vicar want the chauffeur to come into the house?" Story 11, "Did the maid want the colonel to come inside?"
   - Right answer: yes (rule 7). The explanation has "The vicar left the kitchen door open, hoping that somebody would slip in." With "kitchen" for "house", the first question gets a yes and wins the link, and "Did the cat escape from the house?" gets a yes.
   - What she did: "No.", after a fair restatement. "Did the vicar want somebody to sneak into the kitchen?" gets "No." too.
4. **She denies plain things about the setting.**
   - Input: story 2, "Was the kitchen in the house?" Story 5, "Was the library in the house?", "Was the garden outside?" and "Did it rain outside?"
   - Right answer: yes, or a refusal. All that's always so gets a yes, she counts being in those rooms as being in the house, and in story 5 the rain came in at the window.
   - What she did: "No." to each.
5. **A pile of letters isn't more than one.**
   - Input: story 5, "Was more than one letter involved?"
   - Right answer: yes (rule 7), as "the governess burned a pile of letters".
   - What she did: a bare "No."

### For the owner to decide
These follow from gaps that README.md or NOTES.md names, but could mislead a player.
- **Her wording can lose the point of a question.** She shows it, but the player has to spot what's missing.
  - Story 8: "Did the goldfish jump into the teapot by accident?" gets "Was the goldfish in the teapot? Yes." It was put there on purpose, and this is a likely first guess.
  - Story 5: "Did the colonel open the bedroom window?" gets a yes and wins the link. It was the library's.
  - Story 4: "Could the gardener reach the cat?" gets "Did the gardener reach the cat? Yes.", though the explanation says that he couldn't.
- **"Her own" is true of whatever she had or used.** In story 16, "Did the duchess drink her own tea?" gets a yes, and wins the link "The duchess drank somebody else's tea". So it is with "Did the cook read her own letter?" in story 14. Yet in story 23, "the scarecrow's coat" is a false assumption, though it's wearing it.
- **What isn't recorded gets a no, even if it plainly follows.** In story 14, "Did the cook think the letter was for her?" gets a no, though that's the mistake that sends her to the village. In story 5, "Smoke filled the house", but "Was there smoke in the hall?" gets a no.
- **The two open questions in NOTES.md behave as it says.** In story 21, "Did the duchess own the spade?" rules out only the spade, and "Was any animal other than the goat involved?" is irrelevant but rules out nobody. Neither leaves anything false in the list.
