# Reviews

## 2027-01-09, after the ruled-out list

### What I tried
- About 500 questions by hand in 15 stories, read against the explanation: red herrings, owners, pronouns, lists, "else", "alone", order, cause and `notes`.
- Up to 4,000 random lines in each of 300 stories. Nothing crashed, and nothing that was ruled out was in the explanation.
- Following the hints in 600 stories, which won them all.
- Odd story numbers, CRLF, NUL, bad UTF-8, deep nesting, a 600 KB list (3 s) and a game of 60,000 lines (1 s).

I found no bug in the ruled-out list. The bugs below are in her answers. Each question is the first of a game.

### Bugs, worst first
1. **She drops "just", gives the opposite answer, and doesn't show her wording.**
   - Input: story 21, "Was just the duchess involved?"
   - Right answer: "No.", as the chauffeur and the butler are involved too, and "Was the duchess involved alone?" gets a no (rule 2). A refusal would do, as "only" gets. At the least she has to show her wording, as README.md promises whenever it differs.
   - What she did: a bare "Yes.", which tells the player that nobody else matters. "Was just the duchess in the garden?" also gets a bare "Yes.", while "…in the garden alone?" gets "No."
2. **She denies that the duchess has servants or guests, or that an animal has its cage or bowl.**
   - Input: story 21, "Did the duchess have a cook?" Story 30, "Did the duchess have a guest?" and "Did the parrot have a cage?" Story 8, "Did the goldfish have a bowl?"
   - Right answer: yes. NOTES.md says "An animal's cage or bowl is its own, and the servants and guests are the duchess's", and that what's always so gets a yes. She accepts "the duchess's cook", "the parrot's cage" and "the goldfish's bowl", and words that very assumption with "had": "That assumes the cat had the bowl". The cage and the bowl are in their chains.
   - What she did: a bare "No." to each.
3. **A right guess at why the door was left open gets a no if it says "house".**
   - Input: story 2, "Did the vicar leave the door open so that someone could get into the house?", or "Did the vicar want the chauffeur to come into the house?" Story 11, "Did the maid want the colonel to come inside?"
   - Right answer: yes (rule 7). The explanation has "The vicar left the kitchen door open, hoping that somebody would slip in." With "kitchen" for "house", the first question gets a yes and wins the link, and "Did the cat escape from the house?" gets a yes.
   - What she did: "No.", after a fair restatement. "Did the vicar want somebody to sneak into the kitchen?" gets "No." too.
4. **She denies plain things about the setting.**
   - Input: story 2, "Was the kitchen in the house?" Story 5, "Was the library in the house?", "Was the garden outside?" and "Did it rain outside?"
   - Right answer: yes, or a refusal. All that's always so gets a yes, she counts being in those rooms as being in the house, and in story 5 the rain came in at the window.
   - What she did: "No." to each.
5. **A pile of letters isn't more than one.**
   - Input: story 5, "Was more than one letter involved?"
   - Right answer: yes (rule 7), as "the governess burned a pile of letters".
   - What she did: a bare "No."

### For the owner to decide
These follow from gaps that README.md or NOTES.md names, but could mislead a player.
- **Her wording can lose the point of a question.** She shows it, but the player has to spot what's missing.
  - Story 8: "Did the goldfish jump into the teapot by accident?" gets "Was the goldfish in the teapot? Yes." It was put there on purpose, and this is a likely first guess.
  - Story 5: "Did the colonel open the bedroom window?" gets a yes and wins the link. It was the library's.
  - Story 4: "Could the gardener reach the cat?" gets "Did the gardener reach the cat? Yes.", though the explanation says that he couldn't.
- **"Her own" is true of whatever she had or used.** In story 16, "Did the duchess drink her own tea?" gets a yes, and wins the link "The duchess drank somebody else's tea". So it is with "Did the cook read her own letter?" in story 14. Yet in story 23, "the scarecrow's coat" is a false assumption, though it's wearing it.
- **What isn't recorded gets a no, even if it plainly follows.** In story 14, "Did the cook think the letter was for her?" gets a no, though that's the mistake that sends her to the village. In story 5, "Smoke filled the house", but "Was there smoke in the hall?" gets a no.
- **The two open questions in NOTES.md behave as it says.** In story 21, "Did the duchess own the spade?" rules out only the spade, and "Was any animal other than the goat involved?" is irrelevant but rules out nobody. Neither leaves anything false in the list.

## 2027-01-09, a second look: time, order and follow-ups

### What I tried
- Over 600 questions by hand in 11 stories, read against the explanation, mostly where the last review didn't go: "when", tools, who knew what, intent, negatives, and follow-ups with "it".
- In 22 stories, "before" both ways round for every pair of true deeds made from 45 verbs.
- "Was … involved?" with some 70 kinds, places and themes in 19 stories. I saw nothing called irrelevant that the explanation depends on.
- An "and then" and an "other than" of 3,000 items each, 20,000 hints, 5,000 `notes`, a last line with no newline, and her own output as input. None crashed or took a second.

The program hasn't changed since the last review, so its five bugs are still open. These are new. Each input begins a game.

### Bugs, worst first
1. **"When" gets the opposite of the right answer.** She shows her wording, with "before", but it often has the order backwards.
   - Input: story 21, "Did the statue crack when the ladder fell on it?" and "Did the statue crack when the duchess turned it?" Story 23, "Was the butler asleep when the bath overflowed?" and "Was the butler asleep when he played cards?"
   - Right answer: yes to the first of each pair (rule 7), and no to the second, or else a refusal. "The ladder fell on the statue and cracked it", and the duchess only found the crack. The butler fell asleep after the cards and before the flood.
   - What she did: "No." to the first of each pair, and "Yes." to the second, which confirms a wrong theory and wins one or two links. Story 44's "Was the bowl leaking when the vicar saw it?" also gets "No.", though he "saw that the bowl was leaking".
2. **The last deed's tool is used after the deed, and both before and after another.**
   - Input: story 4, "Did the gardener use the trolley and then climb the piano?" and "Did the gardener climb the piano and then use the trolley?" Story 21, "Was the statue turned before the crowbar was used?"
   - Right answer: a yes only to the first. The trolley's one use was to bring the piano, and rule 9 forbids both orders. The statue was turned with the crowbar, and not before it was used.
   - What she did: "Yes." to all three, with no rewording, and the same with "before" and "after". In story 21, "Did the duchess use the crowbar and then turn the statue?" gets "Partly.", while the reverse gets a yes and wins the link.
3. **A scare that nobody meant was "on purpose".**
   - Input: story 9, "Did the colonel scare the vicar on purpose?" Story 44, "Did the actress deliberately frighten the cook?"
   - Right answer: no. The colonel had bet that he'd go unseen, and "Did the colonel want to scare the vicar?" gets a no, though NOTES.md says that whoever did something on purpose wanted to.
   - What she did: "Was the vicar afraid of the colonel? Yes.", and the like, just as for "by accident". So the natural guess of a prank is confirmed.
4. **The butler played cards both alone and with someone.**
   - Input: story 23, "Did the butler play cards alone?" and "Did the butler play cards with anyone other than the gardener?"
   - Right answer: no, and yes (rule 11). "Did the butler play cards with someone?" gets a yes, and "…with the gardener?" a no.
   - What she did: a bare "Yes." to the first, which wins the link, and "No." to the second.
5. **A right guess at whose thing it was gets a no.**
   - Input: story 23, "Was it the duchess's coat?" Story 40, "Did the magpie steal a ring?" and then "Was it the colonel's ring?"
   - Right answer: yes, or a refusal. The opening says "the duchess's velvet coat", and "Did the colonel own the ring?" gets a yes.
   - What she did: "Did the coat move by itself? No." and "Did the ring steal the ring? No."
6. **"It" can't be the crack, the smoke or the fire that she has just agreed to.**
   - Input: story 21, "Did the duchess find a crack?" and then "Did she want to hide it?" Story 1, "Was there smoke?" and then "Did the vicar smell it?"
   - Right answer: yes (rules 2 and 7). The first is the explanation's own wording, and "Did the duchess find a crack and want to hide it?" wins the link.
   - What she did: "Did the duchess want to hide the statue? No." and "Did the vicar smell the portrait? No."
7. **She denies what people knew or forgot, though she agrees to it in other words.**
   - Input: story 40, "Did the colonel know the ring was missing?" Story 44, "Did the vicar know there was a crack in the bowl?" Story 1, "Did the butler forget to take the pie out of the oven?"
   - Right answer: yes (rules 2 and 7). The colonel is hunting for the ring, and she agrees that it was lost and that he thought so. "Did the vicar know the bowl was cracked?" gets a yes, and "Did the butler forget the pie in the oven?" wins the link.
   - What she did: "No." to each, after a fair restatement.

### For the owner to decide
- **Sleepers turn on taps.** NOTES.md makes turning on a tap the same as leaving it on. So in story 23, "Did the butler turn on the tap before he fell asleep?" gets a no, and "Did the butler fall asleep and then run a bath?" wins two links. In story 1, the butler bakes the pie before he turns on the stove.
- **Whoever uses a thing passes for its owner.** In story 23, "Did the gardener put his own coat on the scarecrow?" wins the link, and "Is the coat the gardener's coat?" gets "Is the coat a coat? Yes." It's the duchess's. This is the last review's "her own" again, but here it contradicts the opening.
- **Two more noes for what plainly follows.** In story 24, "Was the goldfish in water?" gets a bare "No.", though it's swimming in the teapot. In story 3, the starving colonel hopes to steal cheese, but "Did the colonel want to eat the cheese?" gets a bare "No."
