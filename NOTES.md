# Notes

## Rules that must always hold
1. The story never changes once I've started asking.
2. If I ask the same thing in other words, or ask it again later, I get the same answer.
3. If my question takes something false for granted, the host tells me so, and doesn't just say yes or no.
4. The host never tells me that something doesn't matter when the explanation depends on it.
5. I win when I've established every link, and no sooner. A link that I've established stays established.
6. Every story can be solved with questions that the host understands.
7. If I ask in words that she understands about what the explanation says, she says yes, and never calls it a false assumption. That includes a right guess at who did the last deed, what for and with what.
8. She never says yes to something that was only believed, wanted, feared or searched for.
9. She never agrees that one deed, or the use of a tool, came both before and after the same deed. The stove isn't a tool, and may be used twice.
10. An answer about several never contradicts what I'd hear by asking about each. With a plain "and" or "or", their order doesn't change it, and "and then" never gets a yes for an order that "before" denies.
11. An "or" never wins a link, and nothing that she says afterwards lets slip which part was true.
12. After a yes about a particular person or thing, asking the same of "anyone else" or "anything else" never gets a yes on account of that one.
13. Whatever is ruled out stays ruled out, and the list of it gives away nothing that her answers haven't told me.
14. A question that she refuses wins nothing and rules out nobody.
15. If she agrees that someone did something on purpose that night, she agrees that they wanted to.

## Other rules

### The game
- A story's number fixes its opening and its explanation, from one version to the next.
- An essential link is one event of the chain. The player needn't ask whether each event caused the next. A link can be established in several ways, such as by what was dropped or by what it broke, and the host then tells the whole of it.
- Hints cost nothing, and work back from the scene: a nudge, then a broad question, then the exact one.
- Giving up tells the story. Quitting, or the end of input, doesn't. All of these exit with 0.

### Answers
- "No" means that something is no part of the story, even if the story doesn't rule it out.
- A wrong guess gets a plain no if it has a verb or a noun in common with the chain, or names nobody and nothing in particular. Otherwise it's irrelevant. "Someone" counts as neither in common nor in particular. So "Did anyone die?" gets a plain no.
- A right guess at who owns or has a particular thing or animal with no part in the chain gets "Yes, but that's irrelevant." Who owns the house, or "an animal", gets a plain yes.
- "Somebody thought so" is for a belief, and not for a fear. To be afraid that something would or might happen is a fear, but to be afraid that it had is to think so.
- Ghosts and burglars are never real. If someone believed in one, the host says so, and doesn't call it irrelevant.
- "Is an animal a goat?" is about kinds, and gets a no. "Is any animal a goat?" asks whether there is one.
- A negative question is answered as the positive one, which the host restates.
- A deed that was done "alone" gets the plain question's yes, and wins what that would.

### What a question takes for granted
- "The dog" assumes that there is a dog, and "a dog" doesn't. "The wind", "the morning" and "the kitchen" assume nothing, and nor does "the cook's kitchen".
- "The ghost" assumes that someone believed in one, and that it's real if it's said to do, feel or want anything. So does "the burglar".
- "The cook's ring" or "her ring" assumes that she had it or used it, or that it was meant for her. An animal's cage or bowl is its own, and the servants and guests are the duchess's.
- Asking why, how, with what or at what time something was done assumes that it was. So do "alone", "before", "after", "know that" and "does it matter that".
- "Was it the duchess who…?", with "who" or "that", and one doer or a list, is answered as the plain question, but also assumes what "whoever did it" does. Her wording keeps that form.

### What she refuses
- She refuses "Does it matter that…" before a kind, a cause or an order, as in "…the statue is heavy".
- She refuses a "not" if dropping it would change a reason or a belief.
- She refuses an "on purpose" that her wording would lose, as in "Did the goat go into the garden on purpose?" or "…deliberately cause the crack?"
- To be responsible or to blame for something is to be its cause. She refuses that of a person, an animal, an object or a place, as in "responsible for the statue".
- She refuses "Did the cat move?" of any person or animal, unless it says what they moved.
- "Just" is refused before a kind or a pronoun as it is before a name. She passes over it before a preposition, as in "just in the garden", and before a word that she reads as a verb or an adjective, as in "just crack it" or "just heavy". An unknown word, an open question and "when" are pointed out first.

### Pronouns
- After "because", "before" or "after", a pronoun means what the same question has named, if anything fits. But the "it" of "turned it" is whatever was last agreed to be turned.
- If a question with "her ring" has named two women, the host asks which.
- "Whoever" means an animal if no person did it. "Whatever" may mean a thing.
- Once a question has something spilled, dropped or thrown on, in or over a thing, an "it" that's damaged, or has a crack or a stain, is that thing. That holds for the rest of the question, and for the next that she answers, unless that names another thing as an object first. It needs no yes if the thing was called "the", and of several it's the last.
- In "Did she drop the hammer and break it?", the damaged "it" is the thing that the list named, whatever was last agreed to be broken.
- After a yes to a question that names just one crack, stain, smoke, fire or noise, an "it" in the next question is that, if it's hidden, found, seen, noticed, smelled, heard, made or caused, or comes from somewhere. So after "Was there a crack?", "Did she turn it to hide it?" turns the statue and hides the crack.
- That next question is the next that she answers, so a command, a refusal or a false assumption in between doesn't count. "Partly." is no yes. "Make a crack in the statue", "other than the crack" and such an "it" all name the crack, but "Was the statue cracked?" doesn't.

### Time and cause
- The chain runs its course in one night. The red herrings happened that afternoon. The scene is there in the morning, as is any crack or stain.
- Every event in the chain is a cause of all that comes later in it. But nothing causes what was so before the chain began, or causes a thing to be where it always is, or to exist if it did already. So finding a crack doesn't cause it.
- "Because of" accepts whatever has had a part in the chain by then, with two exceptions. A place is never a cause. A thing that an accident only befalls, by striking, cracking, staining or soaking it, is no cause of anything in that link, though it's a cause of later links. A ladder that's knocked over has been struck.
- Two accounts of one deed, such as putting medicine in the tea and drugging it, are in order, one after the other. So the ladder cracks the statue before the goat does.
- What was done on purpose that night was wanted beforehand, and a routine chore, such as baking the pie, all along.

### The last deed
- The last deed's aim, such as hiding the crack, happens after that deed. It counts as both a reason for it and a result of it.
- The aim was wanted, and if it was achieved then achieved, in the place and with or on the things that served it. They are the deed's tool, the scarecrow, the teapot, the piano that's stood on, the air that dries, and whatever is to look like a guard. A lost jewel isn't looked for in the teapot.
- Each of those things is used once, as soon as it first serves. So the tool is used in the last deed, even though the aim is achieved with it too.
- Whoever did the last deed with a tool took it and carried it there, on purpose, just before that deed, and had it from then on. That's no theft, and wins no link.
- A right guess at the aim wins its link, even if it also names the last deed's tool or place, or a thing that served it. A vaguer guess with those is on to something.
- A stain is hidden where it was found, as well as where it's taken. To hide it by taking the portrait to the stable also hides the portrait. A statue or a coat that's left in plain view isn't hidden.
- A wet thing is dried, and so saved, and the cat is rescued, but no burglar is scared off and no lost jewel found. Saving a wet thing wins no link, and nor does wanting to. To save an animal is to help it, and wins the same link.

### What words mean
- "By accident" and "by mistake" mean the same.
- To open a window or turn on a tap is the same as to leave it so, and comes after forgetting about it. To leave food in the stove is to forget it there.
- Whoever left a door, gate or window open let out, or let in, the animal or the rain that came through it. Whoever left the tap running soaked what the water soaked. These are accidents: not done on purpose, and not wanted. They establish no link. To let the rain in isn't to soak anything.
- To let a person in is to meet them. To make a thing wet, dirty or clean is to soak, stain or clean it.
- What's knocked over or dropped, and then lands on a thing, was knocked or dropped onto it.
- To use a tool or a place to do something is to do it with that tool or in that place. But to use a tool to find, scare or fool, or to protect the house, says only what it was used for.
- A tool shares in what's physically done with it, but never on purpose. What does harm by accident wasn't "used".
- A thing has no purposes, and nor has the goldfish. "Is the coat on the scarecrow to dry?" asks whether someone wanted it dried.
- To see, hear or smell something is to notice it. Whoever handles a thing sees it, but neither on purpose nor by accident. Whoever takes a noise for a ghost or a burglar hears the one who made it, and doesn't see them.
- "Did a ghost scare the vicar?" is restated as his being afraid of one, and gets a yes if he was.
- Every scare is an accident. "Scare … on purpose" gets a no, and "scare … by accident" gets what the plain question does. Both assume the scare, and she words them, and what they assume, with "scare".

### Lists
- One spot in a question may hold a list of people, animals, things or places, or of deeds by one doer. It's joined by "or" or "and", with optional commas and "either" or "both". A list counts as one question.
- Two lists, "and" mixed with "or", or a list with a cause, a purpose, "before" or "after" gets "One thing at a time, please." A purpose is a cause: "to hide the crack" is "because she wanted to hide the crack".
- Two clauses with a doer each get the same. Where the words could be either, she goes by whether the items are of one sort, and by their articles: "Did she see the goat and the pig escape?" and "Did the maid cook or butler sleep?" are lists, but "…see the crack and the goat escape?" and "Did the maid cook or the butler sleep?" aren't.
- Before a deed, "try and" is "try to", except in "try and fail", and "go and" or "went and" adds nothing.
- She restates a list in the player's order, as "A, B or C", without "either" or "both". If the parts aren't worded alike, she restates each in full.
- In "the cook or duchess", both have the "the". In "move or turn the statue", both have the statue. Otherwise what follows the last deed belongs to it alone, and "want to hide it or sell it" lists two wishes.
- A list with "and then" anywhere between its items is in order throughout, and she restates it as "A, B and then C". A vague doer has to have done it all in that order. If only the order is wrong, it gets "Partly." Elsewhere, "then" means nothing.
- Each "the" in a list assumes what it does alone, as do "the cook's ring" and "whoever". Beyond that, "and" assumes all that its parts do, while "or" is a false assumption only if every part is. Which of several false assumptions she names doesn't depend on their order.
- A yes to "and" wins all that its parts would. "Partly." wins nothing and stands alone. A yes to "or" is "Yes, at least one of them.", and where a true part would win a link, or be on to something, she adds "You're on to something."
- After a yes to "Did the cook or the duchess turn the statue?", "she" is "whoever turned the statue". After an "or" about a wish, a belief or just being there, she asks who's meant. The notes keep an "or" until a link that it led to is established, and an "and" until that's so of every part.

### "Other than" and "else"
- "Someone other than the duchess", or "apart from", goes through everyone else of that kind in the story, and gets a bare "Yes." So it is for animals and things. If there's no other, it gets a no.
- A thing is whatever isn't a person, an animal, a place or a time, so a stain is one. "Anything other than the pig" covers animals too. A burglar is among the others just when it's true of him, as being feared may be.
- "Other than" comes right after its "someone", and not at the end of the question. It counts as a list, so it can't share a question with another list or with a cause.
- "Else" and "another" go by the last answered question that named any of that kind. They leave out all of that kind that it named, in the order of her wording, without assuming that those exist. If none was named, she asks who's meant.
- She passes over one that the new question names itself, unless that would leave out nobody, or the question before asked just the same of that one. A crack that has just been "made" is left out too.
- After a yes about "whoever turned the statue", that one is among the people named. "Whatever" may be of any kind.
- She restates "else" with "other than", and says "other than a dog" if nothing has shown that there's a dog. "Was anyone else involved?" asks whether more than one person was, except after a yes to whether a list of people were involved, or after "other than" such a list. Then it leaves those out.

### Ruling out
- Only a reply that says "irrelevant", with a yes or a no, rules anything out. Pronouns count as what she took them to mean, as does each item of a list, and "a pig" is "the pig".
- "Other than" and "else" rule out neither the others nor those that they leave out. The rest of such a question counts.
- What only says who or what is meant isn't ruled out: the duchess in "the duchess's spade", or the broom in "whoever used the broom". But "Is whoever owns the spade a woman?" is about the spade, as "Does a woman own the spade?" is.
- A yes that spares the duchess as an owner also spares any other owner in the same "or". To rule that one out would show which part was true.
- The list names each once, in the order of the opening. If nothing is ruled out, the notes have no such paragraph.
