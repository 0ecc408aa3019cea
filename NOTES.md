# Notes

## Open questions about the spec
- What is an "essential link"? Here it's one event of the chain. The player has to say what happened and who or what took part, but needn't also ask whether each event caused the next.
- Are "Did a dog bark?" and "Did the dog bark?" equivalent? Here they aren't. Only the second assumes that there is a dog.

## Rules that must always hold
1. The story never changes once I've started asking.
2. If I ask the same thing in other words, or ask it again later, I get the same answer.
3. If my question takes something false for granted, the host tells me so, and doesn't just say yes or no.
4. The host never tells me that something doesn't matter when the explanation depends on it.
5. I win when I've established every link, and no sooner. A link that I've established stays established.
6. Every story can be solved with questions that the host understands.
