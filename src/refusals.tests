// The words that she refuses sooner than guess at.
import ./plays { expect_replies }

test "a when that joins two clauses is refused" {
  expect_replies(21, """
    Did the statue crack when the ladder fell on it? > I can't tell what you mean by "when". Try "before", "after" or "because".
    Did the statue crack when the duchess turned it? > I can't tell what you mean by "when". Try "before", "after" or "because".
    Was it dark when the goat escaped? > I can't tell what you mean by "when". Try "before", "after" or "because".
    When did the statue crack? > That would be telling. Make a guess, and I'll say yes or no.
    Did the goat escape when the dog barked? > I don't know the word "barked". Can you put it another way?
    Did the statue crack after the ladder fell on it? > Did the ladder fall on the statue before the statue was cracked? Yes. That's 1 of 7 links.
    """)
}
