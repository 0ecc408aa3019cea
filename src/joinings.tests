// An "and" that makes no list.
import ./plays { expect_replies }

test "two clauses are refused, and try and and go and make one deed" {
  expect_replies(21, """
    Did the ladder crack the statue and the goat escape? > One thing at a time, please.
    Did the ladder crack the statue and the duchess turn it? > One thing at a time, please.
    Was it the cook the actress or the duchess? > Did the cook, the actress or the duchess turn the statue? Yes, at least one of them. You're on to something. Now name exactly who and what.
    Did the duchess try and hide the crack? > Did the duchess want to hide the crack? Yes. That's 1 of 7 links.
    Did the duchess go and turn the statue? > Did the duchess turn the statue? Yes. That's 2 of 7 links.
    """)

  expect_replies(1, """
    Did the governess drug the tea and the butler drink it? > One thing at a time, please.
    """)
}
