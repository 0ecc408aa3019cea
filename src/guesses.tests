// Fair guesses that are put in other words than the story's.
import ./plays { expect_replies }

test "the vicar only heard the colonel, and so noticed him" {
  expect_replies(9, """
    Did the vicar see the colonel? > No.
    Did the vicar hear the colonel? > Yes.
    Did the vicar notice the colonel? > Yes.
    """)
}
