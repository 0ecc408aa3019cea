// When "it" is the crack, the stain, the smoke, the fire or the noise.
import ./plays { expect_replies }

test "it can be the crack that she has just agreed to" {
  expect_replies(21, """
    Did the duchess find a crack? > Yes.
    Did she want to hide it? > Did the duchess want to hide the crack? Yes. That's 1 of 7 links.
    Did she turn it? > Did the duchess turn the statue? Yes. That's 2 of 7 links.
    """)

  expect_replies(30, """
    Was there a stain? > Yes.
    Did the gardener find it? > Did the gardener find the stain? Yes.
    Did he want to hide it? > Did the gardener want to hide the stain? Yes. That's 1 of 5 links.
    """)

  expect_replies(1, """
    Was there smoke? > Yes.
    Did the vicar smell it? > Did the vicar smell the smoke? Yes.
    """)
}
