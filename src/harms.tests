// What "it" is when it comes to harm.
import ./plays { expect_replies }

test "what's damaged is what something was spilled or dropped on" {
  expect_replies(6, """
    Did the vicar spill wine on the portrait and stain it? > Did the vicar spill wine on the portrait and stain the portrait? Yes. That's 1 of 7 links.
    """)

  expect_replies(2, """
    Did the actress drop the hammer and break it? > Did the actress drop the hammer and crack the hammer? Partly.
    Did the actress drop the hammer on the statue? > Yes. That's 1 of 7 links.
    Did she crack it? > Did the actress crack the statue? Yes.
    Did the actress drop the hammer on the statue? > Yes.
    Did it crack the statue? > Did the hammer crack the statue? Yes.
    Did the actress drop the hammer on the statue and crack it? > Did the actress drop the hammer on the statue and crack the statue? Yes.
    """)
}
