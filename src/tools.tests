// Whoever did the last deed with a tool took it first.
import ./plays { expect_replies }

test "the tool was picked up" {
  expect_replies(21, """
    Did the duchess pick up a crowbar? > Did the duchess take a crowbar? Yes.
    Did the duchess steal the crowbar? > No.
    Did the cook take a crowbar? > No.
    Did the duchess take a crowbar and then turn the statue? > Yes. That's 1 of 7 links.
    Did the duchess take a crowbar and turn the statue? > Yes.
    """)

  expect_replies(4, """
    Did the gardener take the trolley before he moved the piano? > Did the gardener take the trolley before the gardener moved the piano? Yes. That's 1 of 6 links.
    """)
}
