// Lists that are joined by "and then".
import ./plays { expect_replies }

test "and then asks about the order too" {
  expect_replies(21, """
    Did the goat knock over the ladder and then escape? > Partly.
    Did the duchess turn the statue and then find the crack? > Partly.
    Did the goat knock the ladder over and then escape? > Did the goat knock over the ladder and then escape? Partly.
    Did the goat escape and then knock over the ladder? > Yes. That's 2 of 7 links.
    Did the goat knock over the ladder and escape? > Yes.
    Then did the ladder fall on the statue? > Yes. That's 3 of 7 links.
    """)
}
