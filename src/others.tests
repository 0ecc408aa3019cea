// What "else" and "another" leave out.
import ./plays { expect_replies }

test "else leaves out all of its kind that the question named" {
  expect_replies(21, """
    Was the chauffeur in love with the butler? > Yes. That's 1 of 7 links.
    Was anyone else in love? > Was someone other than the chauffeur or the butler in love? No.
    Did the ladder fall on the statue? > Yes. That's 2 of 7 links.
    Did anything else fall? > Did something other than the ladder or the statue fall? No.
    Did the duchess turn the statue with a crowbar? > Yes. That's 3 of 7 links.
    Did she move anything else? > Did the duchess move something other than the statue or the crowbar? No.
    Was the chauffeur in love with the butler? > Yes.
    Did anyone else love the butler? > Was someone other than the chauffeur in love with the butler? No.
    Did the goat see the pig? > No.
    Did another animal escape? > Did an animal other than the goat or the pig escape? No.
    """)
}
