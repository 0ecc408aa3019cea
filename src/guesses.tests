// Fair guesses that are put in other words than the story's.
import ./plays { expect_replies, reply, reply_at }
import ./plot/plot
import ./samples { showcase }

test "the vicar only heard the colonel, and so noticed him" {
  expect_replies(9, """
    Did the vicar see the colonel? > No.
    Did the vicar hear the colonel? > Yes.
    Did the vicar notice the colonel? > Yes.
    """)
}

test "true guesses from play get a yes or a refusal" {
  (number, row) = each(
    (
      21,
      "Did the goat knock the ladder onto the statue? > Did the goat hit the ladder on the statue? Yes. That's 1 of 7 links.",
    ),
    (
      21,
      "Was the ladder responsible for the crack? > Was there a crack because of the ladder? Yes.",
    ),
    (21, "Did the duchess carry the crowbar? > Yes."),
    (
      2,
      `Did the cat move? > I can't follow that. Try something like "Did someone drop a tool?", or type help.`,
    ),
    (4, "Did the gardener want to help the cat? > Yes. That's 1 of 6 links."),
    (
      23,
      "Is the coat on the scarecrow to dry? > Was the coat on the scarecrow because someone wanted the coat to be dried? Yes. You're on to something. Now name exactly who and what.",
    ),
  )
  expect_replies(number, row)
}

// Nearly everyone moved, though few are on record as going anywhere.
test "she never denies that a person or an animal moved" {
  story = plot.generate(each(showcase))
  for who in story.cast(:alive).filter(each => each.is_creature()).map(each => "the {each}")
      + ["she"] {
    for line in ["Did WHO move?", "Did WHO move to the garden?", "Was WHO moving last night?"] {
      said = reply(story, line.replace("WHO", who))
      expect (who, said.cut('.').0) == (who, "I can't follow that")
    }
  }
}

test "she can't tell what it is to be responsible for a statue" {
  line = each("Was the duchess responsible for the statue?", "Was the duchess to blame for it?")
  expect reply_at(21, line).starts_with("I can't follow that.")
}

test "whatever fell may still be asked to have moved" {
  expect_replies(21, "Did whatever hit the statue move? > Was whatever hit the statue moved? Yes.")
}
