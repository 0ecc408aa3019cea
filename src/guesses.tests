// Guesses picked by hand, at what happened and where. readings.tests asks the like of every story.
import ./plays { expect_replies, reply_at, verdict, verdict_at }
import ./plot/plot
import ./replies
import ./stories { Story }

test "the vicar only heard the colonel, and so noticed him" {
  expect_replies(9, """
    Did the vicar see the colonel? > No.
    Did the vicar hear the colonel? > Yes.
    Did the vicar notice the colonel? > Yes.
    """)
}

test "a true guess in other words than the story's gets a yes or a refusal" {
  (number, row) = each(
    (
      21,
      "Did the goat knock the ladder onto the statue? > Did the goat hit the ladder on the statue? Yes. That's 1 of 7 links.",
    ),
    (
      21,
      "Was the ladder responsible for the crack? > Was there a crack because of the ladder? Yes.",
    ),
    (21, "Did the duchess carry the crowbar? > Yes."),
    (
      2,
      `Did the cat move? > I can't follow that. Try something like "Did someone drop a tool?", or type help.`,
    ),
    (4, "Did the gardener want to help the cat? > Yes. That's 1 of 6 links."),
    (
      23,
      "Is the coat on the scarecrow to dry? > Was the coat on the scarecrow because someone wanted the coat to be dried? Yes. You're on to something. Now name exactly who and what.",
    ),
  )
  expect_replies(number, row)
}

// The first story whose explanation has these words in it.
fn story_with(words: Str) -> Story {
  for number in 0..500 {
    story = plot.generate(number)
    if replies.explanation(story).contains(words) { return story }
  }

  panic("no story has these words")
}

fn verdict_in(words: Str, line: Str) -> Text { verdict(story_with(words), line) }

// She agrees to what anyone who had heard the story would agree to.
test verdict_in {
  "hung the portrait", "Was the portrait taken from the house?"                      => "Yes"
  "smoke filled", "Did the smoke come from the kitchen?"                             => "Yes"
  "sleeping medicine", "Was the tea meant for someone?"                              => "Yes"
  "Rain came into the library", "Did it rain on the piano?"                          => "Yes"
  "Rain came into the library", "Was there any damage?"                              => "Yes"
  "found a crack", "Did anyone know about the crack?"                                => "Yes"
  "found a crack", "Did someone want to hide the crack on the statue?"               => "Yes"
  "leaked into the hall", "Did the hall flood?"                                      => "Yes"
  "Rain came into the hall", "Did the coat get wet in the rain?"                     => "Yes"
  "coat wet through", "Was the coat hung up to dry?"                                 => "Yes"
  "in the teapot", "Is there water in the teapot?"                                   => "Yes"
  "into the bowl", "Did someone search the bowl?"                                    => "Yes"
  "scare off a burglar", "Was it meant to scare someone?"                            => "Yes"
  "cat escaped", "Did the cat get out of the house?"                                 => "Yes"
  "steal some cheese", "Did someone want the cheese?"                                => "Yes"
  "portrait from a burglar", "Was someone afraid that the portrait would be stolen?" => "Yes"
  "on the scarecrow", "Is the scarecrow wearing the duchess's coat?"                 => "Yes"
}

// What was only looked for, waited for, wanted or feared isn't so.
test verdict_at {
  16, "Was the locket in the bowl?"                      => "No, but somebody thought so"
  40, "Was the ring under the statue?"                   => "No, but somebody thought so"
  16, "Did the actress look for the locket in the bowl?" => "Yes"
  2, "Was the chauffeur in the kitchen?"                 => "No"
  1, "Was the portrait in a fire?"                       => "No"
  9, "Was there a guard?"                                => "No"
  2, "Was there any blame?"                              => "No"
  2, "Was the cook afraid of the blame?"                 => "Yes"
  50, "Did the duchess have money?"                      => "No"
}

// Nor is what only comes close to something that happened.
test verdict_at {
  23, "Was the bath in the hall?"                  => "No"
  23, "Did the bath overflow into the hall?"       => "Yes"
  14, "Was the letter on the actress?"             => "No"
  0, "Did the cook think that she saw the donkey?" => "No"
  0, "Did the cook know about the donkey?"         => "No"
  23, "Did the butler have a bath?"                => "No"
  47, "Did the duchess own the scarf?"             => "No"
}

// She agrees to what her explanation says.
test verdict_at {
  2, "Did the cook find a crack on the statue?"                      => "Yes"
  2, "Did the cook see the crack on the statue?"                     => "Yes"
  2, "Did the cook find a crack on the statue before she turned it?" => "Yes"
  2, "Did the maid find a crack on the statue?"                      => "No"
  5, "Did the governess burn the letters to keep a secret?"          => "Yes"
  5, "Was the piano on the trolley?"                                 => "Yes"
  14, "Was the letter for the butler?"                               => "Yes"
  14, "Was the letter meant for the butler?"                         => "Yes"
  14, "Was the letter for the cook?"                                 => "No"
  47, "Was the scarf for the governess?"                             => "Yes"
}

// She agrees to what plainly follows from it, and not to wrong guesses nearby.
test verdict_at {
  1, "Did the smoke come from the stove?"         => "Yes"
  1, "Did the smoke come from the pie?"           => "Yes"
  1, "Did the smoke come from the garden?"        => "No"
  5, "Did the governess use the stove?"           => "Yes"
  23, "Did the water come from the bathroom?"     => "Yes"
  23, "Did the water come from the tap?"          => "Yes"
  23, "Did the water come from the kitchen?"      => "No"
  0, "Did the duchess want the donkey to escape?" => "Yes"
}

// To fear that something will happen isn't to think that it has.
test reply_at {
  1, "Was the portrait damaged?"                          => "No."
  1, "Did the vicar think that the portrait was damaged?" => "No."
  0, "Was the portrait stolen?"                           => "No."
  0, "Was something stolen?"                              => "No."
  1, "Was the house burning?"                             => "No, but somebody thought so."
  1, "Was the vicar afraid that the portrait would burn?" => "Yes."
  1, "Did the vicar fear the portrait might burn?"        => "Was the vicar afraid that the portrait would burn? Yes."
  1, "Did the vicar think that the portrait would burn?"  => "Yes."
}

test "she agrees to the scene that she has just shown" {
  expect verdict_at(1, "Is the portrait hanging in the stable this morning?") == "Yes"
  expect verdict_at(1, "Was the portrait in the hall before the vicar moved it?") == "Yes"
  expect verdict_at(21, "Is the statue facing the wrong way this morning?") == "Yes"
  expect verdict_at(21, "Was the statue in the garden because the goat escaped?") == "No"
}

test "a thing is found where it is" {
  expect verdict_at(23, "Did the gardener find the coat in the hall?") == "Yes"
  expect verdict_at(14, "Did the cook find the letter in the house?") == "Yes"
}
