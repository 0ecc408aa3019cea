// What a question takes for granted.
import ./english/contexts { Context }
import ./english/parser
import ./english/wording
import ./host
import ./plays { answer_to, expect_replies, verdict, verdict_at }
import ./plot/plot
import ./questions { Question }
import ./replies
import ./samples
import ./stories { Story }

fn verdict_on_sample(line: Str) -> Text { verdict(samples.cracked_statue(), line) }

test verdict_on_sample {
  "Did the dog turn it?"                      => "That assumes there was a dog, which isn't so"
  "Did a dog turn it?"                        => "No"
  "Did the ghost turn it?"                    => "That assumes there was a ghost, which isn't so"
  "Was there a ghost?"                        => "No, but somebody thought so"
  "Did the cook turn it on purpose?"          => "That assumes the cook turned the statue, which isn't so"
  "Did the maid turn it to hide a crack?"     => "That assumes the maid turned the statue, which isn't so"
  "Did the maid's ladder fall?"               => "That assumes the maid had the ladder, which isn't so"
  "Did the gardener's ladder break it?"       => "Yes"
  "Was the thief hungry?"                     => "That assumes something was stolen, which isn't so"
  "Does it matter that the maid slept?"       => "That assumes the maid fell asleep, which isn't so"
  "Does it matter that the maid read a book?" => "Yes, but that's irrelevant"
  "Was it turned because of love?"            => "Yes, though not directly"
}

test "she doesn't play along with a ghost, a burglar or a wish that never was" {
  expect verdict_at(0, "Did the burglar want to steal the portrait?")
    == "That assumes there was a burglar, which isn't so"
  expect verdict_at(0, "Was the ghost a man?")
    == "That assumes someone thought that there was a ghost, which isn't so"
  expect verdict_at(21, "Does it matter that the duchess wanted to steal the statue?")
    == "That assumes the duchess wanted to steal the statue, which isn't so"
}

fn is_called_false(story: Story, line: Str) -> Bool {
  answer_to(story, line) is :false_assumption(_)
}

test "the ghost and the burglar can be spoken of just if the explanation has one" {
  story = plot.generate(each(0..60))
  figment = each("ghost", "burglar")
  is_told = replies.explanation(story).contains(figment)
  for line in ["Was the F a man?", "Was anyone afraid of the F?", "Was the F in the garden?"] {
    expect is_called_false(story, line.replace("F", figment)) == not is_told
  }
}

// Each beat of the next story is a guess about this one.
test "to ask whether it matters that something is so assumes all of it" {
  number = each(0..40)
  story = plot.generate(number)
  for beat in [story, plot.generate(number + 1)].flat_map(
    each => each.links.flat_map(link => link.beats)
  ) {
    asked = Question { query: :whether(beat.statement) }
    told = wording.as_statement(beat.statement, asked)
    plain = parser.parse(told, Context.new(story.ending())) catch _ { continue }
    expect (told, is_called_false(story, "Does it matter that {told}?"))
      == (told, not host.answer(story, plain).is_yes())
  }
}

test "to ask whether it was the cook who did it assumes that somebody did" {
  expect_replies(21, """
    Was it the cook who stole the car? > That assumes the car was stolen, which isn't so.
    Was it the cook who stole a car? > That assumes the car was stolen, which isn't so.
    Was it the cook who wanted to steal the car? > That assumes something wanted to steal the car, which isn't so.
    Was it the cook who turned the statue with a spade? > That assumes the statue was turned with the spade, which isn't so.
    Was it the cook who turned the statue with a crowbar? > That assumes the cook turned the statue, which isn't so.
    Was it the cook who wanted to hide the crack? > No.
    Was it the cook who turned the statue? > No.
    Was it the duchess who turned the statue? > Yes. That's 1 of 7 links.
    Was it the goat that knocked over a ladder? > Yes. That's 2 of 7 links.
    """)
}

test "\"was it the cook who\" assumes what \"whoever\" does, and is otherwise the plain question" {
  story = plot.generate(each(0..8))
  deed = each("turned the statue", "opened a door", "used a gun", "read the book", "saw a ghost")
  described = verdict(story, "Is whoever {deed} alive?")
  for who in story.cast(:person) {
    expected = if described.starts_with("That") {
      described
    } else {
      verdict(story, "The {who} {deed}?")
    }

    expect (deed, verdict(story, "Was it the {who} who {deed}?")) == (deed, expected)
  }
}
