// The words that she refuses sooner than guess at.
import ./english/lexicon
import ./english/wording
import ./nouns { Noun }
import ./plays { expect_replies, replies_to, reply, reply_at, verdict }
import ./plot/plot
import ./questions { Question }
import ./samples { showcase }
import ./stories { Story }

test "a when that joins two clauses is refused" {
  expect_replies(21, """
    Did the statue crack when the ladder fell on it? > I can't tell what you mean by "when". Try "before", "after" or "because".
    Did the statue crack when the duchess turned it? > I can't tell what you mean by "when". Try "before", "after" or "because".
    Was it dark when the goat escaped? > I can't tell what you mean by "when". Try "before", "after" or "because".
    When did the statue crack? > That would be telling. Make a guess, and I'll say yes or no.
    Did the goat escape when the dog barked? > I don't know the word "barked". Can you put it another way?
    Did the statue crack after the ladder fell on it? > Did the ladder fall on the statue before the statue was cracked? Yes. That's 1 of 7 links.
    """)
}

const when_reply = `I can't tell what you mean by "when". Try "before", "after" or "because".`

// Each link's main fact, as a question without its mark and as a statement.
fn clauses(story: Story) -> List<(Text, Text)> {
  story.links.map(link => {
    said = link.main_key()
    question = Question { query: :whether(said), definite: said.nouns() }
    (wording.as_question(question).trim_suffix("?"), wording.as_statement(said, question))
  })
}

// She gives this reply, and the game is as it was.
fn expect_refusal(story: Story, line: Text, expected: Str) {
  said = replies_to(story, ["notes", line, "notes"])
  expect "{line} {said[1]}" == "{line} {expected}"
  expect said[2] == said[0]
}

test "no two clauses that when joins get an answer, win a link or rule anyone out" {
  story = plot.generate(each(0..20))
  told = clauses(story)
  openings = told.map(((asked, _)) => asked) + [
    "Was it",
    "Was the car involved",
    "Didn't the cook or the duchess sleep",
    "Did anyone else sleep",
    "Did the duchess sleep and then fall",
    "Is the duchess a woman",
    "Did the duchess fall because she slept",
    "Did the duchess think that it rained",
    "Does it matter that it rained just",
  ]
  endings = told.map(((_, stated)) => stated) + ["sleeping", "he or she fell", "it didn't rain"]
  for opening in openings {
    for ending in endings {
      expect_refusal(story, "{opening} when {ending}?", when_reply)
    }
  }
}

test "a when that joins nothing gets what any other such word does" {
  story = plot.generate(21)
  line = each(
    "WORD the goat escaped, did the ladder fall?",
    "So, WORD did the goat escape?",
    "Does it matter WORD the goat escaped?",
    "Did the goat escape, and WORD?",
    "Did the goat escape WORD?",
  )
  expect_refusal(story, line.replace("WORD", "when"), reply(story, line.replace("WORD", "why")))
}

test "just isn't dropped before a person, and elsewhere means nothing" {
  expect_replies(21, """
    Was it just an accident? > Was the statue turned by accident? No.
    Was just the duchess involved? > I can't follow that. Try something like "Did someone drop a tool?", or type help.
    Was just the duchess in the garden? > I can't follow that. Try something like "Did someone drop a tool?", or type help.
    Did just the duchess turn the statue? > I can't follow that. Try something like "Did someone drop a tool?", or type help.
    Did the duchess just want to hide the crack? > Yes. That's 1 of 7 links.
    """)
}

const unclear_reply =
  `I can't follow that. Try something like "Did someone drop a tool?", or type help.`

test "just is refused before every person, animal, thing and place" {
  story = plot.generate(21)
  frame = each(
    "Was just NAME involved?",
    "Was there just NAME?",
    "Was it just NAME?",
    "Just NAME?",
    "Did the duchess see just NAME?",
    "Was the goat near just NAME?",
    "Did the goat fall because of just NAME?",
    "Was not just NAME involved?",
    "Did the duchess want to hide just NAME?",
    "Was it the cook, the goat or just NAME?",
    "Did the goat escape and hit just NAME?",
    "Did anyone other than just NAME fall?",
  )
  nouns = Noun.all.filter(noun => noun != :whoever and not noun.is_a(:time))
  names = nouns.flat_map(noun => if noun.is_quality() {
    ["something {noun}"]
  } else {
    [noun.label(), "the {noun.label()}", "a {noun.label()}"]
  })

  others: List<Text> = [
    "it", "her", "him", "them", "that", "her coat", "the cook's ring", "the thief", "a love letter",
    "whoever turned it", "someone else", "another animal", "one of the men", "really the cook",
  ]
  for name in names + others {
    expect_refusal(story, frame.replace("NAME", name), unclear_reply)
  }
}

fn expect_idle_just(story: Story, line: Text) {
  said = [line, line.replace(" just ", " ")].map(each => reply(story, each))
  expect "{line} {said[0]}" == "{line} {said[1]}"
}

test "just means nothing before a verb, even one that's also a noun" {
  story = plot.generate(21)
  frame = each("Did the goat just DEED?", "Did the goat escape and just not DEED?")
  for phrase, verb in lexicon.plain_forms {
    expect_idle_just(
      story,
      frame.replace("DEED", if verb.shape.has_object { "{phrase} the statue" } else { phrase }),
    )
  }

  for phrase in lexicon.gerunds.keys() + lexicon.states.keys() + lexicon.results.keys() {
    expect_idle_just(story, "Was the goat just {phrase}?")
  }
}

test "just means nothing before an event, a time, a quality or a clause" {
  story = plot.generate(21)
  for phrase in lexicon.happenings.keys().filter(each => each != "thief") {
    expect_idle_just(story, "Was it just a {phrase}?")
  }

  expect_idle_just(
    story,
    each(
      "Was it just her mistake?",
      "Was it just dark?",
      "Was the statue turned just this morning?",
      "Was the statue just heavy?",
      "Is the statue made of just stone?",
      "Did it just rain?",
      "Did it just crack?",
      "Did the duchess just own furniture?",
      "Did the duchess turn it just to hide the crack?",
      "Did the ladder fall just because of the goat?",
      "Did the goat escape just before the ladder fell?",
      "Did the duchess know just that the statue was cracked?",
      "Was the goat just in the garden?",
      "Did the goat escape just?",
      "Was just the zeppelin involved?",
      "So just who did the duchess see?",
    ),
  )
}

// Nearly everyone moved, though few are on record as going anywhere.
test "she never denies that a person or an animal moved" {
  story = plot.generate(each(showcase))
  for who in story.cast(:alive).filter(each => each.is_creature()).map(each => "the {each}")
      + ["she"] {
    for line in ["Did WHO move?", "Did WHO move to the garden?", "Was WHO moving last night?"] {
      said = reply(story, line.replace("WHO", who))
      expect (who, said.cut('.').0) == (who, "I can't follow that")
    }
  }
}

test "whatever fell may still be asked to have moved" {
  expect_replies(21, "Did whatever hit the statue move? > Was whatever hit the statue moved? Yes.")
}

test "she can't tell what it is to be responsible for a statue" {
  line = each("Was the duchess responsible for the statue?", "Was the duchess to blame for it?")
  expect reply_at(21, line).starts_with("I can't follow that.")
}

test "she never says yes to a question whose on purpose she has dropped" {
  story = plot.generate(21)
  line = each(
    "Did the goat go into the garden on purpose?",
    "Did the goat deliberately cause the crack?",
    "Did the goat deliberately make the ladder fall?",
    "Was the goat deliberately involved?",
    "Did the duchess deliberately see that the statue was cracked?",
  )
  expect verdict(story, line) == "I can't follow that"
  expect verdict(story, "Did the duchess deliberately try to hide the crack?") == "Yes"
}

test "she refuses what she'd have to guess at, and answers the like where she needn't" {
  expect_replies(21, """
    Did the goat go into the garden on purpose? > I can't follow that. Try something like "Did someone drop a tool?", or type help.
    Did the goat move? > I can't follow that. Try something like "Did someone drop a tool?", or type help.
    Was the duchess responsible for the statue? > I can't follow that. Try something like "Did someone drop a tool?", or type help.
    Was the ladder responsible for the crack? > Was there a crack because of the ladder? Yes.
    Was the goat just in the garden? > Yes.
    Did the ladder just crack the statue? > Yes. That's 1 of 7 links.
    """)
}

// Each line has two faults, and she points out the one that's checked first.
test reply_at {
  21, "Who saw the zeppelin?"                            => "That would be telling. Make a guess, and I'll say yes or no."
  21, "Did the zeppelin fall when it rained?"            => `I don't know the word "zeppelin". Can you put it another way?`
  21, "Did just the goat fall when it rained?"           => when_reply
  21, "Did the goat move and the pig fall?"              => "One thing at a time, please."
  21, "Did the goat not escape alone because it rained?" => unclear_reply
  21, "Did the goat not go to the garden on purpose because it rained?" => "I'd tie myself in knots. Can you ask that without a negative?"
  21, "Did just the cook not sleep because it rained?"   => unclear_reply
  21, "Did just the goat escape and the pig fall?"       => unclear_reply
}
