// What came first, and what led to what. promises.tests asks the like of every story.
import ./nouns { Noun }
import ./plays { expect_replies, verdict_at }
import ./plot/plot
import ./readings { nouns_in }
import ./statements { Event }

test "she blames neither the victim nor the place" {
  expect_replies(21, """
    Did the statue cause the ladder to fall? > Did the ladder fall because of the statue? No.
    Did the garden cause the crack? > Was there a crack because of the garden? No.
    Did the ladder fall because of the goat? > Yes. That's 1 of 7 links.
    Did the duchess turn the statue because of the crack? > Yes. That's 2 of 7 links.
    Did the duchess hide the statue? > No.
    """)
}

test "she doesn't deny the part that an imagined burglar played" {
  expect verdict_at(0, "Did the cook move the portrait because of a burglar?")
    == "Only in somebody's imagination, but that matters"
  expect verdict_at(0, "Was the donkey the burglar?") == "Yes"
}

test "nobody is drugged until they drink the tea" {
  expect verdict_at(1, "Was the butler drugged because he drank the tea?") == "Yes"
  expect verdict_at(1, "Was the butler drugged before he drank the tea?") == "No"
}

test "nobody does or undergoes anything before the explanation has brought them in" {
  story = plot.generate(each(0..150))
  var told = List<Noun>(), early = List<Event>()
  for link in story.links {
    told += nouns_in(link.telling)
    early += link.beats
      .filter(beat => beat.kind != :given)
      .map(beat => beat.statement.event)
      .filter(deed => {
        deed.verb.shape.is_action
          and [deed.actor, deed.object].any(
            who => who.is_creature() and not who.is_general() and not told.has(who)
          )
      })
  }

  expect early == []
}

test "a burglar is only an imagined cause, and a belief takes no negative" {
  expect_replies(0, """
    Did the cook move the portrait because of a burglar? > Only in somebody's imagination, but that matters.
    Was the portrait moved because of the donkey? > Yes, though not directly. You're on to something. Now name exactly who and what.
    Did the burglar want to steal the portrait? > That assumes there was a burglar, which isn't so.
    Didn't the cook see the donkey? > Did the cook see the donkey? No.
    Did the cook think that the portrait wasn't stolen? > I'd tie myself in knots. Can you ask that without a negative?
    """)
}
