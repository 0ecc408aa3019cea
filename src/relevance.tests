// What she calls irrelevant, and what gets a plain no.
import ./host { Answer }
import ./plays { verdict, verdict_at }
import ./plot/plot
import ./questions { Question }
import ./readings { nouns_in }
import ./statements { Event, event }
import ./stories { Story }
import ./verbs { Verb }

// This goes by the explanation as it's printed, and so doesn't rely on the facts behind it.
test "nothing that the explanation mentions is called irrelevant" {
  story = plot.generate(each(0..150))
  dismissed = nouns_in(story.links.map(link => link.telling).join(" ")).filter(noun => {
    expected = if noun.is_figment() {
      "Only in somebody's imagination, but that matters"
    } else {
      "Yes"
    }

    verdict(story, "Is any {noun.label()} relevant?") != expected
  })

  expect dismissed == []
}

// A true statement is irrelevant if only a red herring makes it so.
test "no red herring has anyone or anything in it that the explanation mentions" {
  story = plot.generate(each(0..150))
  told = nouns_in(story.links.map(link => link.telling).join(" "))
  for fact in story.facts.filter(each => each.origin == :aside) {
    main = fact.statement.event
    parts = event(main.actor, main.verb, main.object).nouns()
    expect parts.filter(noun => told.has(noun) and not noun.is_a(:place)) == []
  }
}

// She has no way to know that a verb is no description of anything in the chain.
test verdict_at {
  1, "Did someone play a trick?"  => "Yes"
  2, "Did someone play a trick?"  => "No"
  2, "Was there a murder?"        => "No"
  2, "Did the maid play a trick?" => "No, and that's irrelevant"
}

fn answer_about(story: Story, take asked: Event) -> Answer {
  host.answer(story, Question { query: :whether(asked.stated()) })
}

test "a wrong guess is as much of a clue with a someone in it as without" {
  story = plot.generate(each(0..10))
  for noun in story.cast(:anything) {
    for verb in Verb.all.filter(each => each.shape.has_object) {
      for (bare, filled) in [
        (event(noun, verb), event(noun, verb, :person)),
        (event(:anything, verb, noun), event(:person, verb, noun)),
      ] {
        answers = [answer_about(story, bare), answer_about(story, filled)]
        expect not (answers.has(:no) and answers.has(:irrelevant(false)))
      }
    }
  }
}
