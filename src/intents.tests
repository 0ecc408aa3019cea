// What was done on purpose, and what by accident.
import ./plays { expect_replies, reply, verdict, verdict_at, without_wording }
import ./plot/plot
import ./samples { showcase, stories_tried }
import ./statements { Statement, event }
import ./verbs { Verb }

test "a scare that nobody meant wasn't on purpose" {
  expect_replies(9, """
    Did the colonel scare the vicar on purpose? > No.
    Did the colonel deliberately frighten the vicar? > Did the colonel scare the vicar on purpose? No.
    Did the colonel scare the vicar by accident? > Yes.
    Did the colonel scare the vicar? > Was the vicar afraid of the colonel? Yes.
    Was the vicar deliberately frightened? > Was the vicar scared on purpose? No.
    Did the colonel scare the maid on purpose? > That assumes the colonel scared the maid, which isn't so.
    Did the maid or the colonel scare the vicar by accident? > Yes, at least one of them.
    Did the maid or the butler scare the vicar by accident? > That assumes the maid or the butler scared the vicar, which isn't so.
    Did the colonel sneak and scare the vicar on purpose? > Partly.
    Did the colonel scare the vicar by accident? > Yes.
    Did anyone else sneak? > Did someone other than the colonel or the vicar sneak? No.
    """)
}

test "the tool that was used on purpose was meant to be" {
  expect_replies(21, """
    Did the duchess use the crowbar on purpose? > Yes.
    Did the duchess want to use the crowbar? > Yes.
    """)
}

test "whatever is on record as done on purpose that night was wanted" {
  story = plot.generate(each(0..stories_tried))
  unwanted = story.facts.map(fact => fact.statement.event).filter(deed => {
    deed.manner == :on_purpose
      and story.holds(deed.plus(:time, :night).stated())
      and not story.holds(Statement { event: event(deed.actor, :want), content: deed })
  })

  expect unwanted == []
}

test "if she agrees that someone did something on purpose, she agrees that they wanted to" {
  story = plot.generate(each(showcase))
  verbs = Verb.all.filter(verb => verb.shape.is_action and not verb.phrases.is_empty())
  for who in story.cast(:alive) {
    deeds = verbs.map(verb => {
      phrase = verb.phrases.cut(',').0
      if verb.shape.has_object { "{phrase} something" } else { "{phrase}" }
    })

    for deed in deeds + ["forget to close something"] {
      lines: List<Text> = ["Did the {who} {deed} on purpose?", "Did the {who} deliberately {deed}?"]
      for line in lines.filter(each => verdict(story, each) == "Yes") {
        if verdict(story, line.replace("?", " last night?")) != "Yes" { continue }
        expect "{line} {verdict(story, "Did the {who} want to {deed}?")}" == "{line} Yes"
      }
    }
  }
}

test "every scare is an accident, which gets all that the plain question does" {
  story = plot.generate(each(showcase))
  causes = story.cast(:alive).map(each => "the {each}")
    + ["someone", "a ghost", "the burglar", "a fire", "the noise"]
  for cause in causes {
    for who in story.cast(:person).map(each => "the {each}") + ["someone"] {
      line = "Did {cause} scare {who}"
      said = ["", " by accident", " on purpose"].map(how => reply(story, "{line}{how}?"))
      plain = without_wording(said[0])
      if plain.starts_with("Yes") {
        expect said[2].ends_with("No.") and said[1].ends_with(plain)
        expect said[1].size == plain.size or said[1].contains(" scare {who} by accident? ")
        expect said[2].size == 3 or said[2].contains(" scare {who} on purpose? ")
      } else {
        expect (line, said[1..].all(each => each.contains("That assumes"))) == (line, true)
      }
    }
  }

  for who in story.cast(:person) {
    if verdict(story, "Was the {who} afraid?") != "Yes" { continue }
    expect verdict(story, "Was the {who} accidentally scared?") == "Yes"
    expect verdict(story, "Was the {who} deliberately scared?") == "No"
  }
}

test "an escape that the notes call an accident is one" {
  expect verdict_at(21, "Did the goat escape by accident?") == "Yes"
}
