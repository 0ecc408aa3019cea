// Lists that are joined by "and then".
import ./english/wording
import ./nouns { Noun }
import ./plays { expect_replies, reply, verdict, without_wording }
import ./plot/plot
import ./questions { Question }
import ./statements { event }
import ./stories { Story }

test "and then asks about the order too" {
  expect_replies(21, """
    Did the goat knock over the ladder and then escape? > Partly.
    Did the duchess turn the statue and then find the crack? > Partly.
    Did the goat knock the ladder over and then escape? > Did the goat knock over the ladder and then escape? Partly.
    Did the goat escape and then knock over the ladder? > Yes. That's 2 of 7 links.
    Did the goat knock over the ladder and escape? > Yes.
    Then did the ladder fall on the statue? > Yes. That's 3 of 7 links.
    """)
}

fn is_agreed(story: Story, line: Text) -> Bool { verdict(story, line).starts_with("Yes") }

// The first few things that this one did, as they'd follow "Did the cook".
fn deeds_of(story: Story, who: Noun) -> List<Text> {
  var found = List<Text>()
  for fact in story.facts {
    main = fact.statement.event
    if main.actor != who or fact.statement.content is not none { continue }
    said = event(who, main.verb, main.object).stated()
    line = wording.as_question(Question { query: :whether(said), definite: [who] })
    if line.strip_prefix("Did the {who} ") is some(deed) and not deed.starts_with("know") {
      // "Go and" wouldn't make a list.
      found.push_unique(if deed == "go?" { "walk" } else { deed.trim_suffix("?") })
    }
  }

  found.first_items(6)
}

fn expect_as_and_and_before(story: Story, who: Noun, deeds: [Text]) {
  plain = without_wording(reply(story, "Did the {who} {deeds.join(" and ")}?"))
  is_in_order = every later in 0..deeds.size {
    deeds[..later].all(
      deed => is_agreed(story, "Did the {who} {deed} before the {who} would {deeds[later]}?")
    )
  }

  line = "Did the {who} {deeds.join(" and then ")}?"
  expected = if plain.starts_with("Yes") and not is_in_order { "Partly." } else { plain }
  expect "{line} {without_wording(reply(story, line))}" == "{line} {expected}"
}

test "and then gets what and does, but a yes only in an order that before agrees to" {
  set_time_limit(120s)
  story = plot.generate(each(0..20))
  for who in story.cast(:alive) {
    deeds = deeds_of(story, who) + ["buy a gun"]
    for at, first in deeds {
      for second in deeds {
        expect_as_and_and_before(story, who, [first, second])
        expect_as_and_and_before(story, who, [first, second, deeds[(at + 1) % deeds.size]])
      }
    }
  }
}

test "someone did one thing and then another just when one and the same did" {
  set_time_limit(120s)
  story = plot.generate(each(0..40))
  people = story.cast(:person)
  vague: List<Text> = [
    "see something", "touch something", "make a mistake", "have something", "move something",
  ]
  for first in vague {
    for second in vague {
      line = "Did someone {first} and then {second}?"
      is_so = people.any(
        who => is_agreed(story, "Did the {who} {first} before the {who} would {second}?")
      )
      expect "{line} {is_agreed(story, line)}" == "{line} {is_so}"
    }
  }
}

test "she keeps and then in her wording, and elsewhere then means nothing" {
  expect_replies(21, """
    And then did the goat knock over the ladder and escape? > Did the goat knock over the ladder and escape? Yes. That's 2 of 7 links.
    Did the goat then knock over the ladder and escape, then? > Yes.
    Did the goat knock over the ladder or then escape? > Yes, at least one of them.
    Did the goat knock over the ladder and, then, escape? > Partly.
    Did the goat get out and then escape? > Did the goat escape and then escape? Partly.
    Did the goat get out and then run and topple a ladder? > Did the goat escape, hurry and then knock over a ladder? Yes.
    Did the goat and then the ladder crack the statue? > Partly.
    Did the ladder and then the goat crack the statue? > Yes. That's 3 of 7 links.
    Was the chauffeur in love and then did he open the gate? > One thing at a time, please.
    Did the goat escape or run and then fall? > One thing at a time, please.
    Is the cook a woman and then a servant? > Partly.
    Did anyone other than the cook and then the duchess turn it? > Did someone other than the cook or the duchess turn the statue? No.
    """)
}
