// When "it" is the crack, the stain, the smoke, the fire or the noise.
import ./nouns { Noun }
import ./plays { expect_replies, last_reply }
import ./plot/plot
import ./samples { showcase }
import ./statements { event }
import ./stories { Story }

test "it can be the crack that she has just agreed to" {
  expect_replies(21, """
    Did the duchess find a crack? > Yes.
    Did she want to hide it? > Did the duchess want to hide the crack? Yes. That's 1 of 7 links.
    Did she turn it? > Did the duchess turn the statue? Yes. That's 2 of 7 links.
    """)

  expect_replies(30, """
    Was there a stain? > Yes.
    Did the gardener find it? > Did the gardener find the stain? Yes.
    Did he want to hide it? > Did the gardener want to hide the stain? Yes. That's 1 of 5 links.
    """)

  expect_replies(1, """
    Was there smoke? > Yes.
    Did the vicar smell it? > Did the vicar smell the smoke? Yes.
    """)
}

// Each of these gets a yes, and names just the TRACE.
const ways_to_name = [
  "Was there any TRACE?",
  "Was the TRACE involved?|notes|Did the zeppelin land?",
  "Was there a TRACE or a gun?",
  "Was anything other than the TRACE involved?",
  "Was there a TRACE?|Did something make it?",
]

// In each of these, IT has to mean the trace.
const ways_to_follow_up = [
  "Did the duchess hide IT?",
  "Did anyone want to cover IT up?",
  "Did someone find IT in the garden?",
  "Did someone see IT?",
  "Did someone notice IT before the THING was moved?",
  "Did someone smell or hear IT?",
  "Did anyone other than the duchess make IT?",
  "Did the THING make IT?",
  "Did the THING cause IT?",
  "Did an animal cause IT?",
  "Did someone move the THING to hide IT?",
  "Did the duchess move it so that nobody would see IT?",
  "Did someone want IT to be found?",
  "Was it the duchess who found IT?",
  "Was IT hidden?",
  "Did IT get hidden on purpose?",
  "Was IT seen, heard or smelled?",
  "Was IT made by an animal?",
  "Was IT caused by a person?",
  "Did IT come from the stove?",
  "Was IT from the garden?",
  "Did someone think that IT came from a ghost?",
]

fn traces_in(story: Story) -> List<Noun> {
  story.cast(:anything).filter(noun => noun is :crack | :stain | :smoke | :fire | :noise)
}

test "in every story, such an it gets what the name would" {
  story = plot.generate(each(showcase))
  for trace in traces_in(story)
      .filter(each => story.holds(event(:anything, :make, each).stated())) {
    for first in ways_to_name {
      for second in ways_to_follow_up {
        lines = "{first}|{second}"
          .replace("TRACE", trace.name)
          .replace("THING", story.ending().object.name)
        said = ["it", "the {trace}"].map(name => last_reply(story, lines.replace("IT", name)))

        // She leaves out her wording if it's the player's.
        expect (lines, said[0].ends_with(said[1])) == (lines, true)
        if not said[0].contains(" {trace}") { panic("{lines} gets {said[0]}") }
      }
    }
  }
}

test "any other it is what it would be after a yes about something else" {
  story = plot.generate(21)
  second = each(
    "Did the duchess turn it?",
    "Did the duchess look for it?",
    "Did the duchess see it fall?",
    "Did the duchess find a crack on it?",
    "Did the duchess hide behind it?",
    "Did the duchess hide something with it?",
    "Did the goat make it fall?",
    "Did the goat make it dirty?",
    "Did the goat cause it to fall?",
    "Did the statue hit it?",
    "Did it hide something?",
    "Did it make a noise?",
    "Did it cause the crack?",
    "Did it have a crack from the ladder?",
    "Did it come into the garden?",
    "Did a noise come from it?",
    "Was it made of stone?",
    "Was it in the garden?",
    "Was it out of love?",
    "Was it large?",
  )
  expect last_reply(story, "Was there a crack?|{second}")
    == last_reply(story, "Was there damage?|{second}")
}

test "it takes a yes, to the last question, about just one" {
  before = each(
    "Did the cook find the crack?",
    "Was there a crack or a stain?",
    "Were there a crack and a gun?",
    "Was the statue cracked?",
    "Was there a crack?|Was it dark?",
    "Was there a crack?|Did the cook hide it?",
  )
  expect last_reply(plot.generate(21), "{before}|Did the duchess see it?")
    .starts_with("Did the duchess see the statue? Yes.")
}

test "a crack is named even if her wording has it as a verb" {
  expect last_reply(plot.generate(21), "Did the goat make a crack in it?|Did the duchess see it?")
    == "Did the duchess see the crack? Yes."
}
