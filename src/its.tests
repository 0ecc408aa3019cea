// What "it" stands for: what was named, what comes to harm, or a trace, such as the crack.
import ./nouns { Noun }
import ./plays { expect_replies, last_reply, verdict_at, without_wording }
import ./plot/plot
import ./samples { showcase, stories_tried }
import ./statements { event }
import ./stories { Story }

test "a pronoun can stand for what the same question has named" {
  expect verdict_at(1, "Did the pie burn because the butler forgot it?") == "Yes"
  expect verdict_at(1, "Did the governess drug the butler before he fell asleep?") == "Yes"
  expect verdict_at(2, "Did the actress trip over the cat after it escaped?") == "Yes"
  expect verdict_at(21, "Did the ladder fall because the goat hit it?") == "Yes"
  expect verdict_at(21, "Did the goat escape before the duchess turned it?") == "Yes"
}

test "what's damaged is what something was spilled or dropped on" {
  expect_replies(6, """
    Did the vicar spill wine on the portrait and stain it? > Did the vicar spill wine on the portrait and stain the portrait? Yes. That's 1 of 7 links.
    """)

  expect_replies(2, """
    Did the actress drop the hammer and break it? > Did the actress drop the hammer and crack the hammer? Partly.
    Did the actress drop the hammer on the statue? > Yes. That's 1 of 7 links.
    Did she crack it? > Did the actress crack the statue? Yes.
    Did she drop the hammer and break it? > Did the actress drop the hammer and crack the hammer? Partly.
    Did the actress drop the hammer on the statue? > Yes.
    Did it crack the statue? > Did the hammer crack the statue? Yes.
    Did the actress drop the hammer on the statue and crack it? > Did the actress drop the hammer on the statue and crack the statue? Yes.
    """)
}

// FALL is how something came down on the thing, and HARM is what that did, as a verb and as a
// participle. In each, IT has to mean the thing.
const ways_to_harm = [
  "Did WHO FALL and HARM IT?",
  "Did WHO FALL and then damage IT?",
  "Did WHO FALL or ruin IT?",
  "Did WHO FALL before IT was HARMED?",
  "Did WHO FALL?|Did WHO HARM IT?",
  "Did WHO FALL?|Did WHAT HARM IT?",
  "Did WHO FALL?|Was IT HARMED?",
  "Did WHO FALL?|Did IT get damaged?",
  "Did WHO FALL?|Did IT break?",
  "Did WHO FALL?|Did IT get wet?",
  "Did WHO FALL?|Did WHO make IT dirty?",
  "Did WHO FALL?|Did WHO want to HARM IT?",
  "Did WHO FALL?|Did IT have a stain?",
  "Did WHO FALL?|Was there a crack in IT?",
  "Did WHO FALL?|Did WHO HARM or burn IT?",
  "Did WHO FALL?|Did WHO drop it and HARM IT?",
  "Did WHO FALL?|Did WHO drop it before IT was HARMED?",
  "Did WHO FALL?|Did anyone other than the duchess HARM IT?",
  "Did the duchess or WHO FALL?|Was IT HARMED?",
  "Did anyone other than the duchess FALL?|Was IT HARMED?",
  "Did the duchess FALL?|Was IT HARMED?",
]

test "in every story, an it that's harmed gets what the thing's name would" {
  set_time_limit(120s)
  story = plot.generate(each(0..stories_tried))
  for beat in story.links.flat_map(link => link.beats).filter(beat => beat.kind == :key) {
    main = beat.statement.event
    thing = main.detail(:location) else continue
    (fall, harm) = match main.verb {
      :spill => ("spill WHAT on", "stain")
      :drop => ("drop WHAT onto", "crack")
      :pour => ("throw WHAT over", "soak")
      else => continue
    }

    for way in ways_to_harm {
      lines = way
        .replace("FALL", "{fall} the {thing}")
        .replace("HARMED", "{harm}ed")
        .replace("HARM", harm)
        .replace("WHO", "the {main.actor}")
        .replace("WHAT", "the {main.object}")
      answers = ["it", "the {thing}"].map(
        name => without_wording(last_reply(story, lines.replace("IT", name)))
      )
      expect "{lines} {answers[0]}" == "{lines} {answers[1]}"
      expect (lines, answers[0].starts_with("I ") or answers[0].starts_with("One"))
        == (lines, false)
    }
  }
}

test "an it is what was struck only if it comes to harm, and only until the next answer" {
  expect_replies(2, """
    Did the actress drop the hammer on the statue? > Yes. That's 1 of 7 links.
    Did she drop the hammer and break it? > Did the actress drop the hammer and crack the hammer? Partly.
    Did the actress drop the hammer on the statue? > Yes.
    Did she drop the hammer, hit it and break it? > Did the actress drop the hammer, hit the hammer and crack the hammer? Partly.
    Did the actress drop the hammer on the statue and pick it up? > Did the actress drop the hammer on the statue and take the hammer? Yes.
    Did it crack it? > Did the hammer crack the statue? Yes.
    Did the actress drop the hammer on the statue? > Yes.
    Was the statue cracked with it? > Was the statue cracked with the hammer? Yes.
    Did the actress drop the hammer on the statue? > Yes.
    Was it heavy? > Is the hammer large? No.
    Was it cracked? > Was the hammer cracked? No.
    Was it dropped on the statue and cracked? > Was the hammer dropped on the statue and cracked? Partly.
    Did the actress drop the hammer in the garden and break it? > Did the actress drop the hammer in the garden and crack the hammer? Partly.
    Did the actress drop the hammer on something and break it? > Did the actress drop the hammer on something and crack something? Yes.
    """)
}

test "it can be the crack that she has just agreed to" {
  expect_replies(21, """
    Did the duchess find a crack? > Yes.
    Did she want to hide it? > Did the duchess want to hide the crack? Yes. That's 1 of 7 links.
    Did she turn it? > Did the duchess turn the statue? Yes. That's 2 of 7 links.
    """)

  expect_replies(30, """
    Was there a stain? > Yes.
    Did the gardener find it? > Did the gardener find the stain? Yes.
    Did he want to hide it? > Did the gardener want to hide the stain? Yes. That's 1 of 5 links.
    """)

  expect_replies(1, """
    Was there smoke? > Yes.
    Did the vicar smell it? > Did the vicar smell the smoke? Yes.
    """)
}

// Each of these gets a yes, and names just the TRACE.
const ways_to_name_a_trace = [
  "Was there any TRACE?",
  "Was the TRACE involved?|notes|Did the zeppelin land?",
  "Was there a TRACE or a gun?",
  "Was anything other than the TRACE involved?",
  "Was there a TRACE?|Did something make it?",
]

// In each of these, IT has to mean the trace.
const ways_to_follow_a_trace = [
  "Did the duchess hide IT?",
  "Did anyone want to cover IT up?",
  "Did someone find IT in the garden?",
  "Did someone see IT?",
  "Did someone notice IT before the THING was moved?",
  "Did someone smell or hear IT?",
  "Did anyone other than the duchess make IT?",
  "Did the THING make IT?",
  "Did the THING cause IT?",
  "Did an animal cause IT?",
  "Did someone move the THING to hide IT?",
  "Did the duchess move it so that nobody would see IT?",
  "Did someone want IT to be found?",
  "Was it the duchess who found IT?",
  "Was IT hidden?",
  "Did IT get hidden on purpose?",
  "Was IT seen, heard or smelled?",
  "Was IT made by an animal?",
  "Was IT caused by a person?",
  "Did IT come from the stove?",
  "Was IT from the garden?",
  "Did someone think that IT came from a ghost?",
]

fn traces_in(story: Story) -> List<Noun> {
  story.cast(:anything).filter(noun => noun is :crack | :stain | :smoke | :fire | :noise)
}

test "in every story, an it that's a trace gets what the name would" {
  story = plot.generate(each(showcase))
  for trace in traces_in(story)
      .filter(each => story.holds(event(:anything, :make, each).stated())) {
    for first in ways_to_name_a_trace {
      for second in ways_to_follow_a_trace {
        lines = "{first}|{second}"
          .replace("TRACE", trace.name)
          .replace("THING", story.ending().object.name)
        said = ["it", "the {trace}"].map(name => last_reply(story, lines.replace("IT", name)))

        // She leaves out her wording if it's the player's.
        expect (lines, said[0].ends_with(said[1])) == (lines, true)
        if not said[0].contains(" {trace}") { panic("{lines} gets {said[0]}") }
      }
    }
  }
}

test "an it is the trace only if it's hidden, found, sensed or made, or comes from somewhere" {
  story = plot.generate(21)
  second = each(
    "Did the duchess turn it?",
    "Did the duchess look for it?",
    "Did the duchess see it fall?",
    "Did the duchess find a crack on it?",
    "Did the duchess hide behind it?",
    "Did the duchess hide something with it?",
    "Did the goat make it fall?",
    "Did the goat make it dirty?",
    "Did the goat cause it to fall?",
    "Did the statue hit it?",
    "Did it hide something?",
    "Did it make a noise?",
    "Did it cause the crack?",
    "Did it have a crack from the ladder?",
    "Did it come into the garden?",
    "Did a noise come from it?",
    "Was it made of stone?",
    "Was it in the garden?",
    "Was it out of love?",
    "Was it large?",
  )
  expect last_reply(story, "Was there a crack?|{second}")
    == last_reply(story, "Was there damage?|{second}")
}

test "an it is a trace only after a yes to the last question, which named just one" {
  before = each(
    "Did the cook find the crack?",
    "Was there a crack or a stain?",
    "Were there a crack and a gun?",
    "Was the statue cracked?",
    "Was there a crack?|Was it dark?",
    "Was there a crack?|Did the cook hide it?",
  )
  expect last_reply(plot.generate(21), "{before}|Did the duchess see it?")
    .starts_with("Did the duchess see the statue? Yes.")
}

test "a crack is named even if her wording has it as a verb" {
  expect last_reply(plot.generate(21), "Did the goat make a crack in it?|Did the duchess see it?")
    == "Did the duchess see the crack? Yes."
}

test "a crack stays the it only while each question about it gets a yes" {
  expect_replies(2, """
    Did the actress drop the hammer on the statue? > Yes. That's 1 of 7 links.
    Was there a crack in it? > Was a crack on the statue? Yes.
    Was it hidden? > Was the crack hidden? Yes. You're on to something. Now name exactly who and what.
    Did the cook find it? > Did the cook find the crack? Yes.
    Did the maid find it? > Did the maid find the crack? No.
    Did the cook see it? > Did the cook see the hammer? No.
    """)
}

test "an it with no thing to stand for has to be the trace, or she asks what's meant" {
  expect_replies(21, """
    Did the statue hide it? > I can't tell who or what you mean by "it". Can you name them?
    Was there a crack? > Yes.
    Did the statue hit that? > I can't tell who or what you mean by "that". Can you name them?
    Did the statue hit it before the statue hid it? > I can't tell who or what you mean by "it". Can you name them?
    Did the statue hide it? > Did the statue hide the crack? No.
    """)
}
