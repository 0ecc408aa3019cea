// What "it" is when it comes to harm.
import ./plays { expect_replies, last_reply, without_wording }
import ./plot/plot
import ./samples { stories_tried }

test "what's damaged is what something was spilled or dropped on" {
  expect_replies(6, """
    Did the vicar spill wine on the portrait and stain it? > Did the vicar spill wine on the portrait and stain the portrait? Yes. That's 1 of 7 links.
    """)

  expect_replies(2, """
    Did the actress drop the hammer and break it? > Did the actress drop the hammer and crack the hammer? Partly.
    Did the actress drop the hammer on the statue? > Yes. That's 1 of 7 links.
    Did she crack it? > Did the actress crack the statue? Yes.
    Did she drop the hammer and break it? > Did the actress drop the hammer and crack the hammer? Partly.
    Did the actress drop the hammer on the statue? > Yes.
    Did it crack the statue? > Did the hammer crack the statue? Yes.
    Did the actress drop the hammer on the statue and crack it? > Did the actress drop the hammer on the statue and crack the statue? Yes.
    """)
}

// FALL is how something came down on the thing, and HARM is what that did, as a verb and as a
// participle. In each, IT has to mean the thing.
const ways_to_ask = [
  "Did WHO FALL and HARM IT?",
  "Did WHO FALL and then damage IT?",
  "Did WHO FALL or ruin IT?",
  "Did WHO FALL before IT was HARMED?",
  "Did WHO FALL?|Did WHO HARM IT?",
  "Did WHO FALL?|Did WHAT HARM IT?",
  "Did WHO FALL?|Was IT HARMED?",
  "Did WHO FALL?|Did IT get damaged?",
  "Did WHO FALL?|Did IT break?",
  "Did WHO FALL?|Did IT get wet?",
  "Did WHO FALL?|Did WHO make IT dirty?",
  "Did WHO FALL?|Did WHO want to HARM IT?",
  "Did WHO FALL?|Did IT have a stain?",
  "Did WHO FALL?|Was there a crack in IT?",
  "Did WHO FALL?|Did WHO HARM or burn IT?",
  "Did WHO FALL?|Did WHO drop it and HARM IT?",
  "Did WHO FALL?|Did WHO drop it before IT was HARMED?",
  "Did WHO FALL?|Did anyone other than the duchess HARM IT?",
  "Did the duchess or WHO FALL?|Was IT HARMED?",
  "Did anyone other than the duchess FALL?|Was IT HARMED?",
  "Did the duchess FALL?|Was IT HARMED?",
]

test "in every story, an it that's harmed gets what the thing's name would" {
  set_time_limit(120s)
  story = plot.generate(each(0..stories_tried))
  for beat in story.links.flat_map(link => link.beats).filter(beat => beat.kind == :key) {
    main = beat.statement.event
    thing = main.detail(:location) else continue
    (fall, harm) = match main.verb {
      :spill => ("spill WHAT on", "stain")
      :drop => ("drop WHAT onto", "crack")
      :pour => ("throw WHAT over", "soak")
      else => continue
    }

    for way in ways_to_ask {
      lines = way
        .replace("FALL", "{fall} the {thing}")
        .replace("HARMED", "{harm}ed")
        .replace("HARM", harm)
        .replace("WHO", "the {main.actor}")
        .replace("WHAT", "the {main.object}")
      answers = ["it", "the {thing}"].map(
        name => without_wording(last_reply(story, lines.replace("IT", name)))
      )
      expect "{lines} {answers[0]}" == "{lines} {answers[1]}"
      expect (lines, answers[0].starts_with("I ") or answers[0].starts_with("One"))
        == (lines, false)
    }
  }
}

test "any other it is as it was" {
  expect_replies(2, """
    Did the actress drop the hammer on the statue? > Yes. That's 1 of 7 links.
    Did she drop the hammer and break it? > Did the actress drop the hammer and crack the hammer? Partly.
    Did the actress drop the hammer on the statue? > Yes.
    Did she drop the hammer, hit it and break it? > Did the actress drop the hammer, hit the hammer and crack the hammer? Partly.
    Did the actress drop the hammer on the statue and pick it up? > Did the actress drop the hammer on the statue and take the hammer? Yes.
    Did it crack it? > Did the hammer crack the statue? Yes.
    Did the actress drop the hammer on the statue? > Yes.
    Was the statue cracked with it? > Was the statue cracked with the hammer? Yes.
    Did the actress drop the hammer on the statue? > Yes.
    Was it heavy? > Is the hammer large? No.
    Was it cracked? > Was the hammer cracked? No.
    Was it dropped on the statue and cracked? > Was the hammer dropped on the statue and cracked? Partly.
    Did the actress drop the hammer in the garden and break it? > Did the actress drop the hammer in the garden and crack the hammer? Partly.
    Did the actress drop the hammer on something and break it? > Did the actress drop the hammer on something and crack something? Yes.
    """)
}
