// Questions about several at once, as a player types them.
import ./conversations { Conversation }
import ./english/contexts { Context }
import ./english/parser
import ./english/wording
import ./nouns { Noun }
import ./plays { expect_replies, replies_to, reply, restated, verdict_of }
import ./plot/plot
import ./stories { Story }

test restated {
  "Did either the chef or the duchess sleep?"           => "Did the cook or the duchess fall asleep?"
  "Did the duchess the cook or the butler sleep?"       => "Did the duchess, the cook or the butler fall asleep?"
  "Did the duchess, cook, or butler sleep?"             => "Did the duchess, the cook or the butler fall asleep?"
  "Did the cook or the maid or a man sleep?"            => "Did the cook, the maid or a man fall asleep?"
  "And were the goat and the pig both hungry?"          => "Were the goat and the pig hungry?"
  "The cook or the duchess?"                            => "Did the cook or the duchess turn the statue?"
  "Was it turned by the cook or by the duchess?"        => "Did the cook or the duchess turn the statue?"
  "Did the chef drink wine, coffee or tea?"             => "Did the cook drink wine, coffee or tea?"
  "Did the chef think that a pig or a goat fell?"       => "Did the cook think that a pig or a goat fell?"
  "Did the chef leave a gate or a door open?"           => "Did the cook open a gate or a door?"
  "Did a pig fall in the yard, in the hall or outside?" => "Did a pig fall in the yard, in the hall or outdoors?"
  "Was ink spilt on a bed in the hall or in the yard?"  => "Was ink spilled on a bed in the hall or the yard?"
  "Was a jewel under the statue or in the car?"         => "Was jewelry under the statue or in the car?"
  "Is the chef a man or a woman?"                       => "Is the cook a man or a woman?"
  "Did the cook or the duchess think she fell?"         => "Did the cook or the duchess think that that person fell?"
  "Did the cook leave the house or a pie?"              => "Did the cook leave from the house, or did the cook put a pie somewhere?"
}

test restated {
  "Did the goat get out, run and topple a ladder?"    => "Did the goat escape, hurry and knock over a ladder?"
  "Did the goat get out topple a ladder or sleep?"    => "Did the goat escape, knock over a ladder or fall asleep?"
  "Did the chef either drink or smoke?"               => "Did the cook drink something or smoke?"
  "Did the chef sleep, drink wine or paint the gate?" => "Did the cook fall asleep, drink wine or decorate the gate?"
  "Did the duchess move or turn the statue?"          => "Did the duchess move the statue or turn the statue?"
  "Did the chef panic and drop a hammer?"             => "Was the cook afraid, and did the cook drop a hammer?"
  "Did a pie burn and produce smoke?"                 => "Was a pie burning, and did a pie make smoke?"
  "Did the goat topple a ladder and break it?"        => "Did the goat knock over a ladder and crack the ladder?"
  "Did the pig get out and fall in the hall?"         => "Did the pig escape and fall in the hall?"
  "Was the statue broken or stained by the goat?"     => "Did the goat crack the statue or stain the statue?"
  "Was the chef hungry or tired?"                     => "Was the cook hungry or tired?"
  "Did something fall and break the statue?"          => "Did something fall and crack the statue?"
  "Did the cook want to hide it or to sell it?"       => "Did the cook want to hide the statue or want to sell the statue?"
  "Did the cook think a pig fell and move it?"        => "Did the cook think that a pig fell and move the statue?"
  "Was it the chef who slept or turned it?"           => "Was it the cook who fell asleep or turned the statue?"
}

// A later deed may have its object in the middle, or an "it" for what an earlier one named.
test restated {
  "Did a man open a gate and let a pig out?"    => "Did a man open a gate and let out a pig?"
  "Did the duchess find the crack and hide it?" => "Did the duchess find the crack and hide the crack?"
}

test "a list of deeds has one doer" {
  expect_replies(21, """
    Did someone open the gate and turn the statue? > Partly.
    Did the duchess open the gate and turn the statue? > Partly.
    Did the duchess open the gate or turn the statue? > Yes, at least one of them. You're on to something. Now name exactly who and what.
    Did something escape and fall? > Partly.
    Did an animal escape and knock over the ladder? > Yes. You're on to something. Now name exactly who and what.
    Did the cook deliberately open the gate or turn the statue? > Did the cook open the gate on purpose or turn the statue on purpose? That assumes the cook opened the gate or turned the statue, which isn't so.
    Did the goat escape or bite the dog? > Did the goat escape or hurt the dog? That assumes there was a dog, which isn't so.
    Did the goat escape and knock over the ladder? > Yes. That's 2 of 7 links.
    """)
}

test "she takes one list at a time, and none with a cause or an order" {
  line = each(
    "Did the cook or the duchess use a spade or a crowbar?",
    "Did the cook or the duchess drink wine or tea?",
    "Did the goat and the pig or the magpie escape?",
    "Did the goat or the pig escape because the gate was open?",
    "Did the goat escape before the cook or the duchess slept?",
    "Did the cook or the duchess turn the statue to hide the crack?",
    "Did the goat hit the ladder and the cook sleep?",
    "Was it the cook and not the duchess?",
    "Did both men see the goat and the pig?",
    "Did the cook sleep or not?",
    "Did anyone other than the cook see the goat or the pig?",
    "Did anyone other than the cook use anything other than a rope?",
    "Did anyone other than the cook and the maid or the butler sleep?",
    "Did anyone other than the cook sleep before the goat escaped?",
    "Did the goat escape and not hit the ladder?",
    "Did the goat escape and hit the ladder or the gate?",
    "Did the goat escape or hit the ladder or the gate?",
    "Did the goat or the pig escape or fall?",
    "Did the goat escape and did the cook sleep?",
  )
  expect restated(line) == "One thing at a time, please."
}

test "an or says only that one is true, and an and wins what its parts do" {
  expect_replies(21, """
    Was it the gardener, the butler or the chauffeur? > Did the gardener, the butler or the chauffeur turn the statue? No.
    Was it the duchess or the actress who turned the statue? > Yes, at least one of them. You're on to something. Now name exactly who and what.
    Were the goat and the pig involved? > Partly.
    Were both the pig and the magpie involved? > Were the pig and the magpie involved? No, and that's irrelevant.
    Did the cook and the actress open the gate? > No.
    Did the cook and the duchess turn the statue? > Partly.
    Did someone touch the gate and the statue? > Partly.
    Were the gate and the statue touched? > Yes.
    Did the goat and the ladder crack the statue? > Yes. That's 1 of 7 links.
    """)

  expect_replies(6, """
    Was there a car or a rope? > Yes, but that's irrelevant.
    Was there a ghost or a car? > Yes, at least one of them.
    Was there an alien or a ghost? > No, but somebody thought so.
    Was the rope or the ghost involved? > Only in somebody's imagination, but that matters.
    Was the rope or the car involved? > No, and that's irrelevant.
    Was the rope or the wine involved? > Yes, at least one of them.
    Did the vicar spill wine in the kitchen or the library? > No.
    Did the vicar spill wine in the kitchen or the hall? > Yes, at least one of them. You're on to something. Now name exactly who and what.
    """)
}

test "she points out what a list wrongly assumes" {
  expect_replies(21, """
    Did the goat or the dog escape? > That assumes there was a dog, which isn't so.
    Did the cook or the actress turn the statue with a crowbar? > That assumes the cook or the actress turned the statue, which isn't so.
    Did the cook or the duchess turn the statue with a spade? > No.
    Did the cook or the duchess turn the statue with a crowbar? > Yes, at least one of them. You're on to something. Now name exactly who and what.
    Did the duchess and the cook turn the statue with a crowbar? > That assumes the cook turned the statue, which isn't so.
    Was it the cook or the duchess who stole the car? > That assumes the car was stolen, which isn't so.
    Did the goat hit the cook's ladder or the gate? > Did the goat hit the ladder or the gate? That assumes the cook had the ladder, which isn't so.
    Did the cook or the duchess use her crowbar? > Did the cook or the duchess use the crowbar? Yes, at least one of them.
    """)
}

test "after a yes to an or, she is whoever did it" {
  expect_replies(21, """
    Was it the gardener, the butler or the chauffeur? > Did the gardener, the butler or the chauffeur turn the statue? No.
    Did either the cook or the duchess turn the statue? > Did the cook or the duchess turn the statue? Yes, at least one of them. You're on to something. Now name exactly who and what.
    Did she use a spade or a crowbar? > Did whoever turned the statue use a spade or a crowbar? Yes, at least one of them.
    Was it the spade? > Did someone use the spade? Yes, but that's irrelevant.
    Did the duchess or the cook use the crowbar? > Yes, at least one of them.
    Was she afraid? > Was whoever used the crowbar afraid? Yes.
    Did the goat or the cook hit the ladder? > Yes, at least one of them. You're on to something. Now name exactly who and what.
    Was she hungry? > Was whoever hit the ladder hungry? No.
    Did the duchess or the cook want to hide the crack? > Yes, at least one of them. You're on to something. Now name exactly who and what.
    Was she afraid? > I can't tell who or what you mean by "she". Can you name them?
    """)
}

// If swapping the two names in a question swaps them in all that follows, then what follows goes by
// where a name stood, and not by which was right.
test "nothing that she says afterwards lets slip which part was true" {
  story = plot.generate(each(0..20))
  culprit = story.links[story.links.size - 1].main_key().event.actor
  other = story.cast(:person).first_where(who => who != culprit and who.is_a(culprit.broader()))
    else Noun.duchess
  if other == culprit or not other.is_a(culprit.broader()) { return }
  question = each(
    "Was it the A or the B?",
    "Did the A or the B touch it?",
    "Did the A or the B do it at night?",
  )
  sequel = each(
    "Did she sleep?",
    "Did he sleep?",
    "Did they use her ring?",
    "Was it on purpose?",
    "Was it the child?",
    "A rope?",
    "notes",
  )
  heard = [(culprit, other), (other, culprit)].map(((a, b)) => {
    said = replies_to(story, [question.replace("A", a.name).replace("B", b.name), sequel])
    expect said[0].contains("Yes, at least one of them.")
    said.join(" ").replace("the {a}", "the A").replace("the {b}", "the B")
  })

  expect heard[0] == heard[1]
}

test "the notes keep a list as it was asked, until it has led to a link" {
  lines: List<Text> = [
    "Was it the duchess or the cook?",
    "Were the goat and the pig involved?",
    "notes",
    "Did the duchess turn the statue?",
    "notes",
  ]

  said = replies_to(plot.generate(21), lines)
  expect said[2].ends_with("yes to these:\n- Did the duchess or the cook turn the statue?")
  expect not said[4].contains("yes to these")
}

// The rest of these go by her words alone, and work out a list's reply from its parts' replies.
data Heard { answer: Text, links: List<Text>, is_close: Bool }

fn heard(story: Story, line: Str) -> Heard {
  text = reply(story, line)
  Heard {
    answer: verdict_of(text),
    links: text.lines().filter(each => each.starts_with("*")).map(each => "{each}").sorted(),
    is_close: text.contains("on to something"),
  }
}

fn Heard.is_yes(self) -> Bool { @answer.starts_with("Yes") }

fn Heard.is_false_assumption(self) -> Bool { @answer.starts_with("That assumes") }

// Any false assumption is just "That assumes".
fn Heard.in_brief(self) -> Heard {
  if @is_false_assumption() { Heard { ..self, answer: "That assumes" } } else { self }
}

fn expected_of(parts: [Heard], joiner: Str, yes_to_or: Str = "Yes, at least one of them") -> Heard {
  is_and = joiner == "and"
  quiet = Heard { answer: "", links: [], is_close: false }
  misassumed = parts.count(each => each.is_false_assumption())
  lacks_a_thing = parts.any(each => each.answer.starts_with("That assumes there was"))
  if lacks_a_thing or misassumed == parts.size or (is_and and misassumed > 0) {
    return Heard { ..quiet, answer: "That assumes" }
  }

  yeses = parts.count(each => each.is_yes())
  if is_and and 0 < yeses < parts.size { return Heard { ..quiet, answer: "Partly" } }
  if parts.all(each => each.answer.contains("irrelevant")) {
    return Heard {
      ..quiet,
      answer: if yeses > 0 { "Yes, but that's irrelevant" } else { "No, and that's irrelevant" },
    }
  }

  if yeses == 0 {
    imagined = parts.first_where(each => each.answer.contains("somebody"))
    return Heard { ..quiet, answer: imagined?.answer else "No" }
  }

  links = Set.of(parts.flat_map(each => copy each.links)).keys().sorted()
  is_close = parts.any(each => each.is_close)
  if is_and {
    Heard { answer: "Yes", links, is_close: is_close and links.is_empty() }
  } else {
    Heard { ..quiet, answer: yes_to_or, is_close: is_close or not links.is_empty() }
  }
}

// In each, X is the spot for nouns of the kind.
const frames: [(Str, Noun)] = [
  ("Was X involved?", :alive),
  ("Was it X?", :person),
  ("Did X do it on purpose?", :person),
  ("Was it X who opened something?", :person),
  ("Did X want to hide something?", :person),
  ("Did X scare someone?", :alive),
  ("Did X touch something alone?", :person),
  ("Did X escape?", :animal),
  ("Was X damaged?", :object),
  ("Did X leave the house?", :object),
  ("Did the duchess own X?", :object),
  ("Was it done with X?", :object),
  ("Was smoke in X?", :place),
]

fn expect_as_its_parts(story: Story, frame: Str, items: [Text]) {
  parts = items.map(item => heard(story, frame.replace("X", item)))
  for joiner in ["or", "and"] {
    lines =
      [items, items.reversed()].map(order => frame.replace("X", wording.series(order, joiner)))
    (one, other) = (heard(story, lines[0]), heard(story, lines[1]))
    expect (lines[0], one.in_brief()) == (lines[0], expected_of(parts, joiner))

    // Only the "or" that she repeats in a false assumption is in the player's order.
    expect (lines[1], other.in_brief()) == (lines[1], one.in_brief())
    if not one.answer.contains(" or ") { expect (lines[1], other) == (lines[1], one) }
  }
}

test "a list of nouns gets what its parts do, in any order" {
  number = each(0..12)
  story = plot.generate(number)
  (frame, kind) = each(frames)
  names = story.cast(kind).map(noun => "the {noun.label()}") + ["a ghost", "the cow"]
  for at in 0..names.size by 2 {
    size = 2 + (number + at) % 4 / 2
    expect_as_its_parts(
      story,
      frame,
      List.filled_by(size, index => names[(number + at + index) % names.size]),
    )
  }
}

test "a list of deeds gets what its parts do, in any order" {
  story = plot.generate(each(0..12))
  deeds: List<Text> = [
    "do it",
    "move something",
    "open a door",
    "read a book",
    "see a ghost",
    "use the crowbar",
    "drop something by accident",
    "fall asleep",
  ]

  for who in story.cast(:person).first_items(4) {
    for at in 0..deeds.size by 2 {
      expect_as_its_parts(
        story,
        "Did the {who} X?",
        List.filled_by(3, index => deeds[(at + index) % deeds.size]),
      )
    }
  }
}

test "she reads her own wording of a list as the list that she answered" {
  (frame, kind) = each(frames)
  context = Context.new(plot.generate(21).ending())
  names = Noun.all.filter(noun => noun.is_a(kind) and not noun.is_general()).first_items(3)
  line =
    frame.replace("X", wording.series(names.map(noun => "the {noun.label()}"), each("or", "and")))
  :group(asked) = parser.inquiry(line, context) else panic("it's a list")
  :group(again) =
    parser.inquiry(wording.group_as_question(asked), context) else panic("it's a list")
  expect again.parts.map(part => part.question.query)
    == asked.parts.map(part => part.question.query)
}

test "someone other than one gets what the rest do, one by one" {
  number = each(0..8)
  story = plot.generate(number)
  (frame, kind) = each(frames.filter(((_, each)) => each != :alive))
  cast = story.cast(kind)
  parts = cast.map(noun => heard(story, frame.replace("X", "the {noun.label()}")))
  for at in [number % cast.size, parts.find_where(part => part.is_yes()) else 0] {
    line = frame.replace("X", "any {kind} other than the {cast[at].label()}")
    expected = expected_of(parts[..at] + parts[at + 1..], "or", yes_to_or: "Yes")
    expect (line, heard(story, line).in_brief()) == (line, expected)
  }
}

const scraps = [
  "the cook", "the duchess", "someone", "she", "it", "the goat", "a tool", "the statue", "a ghost",
  "whoever turned it", "the cook's ring", "or", "or", "and", "and", ",", "either", "both", "else",
  "another", "other than", "anything", "who", "that", "alone", "turn", "turn the statue", "escape",
  "drink", "want to", "think", "afraid", "involved", "in", "with", "by", "outside", "on purpose",
]

data Jumble { opener: u8, picks: List<u8> } where picks.size <= 7

test "whatever is typed, an or wins no link" (number: u16, lines: List<Jumble>) {
  story = plot.generate(number)
  var conversation = Conversation.new(story)
  for jumble in lines {
    words = jumble.picks.map(pick => scraps[Int(pick) % scraps.size])
    line =
      "{["Did", "Was", "Was it", "Did the duchess", ""][Int(jumble.opener) % 5]} {words.join(" ")}"
    text = conversation.respond(line).text
    if words.has("or") or words.has("other than") {
      expect (line, text.contains("\n*")) == (line, false)
    }
  }
}
