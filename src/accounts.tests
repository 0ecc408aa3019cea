// The other half of readings.tests. That has her agree to all that a reader would, and this has her
// agree to nothing more. Every yes is proved to come from a fact, so it goes through the facts.
import ./nouns { Noun }
import ./plot/plot
import ./readings { accepted, unasked, wrongly_answered }
import ./samples { stories_tried }
import ./statements { Detail, Event, Statement }
import ./stories { Story }

// The rest of what a reader would accept, written as in readings.tests. A new beat, or a new way to
// infer one fact from another, fails the test below until someone has put it in English here.
const conceded = """
  The WHO was deep in debt
  Did the WHO owe money to someone? Did the WHO want money? Was the WHO worried about money?

  The WHO was secretly in love
  Did the WHO have a secret?

  The WHO stayed up late, knitting a scarf as a gift for the OTHER
  Did the WHO knit a gift? Did the WHO mean the gift for the OTHER?
  Did the WHO want to impress the OTHER?

  The WHO stayed up late playing cards
  Did the WHO want money?

  The WHO was so tired
  Was the WHO distracted?

  The WHO was jealous of the OTHER, who was to be the star of a party
  Was the WHO jealous of the OTHER about a party? Did the WHO want the OTHER to miss the party?

  The WHO put sleeping medicine in some tea that was meant for the OTHER
  Did the OTHER own the tea? Did the WHO drug the tea with medicine? Did the medicine drug the tea?
  Did the WHO want to drug the OTHER? Did the WHO want the OTHER to drink the tea?
  Did the WHO want the OTHER to sleep? Did the WHO drug someone by accident?
  Did the WHO mean the tea for the OTHER? Did the WHO mean the medicine for the OTHER?

  The WHO drank somebody else's tea
  Did the WHO make a mistake? Did the WHO drink medicine? Was the WHO tired? Was the WHO distracted?

  The WHO wrote a letter with no name on it, asking the OTHER to meet
  Did the WHO want to meet the OTHER? Did the WHO ask the OTHER to meet the WHO?

  The WHO read a letter
  Did the WHO make a mistake? Did the WHO receive a letter from someone? Did the WHO find a letter?
  Was the WHO distracted?

  To keep a secret, the WHO burned a pile of PAPERS
  Did the WHO own the PAPERS? Did the WHO want to hide the PAPERS? Did the WHO destroy the PAPERS?
  Did the stove burn the PAPERS? Did the WHO start a fire in the stove? Did the WHO make smoke?
  Did the PAPERS make smoke? Did the fire make smoke? Did the WHO have a secret?
  Was there damage to the PAPERS?

  The WHO had left a DISH in the stove
  Did the WHO forget the DISH? Did the stove bake the DISH? Did the WHO burn the DISH?
  Did the WHO start a fire in the stove? Did the WHO make smoke? Did the stove make smoke?
  Did the fire make smoke? Was there damage to the DISH? Did the WHO put the DISH in the stove?

  The WHO left the PLACE OPENING open, hoping
  Did the WHO wait for someone? Did the WHO want to meet someone?
  Did the WHO want someone to sneak through the OPENING? Did the WHO open the OPENING for someone?

  The WHO opened the PLACE OPENING, coughing
  Did the WHO smell smoke? Did the WHO want fresh air? Did the WHO want to let the smoke out?
  Did the WHO want to get rid of the smoke?

  The WHO forgot to close the OPENING
  Did the WHO leave the OPENING open? Did the WHO forget about the OPENING?

  The BEAST escaped from the yard
  Did the BEAST escape through the gate? Did someone let the BEAST out through the gate?

  The BEAST escaped from the kitchen
  Did the BEAST escape through the door? Did someone let the BEAST out through the door?

  The WHO was jealous of the OTHER, whose BEAST
  Did the WHO want to win the show? Did the WHO want the prize?

  The WHO opened the OPENING and let the BEAST out
  Did the BEAST escape through the OPENING?

  The WHO sneaked through the PLACE in the dark, hoping to meet
  Did the WHO want to meet someone?

  The WHO sneaked through the PLACE in the dark, hoping to VERB some GOAL
  Did the WHO want to VERB some GOAL? Did the WHO want some GOAL?

  The WHO was on a strict diet
  Did the WHO want to eat? Did the WHO want food? Did the WHO look for cheese?

  The WHO had made a bet with the OTHER
  Did the OTHER make a bet with the WHO?

  The WHO heard a noise in the PLACE, and mistook the SEEN for a FIGMENT
  Did the SEEN make a noise? Did the WHO hear the SEEN's noise? Did the WHO hear the SEEN?
  Did the SEEN scare the WHO? Was the WHO afraid of a FIGMENT?
  Did the WHO think there was a FIGMENT? Did the WHO think that the WHO saw a FIGMENT?
  Did the WHO think that the WHO heard a FIGMENT?

  The WHO heard a noise in the PLACE, and mistook the SEEN for a burglar
  Did the WHO think that a burglar broke in? Was the WHO afraid that a burglar would break in?
  Was the WHO afraid that a burglar would steal something?

  The WHO smelled smoke
  Did the WHO see smoke? Did the WHO make a mistake? Did the WHO think there was a fire?
  Did the WHO think there was damage? Was the WHO afraid of a fire?

  The WHO tripped over
  Did the WHO fall?

  The WHO dropped a TOOL, which cracked the THING
  Did the WHO carry the TOOL? Did the TOOL fall on the THING? Did the TOOL hit the THING?
  Did the WHO hit the THING with the TOOL? Did the WHO crack the THING? Did the TOOL make a crack?
  Did the WHO make a crack? Was the THING's crack on the THING?

  The TOOL fell on the THING
  Did the TOOL hit the THING? Did the TOOL make a crack? Was the THING's crack on the THING?

  The BEAST ran through the garden and knocked over a TOOL
  Did the BEAST hit the statue with the TOOL? Did the BEAST crack the statue?
  Did the BEAST make a crack?

  The BEAST ran through the library and knocked over a TOOL
  Did the BEAST hit the bowl with the TOOL? Did the BEAST crack the bowl?
  Did the BEAST make a crack?

  The WHO spilled LIQUID on the THING
  Did the LIQUID stain the THING? Did the WHO make a stain? Did LIQUID make a stain?
  Was the THING's stain on the THING?

  The ANIMAL spilled LIQUID
  Did the ANIMAL knock over the LIQUID?

  The PERSON spilled LIQUID
  Did the PERSON drop the LIQUID?

  Rain came into the PLACE, and soaked the THING
  Did rain fall on the THING? Did rain come through the window? Did water soak the THING?
  Did someone let the rain in through the window? Did someone let water in through the window?

  The WHO left the tap running
  Did the WHO run a bath? Did the WHO leave the water running? Did the WHO forget the tap?
  Did the WHO forget to turn off the tap? Did the WHO forget the bath?

  The bath overflowed, and water leaked into the PLACE and soaked the THING
  Did the bath soak the THING? Did someone soak the THING with water?

  The WHO threw a bucket of water over the THING
  Did the WHO soak the THING with water? Did the water soak the THING? Did the WHO carry a bucket?
  Did the WHO want to save the THING from a fire? Did the WHO fear a fire would burn the THING?

  A magpie got into the bedroom, and stole the JEWEL
  Did the magpie fly in through the window? Did the magpie steal the JEWEL from someone?
  Did the magpie see the JEWEL? Did the magpie know about the JEWEL? Did the magpie have the JEWEL?
  Did someone let the magpie in through the window?

  The WHO found a MARK on the THING
  Did the WHO know that the THING had a MARK? Did the WHO know that the THING was MARKed?
  Did the WHO hide the MARK? Did the WHO hide the damage on the THING?

  The WHO found the THING wet through
  Did the WHO know that the THING was wet? Did the WHO want to save the THING?
  Did the WHO want to dry the THING in the air? Did the WHO dry the THING?
  Did the WHO use the air? Did the WHO save the THING?
  Was there damage to the THING?

  The WHO had lost a JEWEL, and thought that it had fallen WHERE the SPOT
  Did the WHO own the JEWEL? Was the WHO worried about the JEWEL? Did the WHO make a mistake?
  Did the WHO think the WHO had lost the JEWEL? Did the WHO think the WHO had dropped the JEWEL?
  Did the WHO want the JEWEL? Did the WHO want to find the JEWEL?
  Did the WHO look for the JEWEL WHERE the SPOT?

  The WHO wanted to scare off a burglar
  Did the WHO want to protect the house from a burglar? Did the WHO want to fool a burglar?

  The WHO wanted to protect the THING from a THREAT
  Did the WHO think that the THING was in danger? Was the WHO worried about the THING?
  Did the WHO protect the THING from a THREAT?

  The WHO wanted to protect the THING from a fire
  Was the WHO afraid that a fire would burn the THING?

  The WHO wanted to protect the THING from a burglar
  Was the WHO afraid that a burglar would steal the THING?

  The WHO wanted to protect the THING from a cat
  Did the WHO hide the THING from the cat?

  The WHO saw that the bowl was leaking
  Did the bowl leak? Did water leak from the bowl? Was the goldfish in danger?
  Did the WHO know that the goldfish was in danger? Did the WHO know that the bowl was cracked?
  Was the WHO worried about the goldfish? Did the WHO save the goldfish?

  The cat got into the library
  Was the cat hungry? Did the cat want the goldfish? Did the cat want to catch the goldfish?
  Did the cat want to kill the goldfish? Did the cat know about the goldfish?
  Was the goldfish in danger?

  The BEAST got stuck in a tree
  Did the BEAST see the tree? Did the BEAST know about the tree?

  The WHO wanted to rescue the BEAST
  Was the WHO worried about the BEAST? Did the WHO reach the BEAST with the piano?
  Did the WHO rescue the BEAST from the tree? Did the WHO use the piano?

  The WHO turned the statue with a TOOL
  Did the TOOL turn the statue? Did the WHO take the TOOL? Did the WHO have the TOOL?

  The WHO turned the statue with a TOOL, so that it would look like a guard
  Did the WHO use the statue?

  The WHO wheeled the piano
  Did the WHO put the piano in the garden? Did the trolley put the piano in the garden?
  Did the WHO have the trolley?

  The WHO put the coat on the scarecrow
  Did the WHO dress the scarecrow with the coat? Did the coat dress the scarecrow?
  Did the scarecrow wear the coat? Did the WHO use the scarecrow?

  The WHO put the coat on the scarecrow, so that it would look like a guard
  Did the WHO use the coat? Did the WHO want the scarecrow to look like a guard?

  The WHO hung the portrait in the stable, where it's too gloomy
  Did the WHO hide the portrait?

  The WHO put the goldfish in the teapot
  Did the WHO take the goldfish from the bowl? Did the WHO carry a ladle?
  Did the ladle put the goldfish in the teapot? Did the WHO put water in the teapot?
  Did the WHO have the ladle?
  """

// A reader says "someone" for a person whom the sentence doesn't name.
fn is_same(read: Noun, told: Noun) -> Bool {
  read == told or told == :anything or (read == :person and told.is_a(:person))
}

// Whether the reader's event has the same one doing the same to the same.
fn says(read: Event, told: Event) -> Bool {
  read.verb.is_a_way_to(told.verb)
    and is_same(read.actor, told.actor)
    and is_same(read.object, told.object)
}

fn is_read(reading: [Statement], told: Statement) -> Bool {
  reading.any(
    read => says(read.event, told.event) and match told.content {
      none => true
      some(content) => read.content is some(held) and says(held, content)
    }
  )
}

// Whether the deed puts this thing in its doer's hands.
fn is_handled(deed: Event, thing: Noun) -> Bool {
  is_held = deed.verb.is_a_way_to(:touch)
    or deed.verb.is_a_way_to(:make)
    or deed.verb is :pour | :drink | :receive
  deed.detail(:instrument) == thing or (is_held and deed.object == thing)
}

// People know what they do, and want to. They see, know and have what they handle, use their tools,
// and know of what they notice. Whatever is spoken of is there.
fn goes_without_saying(reading: [Statement], told: Statement) -> Bool {
  main = told.event
  if main.verb is :exist | :matter { return true }
  if told.content is some(deed) {
    is_own = deed.actor == main.actor and main.verb is :know | :want
    is_of_a_tool =
      main.verb == :want and deed.verb == :use and goes_without_saying(reading, deed.stated())
    return is_own and (is_read(reading, deed.stated()) or is_of_a_tool)
  }

  main.actor.is_a(:person) and reading.any(read => {
    deed = read.event
    is_noticed = deed.object == main.object and deed.verb is :see | :hear | :smell | :find | :peruse
    deed.actor == main.actor and match main.verb {
      :use => deed.detail(:instrument) == main.object
      :have | :see => is_handled(deed, main.object)
      :know => is_handled(deed, main.object) or is_noticed
      else => false
    }
  })
}

// Whether the reader connects this noun with one of the event's main parts, in any way.
fn is_connected(reading: [Statement], told: Event, other: Noun) -> Bool {
  reading.any(read => {
    named = read.nouns()
    named.any(noun => is_same(noun, other))
      and named.any(
        noun => noun.is_a(told.actor) or is_same(noun, told.actor) or noun == told.object
      )
  })
}

// The details that bring in a thing or a person out of nowhere. When and in which room something
// happened are left to the questions in readings.tests.
fn stray_details(reading: [Statement], told: Event) -> List<Detail> {
  told.details.filter(detail => {
    detail.role != :time
      and not detail.noun.is_a(:place)
      and not is_connected(reading, told, detail.noun)
  })
}

fn gist(told: Event) -> Text { "{told.actor} {told.verb} {told.object}" }

fn unaccounted(story: Story) -> List<Text> {
  reading = accepted(story, conceded)
  var found = List<Text>()
  for fact in story.facts.filter(each => each.origin is :chain(_)) {
    told = fact.statement
    if not is_read(reading, told) and not goes_without_saying(reading, told) {
      found.push_unique(
        gist(told.event) + (told.content.map(content => ": {gist(content)}") else "")
      )
    }

    for detail in stray_details(reading, told.content else told.event) {
      found.push_unique("{gist(told.content else told.event)}, {detail.role} {detail.noun}")
    }
  }

  found
}

test "she agrees to nothing that a reader wouldn't" {
  expect unaccounted(plot.generate(each(0..stories_tried))) == []
}

test "she agrees to all that a reader concedes" {
  expect wrongly_answered(plot.generate(each(0..stories_tried)), conceded) == []
}

test "she agrees to neither more nor less in a story with any other number" (number: Int) {
  story = plot.generate(number)
  expect unaccounted(story) == []
  expect wrongly_answered(story, readings.said) + wrongly_answered(story, readings.implied) == []
}

expect unasked(conceded) == []

test "only people and animals do things on purpose, and only what's so is known" {
  story = plot.generate(each(0..stories_tried))
  for fact in story.facts {
    main = fact.statement.event
    expect (main, main.manner == :on_purpose and not main.actor.is_creature()) == (main, false)
    if main.verb == :know and fact.statement.content is some(known) {
      expect (known, story.holds(known.stated())) == (known, true)
    }
  }
}
