// How trouble starts. Each function returns a chain that runs from somebody's motive to the state
// of affairs that the function is named for, choosing among several ways to get there.
import /src/nouns { Noun }
import /src/statements { Event, event }
import /src/stories { Beat, Link, given, key, located, minor_key, retold, step }
import /src/verbs { Verb }
import ./casting { Casting, did, slipped }

pub fn in_love(lover: Noun, beloved: Noun) -> List<Link> {
  [
    Link {
      kind: :motive,
      telling: "The {lover} was secretly in love with the {beloved}.",
      nudge: "It all began with an affair of the heart.",
      beats: [given(event(lover, :have, :secret)), key(event(lover, :love, beloved))],
    },
  ]
}

fn in_debt(debtor: Noun) -> List<Link> {
  [
    Link {
      kind: :motive,
      telling: "The {debtor} was deep in debt.",
      nudge: "It all began with somebody's money troubles.",
      beats: [
        key(event(debtor, :owe)),
        key(event(debtor, :owe, :person)),
        key(event(debtor, :want, :money)),
        key(event(debtor, :worry, :money)),
      ],
    },
  ]
}

// The person is asleep or away, and not minding what needs minding.
pub fn distracted(edit cast: Casting, who: Noun) -> List<Link> {
  match cast.below(4) {
    0 => knits_late(who, cast.newcomer()) + [worn_out(who)]
    1 => gambles_late(who) + [worn_out(who)]
    2 => drugged(edit cast, who)
    else => lured_away(edit cast, who)
  }
}

fn knits_late(who: Noun, beloved: Noun) -> List<Link> {
  knitting = Link {
    kind: :deed,
    place: :bedroom,
    telling: "The {who} stayed up late, knitting a scarf as a gift for the {beloved}.",
    nudge: "The {who} had been busy making something.",
    beats: [
      step(event(who, :want), event(who, :impress, beloved)),
      step(event(who, :want), event(who, :give, :scarf).plus(:sake, beloved)),
      key(did(who, :knit, :scarf).plus(:sake, beloved)),
      key(did(who, :knit, :gift).plus(:sake, beloved)),
      key(did(who, :stay_up)),
    ],
  }

  in_love(who, beloved) + [knitting]
}

fn gambles_late(who: Noun) -> List<Link> {
  gambling = Link {
    kind: :deed,
    place: :village,
    telling: "The {who} stayed up late playing cards in the village, hoping to win some money.",
    nudge: "The {who} had been out, trying to get rich quickly.",
    beats: [
      step(event(who, :want), event(who, :win, :money)),
      step(did(who, :leave).plus(:source, :house)),
      key(did(who, :bet).plus(:sake, :person).plus(:sake, :money)),
      key(did(who, :play, :card).plus(:sake, :person).plus(:sake, :money)),
      key(did(who, :stay_up)),
    ],
  }

  in_debt(who) + [gambling]
}

fn worn_out(who: Noun) -> Link {
  Link {
    kind: :accident,
    place: :house,
    telling: "The {who} was so tired as to fall asleep in the middle of a chore.",
    nudge: "The {who} was in no state to pay attention.",
    beats: [step(event(who, :tire)), key(slipped(who, :sleep)), step(event(who, :distract))],
  }
}

fn drugged(edit cast: Casting, who: Noun) -> List<Link> {
  schemer = cast.newcomer()
  rival = cast.newcomer()
  jealousy = Link {
    kind: :motive,
    telling: "The {schemer} was jealous of the {rival}, who was to be the star of a party.",
    nudge: "It all began with how the {schemer} felt about a rival.",
    beats: [key(event(schemer, :envy, rival).plus(:sake, :party))],
  }

  scheme = Link {
    kind: :deed,
    place: :kitchen,
    telling: "The {schemer} put sleeping medicine in some tea that was meant for the {rival}.",
    nudge: "Somebody had added something to a drink.",
    beats: [
      given(event(rival, :own, :tea)),
      step(event(schemer, :want), event(rival, :miss, :party)),
      step(event(schemer, :want), event(schemer, :trick, rival)),
      step(event(schemer, :want), event(rival, :sleep)),
      step(event(schemer, :want), event(rival, :drink, :tea)),
      step(event(schemer, :want), event(rival, :drink, :medicine)),
      key(did(schemer, :put, :medicine).plus(:location, :tea).plus(:sake, rival)),
      key(did(schemer, :drug, :tea).plus(:instrument, :medicine).plus(:sake, rival)),
      step(did(schemer, :trick, :person)),
      key(event(schemer, :want), event(schemer, :drug, rival)),
    ],
  }

  mix_up = Link {
    kind: :mistake,
    place: :kitchen,
    telling: "The {who} drank somebody else's tea, and fell fast asleep.",
    nudge: "The {who} was thirsty, and soon in no state to pay attention.",
    beats: [
      step(slipped(who, :err)),
      key(slipped(who, :drink, :tea)),
      key(slipped(who, :drink, :medicine)),
      key(slipped(schemer, :drug, who)),
      step(event(who, :tire)),
      key(slipped(who, :sleep)),
      step(event(who, :distract)),
    ],
  }

  [jealousy, scheme, mix_up]
}

fn lured_away(edit cast: Casting, who: Noun) -> List<Link> {
  writer = cast.newcomer()
  beloved = cast.newcomer()
  invitation = Link {
    kind: :deed,
    place: :bedroom,
    telling: "The {writer} wrote a letter with no name on it, asking the {beloved} to meet.",
    nudge: "Somebody had put pen to paper.",
    beats: [
      step(event(writer, :want), event(writer, :meet, beloved).plus(:location, :village)),
      step(event(writer, :want), event(beloved, :peruse, :letter)),
      key(did(writer, :write, :letter).plus(:sake, beloved)),
      step(did(writer, :tell), event(beloved, :meet, writer)),
    ],
  }

  reading = slipped(who, :peruse, :letter).plus(:location, :house)
  mix_up = Link {
    kind: :mistake,
    telling: "The {who} read a letter that was meant for somebody else, and hurried off to the village.",
    nudge: "The {who} was suddenly wanted elsewhere, or thought so.",
    beats: [
      step(slipped(who, :err)),
      key(reading.plus(:source, writer).plus(:sake, beloved)),
      key(slipped(who, :receive, :letter).plus(:source, writer).plus(:location, :house)),
      key(slipped(who, :find, :letter).plus(:location, :house)),
      key(did(who, :hurry).plus(:location, :village).plus(:source, :house)),
      step(event(who, :distract)),
    ],
  }

  in_love(writer, beloved) + [invitation, mix_up]
}

// There's smoke in the house, from a small and harmless fire.
pub fn smoky(edit cast: Casting) -> List<Link> {
  who = cast.newcomer()
  match cast.below(4) {
    0 => in_love(who, cast.newcomer()) + [burns_papers(who, :letter)]
    1 => in_debt(who) + [burns_papers(who, :bill)]
    else => distracted(edit cast, who) + [burns_food(who, cast.one_of([:cake, :pie]))]
  }
}

fn burns_papers(who: Noun, papers: Noun) -> Link {
  Link {
    kind: :deed,
    place: :kitchen,
    telling: "To keep a secret, the {who} burned a pile of {papers}s in the stove. Smoke filled the house.",
    nudge: "There's no smoke without fire. Somebody was getting rid of something.",
    beats: [
      given(event(who, :own, papers)),
      step(event(who, :want), event(who, :hide, papers)),
      step(event(who, :want), event(who, :hide, :secret)),
      step(event(who, :want), event(who, :discard, papers)),
      given(event(who, :have, :secret)),
      step(did(who, :turn_on, :stove)),
      step(did(who, :put, papers).plus(:location, :stove)),
      key(did(who, :burn, papers).plus(:location, :stove).plus(:instrument, :stove)),
      key(did(who, :discard, papers)),
      step(did(who, :make, :fire).plus(:location, :stove)),
    ] + smoking_stove(who, papers),
  }
}

fn burns_food(who: Noun, dish: Noun) -> Link {
  Link {
    kind: :accident,
    place: :kitchen,
    telling: "The {who} had left a {dish} in the stove. It burned, and smoke filled the house.",
    nudge: "There's no smoke without fire. Somebody had been busy in the kitchen.",
    beats: [
      given(
        located(did(who, :bake, dish).plus(:location, :stove).plus(:instrument, :stove), :kitchen)
      ),
      given(located(did(who, :put, dish).plus(:location, :stove), :kitchen)),
      key(slipped(who, :forget, dish).plus(:location, :stove)),
      step(slipped(who, :turn_on, :stove)),
      key(slipped(who, :burn, dish).plus(:location, :stove).plus(:instrument, :stove)),
      step(slipped(who, :make, :fire).plus(:location, :stove)),
    ] + smoking_stove(who, dish),
  }
}

fn smoking_stove(who: Noun, fuel: Noun) -> List<Beat> {
  [who, :stove, fuel, :fire].map(
    maker => step(slipped(maker, :make, :smoke).plus(:location, :stove))
  )
}

pub fn left_open(edit cast: Casting, opening: Noun, place: Noun) -> List<Link> {
  who = cast.newcomer()
  match cast.below(3) {
    0 if opening.is_a(:entrance) => opens_for_a_lover(who, cast.newcomer(), opening, place)
    1 if opening is :door | :window => smoky(edit cast) + [airs_the_room(who, opening, place)]
    else => distracted(edit cast, who) + [forgets_to_close(who, opening, place)]
  }
}

// Whoever left the way open, in a chain from `left_open`, let out or let in what came through it.
pub fn let_through(causes: [Link], verb: Verb, passage: Event) -> Beat {
  opener = causes[causes.size - 1].main_key().event.actor
  retold(Event { ..slipped(opener, verb, passage.actor), details: passage.details })
}

fn opens_for_a_lover(who: Noun, beloved: Noun, opening: Noun, place: Noun) -> List<Link> {
  tryst = Link {
    kind: :deed,
    place,
    telling: "The {who} left the {place} {opening} open, hoping that somebody would slip in.",
    nudge: "Something that should have been shut wasn't, and that was no accident.",
    beats: [
      step(event(who, :want), event(who, :meet, beloved)),
      step(event(who, :want), event(beloved, :sneak).plus(:through, opening)),
      step(event(who, :want), event(beloved, :exist).plus(:location, place)),
      step(did(who, :wait, beloved)),
      key(did(who, :open, opening).plus(:sake, beloved)),
    ],
  }

  in_love(who, beloved) + [tryst]
}

fn airs_the_room(who: Noun, opening: Noun, place: Noun) -> Link {
  Link {
    kind: :deed,
    place,
    telling: "The {who} opened the {place} {opening}, coughing, and left it open.",
    nudge: "Somebody needed some fresh air.",
    beats: [
      step(event(who, :smell, :smoke)),
      step(event(who, :want, :air)),
      step(event(who, :want), event(who, :release, :smoke)),
      step(event(who, :want), event(who, :discard, :smoke)),
      key(did(who, :open, opening)),
    ],
  }
}

fn forgets_to_close(who: Noun, opening: Noun, place: Noun) -> Link {
  Link {
    kind: :mistake,
    place,
    telling: "The {who} forgot to close the {opening} in the {place}.",
    nudge: "Something that should have been shut wasn't.",
    beats: [
      minor_key(slipped(who, :forget), event(who, :close, opening).plus(:location, place)),
      minor_key(slipped(who, :forget, opening)),
      key(slipped(who, :open, opening)),
    ],
  }
}

// The animal is out, and free to cause havoc.
pub fn loose(edit cast: Casting, beast: Noun) -> List<Link> {
  (opening, home): (Noun, Noun) = match beast {
    :parrot => (:cage, :library)
    :dog | :cat => (:door, :kitchen)
    else => (:gate, :yard)
  }

  if cast.below(5) == 0 { return set_loose(edit cast, beast, opening, home) }

  // No story has the parrot escape this way, since its chain always comes out too long to tell. It
  // has to get the chance all the same, or stories would lose their numbers.
  causes = left_open(edit cast, opening, home)
  flight = Event { ..escaping(beast, opening, home), manner: :by_accident }
  getaway = Link {
    kind: :accident,
    place: home,
    telling: "The {beast} escaped from the {home}.",
    nudge: "An animal wasn't where it belonged.",
    beats: [let_through(causes, :release, flight), key(flight)],
  }

  causes + [getaway]
}

fn escaping(beast: Noun, opening: Noun, home: Noun) -> Event {
  getaway = event(beast, :escape).plus(:through, opening).plus(:source, opening).plus(:source, home)
  if opening == :door { getaway.plus(:source, :house).plus(:location, :outdoors) } else { getaway }
}

fn set_loose(edit cast: Casting, beast: Noun, opening: Noun, home: Noun) -> List<Link> {
  schemer = cast.newcomer()
  owner = cast.newcomer()
  jealousy = Link {
    kind: :motive,
    telling: "The {schemer} was jealous of the {owner}, whose {beast} was sure to win the county show.",
    nudge: "It all began with how the {schemer} felt about a rival.",
    beats: [
      given(event(owner, :own, beast)),
      step(event(schemer, :want), event(schemer, :win, :contest)),
      step(event(schemer, :foresee), event(beast, :win, :contest)),
      key(event(schemer, :envy, owner)),
      step(event(schemer, :want), event(beast, :miss, :contest)),
    ],
  }

  getaway = escaping(beast, opening, home)
  freeing =
    did(schemer, :release, beast).plus(:through, opening).plus(:source, opening).plus(:source, home)
  sabotage = Link {
    kind: :deed,
    place: home,
    telling: "The {schemer} opened the {opening} and let the {beast} out of the {home}, on purpose.",
    nudge: "An animal wasn't where it belonged, and it had help.",
    beats: [
      step(event(schemer, :want), getaway),
      step(event(schemer, :want), freeing),
      minor_key(did(schemer, :open, opening)),
      key(freeing),
      step(getaway),
      step(did(schemer, :trick, owner)),
      step(event(schemer, :know), getaway),
    ],
  }

  [jealousy, sabotage]
}
