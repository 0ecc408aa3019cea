// The middles of stories. As in beginnings.stet, each public function returns a whole chain, which
// here ends with something that has gone wrong, or seems to have.
import /src/nouns { Noun }
import /src/statements { Event, event }
import /src/stories { Beat, Link, given, key, located, minor_key, retold, retold_key, step }
import ./beginnings { distracted, in_love, left_open, let_through, loose, smoky }
import ./casting { Casting, did, slipped }

const clumsy_animals: [Noun] = [:goat, :pig, :donkey, :dog]

fn sneaking(edit cast: Casting, who: Noun, place: Noun) -> List<Link> {
  (motive, aim, purpose) = match cast.below(3) {
    0 => {
      beloved = cast.newcomer()
      (in_love(who, beloved), event(who, :meet, beloved), "meet somebody")
    }
    1 => (hungry(who), event(who, :steal, :cheese), "steal some cheese")
    else => (wagered(who, cast.newcomer()), event(who, :win, :money), "win some money")
  }

  outing = Link {
    kind: :deed,
    place,
    telling: "The {who} sneaked through the {place} in the dark, hoping to {purpose}.",
    nudge: "The {who} was up and about, and didn't want to be seen.",
    beats: [key(event(who, :want), aim), key(did(who, :sneak).plus(:through, place))],
  }

  motive + [outing]
}

fn hungry(who: Noun) -> List<Link> {
  [
    Link {
      kind: :motive,
      telling: "The {who} was on a strict diet, and desperately hungry.",
      nudge: "It all began in somebody's stomach.",
      beats: [
        key(event(who, :hunger)),
        key(event(who, :want), event(who, :eat)),
        key(event(who, :want, :food)),
        step(did(who, :search, :cheese)),
      ],
    },
  ]
}

fn wagered(who: Noun, other: Noun) -> List<Link> {
  [
    Link {
      kind: :motive,
      telling: "The {who} had made a bet with the {other}: to go all the way round the house unseen.",
      nudge: "It all began with a sporting challenge.",
      beats: [
        key(did(who, :bet).plus(:sake, other)),
        key(did(other, :bet).plus(:sake, who)),
        step(event(who, :want), event(who, :exist).plus(:location, :house)),
      ],
    },
  ]
}

// The witness believes in a ghost or a burglar, having heard something else.
pub fn deceived(edit cast: Casting, witness: Noun, figment: Noun, place: Noun) -> List<Link> {
  heard = if cast.below(2) == 0 { cast.newcomer() } else { cast.one_of(clumsy_animals) }
  causes = if heard.is_a(:person) {
    sneaking(edit cast, heard, place)
  } else {
    loose(edit cast, heard)
  }

  belief = event(witness, :believe)
  var beats: List<Beat> = [
    step(slipped(heard, :make, :noise)),
    step(event(witness, :hear, :noise).plus(:source, place)),
    step(slipped(witness, :hear, heard)),
    key(slipped(witness, :mistake, heard).plus(:sake, figment)),
    step(slipped(witness, :mistake, :noise).plus(:sake, figment)),
    key(belief, event(figment, :exist).plus(:location, place).plus(:location, :house)),
    key(belief, event(witness, :see, figment).plus(:location, place)),
    key(belief, event(witness, :hear, figment).plus(:location, place)),
    step(event(witness, :fear, heard)),
    key(slipped(witness, :fear, figment)),
  ]

  if figment == :burglar {
    beats += [
      step(belief, event(:burglar, :intrude)),
      step(event(witness, :fear), event(:burglar, :intrude)),
      step(event(witness, :fear), event(:burglar, :steal)),
    ]
  }

  mix_up = Link {
    kind: :mistake,
    place,
    telling: "The {witness} heard a noise in the {place}, and mistook the {heard} for a {figment}.",
    nudge: "The {witness} heard something in the dark, and jumped to a conclusion.",
    beats,
  }

  causes + [mix_up]
}

// The witness believes that the house is on fire.
pub fn alarmed(edit cast: Casting, witness: Noun, place: Noun) -> List<Link> {
  false_alarm = Link {
    kind: :mistake,
    place,
    telling: "The {witness} smelled smoke, and thought that the house was on fire.",
    nudge: "The {witness} smelled something, and jumped to a conclusion.",
    beats: [
      step(event(witness, :smell, :smoke)),
      step(event(witness, :see, :smoke)),
      step(slipped(witness, :err)),
      key(event(witness, :believe), event(:anything, :burn, :house)),
      key(event(witness, :believe), event(:fire, :exist).plus(:location, :house)),
      step(event(witness, :believe), event(:damage, :exist).plus(:location, :house)),
      key(slipped(witness, :fear, :fire)),
      key(event(witness, :fear), event(:anything, :burn, :house)),
    ],
  }

  smoky(edit cast) + [false_alarm]
}

// Something makes the person jump or stumble.
fn jolted(edit cast: Casting, who: Noun, place: Noun) -> List<Link> {
  if cast.below(3) > 0 { return deceived(edit cast, who, :ghost, place) }
  beast = cast.one_of([:cat, :dog, :pig])
  tumble = Link {
    kind: :accident,
    place,
    telling: "The {who} tripped over the {beast} in the dark.",
    nudge: "The {who} should have looked down.",
    beats: [key(slipped(who, :trip, beast)), step(slipped(who, :fall))],
  }

  loose(edit cast, beast) + [tumble]
}

pub fn cracked(edit cast: Casting, thing: Noun, place: Noun) -> List<Link> {
  if cast.below(2) == 0 { return struck_by_a_falling_tool(edit cast, thing, place) }
  who = cast.newcomer()
  dropped = cast.one_of([:hammer, :wrench])
  fumble = Link {
    kind: :accident,
    place,
    telling: "The {who} dropped a {dropped}, which cracked the {thing}.",
    nudge: "The {thing} came to harm when somebody's grip failed.",
    beats: [
      given(did(who, :carry, dropped)),
      key(slipped(who, :drop, dropped).plus(:location, thing)),
    ] + impact(who, dropped, thing),
  }

  jolted(edit cast, who, place) + [fumble]
}

fn struck_by_a_falling_tool(edit cast: Casting, thing: Noun, place: Noun) -> List<Link> {
  beast = cast.one_of(clumsy_animals)
  leaning = cast.one_of([:ladder, :ladder, :spade])
  collision = Link {
    kind: :accident,
    place,
    telling: "The {beast} ran through the {place} and knocked over a {leaning}.",
    nudge: "The {leaning} didn't fall by itself.",
    beats: [
      step(event(beast, :hurry).plus(:through, place)),
      key(slipped(beast, :topple, leaning)),
      retold_key(slipped(beast, :topple, leaning).plus(:location, thing)),
    ],
  }

  blow = Link {
    kind: :accident,
    place,
    telling: "The {leaning} fell on the {thing} and cracked it.",
    nudge: "Something struck the {thing}.",
    beats: impact(beast, leaning, thing),
  }

  loose(edit cast, beast) + [collision, blow]
}

fn impact(culprit: Noun, falling: Noun, thing: Noun) -> List<Beat> {
  [
    key(slipped(falling, :fall).plus(:location, thing)),
    key(slipped(falling, :hit, thing)),
    step(slipped(culprit, :hit, thing).plus(:instrument, falling)),
    key(slipped(falling, :crack, thing)),
    key(slipped(culprit, :crack, thing).plus(:instrument, falling)),
    step(slipped(culprit, :make, :crack).plus(:instrument, falling).plus(:location, thing)),
    step(event(thing, :have, :crack)),
  ]
}

pub fn stained(edit cast: Casting, thing: Noun, place: Noun) -> List<Link> {
  spiller = if cast.below(2) == 0 { cast.newcomer() } else { cast.one_of([:goat, :cat, :parrot]) }
  spilled = cast.one_of([:wine, :coffee, :ink, :paint])
  is_animal = spiller.is_a(:animal)
  upsetting = slipped(spiller, if is_animal { :topple } else { :drop }, spilled)
  beats: List<Beat> = [
    minor_key(upsetting),
    retold_key(upsetting.plus(:location, thing)),
    key(slipped(spiller, :spill, spilled).plus(:location, thing)),
    step(slipped(spilled, :fall).plus(:location, thing)),
    key(slipped(spiller, :stain, thing).plus(:instrument, spilled)),
    step(slipped(spiller, :make, :stain).plus(:instrument, spilled).plus(:location, thing)),
    step(event(thing, :have, :stain)),
  ]

  causes = if is_animal { loose(edit cast, spiller) } else { jolted(edit cast, spiller, place) }
  splash = Link {
    kind: :accident,
    place,
    telling: "The {spiller} spilled {spilled} on the {thing}, and stained it.",
    nudge: "A liquid went where it shouldn't have.",
    beats,
  }

  causes + [splash]
}

// `place` is a room.
pub fn soaked(edit cast: Casting, thing: Noun, place: Noun) -> List<Link> {
  match cast.below(3) {
    0 => rained_on(edit cast, thing, place)
    1 => flooded(edit cast, thing, place)
    else => doused(edit cast, thing, place)
  }
}

fn rained_on(edit cast: Casting, thing: Noun, place: Noun) -> List<Link> {
  causes = left_open(edit cast, :window, place)
  coming_in = event(:rain, :go).plus(:through, :window).plus(:source, :window)
  pouring_in = Event { ..coming_in, actor: :water }.plus(:source, :rain).plus(:location, thing)
  downpour = Link {
    kind: :accident,
    place,
    telling: "Rain came into the {place}, and soaked the {thing}.",
    nudge: "Where might water come from, with nobody to carry it?",
    beats: [
      let_through(causes, :let_in, coming_in),
      let_through(causes, :let_in, pouring_in),
      given(event(:rain, :fall).plus(:location, thing)),
      step(coming_in),
      step(pouring_in),
      key(slipped(:rain, :soak, thing)),
      step(slipped(:water, :soak, thing)),
    ],
  }

  causes + [downpour]
}

fn flooded(edit cast: Casting, thing: Noun, place: Noun) -> List<Link> {
  who = cast.newcomer()
  lapse = Link {
    kind: :mistake,
    place: :bathroom,
    telling: "The {who} left the tap running in the bathroom.",
    nudge: "Something had been left on.",
    beats: [
      minor_key(slipped(who, :forget), event(who, :close, :tap).plus(:location, :bathroom)),
      minor_key(slipped(who, :forget, :tap)),
      minor_key(slipped(who, :forget, :bath)),
      key(slipped(who, :turn_on, :tap)),
      key(slipped(who, :turn_on, :bath)),
      key(slipped(who, :turn_on, :water)),
    ],
  }

  overflowing = slipped(:bath, :overflow).plus(:location, :bathroom).plus(:location, place)
  leaking = slipped(:water, :leak).plus(:source, :tap).plus(:source, :bath).plus(:source, :bathroom)
  flood = Link {
    kind: :accident,
    telling: "The bath overflowed, and water leaked into the {place} and soaked the {thing}.",
    nudge: "The water came from upstairs.",
    beats: [
      key(overflowing),
      step(Event { ..overflowing, actor: :water }.plus(:source, :bath)),
      step(slipped(:bath, :leak)),
      step(leaking.plus(:location, place).plus(:location, thing)),
      key(located(slipped(:bath, :soak, thing).plus(:instrument, :water), place)),
      step(located(slipped(:water, :soak, thing), place)),
      retold(located(slipped(who, :soak, thing).plus(:instrument, :water), place)),
    ],
  }

  distracted(edit cast, who) + [lapse, flood]
}

fn doused(edit cast: Casting, thing: Noun, place: Noun) -> List<Link> {
  who = cast.newcomer()
  pouring = did(who, :pour, :water).plus(:source, :bucket).plus(:instrument, :bucket)
  drenching = Link {
    kind: :deed,
    place,
    telling: "The {who} threw a bucket of water over the {thing}, to save it.",
    nudge: "Somebody got the {thing} wet on purpose, and meant well.",
    beats: [
      step(event(who, :fear), event(:fire, :burn, thing)),
      step(event(who, :want), event(who, :protect, thing).plus(:source, :fire)),
      key(pouring.plus(:location, thing)),
      key(did(who, :soak, thing).plus(:instrument, :water)),
    ],
  }

  alarmed(edit cast, who, place) + [drenching]
}

// The owner's jewel has gone, and the owner doesn't know why.
pub fn missing(edit cast: Casting, owner: Noun, jewel: Noun) -> List<Link> {
  causes = left_open(edit cast, :window, :bedroom)
  flying_in = event(:magpie, :go).plus(:through, :window)
  theft = Link {
    kind: :deed,
    place: :bedroom,
    telling: "A magpie got into the bedroom, and stole the {jewel}.",
    nudge: "The {jewel} was never dropped at all.",
    beats: [
      given(event(owner, :own, jewel)),
      step(event(:magpie, :want, jewel)),
      let_through(causes, :let_in, flying_in),
      step(flying_in),
      key(did(:magpie, :steal, jewel).plus(:source, :bedroom).plus(:source, owner)),
    ],
  }

  causes + [theft]
}
