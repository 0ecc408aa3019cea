// The baffling scenes, and the reasons that someone might have to arrange one. Every scene has
// several explanations, so having met it before doesn't give it away.
import /src/nouns { Noun }
import /src/statements { Detail, Event, Role, event }
import /src/stories { Beat, Link, given, key, located, minor_key, retold, step }
import /src/verbs { Verb }
import ./aims
import ./beginnings { loose }
import ./casting { Casting, did, slipped }
import ./mishaps { alarmed, cracked, deceived, missing, soaked, stained }

pub table Scene | sight: Str {
  statue        | "The statue in the garden has always faced the house. This morning it faces the other way."
  piano         | "The grand piano belongs in the library. This morning it stands in the middle of the garden."
  scarecrow     | "This morning the scarecrow in the garden is wearing the duchess's velvet coat."
  portrait      | "The duchess's portrait belongs in the hall. This morning it's hanging in the stable."
  goldfish      | "This morning the goldfish is swimming in the teapot, in the best of health."
}

// `reasons` end with the motive for the `last` deed. `props` are what its aim was in, on or with,
// besides that deed's place and tool.
data Plot { reasons: List<Link>, last: Link, props: List<Detail> = [] }

fn upon(thing: Noun) -> List<Detail> { [Detail { role: :location, noun: thing }] }

fn using(thing: Noun) -> List<Detail> { [Detail { role: :instrument, noun: thing }] }

fn upon_and_using(thing: Noun) -> List<Detail> { upon(thing) + using(thing) }

pub fn Scene.explain(self, edit cast: Casting) -> List<Link> {
  who = cast.newcomer()
  var plot = match self {
    :statue => turned_statue(edit cast, who)
    :piano => garden_piano(edit cast, who)
    :scarecrow => dressed_scarecrow(edit cast, who)
    :portrait => stabled_portrait(edit cast, who)
    :goldfish => teapot_goldfish(edit cast, who)
  }

  plot.last.beats += @on_show().map(each => step(each.plus(:time, :morning)))
  motive = plot.reasons.pop() else panic("every last deed has a motive")
  plot.reasons + aims.carried_out(motive, plot.last, plot.props)
}

// What the last deed left to be seen.
fn Scene.on_show(self) -> List<Event> {
  match self {
    :statue => []
    :piano => [lying(:piano, [:garden])]
    :scarecrow => [event(:scarecrow, :wear, :coat), lying(:coat, [:scarecrow])]
    :portrait => [lying(:portrait, [:stable])]
    :goldfish => [lying(:goldfish, [:teapot]), lying(:water, [:teapot])]
  }
}

// Where things were before the chain began. The statue and the scarecrow have stayed there.
pub fn Scene.usual(self) -> List<Event> {
  throughout: [Noun] = [:day, :night, :morning]
  match self {
    :statue => [lying(:statue, [:garden], throughout)]
    :piano => [lying(:piano, [:library, :house], [:day])]
    :scarecrow => [lying(:scarecrow, [:garden], throughout), lying(:coat, [:hall, :house], [:day])]
    :portrait => [lying(:portrait, [:hall, :house], [:day])]
    :goldfish => [lying(:goldfish, [:bowl, :library, :house], [:day])]
  }
}

fn lying(thing: Noun, spots: [Noun], times: [Noun] = []) -> Event {
  var there = event(thing, :exist)
  for spot in spots { there = there.plus(:location, spot) }
  for time in times { there = there.plus(:time, time) }
  there
}

fn turned_statue(edit cast: Casting, who: Noun) -> Plot {
  (reasons, why, props): (List<Link>, Str, List<Detail>) = match cast.below(4) {
    0 => (
      cover_up(edit cast, who, :crack, :statue, :garden),
      "so that only its good side showed",
      [],
    )
    1 => (
      cover_up(edit cast, who, :stain, :statue, :garden),
      "so that only its good side showed",
      [],
    )
    2 => (hunt(edit cast, who, :under, :statue), "to look under it", [])
    else =>
      (deterrent(edit cast, who, :statue), "so that it would look like a guard", using(:statue))
  }

  turning = did(who, :turn, :statue)
  lever = cast.one_of([:crowbar, :rope])
  last = finale("The {who} turned the statue with a {lever}, {why}.", :garden, [
    turning.plus(:instrument, lever),
  ])
  Plot { reasons, last, props }
}

fn garden_piano(edit cast: Casting, who: Noun) -> Plot {
  (reasons, why, props) = match cast.below(3) {
    0 => (
      airing(edit cast, who, :piano, :library),
      "where the air could get at it",
      upon(:trolley) + upon_and_using(:air),
    )
    1 => (fire_drill(edit cast, who, :piano, :library), "out of harm's way", upon(:trolley))
    else =>
      (rescue_from_a_tree(edit cast, who), "to have something to stand on", upon_and_using(:piano))
  }

  wheeling = did(who, :put, :piano).plus(:source, :library).plus(:instrument, :trolley)
  last =
    finale("The {who} wheeled the piano to the garden on a trolley, {why}.", :garden, [wheeling])
  Plot { reasons, last, props }
}

fn dressed_scarecrow(edit cast: Casting, who: Noun) -> Plot {
  (reasons, why, props): (List<Link>, Str, List<Detail>) = match cast.below(3) {
    0 => (
      airing(edit cast, who, :coat, :hall),
      "where the air could get at it",
      upon_and_using(:air),
    )
    1 => (cover_up(edit cast, who, :stain, :coat, :hall), "where dirt would surprise nobody", [])
    else => (
      deterrent(edit cast, who, :scarecrow, :coat),
      "so that it would look like a guard",
      using(:coat),
    )
  }

  deeds = [
    did(who, :put, :coat).plus(:source, :hall).plus(:location, :scarecrow),
    did(who, :dress, :scarecrow).plus(:instrument, :coat).plus(:location, :coat),
  ]

  last = finale("The {who} put the coat on the scarecrow, {why}.", :garden, deeds)
  Plot { reasons, last, props: upon_and_using(:scarecrow) + props }
}

fn stabled_portrait(edit cast: Casting, who: Noun) -> Plot {
  (reasons, why, results): (List<Link>, Str, List<Beat>) = match cast.below(3) {
    0 => (fire_drill(edit cast, who, :portrait, :hall), "out of harm's way", [])
    1 => (
      cover_up(edit cast, who, :stain, :portrait, :hall),
      "where it's too gloomy to see much",
      [step(did(who, :hide, :portrait))],
    )
    else => (
      deceived(edit cast, who, :burglar, :garden)
        + [safekeeping(who, :portrait, :burglar, :steal, :stable)],
      "where nobody would look for it",
      [],
    )
  }

  hanging = did(who, :put, :portrait).plus(:source, :hall)
  var last = finale("The {who} hung the portrait in the stable, {why}.", :stable, [hanging])
  last.beats += results
  Plot { reasons, last }
}

fn teapot_goldfish(edit cast: Casting, who: Noun) -> Plot {
  (reasons, why, props) = match cast.below(3) {
    0 => (
      cracked(edit cast, :bowl, :library) + [lifesaving(who)],
      "since nothing else was at hand",
      upon_and_using(:teapot),
    )
    1 => (hunt(edit cast, who, :location, :bowl), "to get it out of the way", using(:teapot))
    else => (
      stalked(edit cast, :goldfish) + [safekeeping(who, :goldfish, :cat, :eat, :teapot)],
      "since it has a lid",
      upon_and_using(:teapot),
    )
  }

  scooping = did(who, :put, :goldfish)
    .plus(:source, :bowl)
    .plus(:location, :teapot)
    .plus(:instrument, :ladle)
  var rehousing =
    finale("The {who} put the goldfish in the teapot with a ladle, {why}.", :library, [scooping])
  rehousing.beats += [
    step(did(who, :put, :water).plus(:source, :bowl).plus(:location, :teapot)),
    step(did(who, :use, :teapot)),
    given(event(:bowl, :exist).plus(:location, :library)),
  ]

  Plot { reasons, last: rehousing, props }
}

fn finale(take telling: Text, place: Noun, deeds: [Event]) -> Link {
  Link {
    kind: :deed,
    place,
    telling,
    nudge: "Somebody in the household did this, and on purpose. Who?",
    beats: fetching(deeds[0]) + deeds.map(each => key(each)),
  }
}

// Whoever does a deed with a tool has brought it first. That puts nobody on the spot any sooner.
fn fetching(deed: Event) -> List<Beat> {
  used = deed.detail(:instrument) else return []
  if not used.is_a(:tool) { return [] }
  [retold(did(deed.actor, :carry, used)), retold(event(deed.actor, :have, used))]
}

// `mark` is a crack or a stain.
fn cover_up(edit cast: Casting, who: Noun, mark: Noun, thing: Noun, place: Noun) -> List<Link> {
  causes = if mark == :crack {
    cracked(edit cast, thing, place)
  } else {
    stained(edit cast, thing, place)
  }

  hidden = [mark, Noun.damage]
  guilt = Link {
    kind: :motive,
    place,
    telling: "The {who} found a {mark} on the {thing}, was afraid of being blamed, and wanted to hide it.",
    nudge: "There was something that the {who} didn't want anybody to see.",
    beats: [
      step(event(who, :find, mark).plus(:location, thing)),
      step(event(who, :see, mark).plus(:location, thing)),
      step(event(who, :know, mark).plus(:location, thing)),
      step(event(who, :know), event(mark, :exist).plus(:location, thing)),
      step(
        event(who, :know),
        event(:anything, if mark == :crack { :crack } else { :stain }, thing),
      ),
      step(event(who, :fear, :blame)),
    ]
      + hidden.map(each => key(event(who, :want), event(who, :hide, each).plus(:location, thing)))
      + hidden.map(each => key(did(who, :hide, each).plus(:location, thing))),
  }

  causes + [guilt]
}

fn airing(edit cast: Casting, who: Noun, thing: Noun, place: Noun) -> List<Link> {
  concern = Link {
    kind: :motive,
    telling: "The {who} found the {thing} wet through, and wanted to dry it.",
    nudge: "The {who} thought that fresh air would do the {thing} good.",
    beats: [
      step(located(event(who, :find, thing), place)),
      step(event(who, :know), event(:anything, :soak, thing)),
      step(event(who, :want), event(who, :protect, thing)),
      key(
        event(who, :want),
        event(who, :dry, thing).plus(:location, :garden).plus(:location, :air),
      ),
      key(did(who, :dry, thing).plus(:location, :garden)),
      step(did(who, :protect, thing)),
    ],
  }

  soaked(edit cast, thing, place) + [concern]
}

fn hunt(edit cast: Casting, who: Noun, role: Role, spot: Noun) -> List<Link> {
  jewel = cast.one_of([:ring, :watch, :locket])
  position = if role == :under { "under" } else { "into" }
  wrong_guess = Link {
    kind: :mistake,
    telling: "The {who} had lost a {jewel}, and thought that it had fallen {position} the {spot}.",
    nudge: "The {who} was missing something small and precious.",
    beats: [
      key(slipped(who, :lose, jewel)),
      step(event(who, :worry, jewel)),
      step(slipped(who, :err)),
      step(event(who, :believe), event(who, :lose, jewel)),
      key(event(who, :believe), event(who, :drop, jewel).plus(role, spot)),
      key(event(who, :believe), event(jewel, :fall).plus(role, spot)),
      key(event(who, :believe), event(jewel, :exist).plus(role, spot)),
      key(event(who, :want), event(who, :find, jewel).plus(role, spot)),
      key(event(who, :want), event(who, :search, jewel).plus(role, spot)),
      key(did(who, :search, jewel).plus(role, spot)),
    ],
  }

  // Half of these plots are left too short to tell, so `generate` throws them away and tries again.
  // That has to stay, or stories would lose their numbers.
  if cast.below(2) == 0 { return [wrong_guess] }
  missing(edit cast, who, jewel) + [wrong_guess]
}

fn deterrent(edit cast: Casting, who: Noun, figure: Noun, costume: Noun? = none) -> List<Link> {
  var bluff = Link {
    kind: :motive,
    place: :garden,
    telling: "The {who} wanted to scare off a burglar.",
    nudge: "The {who} meant it to be seen, by somebody unwelcome.",
    beats: [
      step(event(who, :want), event(who, :protect, :house).plus(:source, :burglar)),
      step(event(who, :want), event(who, :trick, :burglar)),
      step(event(who, :want), event(figure, :resemble, :guard)),
      key(event(who, :want), event(who, :scare, :burglar).plus(:instrument, figure)),
      step(did(who, :use, figure)),
    ],
  }

  if costume is some(worn) {
    bluff.beats.push(step(event(who, :want), event(worn, :resemble, :guard)))
  }

  deceived(edit cast, who, :burglar, :garden) + [bluff]
}

fn fire_drill(edit cast: Casting, who: Noun, thing: Noun, place: Noun) -> List<Link> {
  alarmed(edit cast, who, place) + [safekeeping(who, thing, :fire, :burn)]
}

fn safekeeping(who: Noun, thing: Noun, threat: Noun, harm: Verb, hideout: Noun? = none) -> Link {
  var link = Link {
    kind: :motive,
    telling: "The {who} wanted to protect the {thing} from a {threat}.",
    nudge: "The {who} thought that the {thing} was in danger.",
    beats: [
      step(event(who, :believe), event(thing, :risk)),
      step(event(who, :fear).plus(:sake, thing), event(threat, harm, thing)),
      step(event(who, :worry, thing)),
      key(event(who, :want), event(who, :protect, thing).plus(:source, threat)),
      key(did(who, :protect, thing).plus(:source, threat)),
    ],
  }

  if hideout is some(there) {
    hiding = event(who, :hide, thing).plus(:source, threat).plus(:location, there)
    link.beats += [key(event(who, :want), hiding), key(Event { ..hiding, manner: :on_purpose })]
  }

  if thing.is_a(:animal) { link.beats += helping(who, thing) }
  link
}

// To save an animal is to help it. A portrait isn't helped, or that would suggest an accomplice.
fn helping(who: Noun, beast: Noun) -> List<Beat> {
  [key(event(who, :want), event(who, :help, beast)), key(did(who, :help, beast))]
}

fn lifesaving(who: Noun) -> Link {
  Link {
    kind: :motive,
    place: :library,
    telling: "The {who} saw that the bowl was leaking, and wanted to save the goldfish.",
    nudge: "The {who} thought that the goldfish was in danger.",
    beats: [
      step(event(:bowl, :leak)),
      step(event(:water, :leak).plus(:source, :bowl)),
      step(event(:goldfish, :risk)),
      step(event(who, :see, :bowl)),
      step(event(who, :know), event(:bowl, :leak)),
      step(event(who, :know), event(:water, :leak).plus(:source, :bowl)),
      step(event(who, :know), event(:goldfish, :risk)),
      step(event(who, :know), event(:anything, :crack, :bowl)),
      step(event(who, :worry, :goldfish)),
      step(event(who, :fear), event(:goldfish, :die)),
      key(event(who, :want), event(who, :protect, :goldfish)),
      key(did(who, :protect, :goldfish)),
    ] + helping(who, :goldfish),
  }
}

fn stalked(edit cast: Casting, prey: Noun) -> List<Link> {
  appetite = Link {
    kind: :motive,
    place: :library,
    telling: "The cat got into the library, and wanted to eat the {prey}.",
    nudge: "The {prey} looked delicious.",
    beats: [
      step(event(:cat, :hunger)),
      step(event(:cat, :see, prey)),
      key(event(:cat, :want), event(:cat, :eat, prey)),
      key(event(:cat, :want), event(:cat, :chase, prey)),
      key(event(:cat, :want), event(:cat, :kill, prey)),
      step(event(prey, :risk)),
    ],
  }

  loose(edit cast, :cat) + [appetite]
}

fn rescue_from_a_tree(edit cast: Casting, who: Noun) -> List<Link> {
  stray = cast.one_of([:cat, :parrot])
  stranding = Link {
    kind: :accident,
    place: :garden,
    telling: "The {stray} got stuck in a tree.",
    nudge: "The {stray} was somewhere high up.",
    beats: [
      minor_key(did(stray, :climb, :tree)),
      key(slipped(stray, :stick).plus(:location, :tree)),
    ],
  }

  rescue = Link {
    kind: :motive,
    place: :garden,
    telling: "The {who} wanted to rescue the {stray}, and couldn't reach it.",
    nudge: "The {who} was worried about an animal.",
    beats: [
      step(event(who, :know), event(stray, :stick).plus(:location, :tree)),
      step(event(who, :worry, stray)),
      key(event(who, :want), event(who, :protect, stray).plus(:source, :tree)),
      key(event(who, :want), event(who, :reach, stray)),
      step(event(who, :want), event(who, :climb, :piano)),
      step(did(who, :climb, :piano)),
      step(did(who, :reach, stray).plus(:instrument, :piano)),
      key(did(who, :protect, stray).plus(:source, :tree)),
    ] + helping(who, stray),
  }

  loose(edit cast, stray) + [stranding, rescue]
}
