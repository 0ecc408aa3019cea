// A hidden story: a chain of links that ends in a scene, and the facts that are on record of it.
import ./household
import ./inferences
import ./meanings { in_seat, is_recorded, is_true, only_befalls }
import ./nouns { Noun }
import ./statements { Detail, Event, Seat, Statement, event }
import ./timeline
import ./verbs { Verb }

pub table LinkKind | label: Str {
  motive           | "a motive"
  mistake          | "a mistake"
  accident         | "an accident"
  deed             | "a deed"
}

// Pinning down any one key establishes a link, but hints pass over a minor one. A step is part of
// what happened, and a given was so before the chain began.
pub type BeatKind = key | minor_key | step | given

pub data Beat {
  kind: BeatKind,
  statement: Statement,
  // A deed that someone sets about here, and that only the last link carries out.
  is_aim: Bool = false,
  // Another account of what other beats tell or imply. It's true, but it doesn't put those whom it
  // names on the spot, or give them a part here. It shares the moment of any beat before it in its
  // link.
  is_retold: Bool = false,
}

pub fn key(take main: Event, take content: Event? = none) -> Beat {
  Beat { kind: :key, statement: Statement { event: main, content } }
}

pub fn minor_key(take main: Event, take content: Event? = none) -> Beat {
  Beat { kind: :minor_key, statement: Statement { event: main, content } }
}

pub fn step(take main: Event, take content: Event? = none) -> Beat {
  Beat { kind: :step, statement: Statement { event: main, content } }
}

pub fn retold(take main: Event, take content: Event? = none) -> Beat {
  Beat { ..step(main, content), is_retold: true }
}

// A fuller account that establishes the link too.
pub fn retold_key(take main: Event) -> Beat { Beat { ..retold(main), kind: :minor_key } }

pub fn given(take main: Event) -> Beat { Beat { kind: :given, statement: main.stated() } }

// Beats are in order of cause and effect. `nudge` is the link's first hint.
pub data Link {
  kind: LinkKind,
  place: Noun? = none,
  telling: Text,
  nudge: Text,
  beats: List<Beat>,
  // Its keys again, with the last deed's tool and place. They establish the link but add no facts,
  // since a fact here would make that tool a part of the motive.
  fuller_keys: List<Statement> = [],
}

pub fn Link.main_key(self) -> Statement {
  beat = @beats.first_where(each => each.kind == :key) else panic("every link has a key")
  beat.statement
}

pub fn Link.is_pinned_by(self, asked: Statement) -> Bool {
  @keys().any(each => each.is_pinned_by(asked))
}

pub fn Link.is_touched_by(self, asked: Statement) -> Bool {
  not asked.event.verb.is_vague() and @keys().any(each => each.entails(asked))
}

const blows: [Verb] = [:hit, :crack, :stain, :soak]

// Whether an accident befalls the thing here, and it has no other part. Ink that's knocked over
// goes on to make a stain, so it's no mere victim.
pub fn Link.has_victim(self, thing: Noun) -> Bool {
  claim result == only_befalls(self, thing)

  events = @beats.map(beat => beat.statement.event)
  events.any(
    main => main.object == thing
      and main.manner == :by_accident
      and blows.any(blow => main.verb.is_a_way_to(blow))
  )
    and not events.any(
      main => (main.actor == thing and main.verb.shape.is_action)
        or main.details.has(Detail { role: :instrument, noun: thing })
    )
}

fn Link.keys(self) -> List<Statement> {
  @beats.filter(beat => beat.kind is :key | :minor_key).map(beat => staged(beat, @place))
    + @fuller_keys
}

// A red herring: something that happened the same day, and led to nothing.
pub data Aside { event: Event, place: Noun }

// `beat` counts from the start of the whole chain. An aim has a place among the causes, but none in
// time.
pub data Position { link: Size, beat: Size, is_given: Bool = false, is_aim: Bool = false }
pub type Origin = chain(Position) | aside | setting
pub data Fact { statement: Statement, origin: Origin }

// Nothing can change a Story once it's made. Whatever its facts don't entail is false.
pub type Story {
  pub readonly scene: Text,
  pub readonly links: List<Link>,
  pub readonly facts: List<Fact>,
}
  // Nothing that happens in a link is left out of the chain's facts.
  claim every index, link in @links {
    every beat in link.beats { is_recorded(@facts, index, staged(beat, link.place)) }
  }

// `usual` is how things stood before the chain began.
pub fn Story.new(
  take scene: Text,
  take links: List<Link>,
  asides: [Aside],
  usual: [Event] = [],
) -> Story {
  var facts = timeline.chain_facts(links)
  for aside in asides {
    statement = located(aside.event, aside.place).plus(:time, :day).stated()
    facts += ([statement] + inferences.consequences(statement)).map(each => Fact {
      statement: each,
      origin: :aside,
    })
  }

  facts += (household.setting(facts) + usual).map(each => Fact {
    statement: each.stated(),
    origin: :setting,
  })

  Story { scene, links, facts }
}

pub fn Story.holds(self, asked: Statement) -> Bool {
  claim result == is_true(self, asked)

  @facts.any(fact => fact.statement.entails(asked))
}

// Each one in this seat of a fact that makes `asked` true.
pub fn Story.doers(self, asked: Statement, seat: Seat) -> List<Noun> {
  claim every who: Noun {
    result.has(who) == any fact in @facts {
      meanings.follows(asked, fact.statement) and in_seat(fact.statement, seat) == who
    }
  }

  @facts.filter_map(fact => if fact.statement.entails(asked) {
    fact.statement.seated(seat)
  } else {
    none
  })
}

// The things of this kind that are really there, in an order that gives nothing away.
pub fn Story.cast(self, kind: Noun) -> List<Noun> {
  present(@facts).filter(noun => noun.is_a(kind))
}

// What the scene shows to have happened, without who did it.
pub fn Story.ending(self) -> Event {
  last = @links.last() else panic("every story has a link")
  deed = last.main_key().event
  event(:anything, if deed.verb == :put { :move } else { deed.verb }, deed.object)
}

pub fn present(facts: [Fact]) -> List<Noun> {
  var found = Set<Noun>()
  for fact in facts {
    if fact.statement.event.verb == :exist { found.add(fact.statement.event.actor) }
  }

  Noun.all.filter(noun => found.has(noun) and not noun.is_general())
}

// The chain runs its course in one night, but what's given, and how people feel, was so all day.
pub fn staged(beat: Beat, place: Noun?) -> Statement {
  // It only adds when and where.
  claim result.content == beat.statement.content
  claim identical(result.event, Event { ..beat.statement.event, details: result.event.details })
  claim every detail in beat.statement.event.details { result.event.details.has(detail) }
  claim every detail in result.event.details {
    beat.statement.event.details.has(detail)
      or detail.role is :time
      or detail.noun == place
      or detail.noun == :house
  }

  var main = beat.statement.event.plus(:time, :night)
  if beat.kind == :given or main.verb is :love | :envy | :dislike | :owe {
    main = main.plus(:time, :day)
  } else if place is some(there) {
    main = located(main, there)
  }

  Statement { event: main, content: beat.statement.content }
}

// What's in a room is in the house, and what leaves a room for the grounds leaves the house.
pub fn located(take main: Event, place: Noun) -> Event {
  placed = main.plus(:location, place)
  if place.is_a(:room) { return placed.plus(:location, :house) }
  leaves_a_room = placed.details.any(each => each.role == :source and each.noun.is_a(:room))
  if leaves_a_room { placed.plus(:source, :house) } else { placed }
}
