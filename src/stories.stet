// A hidden story: a chain of links that ends in a scene, and every fact that follows from it.
import ./meanings { in_seat, is_recorded, is_true, only_befalls }
import ./nouns { Noun }
import ./statements { Detail, Event, Seat, Statement, event }
import ./verbs { Verb }

pub table LinkKind | label: Str {
  motive           | "a motive"
  mistake          | "a mistake"
  accident         | "an accident"
  deed             | "a deed"
}

// Pinning down any one key establishes a link, but hints pass over a minor one. A step is part of
// what happened, and a given was so before the chain began.
pub type BeatKind = key | minor_key | step | given

pub data Beat {
  kind: BeatKind,
  statement: Statement,
  // A deed that someone sets about here, and that only the last link carries out.
  is_aim: Bool = false,
  // Another account of what other beats tell or imply. It's true, but it doesn't put those whom it
  // names on the spot, or give them a part here. It shares the moment of any beat before it in its
  // link.
  is_retold: Bool = false,
}

pub fn key(take main: Event, take content: Event? = none) -> Beat {
  Beat { kind: :key, statement: Statement { event: main, content } }
}

pub fn minor_key(take main: Event, take content: Event? = none) -> Beat {
  Beat { kind: :minor_key, statement: Statement { event: main, content } }
}

pub fn step(take main: Event, take content: Event? = none) -> Beat {
  Beat { kind: :step, statement: Statement { event: main, content } }
}

pub fn retold(take main: Event, take content: Event? = none) -> Beat {
  Beat { ..step(main, content), is_retold: true }
}

// A fuller account that establishes the link too.
pub fn retold_key(take main: Event) -> Beat { Beat { ..retold(main), kind: :minor_key } }

pub fn given(take main: Event) -> Beat { Beat { kind: :given, statement: main.stated() } }

// Beats are in order of cause and effect. `nudge` is the link's first hint.
pub data Link {
  kind: LinkKind,
  place: Noun? = none,
  telling: Text,
  nudge: Text,
  beats: List<Beat>,
  // Its keys again, with the last deed's tool and place. They establish the link but add no facts,
  // since a fact here would make that tool a part of the motive.
  fuller_keys: List<Statement> = [],
}

pub fn Link.main_key(self) -> Statement {
  beat = @beats.first_where(each => each.kind == :key) else panic("every link has a key")
  beat.statement
}

pub fn Link.is_pinned_by(self, asked: Statement) -> Bool {
  @keys().any(each => each.is_pinned_by(asked))
}

pub fn Link.is_touched_by(self, asked: Statement) -> Bool {
  not asked.event.verb.is_vague() and @keys().any(each => each.entails(asked))
}

const blows: [Verb] = [:hit, :crack, :stain, :soak]

// Whether an accident befalls the thing here, and it has no other part. Ink that's knocked over
// goes on to make a stain, so it's no mere victim.
pub fn Link.has_victim(self, thing: Noun) -> Bool {
  claim result == only_befalls(self, thing)

  events = @beats.map(beat => beat.statement.event)
  events.any(
    main => main.object == thing
      and main.manner == :by_accident
      and blows.any(blow => main.verb.is_a_way_to(blow))
  )
    and not events.any(
      main => (main.actor == thing and main.verb.shape.is_action)
        or main.details.has(Detail { role: :instrument, noun: thing })
    )
}

fn Link.keys(self) -> List<Statement> {
  @beats.filter(beat => beat.kind is :key | :minor_key).map(beat => staged(beat, @place))
    + @fuller_keys
}

// A red herring: something that happened the same day, and led to nothing.
pub data Aside { event: Event, place: Noun }

// `beat` counts from the start of the whole chain. An aim has a place among the causes, but none in
// time.
pub data Position { link: Size, beat: Size, is_given: Bool = false, is_aim: Bool = false }
pub type Origin = chain(Position) | aside | setting
pub data Fact { statement: Statement, origin: Origin }

// Nothing can change a Story once it's made. Whatever its facts don't entail is false.
pub type Story {
  pub readonly scene: Text,
  pub readonly links: List<Link>,
  pub readonly facts: List<Fact>,
}
  // Nothing that happens in a link is left out of the chain's facts.
  claim every index, link in @links {
    every beat in link.beats { is_recorded(@facts, index, staged(beat, link.place)) }
  }

// `usual` is how things stood before the chain began.
pub fn Story.new(
  take scene: Text,
  take links: List<Link>,
  asides: [Aside],
  usual: [Event] = [],
) -> Story {
  var facts = chain_facts(links)
  for aside in asides {
    statement = located(aside.event, aside.place).plus(:time, :day).stated()
    facts += ([statement] + consequences(statement)).map(each => Fact {
      statement: each,
      origin: :aside,
    })
  }

  facts += (setting(facts) + belongings(facts) + usual).map(each => Fact {
    statement: each.stated(),
    origin: :setting,
  })

  Story { scene, links, facts }
}

pub fn Story.holds(self, asked: Statement) -> Bool {
  claim result == is_true(self, asked)

  @facts.any(fact => fact.statement.entails(asked))
}

// Each one in this seat of a fact that makes `asked` true.
pub fn Story.doers(self, asked: Statement, seat: Seat) -> List<Noun> {
  claim every who: Noun {
    result.has(who) == any fact in @facts {
      meanings.follows(asked, fact.statement) and in_seat(fact.statement, seat) == who
    }
  }

  @facts.filter_map(fact => if fact.statement.entails(asked) {
    fact.statement.seated(seat)
  } else {
    none
  })
}

// The things of this kind that are really there, in an order that gives nothing away.
pub fn Story.cast(self, kind: Noun) -> List<Noun> {
  present(@facts).filter(noun => noun.is_a(kind))
}

// What the scene shows to have happened, without who did it.
pub fn Story.ending(self) -> Event {
  last = @links.last() else panic("every story has a link")
  deed = last.main_key().event
  event(:anything, if deed.verb == :put { :move } else { deed.verb }, deed.object)
}

fn present(facts: [Fact]) -> List<Noun> {
  var found = Set<Noun>()
  for fact in facts {
    if fact.statement.event.verb == :exist { found.add(fact.statement.event.actor) }
  }

  Noun.all.filter(noun => found.has(noun) and not noun.is_general())
}

fn chain_facts(links: [Link]) -> List<Fact> {
  claim every index, link in links {
    every beat in link.beats { is_recorded(result, index, staged(beat, link.place)) }
  }

  var facts = List<Fact>(), beats_so_far = 0
  for index, link in links {
    first_deed = link.beats.find_where(beat => is_willed(beat))
    for at, beat in link.beats {
      if at == first_deed {
        beats_so_far += 1
        resolve = Position { link: index, beat: beats_so_far }
        wishes =
          link.beats.filter(each => is_willed(each)).flat_map(each => intentions(each, link.place))
        facts += wishes.map(wish => Fact { statement: wish, origin: :chain(resolve) })
      }

      if at == 0 or not beat.is_retold { beats_so_far += 1 }
      statement = staged(beat, link.place)
      position = Position {
        link: index,
        beat: beats_so_far,
        is_given: beat.kind == :given,
        is_aim: beat.is_aim,
      }

      facts.push(dated(statement, position, facts))
      routine = if beat.kind == :given { intentions(beat, link.place) } else { [] }
      for inferred in inferences(beat, statement) + routine {
        facts.push(dated(inferred, position, facts))
      }
    }
  }

  facts
}

// A link uses a thing once. To hide the crack with the crowbar that turned the statue says more of
// that use, and isn't a second one.
fn dated(take statement: Statement, now: Position, so_far: [Fact]) -> Fact {
  claim result.statement == old statement
  claim result.origin is :chain(position) and position.link == now.link

  main = statement.event
  if main.verb == :use {
    for fact in so_far {
      :chain(then) = fact.origin else continue
      earlier = fact.statement.event
      if then.link == now.link and earlier.verb == :use and earlier.object == main.object {
        return Fact { statement, origin: :chain(then) }
      }
    }
  }

  Fact { statement, origin: :chain(now) }
}

// What follows from a beat, which is `statement` once it's staged.
fn inferences(beat: Beat, statement: Statement) -> List<Statement> {
  involved = real_nouns(statement).map(noun => event(noun, :matter).stated())
  match (beat.is_retold, beat.is_aim) {
    (false, false) => consequences(statement) + involved
    (false, true) => involved
    (true, false) => awareness(statement.event)
    (true, true) => []
  }
}

// A link's deeds have been wanted since before the first of them. What's given is routine, and was
// wanted all along.
fn is_willed(beat: Beat) -> Bool {
  beat.kind != :given and beat.statement.event.manner == :on_purpose
}

// To do something on purpose is to have wanted to. That goes for using its tool too.
fn intentions(beat: Beat, place: Noun?) -> List<Statement> {
  statement = staged(beat, place)
  ([statement] + inferences(beat, statement))
    .filter(each => each.event.manner == :on_purpose)
    .map(each => Statement { event: event(each.event.actor, :want), content: each.event })
}

// The chain runs its course in one night, but what's given, and how people feel, was so all day.
pub fn staged(beat: Beat, place: Noun?) -> Statement {
  // It only adds when and where.
  claim result.content == beat.statement.content
  claim identical(result.event, Event { ..beat.statement.event, details: result.event.details })
  claim every detail in beat.statement.event.details { result.event.details.has(detail) }
  claim every detail in result.event.details {
    beat.statement.event.details.has(detail)
      or detail.role is :time
      or detail.noun == place
      or detail.noun == :house
  }

  var main = beat.statement.event.plus(:time, :night)
  if beat.kind == :given or main.verb is :love | :envy | :dislike | :owe {
    main = main.plus(:time, :day)
  } else if place is some(there) {
    main = located(main, there)
  }

  Statement { event: main, content: beat.statement.content }
}

// What's in a room is in the house, and what leaves a room for the grounds leaves the house.
pub fn located(take main: Event, place: Noun) -> Event {
  placed = main.plus(:location, place)
  if place.is_a(:room) { return placed.plus(:location, :house) }
  leaves_a_room = placed.details.any(each => each.role == :source and each.noun.is_a(:room))
  if leaves_a_room { placed.plus(:source, :house) } else { placed }
}

fn real_nouns(statement: Statement) -> List<Noun> {
  var real = statement.nouns().filter(noun => not noun.is_figment())
  if statement.event.verb.is_a_way_to(:damage) { real.push(:damage) }
  real
}

// Whatever anyone who heard the statement would take as read.
fn consequences(statement: Statement) -> List<Statement> {
  main = statement.event
  var statements = List<Statement>(), follows = side_effects(main)
  if main.detail(:instrument) is some(used) { follows += by_means_of(used, main) }

  if main.verb == :want
      and statement.content is some(aim)
      and aim.verb is :steal | :find | :win | :eat {
    follows.push(Event { ..main, object: aim.object })
  }

  // Nobody in a story is scared on purpose.
  if main.verb == :fear { follows.push(Event { ..main, manner: :by_accident }) }
  if main.verb.is_a_way_to(:damage) {
    follows.push(event(:damage, :exist).plus(:location, main.object))
  }

  // What's prepared for someone is meant for them.
  is_prepared = main.object != :anything and ways_to_prepare.any(way => main.verb.is_a_way_to(way))
  if is_prepared and main.detail(:sake) is some(recipient) {
    meant = event(main.object, :exist).plus(:sake, recipient)
    follows.push(meant)
    statements.push(Statement { event: event(main.actor, :want), content: meant })
  }

  existing = real_nouns(statement).filter(noun => not noun.is_only_thought_of())
  follows += origins(main)
    + departures(main)
    + whereabouts(main)
    + existing.map(noun => event(noun, :exist))
  statements + follows.map(each => each.stated()) + awareness(main)
}

// People know what they feel, and what they do unless it's by accident.
fn awareness(main: Event) -> List<Statement> {
  is_unwitting = main.manner == :by_accident and main.verb.shape != :relation
  if not main.actor.is_a(:person) or is_unwitting { return [] }
  [Statement { event: event(main.actor, :know), content: main }]
}

const ways_to_have: [Verb] = [:use, :remove, :drop, :pour, :wear, :make, :sell, :receive, :drink]
const ways_to_send: [Verb] = [:move, :spill, :release]
const ways_to_prepare: [Verb] = [:make, :put, :drug]
const ways_of_tools: [Verb] = [:touch, :damage, :make, :drug]
const ways_to_know: [Verb] = [:see, :hear, :smell, :find, :love, :envy]

// What's moved with one of these is on it or in it.
const carriers: [Noun] = [:trolley, :bucket, :ladle]

// If the cook turned the statue with a crowbar, she used it, and it turned the statue. But it meant
// nothing by that, and she didn't use a hammer by dropping it.
fn by_means_of(tool: Noun, main: Event) -> List<Event> {
  var follows = List<Event>()
  is_accident = main.manner == :by_accident
  if ways_of_tools.any(way => main.verb.is_a_way_to(way)) {
    follows.push(Event {
      ..main,
      actor: tool,
      manner: if is_accident { main.manner } else { none },
    })
  }

  if is_accident { return follows }
  using = Event { ..main, verb: :use, object: tool }
  follows += [using] + side_effects(using)

  // To move the piano on a trolley is to wheel that, but to dry it there isn't to take it again.
  if carriers.has(tool) and traveler(main) is not none {
    follows.push(Event { ..using, verb: :carry })
  }

  follows
}

fn side_effects(main: Event) -> List<Event> {
  var follows = List<Event>()
  if not main.actor.is_creature() { return follows }
  is_handled = main.verb.is_a_way_to(:touch) and main.manner == :on_purpose

  // Nobody moves a thing in order to see it.
  if is_handled { follows.push(Event { ..main, verb: :see, manner: none }) }

  // Whoever hears a donkey and takes it for a ghost doesn't know about the donkey.
  is_unwitting = main.verb == :hear and main.manner == :by_accident
  if is_handled or (ways_to_know.any(way => main.verb.is_a_way_to(way)) and not is_unwitting) {
    follows.push(event(main.actor, :know, main.object))
  }

  // To run a bath isn't to have one, and nor is making a stain.
  can_be_had = main.verb != :turn_on and not main.object.is_a(:damage)
  if can_be_had and ways_to_have.any(way => main.verb.is_a_way_to(way)) {
    follows.push(Event { ..main, verb: :have, manner: none })
  }

  follows
}

// Who or what went somewhere, or was taken there.
fn traveler(main: Event) -> Noun? {
  if main.verb.is_a_way_to(:go) { return main.actor }
  if ways_to_send.any(way => main.verb.is_a_way_to(way)) { main.object } else { none }
}

// What traveled comes from where it started. What's made comes from its maker, from where it was
// made, and from what it was made with.
fn origins(main: Event) -> List<Event> {
  context = main.details.filter(detail => detail.role is :location | :source | :time)
  if traveler(main) is some(moved) and main.detail(:source) is not none {
    return [Event { actor: moved, verb: :exist, details: context }]
  }

  if not main.verb.is_a_way_to(:make) or main.object == :anything { return [] }
  var product =
    Event { actor: main.object, verb: :exist, details: context }.plus(:source, main.actor)
  for detail in main.details {
    if detail.role is :location | :instrument { product = product.plus(:source, detail.noun) }
  }

  // A crack or a stain is still there to be seen.
  [if main.object.is_a(:damage) { product.plus(:time, :morning) } else { product }]
}

// What's taken from a place leaves it, and so does whoever takes it.
fn departures(main: Event) -> List<Event> {
  if not main.verb.is_a_way_to(:remove)
      or not main.details.any(each => each.role == :source and each.noun.is_a(:place)) {
    return []
  }

  details = main.details.filter(
    each => each.role == :time or (each.role == :source and each.noun.is_a(:place))
  )
  [main.object, main.actor].map(leaver => Event { actor: leaver, verb: :leave, details })
}

// Those who took part were where it happened, and where it started if anything traveled. Other
// sources aren't places: to protect a portrait from a fire doesn't put it in one.
fn whereabouts(main: Event) -> List<Event> {
  var sightings = List<(Noun, Noun)>()
  for detail in main.details {
    is_start =
      detail.role == :source and traveler(main) is not none and not detail.noun.is_creature()
    if detail.role != :location and not is_start { continue }
    if main.verb.shape is :deed | :change { sightings.push((main.object, detail.noun)) }

    // A bath stays where it is when it overflows into the hall.
    if main.actor != :bath and (detail.noun.is_a(:place) or not main.verb.shape.has_object) {
      sightings.push((main.actor, detail.noun))
      if main.detail(:instrument) is some(used) { sightings.push((used, detail.noun)) }
    }
  }

  // What was done at the stove in the kitchen puts the stove there too.
  spots = main.details.filter(detail => detail.role == :location).map(detail => detail.noun)
  for there in spots.filter(spot => spot.is_a(:place)) {
    sightings += spots.filter(spot => not spot.is_a(:place)).map(spot => (spot, there))
  }

  if main.detail(:instrument) is some(used)
      and carriers.has(used)
      and traveler(main) is some(load) {
    sightings.push((load, used))
  }

  times = main.details.filter(detail => detail.role == :time)
  sightings
    .filter(((who, _)) => who != :anything and not who.is_figment())
    .map(((who, there)) => located(Event { actor: who, verb: :exist, details: times }, there))
}

// Everyone lives at the house and knows the others. The duchess owns what nobody else does,
// unless she's in want of it, or someone wrote or knitted it.
fn setting(facts: [Fact]) -> List<Event> {
  nouns = present(facts)
  people = nouns.filter(noun => noun.is_a(:person))
  var events: List<Event> = [event(:house, :exist), event(:duchess, :own, :house)]
  for person in people {
    events.push(event(person, :exist).plus(:location, :house))
    if person != :duchess { events.push(event(:duchess, :whose, person)) }
    events += people.filter(other => other != person).map(other => event(person, :know, other))
  }

  for thing in nouns.filter(
    noun => noun.is_a(:object) or noun.is_a(:pet) or noun.is_a(:farm_animal)
  ) {
    ruled_out_by = [
      event(:person, :own, thing),
      event(:duchess, :want, thing),
      event(:person, :write, thing),
      event(:person, :knit, thing),
    ]
    if not facts.any(fact => ruled_out_by.any(each => fact.statement.event.entails(each))) {
      events.push(event(:duchess, :own, thing))
    }
  }

  events
}

// A thing is whose it's meant for or who uses it, and a cage or a bowl is whose home it is.
fn belongings(facts: [Fact]) -> List<Event> {
  var events = List<Event>()
  for fact in facts {
    main = fact.statement.event
    if main.verb.is_a_way_to(:use) { events.push_unique(event(main.actor, :whose, main.object)) }
    if main.verb != :exist { continue }
    for detail in main.details {
      if detail.role == :sake { events.push_unique(event(detail.noun, :whose, main.actor)) }
      if detail.role == :location and detail.noun.is_a(:container) and main.actor.is_a(:animal) {
        events.push_unique(event(main.actor, :whose, detail.noun))
      }
    }
  }

  events
}
