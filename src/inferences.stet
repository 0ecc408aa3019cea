// What follows from a beat or a red herring, though nobody says so.
import ./nouns { Noun }
import ./statements { Event, Statement, event }
import ./stories { Beat, located, staged }
import ./verbs { Verb }

// What follows from a beat, which is `statement` once it's staged.
pub fn implications(beat: Beat, statement: Statement) -> List<Statement> {
  aftermath(beat, statement) + involvement(beat, statement)
}

// Nothing has come of an aim yet. What came of a retold beat is on record from its first account.
fn aftermath(beat: Beat, statement: Statement) -> List<Statement> {
  if beat.is_aim { return [] }
  if beat.is_retold { awareness(statement.event) } else { consequences(statement) }
}

// All that a beat names has a part in the chain there, unless the beat is only retold.
fn involvement(beat: Beat, statement: Statement) -> List<Statement> {
  if beat.is_retold { return [] }
  real_nouns(statement).map(noun => event(noun, :matter).stated())
}

// To do something on purpose is to have wanted to. That goes for using its tool too.
pub fn intentions(beat: Beat, place: Noun?) -> List<Statement> {
  statement = staged(beat, place)
  ([statement] + implications(beat, statement))
    .filter(each => each.event.manner == :on_purpose)
    .map(each => Statement { event: event(each.event.actor, :want), content: each.event })
}

fn real_nouns(statement: Statement) -> List<Noun> {
  var real = statement.nouns().filter(noun => not noun.is_figment())
  if statement.event.verb.is_a_way_to(:damage) { real.push(:damage) }
  real
}

// Whatever anyone who heard the statement would take as read.
pub fn consequences(statement: Statement) -> List<Statement> {
  main = statement.event
  var statements = List<Statement>(), follows = side_effects(main)
  if main.detail(:instrument) is some(used) { follows += by_means_of(used, main) }

  if main.verb == :want
      and statement.content is some(aim)
      and aim.verb is :steal | :find | :win | :eat {
    follows.push(Event { ..main, object: aim.object })
  }

  // Nobody in a story is scared on purpose.
  if main.verb == :fear { follows.push(Event { ..main, manner: :by_accident }) }
  if main.verb.is_a_way_to(:damage) {
    follows.push(event(:damage, :exist).plus(:location, main.object))
  }

  // What's prepared for someone is meant for them.
  is_prepared = main.object != :anything and ways_to_prepare.any(way => main.verb.is_a_way_to(way))
  if is_prepared and main.detail(:sake) is some(recipient) {
    meant = event(main.object, :exist).plus(:sake, recipient)
    follows.push(meant)
    statements.push(Statement { event: event(main.actor, :want), content: meant })
  }

  existing = real_nouns(statement).filter(noun => not noun.is_only_thought_of())
  follows += origins(main)
    + departures(main)
    + whereabouts(main)
    + existing.map(noun => event(noun, :exist))
  statements + follows.map(each => each.stated()) + awareness(main)
}

// People know what they feel, and what they do unless it's by accident.
fn awareness(main: Event) -> List<Statement> {
  is_unwitting = main.manner == :by_accident and main.verb.shape != :relation
  if not main.actor.is_a(:person) or is_unwitting { return [] }
  [Statement { event: event(main.actor, :know), content: main }]
}

const ways_to_have: [Verb] = [:use, :remove, :drop, :pour, :wear, :make, :sell, :receive, :drink]
const ways_to_send: [Verb] = [:move, :spill, :release]
const ways_to_prepare: [Verb] = [:make, :put, :drug]
const ways_of_tools: [Verb] = [:touch, :damage, :make, :drug]
const ways_to_know: [Verb] = [:see, :hear, :smell, :find, :love, :envy]

// What's moved with one of these is on it or in it.
const carriers: [Noun] = [:trolley, :bucket, :ladle]

// If the cook turned the statue with a crowbar, she used it, and it turned the statue. But it meant
// nothing by that, and she didn't use a hammer by dropping it.
fn by_means_of(tool: Noun, main: Event) -> List<Event> {
  var follows = List<Event>()
  is_accident = main.manner == :by_accident
  if ways_of_tools.any(way => main.verb.is_a_way_to(way)) {
    follows.push(Event {
      ..main,
      actor: tool,
      manner: if is_accident { main.manner } else { none },
    })
  }

  if is_accident { return follows }
  using = Event { ..main, verb: :use, object: tool }
  follows += [using] + side_effects(using)

  // To move the piano on a trolley is to wheel that, but to dry it there isn't to take it again.
  if carriers.has(tool) and traveler(main) is not none {
    follows.push(Event { ..using, verb: :carry })
  }

  follows
}

fn side_effects(main: Event) -> List<Event> {
  var follows = List<Event>()
  if not main.actor.is_creature() { return follows }
  is_handled = main.verb.is_a_way_to(:touch) and main.manner == :on_purpose

  // Nobody moves a thing in order to see it.
  if is_handled { follows.push(Event { ..main, verb: :see, manner: none }) }

  // Whoever hears a donkey and takes it for a ghost doesn't know about the donkey.
  is_unwitting = main.verb == :hear and main.manner == :by_accident
  if is_handled or (ways_to_know.any(way => main.verb.is_a_way_to(way)) and not is_unwitting) {
    follows.push(event(main.actor, :know, main.object))
  }

  // To run a bath isn't to have one, and nor is making a stain.
  can_be_had = main.verb != :turn_on and not main.object.is_a(:damage)
  if can_be_had and ways_to_have.any(way => main.verb.is_a_way_to(way)) {
    follows.push(Event { ..main, verb: :have, manner: none })
  }

  follows
}

// Who or what went somewhere, or was taken there.
fn traveler(main: Event) -> Noun? {
  if main.verb.is_a_way_to(:go) { return main.actor }
  if ways_to_send.any(way => main.verb.is_a_way_to(way)) { main.object } else { none }
}

// What traveled comes from where it started. What's made comes from its maker, from where it was
// made, and from what it was made with.
fn origins(main: Event) -> List<Event> {
  context = main.details.filter(detail => detail.role is :location | :source | :time)
  if traveler(main) is some(moved) and main.detail(:source) is not none {
    return [Event { actor: moved, verb: :exist, details: context }]
  }

  if not main.verb.is_a_way_to(:make) or main.object == :anything { return [] }
  var product =
    Event { actor: main.object, verb: :exist, details: context }.plus(:source, main.actor)
  for detail in main.details {
    if detail.role is :location | :instrument { product = product.plus(:source, detail.noun) }
  }

  // A crack or a stain is still there to be seen.
  [if main.object.is_a(:damage) { product.plus(:time, :morning) } else { product }]
}

// What's taken from a place leaves it, and so does whoever takes it.
fn departures(main: Event) -> List<Event> {
  if not main.verb.is_a_way_to(:remove)
      or not main.details.any(each => each.role == :source and each.noun.is_a(:place)) {
    return []
  }

  details = main.details.filter(
    each => each.role == :time or (each.role == :source and each.noun.is_a(:place))
  )
  [main.object, main.actor].map(leaver => Event { actor: leaver, verb: :leave, details })
}

// Those who took part were where it happened, and where it started if anything traveled. Other
// sources aren't places: to protect a portrait from a fire doesn't put it in one.
fn whereabouts(main: Event) -> List<Event> {
  var sightings = List<(Noun, Noun)>()
  for detail in main.details {
    is_start =
      detail.role == :source and traveler(main) is not none and not detail.noun.is_creature()
    if detail.role != :location and not is_start { continue }
    if main.verb.shape is :deed | :change { sightings.push((main.object, detail.noun)) }

    // A bath stays where it is when it overflows into the hall.
    if main.actor != :bath and (detail.noun.is_a(:place) or not main.verb.shape.has_object) {
      sightings.push((main.actor, detail.noun))
      if main.detail(:instrument) is some(used) { sightings.push((used, detail.noun)) }
    }
  }

  // What was done at the stove in the kitchen puts the stove there too.
  spots = main.details.filter(detail => detail.role == :location).map(detail => detail.noun)
  for there in spots.filter(spot => spot.is_a(:place)) {
    sightings += spots.filter(spot => not spot.is_a(:place)).map(spot => (spot, there))
  }

  if main.detail(:instrument) is some(used)
      and carriers.has(used)
      and traveler(main) is some(load) {
    sightings.push((load, used))
  }

  times = main.details.filter(detail => detail.role == :time)
  sightings
    .filter(((who, _)) => who != :anything and not who.is_figment())
    .map(((who, there)) => located(Event { actor: who, verb: :exist, details: times }, there))
}
