// What's always so at the house, given who and what a story has in it.
import ./statements { Event, event }
import ./stories { Fact, present }

pub fn setting(facts: [Fact]) -> List<Event> { residence(facts) + belongings(facts) }

// Everyone lives at the house and knows the others. The duchess owns what nobody else does,
// unless she's in want of it, or someone wrote or knitted it.
fn residence(facts: [Fact]) -> List<Event> {
  nouns = present(facts)
  people = nouns.filter(noun => noun.is_a(:person))
  var events: List<Event> = [event(:house, :exist), event(:duchess, :own, :house)]
  for person in people {
    events.push(event(person, :exist).plus(:location, :house))
    if person != :duchess { events.push(event(:duchess, :whose, person)) }
    events += people.filter(other => other != person).map(other => event(person, :know, other))
  }

  for thing in nouns.filter(
    noun => noun.is_a(:object) or noun.is_a(:pet) or noun.is_a(:farm_animal)
  ) {
    ruled_out_by = [
      event(:person, :own, thing),
      event(:duchess, :want, thing),
      event(:person, :write, thing),
      event(:person, :knit, thing),
    ]
    if not facts.any(fact => ruled_out_by.any(each => fact.statement.event.entails(each))) {
      events.push(event(:duchess, :own, thing))
    }
  }

  events
}

// A thing is whose it's meant for or who uses it, and a cage or a bowl is whose home it is.
fn belongings(facts: [Fact]) -> List<Event> {
  var events = List<Event>()
  for fact in facts {
    main = fact.statement.event
    if main.verb.is_a_way_to(:use) { events.push_unique(event(main.actor, :whose, main.object)) }
    if main.verb != :exist { continue }
    for detail in main.details {
      if detail.role == :sake { events.push_unique(event(detail.noun, :whose, main.actor)) }
      if detail.role == :location and detail.noun.is_a(:container) and main.actor.is_a(:animal) {
        events.push_unique(event(main.actor, :whose, detail.noun))
      }
    }
  }

  events
}
