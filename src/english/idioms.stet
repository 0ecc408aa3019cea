// English has several ways to say some things. This picks the one that stories are written in.
import /src/nouns { Noun }
import /src/statements { Detail, Event, Statement, event }

// Returns none if the event makes no sense, as "sleep the statue" doesn't.
pub fn plain_form(said: Event) -> Event? {
  main = try with_fitting_object(said)
  if main.verb == :err and main.detail(:sake) is not none {
    // "was mistaken for"
    return Event { ..main, actor: :anything, verb: :mistake, object: main.actor }
  }

  if main.verb == :move and main.detail(:source) is not none {
    return plain_form(Event { ..main, verb: :remove })
  }

  if main.verb == :leave and is_helpless(main.actor) and main.detail(:source) is not none {
    return Event { ..main, actor: :anything, verb: :remove, object: main.actor }
  }

  if main.verb == :have and main.object.is_a(:damage) {
    return Event { ..main, actor: main.object, verb: :exist, object: :anything }.plus(
      :location, main.actor,
    )
  }

  if main.verb == :make
      and main.object is :crack | :stain
      and main.detail(:location) is some(marked)
      and marked.is_a(:object) {
    others = main.details.filter(detail => detail != Detail { role: :location, noun: marked })
    return Event {
      ..main,
      verb: if main.object == :crack { :crack } else { :stain },
      object: marked,
      details: others,
    }
  }

  if main.verb == :remove and main.detail(:sake) is some(other) and other.is_figment() {
    return Event { ..main, verb: :mistake }  // "took it for a ghost"
  }

  if main.verb == :trip_up {
    return Event { ..main, actor: main.object, verb: :trip, object: main.actor }
  }

  if main.verb == :remove and main.object == :medicine { return Event { ..main, verb: :drink } }
  if main.verb == :make and main.object == :stove { return Event { ..main, verb: :turn_on } }
  if main.verb == :hide and main.object == :secret { return Event { ..main, verb: :have } }
  if main.verb.is_a_way_to(:move) and main.detail(:location) == :trolley {
    others = main.details.filter(detail => detail.noun != :trolley)
    return Event { ..main, details: others }.plus(:instrument, :trolley)
  }

  if main.verb == :want and main.actor == :anything and main.detail(:sake) is not none {
    return Event { ..main, actor: main.object, verb: :exist, object: :anything }  // "was meant for"
  }

  if main.verb == :hurry and main.actor is :tap | :bath {
    return Event { ..main, actor: :anything, verb: :turn_on, object: main.actor }  // "was running"
  }

  if main.verb == :overflow and main.actor.is_a(:place) {
    return Event { ..main, actor: :anything }.plus(:location, main.actor)  // "The hall flooded."
  }

  if main.verb == :soak and main.actor == :anything and main.detail(:location) == :rain {
    return Event { ..main, actor: :rain, details: main.details.filter(each => each.noun != :rain) }
  }

  // To go to the hall is to be in it, and to come from the hall is to be from it.
  has_an_end = main.details.any(detail => detail.role is :location | :source)
  if main.verb == :go and has_an_end and main.detail(:through) is none {
    return Event { ..main, verb: :exist, manner: none }
  }

  if main.verb == :exist and main.details.is_empty() { event(main.actor, :exist) } else { main }
}

// A piano can't leave the house unless it's taken out, and nor can a goldfish leave its bowl.
pub fn is_helpless(noun: Noun) -> Bool {
  noun == :goldfish or (noun.is_a(:object) and not noun.is_a(:liquid))
}

// To mean a scarf for someone isn't to want a scarf.
pub fn as_stated(main: Event) -> Statement {
  if main.verb != :want or main.object == :anything or main.detail(:sake) is none {
    return main.stated()
  }

  meant = Event { actor: main.object, verb: :exist, details: main.details }
  Statement { event: Event { actor: main.actor, verb: :want, manner: main.manner }, content: meant }
}

fn with_fitting_object(said: Event) -> Event? {
  target = said.object
  bare = Event { ..said, object: :anything }
  if said.verb == :meet and target.is_a(:place) {
    return Event { ..bare, verb: :go }.plus(:location, target)
  }

  if said.verb == :search and (target.is_a(:place) or target.is_a(:container)) {
    return bare.plus(:location, target)
  }

  if said.verb == :believe and target != :anything { return none }
  if said.verb.shape.has_object or target == :anything { return said }
  if target.is_a(:time) { return bare.plus(:time, target) }
  match said.verb {
    :escape => bare.plus(:source, target)
    :leave if target.is_a(:place) or (target.is_a(:container) and not said.actor.is_a(:person)) =>
      bare.plus(:source, target)
    :leave if target.is_a(:food) and said.detail(:location) == :stove => Event {
      ..said,
      verb: :forget,
    }
    :leave => Event { ..said, verb: :put }
    _ if target.is_a(:place) => bare.plus(:location, target)
    :go => Event { ..said, verb: :receive }     // "got a letter"
    :hurry => Event { ..said, verb: :turn_on }  // "ran a bath"
    :overflow => Event { ..said, verb: :soak }
    :bet if target == :money => bare
    else => none
  }
}

// "The goat scared the cook" is "the cook was afraid of the goat". This is for what happened, and
// not for what someone wanted, since to want to scare someone isn't to want to be feared.
pub fn as_experienced(main: Event) -> Event {
  if main.verb != :scare { return main }
  Event { ..main, actor: main.object, verb: :fear, object: main.actor }
}

// The other way round. "On purpose" and "by accident" are said of the scaring, and not of the fear.
pub fn as_scaring(fear: Event) -> Event {
  Event { ..fear, actor: fear.object, verb: :scare, object: fear.actor }
}

// The main event, as the host words it.
pub fn as_spoken(said: Statement) -> Event {
  main = said.event
  is_a_scare = main.verb == :fear and main.manner is not none and said.content is none
  if is_a_scare { as_scaring(main) } else { main }
}
