// What a sentence means, once its wording is gone. Stories and questions are both made of these.
import ./meanings { describes, follows, has_part_in, mentions, spells_out }
import ./nouns { Noun }
import ./verbs { Verb }

pub type Manner = on_purpose | by_accident

// How a detail belongs to an event. :sake is the "for" of "for the cook" and of "for a ghost".
pub type Role = location | under | through | source | sake | instrument | time

pub data Detail { role: Role, noun: Noun }

// What a sentence leaves unsaid is :anything, or none.
pub data Event {
  actor: Noun = :anything,
  verb: Verb,
  object: Noun = :anything,
  details: List<Detail> = [],
  manner: Manner? = none,
}

// `content` is what the main event's actor wants, fears, thinks, knows or forgets. It needn't be
// true.
pub data Statement { event: Event, content: Event? = none }

// Where a sentence's subject is in its event. The goat of "the goat scared the cook" is the object,
// as that means that the cook was afraid of it.
pub type Seat = actor | object

pub fn event(actor: Noun, verb: Verb, object: Noun = :anything) -> Event {
  Event { actor, verb, object }
}

// Details are kept in one order, so that the order of a sentence's phrases makes no difference.
pub fn Event.plus(take self, role: Role, noun: Noun) -> Event {
  claim identical(result, Event { ..old self, details: result.details })
  claim every detail: Detail {
    result.details.has(detail) == ((old @details).has(detail) or detail == Detail { role, noun })
  }

  @details.push_unique(Detail { role, noun })
  @details.sort_by(detail => (Int(detail.role), Int(detail.noun)))
  self
}

pub fn Event.detail(self, role: Role) -> Noun? {
  @details.first_where(each => each.role == role)?.noun
}

pub fn Event.stated(take self) -> Statement { Statement { event: self } }

pub fn Event.nouns(self) -> List<Noun> {
  claim every noun: Noun { result.has(noun) == has_part_in(self, noun) }

  (@details.map(detail => detail.noun) + [@object, @actor]).filter(noun => noun != :anything)
}

pub fn Statement.nouns(self) -> List<Noun> {
  claim every noun: Noun { result.has(noun) == mentions(self, noun) }

  if @content is some(content) { content.nouns() + @event.nouns() } else { @event.nouns() }
}

pub fn Statement.seat_of(self, noun: Noun) -> Seat? {
  if @event.actor == noun { :actor } else if @event.object == noun { :object } else { none }
}

pub fn Statement.seated(self, seat: Seat) -> Noun {
  if seat == :actor { @event.actor } else { @event.object }
}

// The same, without saying who is in this seat.
pub fn Statement.vacated(self, seat: Seat) -> Statement {
  match seat {
    :actor => Statement { ..self, event: Event { ..@event, actor: :anything } }
    :object => Statement { ..self, event: Event { ..@event, object: :anything } }
  }
}

// Whether `asked` has to be true if this is.
pub fn Event.entails(self, asked: Event) -> Bool {
  claim result == describes(asked, self)

  @verb.is_a_way_to(asked.verb)
    and @actor.is_a(asked.actor)
    and @object.is_a(asked.object)
    and (asked.manner is none or asked.manner == @manner)
    and asked.details.all(wanted => {
      @details.any(detail => detail.role == wanted.role and detail.noun.is_a(wanted.noun))
    })
}

pub fn Statement.entails(self, asked: Statement) -> Bool {
  claim result == follows(asked, self)

  if not @event.entails(asked.event) { return false }
  wanted = asked.content else return true
  @content is some(content) and content.entails(wanted)
}

// Whether `asked` is true of this, and also names everyone and everything that took a main part.
pub fn Statement.is_pinned_by(self, asked: Statement) -> Bool {
  claim result == spells_out(asked, self)

  // Neither a false guess nor a vague one, such as "someone moved something", pins anything down.
  claim if result {
    follows(asked, self)
      and asked.event.actor == @event.actor
      and asked.event.object == @event.object
  }

  if not @entails(asked) or not names_the_parts(asked.event, @event) { return false }
  content = @content else return true
  asked.content is some(guess) and names_the_parts(guess, content)
}

fn names_the_parts(asked: Event, actual: Event) -> Bool {
  asked.actor == actual.actor
    and asked.object == actual.object
    and (asked.verb == actual.verb or not asked.verb.is_vague())
}

pub fn Event.replacing(self, change: fn(Noun) -> Noun) -> Event {
  var changed = Event {
    actor: change(@actor),
    verb: @verb,
    object: change(@object),
    manner: @manner,
  }

  for at, detail in @details {
    invariant changed.verb == @verb and changed.manner == @manner
    invariant every from in @details[..at] {
      changed.details.has(Detail { role: from.role, noun: change(from.noun) })
    }

    invariant every to in changed.details {
      any from in @details { to.role == from.role and to.noun == change(from.noun) }
    }

    changed = changed.plus(detail.role, change(detail.noun))
  }

  changed
}

pub fn Statement.replacing(self, change: fn(Noun) -> Noun) -> Statement {
  Statement {
    event: @event.replacing(change),
    content: @content.map(inner => inner.replacing(change)),
  }
}
