// What a question means. Questions that differ only in their wording are equal as Questions.
import ./meanings {
  has_to_be_real, presupposes, somebody_did_it, takes_as_given, takes_for_granted,
}
import ./nouns { Noun }
import ./statements { Event, Seat, Statement, event }

pub type Query =
  | whether(Statement)
  | alone(deed: Statement, doer: Seat)  // No other of the doer's kind did it.
  | because(effect: Statement, cause: Statement)
  | earlier(first: Statement, second: Statement)
  | is_a(noun: Noun, kind: Noun)
  | several(Noun)  // More than one of this kind had a part in it.

// The form "Was it the duchess who turned the statue?"
pub data Cleft {
  doer: Noun,
  says_who: Bool,  // Otherwise it says "that".
  // What it assumes that somebody did, and the nouns in that which "whoever did it" would call
  // "the".
  deed: Statement,
  definite: List<Noun> = [],
}

pub data Question {
  query: Query,
  // The nouns that it calls "the", in the order of their table.
  definite: List<Noun> = [],
  // What it takes for granted in passing, as "the cook's ring" does.
  granted: List<Event> = [],
  // It asks whether it matters that this is so.
  is_taken_as_true: Bool = false,
  // What the one that it calls :whoever did.
  whoever: Event? = none,
  // It says "whatever", and so may mean a tool sooner than whoever held it.
  is_whatever: Bool = false,
  cleft: Cleft? = none,
  // The crack of "make a crack in the statue", which the query has only as its verb.
  marks_made: List<Noun> = [],
}

pub fn Query.statements(self) -> List<Statement> {
  match self {
    :whether(only) | :alone(only, _) => [only]
    :because(a, b) | :earlier(a, b) => [a, b]
    :is_a(_, _) | :several(_) => []
  }
}

// All that it names.
pub fn Query.nouns(self) -> List<Noun> {
  if self is :is_a(noun, kind) {
    [noun, kind]
  } else {
    @statements().flat_map(each => each.nouns())
  }
}

// Each event that it speaks of, even one that's only wanted, or that says who "whoever" is.
pub fn Question.events(self) -> List<Event> {
  parts = @query.statements()
  parts.map(part => part.event)
    + (parts.map(part => part.content) + [@whoever]).filter_map(each => each)
}

// All that must be true for the question to make sense, the most basic first.
pub fn Question.assumptions(self) -> List<Statement> {
  claim every assumed: Statement { result.has(assumed) == takes_for_granted(self, assumed) }

  parts = @query.statements()
  var events =
    @definite.filter(noun => is_assumed_real(noun, parts)).map(noun => event(noun, :exist))
  if @whoever is some(described) { events.push(described) }
  in_passing = @granted + parts.filter_map(part => taken_as_read(part))
  prove every said: Event {
    (events.has(said) or in_passing.has(said)) == takes_as_given(self, said)
  }

  // That somebody did it is more basic than that this one did.
  singled_out = @cleft.map(cleft => cleft.assumptions()) else []
  basics = as_statements(events) + singled_out + as_statements(in_passing)
  beliefs = @definite.filter(noun => noun.is_figment()).map(noun => belief_in(noun))
  whole: List<Statement> = match @query {
    :because(deed, _) | :alone(deed, _) => [deed]
    :earlier(first, second) => [first, second]
    :whether(asked) if @is_taken_as_true => [asked]
    :whether(_) | :is_a(_, _) | :several(_) => []
  }

  prove every each: Statement {
    basics.has(each)
      == ((each.content is none and takes_as_given(self, each.event))
        or (@cleft is some(cleft) and somebody_did_it(cleft, each)))
  }

  basics + beliefs + whole
}

fn as_statements(events: [Event]) -> List<Statement> {
  claim every each: Statement {
    result.has(each) == (each.content is none and events.has(each.event))
  }

  events.map(each => each.stated())
}

fn Cleft.assumptions(self) -> List<Statement> {
  claim every assumed: Statement { result.has(assumed) == somebody_did_it(self, assumed) }

  real = @definite.filter(noun => not noun.is_only_thought_of())
  as_statements(real.map(noun => event(noun, :exist))) + [@deed]
}

pub fn belief_in(figment: Noun) -> Statement {
  Statement { event: event(:person, :believe), content: event(figment, :exist) }
}

fn is_assumed_real(noun: Noun, parts: [Statement]) -> Bool {
  claim result == has_to_be_real(noun, parts)

  if not noun.is_only_thought_of() { return true }

  // Someone can fear the ghost without there being one, but can't push it or be loved by it.
  parts.any(part => {
    main = part.event
    if main.actor == noun and main.verb is not :exist | :matter { return true }
    main.object == noun and main.verb.shape.is_action
  })
}

// To ask how or when something was done assumes that it was, and only what's true can be known.
fn taken_as_read(statement: Statement) -> Event? {
  claim every said: Event { (result == said) == presupposes(statement, said) }

  main = statement.event
  if main.verb == :know { return statement.content }
  asks_how =
    main.manner is not none or main.details.any(detail => detail.role is :instrument | :time)
  if asks_how and not main.verb.is_vague() {
    event(main.actor, main.verb, main.object)
  } else {
    none
  }
}
