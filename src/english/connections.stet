// Clauses that hang on other clauses: causes, purposes, order in time, wishes and beliefs.
part of parser

// A Question has room for no more than this, and stopping here keeps the recursion shallow.
const most_inner_clauses = 4

fn Parser.sentence(edit self) -> Query {
  first = @clause()
  :whether(said) = first else return first
  main = as_experienced(said)
  actor = said.event.actor
  if [Cue.because, :because_of, :before, :after].any(cue => @words.sees(cue)) {
    named = said.nouns().reversed() + @granted.map(each => each.actor)
    @antecedents = named.filter(noun => not noun.is_general())
  }

  if @words.skip(:because_of) { return :because(main, @reason(:anything)) }
  if @words.skip(:out_of) { return :because(main, @reason(actor)) }
  if @words.skip(:because) { return :because(main, as_experienced(@inner_statement())) }
  if @words.skip(:before) { return :earlier(main, @occasion(actor)) }
  if @words.skip(:after) { return :earlier(@occasion(actor), main) }

  // In "it was supposed to fall", the "to" gives no purpose.
  if main.content is none and main.event.verb is :want | :believe | :tell { return :whether(main) }

  // If something was done for a purpose, then someone had that purpose.
  is_helpless = idioms.is_helpless(actor)
  is_unnamed = is_helpless or (actor == :anything and main.event.verb != :use)
  holder = if is_unnamed { Noun.person } else { actor }
  if @words.skip(:purpose) {
    return with_purpose(main, if is_helpless { @purpose_of(actor) } else { @wish(holder, holder) })
  }

  if @words.skip(:so_that) { :because(main, @wish(holder, none)) } else { :whether(main) }
}

// The coat that's on the scarecrow "to dry" is to be dried. If it's there "to scare a burglar",
// somebody means to do that.
fn Parser.purpose_of(edit self, thing: Noun) -> Statement {
  var wish = @wish(:person, thing)
  if edit wish.content is some(aim) and aim.actor == thing and aim.verb.shape.is_action {
    aim.actor = :person
  }

  wish
}

fn as_experienced(said: Statement) -> Statement {
  Statement { ..said, event: idioms.as_experienced(said.event) }
}

// To use a rope to turn something is to turn it with a rope, and to use the stable to hide it is to
// hide it there.
fn with_purpose(main: Statement, wish: Statement) -> Query {
  means = main.event.object
  is_tool = means.is_a(:tool) or means == :stove or means.is_general()
  is_place = means.is_a(:place)
  if main.event.verb == :use
      and (is_tool or is_place)
      and wish.content is some(aim)
      and not is_only_a_hope(aim) {
    var both = Event { ..aim, manner: aim.manner else main.event.manner }.plus(
      if is_place { :location } else { :instrument },
      means,
    )
    for detail in main.event.details { both = both.plus(detail.role, detail.noun) }
    return :whether(both.stated())
  }

  :because(main, wish)
}

// Whoever uses a rope to find a ring, or to keep a burglar from the house, may not succeed.
fn is_only_a_hope(aim: Event) -> Bool {
  aim.verb is :find | :scare | :trick or (aim.verb == :protect and aim.object.is_a(:place))
}

// With a `subject`, the clause has none of its own, as in "to hide it" or "turning it".
fn Parser.inner_clause(edit self, subject: Noun?) -> Query {
  if @inner_clauses == most_inner_clauses { fail Puzzlement.unclear }
  @inner_clauses += 1
  actor = subject else return @clause()
  @predicate(actor, Lead { is_be: @words.is_at(lexicon.gerunds) })
}

// Unlike the main clause, an inner one means something else without its "not".
fn Parser.inner_statement(edit self, subject: Noun? = none) -> Statement {
  start = @words.position()
  :whether(inner) = @inner_clause(subject) else fail Puzzlement.unclear
  if @is_negated_since(start) { fail Puzzlement.negative }
  inner
}

fn Parser.is_negated_since(self, start: Int) -> Bool { @last_negation(start) is not none }

// Where the latest "not" is, of those since `start` that aren't accounted for.
fn Parser.last_negation(self, start: Int) -> Int? {
  for at in reverse start..@words.position() {
    if @words.words[at] == "not" and not @negations_read.has(at) { return at }
  }

  none
}

// What follows "before" or "after".
fn Parser.occasion(edit self, actor: Noun) -> Statement {
  if @happening() is some(named) { return named.stated() }
  as_experienced(@inner_statement(if @words.is_at(lexicon.gerunds) { actor } else { none }))
}

// "Because of love" may mean anyone's, but "out of love" means the actor's own.
fn Parser.reason(edit self, actor: Noun) -> Statement {
  if @happening() is some(named) {
    return Event { ..named, actor: if actor == :anything { named.actor } else { actor } }.stated()
  }

  event(@noun_phrase() else fail @stuck(), :matter).stated()
}

// A noun for an event, such as "a theft". Reads nothing unless one is here.
fn Parser.happening(edit self) -> Event? {
  start = @words.position()
  _ = @words.skip(:indefinite) or @words.skip(:definite)
  named = @words.accept(lexicon.happenings)
  if named is none { @words.rewind(start) }
  named
}

// "Was love involved?", "Did a theft happen?" or "Is it about money?", after their first word.
fn Parser.theme(edit self) -> Event? {
  start = @words.position()
  is_about = @words.skip(:concerns)
  if @happening() is some(named) {
    if is_about { return named }
    _ = @words.skip(:be)
    verb = @words.accept(lexicon.states) else @words.accept(lexicon.actives)
    if verb == :matter or (verb is none and @words.skip(:happen)) { return named }
  } else if is_about and @noun_phrase() is some(noun) {
    return event(noun, :matter)
  }

  @words.rewind(start)
  none
}

// What follows "cause" or "make".
fn Parser.effect(edit self) -> Statement {
  if @happening() is some(named) { return named.stated() }
  affected = @noun_phrase() else fail @stuck()
  _ = @words.skip(:purpose)
  if @words.is_done() {
    event(@as_effect(affected), :exist).stated()
  } else {
    @inner_statement(affected)
  }
}

// `wanting_start` is where the clause began that has the "want", if there is one.
fn Parser.wish(edit self, holder: Noun, subject: Noun?, wanting_start: Int? = none) -> Statement {
  start = @words.position()
  :whether(inner) = @inner_clause(subject) else fail Puzzlement.unclear
  var aim = copy inner.event
  if inner.content is some(deeper) {
    if aim.verb != :want { fail Puzzlement.unclear }
    aim = deeper  // "To try to hide it"
  }

  // To want to keep a secret isn't to want to have one.
  if aim.verb == :have and aim.object == :secret { aim.verb = :hide }

  // Not to want someone to see a thing is to want to hide it.
  if aim.verb is :notice | :see | :find
      and aim.actor != holder
      and @last_negation(wanting_start else start) is some(at) {
    aim = Event { ..aim, actor: holder, verb: :hide }
    @negations_read.push(at)
  }

  if @is_negated_since(start) { fail Puzzlement.negative }
  Statement { event: event(holder, :want), content: aim }
}

// Reads the clause that `verb` introduces, or nothing if it doesn't introduce one here.
fn Parser.introduced(edit self, subject: Noun, verb: Verb, lead: Lead) -> Query? {
  if @is_describing { return none }
  var trial = copy self
  query = try match verb {
    :want | :forget | :tell => trial.infinitive(subject, verb, lead)
    :believe => trial.thought(subject, :believe, if_ahead: :foresee)
    :fear | :worry => trial.thought(subject, :believe, if_ahead: :fear)
    :know | :notice | :see | :hear => trial.thought(subject, :know, if_ahead: :know)
    :make if trial.noun_phrase() is not none and trial.sees_effect() => {
      return :because(@effect(), event(subject, :matter).stated())
    }
    else => none
  }

  self = trial
  query
}

// Whether what follows "make the water" is something that it does, as "wet the coat" is. "Wet"
// alone is the end of the verb "make wet".
fn Parser.sees_effect(self) -> Bool {
  var trial = copy self
  if trial.words.accept(lexicon.actives, prefix: "make ") is not some(:soak | :stain | :clean) {
    return @words.is_at(lexicon.actives)
  }

  trial.sees_noun_phrase() and not trial.words.is_at(lexicon.adverbs)
}

fn Parser.infinitive(edit self, subject: Noun, verb: Verb, lead: Lead) -> Query? {
  wanting_start: Int? = if verb == :want { @clause_start } else { none }
  doer = @noun_phrase() else subject
  has_to = @words.skip(:purpose) or @skip_and_of_try()
  if not (has_to and (@sees_verb() or not @sees_noun_phrase())) { return none }
  var main = event(subject, verb), aim = try @wish(subject, doer, wanting_start).content

  // It's the forgetting that's accidental.
  if verb == :forget { main.manner = aim.manner.take() else lead.manner }
  :whether(Statement { event: main, content: aim })
}

// To be afraid that the house had burned is to think so. `if_ahead` is the verb for a thought about
// what's yet to happen, as in being afraid that it would burn.
fn Parser.thought(edit self, subject: Noun, verb: Verb, if_ahead: Verb) -> Query? {
  _ = @words.skip(:that)
  start = @words.position()
  inner = @inner_clause(none) catch :unclear { return none }
  if @is_negated_since(start) { fail Puzzlement.negative }
  match inner {
    :whether(held) if held.content is none => {
      is_ahead = held.event.verb.shape.is_action and @looks_ahead_since(start)
      :whether(Statement {
        event: event(subject, if is_ahead { if_ahead } else { verb }),
        content: held.event,
      })
    }
    :is_a(one, other) if verb == :believe => {
      (seen, kind) = if one.is_figment() { (other, one) } else { (one, other) }
      :whether(event(subject, :mistake, seen).plus(:sake, kind).stated())
    }
    else => fail Puzzlement.unclear
  }
}

// "Might fall" looks ahead, but "might have fallen" doesn't.
fn Parser.looks_ahead_since(self, start: Int) -> Bool {
  said = @words.words[start..@words.position()]
  at = said.find_where(word => word is "would" | "will" | "might" | "may" | "could")
    else return false
  said.get(at + 1) != "have"
}

// What follows "whoever" or "the person who".
fn Parser.description(edit self) -> Event {
  (first_subject, subject) = (@first_subject, @subject)
  @is_describing = true
  described = @inner_statement(:anything)
  @is_describing = false
  @first_subject = first_subject
  @subject = subject
  if described.content is not none or described.event.actor != :anything { fail Puzzlement.unclear }
  described.event
}

fn Parser.refer_to(edit self, take described: Event) -> Noun {
  if @whoever is some(other) and other != described { fail Puzzlement.unclear }
  @definite += described.nouns().filter(noun => not noun.is_general())
  @whoever = described
  :whoever
}
