// One clause: a subject, a verb and what goes with them. Its order may be a question's or a
// statement's. Its "not" is dropped, since "Didn't he?" asks what "Did he?" does.
part of parser

// What the words before the main verb have said.
data Lead { is_be: Bool = false, manner: Manner? = none }

fn Parser.clause(edit self) -> Query {
  @subject = none
  @verb = none
  @clause_start = @words.position()
  lead = Lead { is_be: @words.skip(:be) }
  is_inverted = lead.is_be or @words.skip(:helper)
  if @words.skip(:negation) and is_inverted and @inner_clauses == 0 {
    @negations_read.push(@words.position() - 1)
  }

  if @theme() is some(theme) { return @completed(theme) }
  if @words.skip(:there) { return @existence() }
  if @follow_up(lead) is some(query) { return query }
  if @words.accept(lexicon.conditions) is some(condition) { return @completed(condition) }
  if @headcount() is some(query) { return query }
  @predicate(@noun_phrase() else fail @stuck(), lead)
}

fn Parser.predicate(edit self, subject: Noun, start: Lead) -> Query {
  if @predicate_of_it(subject, start) is some(query) { return query }
  @subject = subject
  @first_subject = @first_subject else subject
  @mark_deed(subject, start)
  lead = @auxiliaries(start)
  @mark_deed(subject, lead)
  if @words.skip(:responsible_for) { return @responsibility(subject) }
  if @words.skip(:do_it) {
    return @resumed(
      Event { ..@context.deed, actor: subject, manner: lead.manner }.stated(),
      subject,
    )
  }

  if @words.skip_last(:mean_to) {
    return @resumed(
      Event { ..@context.deed, actor: subject, manner: :on_purpose }.stated(),
      subject,
    )
  }

  if @words.skip(:unaided) { return @completed(event(:person, :help, subject)) }
  if @words.skip(:contain) {
    return @completed(event(@noun_phrase() else fail @stuck(), :exist).plus(:location, subject))
  }

  if @words.skip(:caused_by) {
    return :because(event(subject, :exist).stated(), @reason(:anything))
  }

  if @words.skip(:cause) { return :because(@effect(), event(subject, :matter).stated()) }
  if subject == :anything and @words.skip(:happen) {
    affected = if @words.skip(:purpose) { @noun_phrase() else fail @stuck() } else { Noun.anything }
    return @completed(Event { verb: :act, object: affected, manner: lead.manner })
  }

  if lead.is_be { @complement(subject, lead) } else { @active(subject, lexicon.actives, lead) }
}

// To be responsible for the crack is to have caused it, but nobody caused the statue.
fn Parser.responsibility(edit self, subject: Noun) -> Query {
  effect = @effect()
  main = effect.event
  is_a_fixture = main.actor.is_a(:object) or main.actor.is_a(:place) or main.actor.is_creature()
  if is_a_fixture and main == event(main.actor, :exist) { fail Puzzlement.unclear }
  :because(effect, event(subject, :matter).stated())
}

// What follows "was there".
fn Parser.existence(edit self) -> Query {
  lead = @auxiliaries(Lead {})
  if (@theme() else @happening()) is some(named) { return @completed(named) }
  if @headcount() is some(query) { return query }
  subject = @noun_phrase() else fail @stuck()
  if @sees_complement() { @complement(subject, lead) } else { @completed(event(subject, :exist)) }
}

// "Was more than one animal involved?" or "Was anyone else involved?", after their first word.
fn Parser.headcount(edit self) -> Query? {
  start = @words.position()
  counted: Noun? = if @words.skip(:several) {
    @words.accept(lexicon.things)
  } else if @words.skip(:someone_else) and @context.namings.is_headcount_open() {
    :person
  } else {
    none
  }

  if counted is some(kind) and @words.accept(lexicon.states) == :matter {
    return :several(if kind == :anything { :object } else { kind })
  }

  @words.rewind(start)
  none
}

fn Parser.sees_complement(self) -> Bool {
  @words.is_at(lexicon.states)
    or @words.is_at(lexicon.results)
    or @words.is_at(lexicon.passives)
    or @words.is_at(lexicon.gerunds)
}

fn Parser.sees_adjunct(self) -> Bool {
  @words.is_at(lexicon.prepositions) or @words.is_at(lexicon.adverbs)
}

fn Parser.auxiliaries(edit self, so_far: Lead) -> Lead {
  var lead = so_far
  loop {
    start = @words.position()
    if @words.skip(:negation) { continue }
    if sees_idiom(@words, :go_and, @context) and @words.skip(:go_and) { continue }
    if @words.accept(lexicon.manners) is some(manner) {
      lead.manner = manner
      continue
    }

    // "Get", "do" and "have" are main verbs in "get out", "do it" and "have a rope".
    if @words.span(lexicon.actives) > 1 or @words.sees(:unaided) { return lead }
    if @words.skip(:be) or (@words.skip(:become) and @sees_complement()) {
      lead.is_be = true
      continue
    }

    @words.rewind(start)
    may_take_object = @words.is_at(lexicon.actives)
    if @words.skip(:helper) and @sees_verb() and not (may_take_object and @sees_noun_phrase()) {
      continue
    }

    @words.rewind(start)
    return lead
  }
}

fn Parser.sees_verb(self) -> Bool {
  @words.sees(:be)
    or @words.sees(:negation)
    or @words.is_at(lexicon.manners)
    or @words.is_at(lexicon.actives)
}

// What follows "the cook was".
fn Parser.complement(edit self, subject: Noun, lead: Lead) -> Query {
  if @words.skip(:made_of) { return @identity(subject) }
  start = @words.position()
  passive_span = @words.span(lexicon.passives)
  if @words.span(lexicon.states) >= passive_span and @words.accept(lexicon.states) is some(verb) {
    // "Drunk" and "caught" are passives in "the tea was drunk" and "it was caught by the cook".
    has_doer = @words.sees(:by) and not @words.is_at(lexicon.manners) and not verb.shape.has_object
    is_passive = has_doer or (verb == :drunk and subject.is_a(:liquid))
    if not is_passive or @words.position() != start + passive_span {
      return @state(subject, verb, lead)
    }

    @words.rewind(start)
  }

  if @words.accept(lexicon.results) is some(verb) {
    @undergoer = subject
    return @result(Event { verb, object: subject, manner: lead.manner })
  }

  if @words.accept(lexicon.passives) is some(verb) {
    @undergoer = subject
    return @completed(Event { verb, object: subject, manner: lead.manner })
  }

  if @words.is_at(lexicon.gerunds) { return @active(subject, lexicon.gerunds, lead) }
  if @sees_adjunct() { return @completed(event(subject, :exist)) }

  @identity(subject)
}

// What faces the wrong way this morning, or is dirty or missing, needn't have got so this morning.
fn Parser.result(edit self, deed: Event) -> Query {
  var query = @completed(deed)
  if deed.verb is :turn | :stain | :lose and edit query is :whether(said) {
    said.event.details.retain(detail => detail.noun != :morning)
  }

  query
}

fn Parser.state(edit self, subject: Noun, verb: Verb, lead: Lead) -> Query {
  if not verb.shape.has_object { return @completed(event(subject, verb)) }
  if @introduced(subject, verb, lead) is some(query) { return query }

  // The preposition may have been read already, as the last word of "afraid of".
  has_preposition =
    @words.skip(:regarding) or lexicon.prepositions.has(@words.words[@words.position() - 1])
  target = if has_preposition { @noun_phrase() } else { none }
  manner = if verb == :fear { lead.manner } else { none }  // "Was he deliberately scared?"
  @completed(Event { actor: subject, verb, object: target else :anything, manner })
}

fn Parser.identity(edit self, subject: Noun) -> Query {
  if @inner_clauses == 0 and (@words.skip(:the_thief) or @words.skip(:a_thief)) {
    return @completed(event(subject, :steal))
  }

  is_one_of_many =
    @words.words[@clause_start..@words.position()].any(word => singling_words.has(word))
  named = @noun_phrase() else fail @stuck()
  kind = if named == :anything { :object } else { named }

  // "Was the ghost the goat?" asks whether the goat was taken for one. After "think", it's the
  // thinking that says so.
  for (figment, seen) in [(subject, kind), (kind, subject)] {
    if figment.is_figment() and @definite.has(figment) and @inner_clauses == 0 {
      return :whether(event(:anything, :mistake, seen).plus(:sake, figment).stated())
    }
  }

  if @whoever is some(described) {
    if kind == :whoever {
      return :whether(Event { ..described, actor: subject }.stated())
    }

    if subject == :whoever and not kind.is_general() {
      return :whether(Event { ..described, actor: kind }.stated())
    }
  }

  if subject.is_general() and @definite.has(subject) { return @which_one(subject, kind) }

  // "Is any animal a goat?" asks whether there's a goat. She can't tell whether any is a large one.
  is_about_some = is_one_of_many and subject.is_general() and subject != :whoever
  if is_about_some and @inner_clauses == 0 and not subject.is_a(kind) {
    if not kind.is_a(subject) { fail Puzzlement.unclear }
    return :whether(event(kind, :exist).stated())
  }

  // "The stable is dark."
  if kind.is_a(:time) and not subject.is_a(:time) { fail Puzzlement.unclear }
  :is_a(subject, kind)
}

const singling_words = ["any", "some", "one", "anyone", "anybody", "someone", "somebody"]

fn Parser.active(edit self, subject: Noun, forms: Phrases<Verb>, lead: Lead) -> Query {
  if @words.skip(:belong) {
    owner = @noun_phrase() else fail @stuck()
    return @completed(event(owner, :own, subject))
  }

  start = @words.position()
  @verb = @words.accept(forms)
  if @verb is some(first) and @introduced(subject, first, lead) is some(query) { return query }
  @words.rewind(start)

  (verb, named) = @verb_and_object(forms)
  target = named.map(noun => @as_object(noun, verb))
  if verb != :use { @first_object = @first_object else target }

  // "It hung there."
  if target is none and verb == :put { return @completed(event(subject, :exist)) }
  var main = Event { actor: subject, verb, object: target else :anything, manner: lead.manner }
  if target is none and verb == :trip_up { main.verb = :trip }  // "She tripped."
  if target is none and verb == :move { @movers.push_unique(subject) }
  if target is none and verb.shape == :change and not subject.is_creature() {
    swap(edit main.actor, edit main.object)  // "The statue turned."
    @undergoer = subject
  }

  @completed(main)
}

fn Parser.verb_and_object(edit self, forms: Phrases<Verb>) -> (Verb, Noun?) {
  var trial = copy self
  if trial.split_verb(forms) is some((verb, target)) {
    self = trial
    return (verb, target)
  }

  verb = @words.accept(forms) else fail @stuck()

  // "This morning" is no object, and nor is the outer verb in "Did whoever left crack it?"
  is_bare = @words.is_at(lexicon.adverbs) or (@is_describing and @words.is_at(lexicon.actives))
  (verb, if is_bare { none } else { @noun_phrase() })
}

// A verb with its object in the middle, as in "knock the ladder over".
fn Parser.split_verb(edit self, forms: Phrases<Verb>) -> (Verb, Noun)? {
  first = try @words.next_word()
  target = try @noun_phrase()
  verb = try @words.accept(forms, prefix: "{first} ")
  if @sees_noun_phrase() { none } else { (verb, target) }  // As in "put the coat on the scarecrow"
}

// Reads the rest of the clause.
fn Parser.completed(edit self, take main: Event) -> Query {
  end_of_core = @words.position()
  core = copy main
  while @adjunct(edit main) {}

  // In "Was whoever moved it in the garden?", the garden belongs to the outer clause.
  if @is_describing and (@words.is_done() or @sees_connective()) {
    @words.rewind(end_of_core)
    main = core
  }

  if main.verb == :let_in and @is_somebody(main.object) { main.verb = :meet }
  plain = idioms.plain_form(main) else fail Puzzlement.unclear
  @clues.note(plain)
  :whether(idioms.as_stated(plain))
}

// "Him" and "the person who" are people, but "whoever" and "the thief" may turn out to be a magpie.
fn Parser.is_somebody(self, noun: Noun) -> Bool {
  if noun != :whoever { return noun.is_a(:person) or noun.is_figment() }
  not @words.words.any(word => word is "whoever" | "whatever" | "thief")
}

// Adds a phrase that says where, when, how or by whom. Returns false if none is here.
fn Parser.adjunct(edit self, edit main: Event) -> Bool {
  start = @words.position()
  if @words.accept(lexicon.manners) is some(manner) {
    main.manner = manner
    return true
  }

  if not @is_describing and @words.skip(:alone) {
    @is_alone = true
    return true
  }

  if @words.accept(lexicon.prepositions) is some(role) {
    is_to = @words.words[start] == "to"
    if not (is_to and @words.is_at(lexicon.actives)) and @noun_phrase() is some(named) {
      noun = if role == :location { @as_location(named, main) } else { named }
      is_partner =
        (is_to and noun.is_a(:person)) or (main.verb is :bet | :play and noun.is_creature())
      main =
        main.plus(if noun.is_a(:time) { :time } else if is_partner { :sake } else { role }, noun)
      return true
    }
  } else if main.actor == :anything and @words.skip(:by_itself) {
    main.actor = main.object
    return true
  } else if @words.skip(:by) and @noun_phrase() is some(noun) {
    if main.actor == :anything { main.actor = noun } else { main = main.plus(:location, noun) }
    return true
  }

  @words.rewind(start)
  detail = @words.accept(lexicon.adverbs) else return @words.skip(:filler)
  main = main.plus(detail.role, detail.noun)
  true
}
