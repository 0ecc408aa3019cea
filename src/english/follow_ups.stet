// The words that lean on what has been said before. An "it" that names a thing is in its.stet.
part of parser

const connectives: [Cue] = [:because, :because_of, :out_of, :purpose, :so_that, :before, :after]

fn Parser.sees_connective(self) -> Bool { connectives.any(cue => @words.sees(cue)) }

fn Parser.pronoun(edit self) -> Noun? {
  at = @words.position()
  kind = try @words.accept(lexicon.pronouns)
  if kind == :object { return @open_it(at) }
  if kind == :person and @whoever is not none { return :whoever }

  // In "Did the cook run because she was afraid?", she is the cook.
  if @first_subject is some(first) and first != @subject and could_be(@as_typed(first), kind) {
    return first
  }

  if kind != :person and @antecedent(noun => noun.is_a(kind)) is some(named) {
    return @recalled(named)
  }

  @somebody_recalled(kind) else fail Puzzlement.ambiguous(@words.words[at])
}

fn Parser.somebody_recalled(edit self, kind: Noun) -> Noun? {
  match try @context.somebody(kind, @typed_subject()) {
    :named(noun) => @recalled(noun)
    :described(doing) => @refer_to(doing)
  }
}

// Whom "his", "her", "its" or "their" means. It's none if the question has named two who would fit.
fn Parser.owner(edit self, kind: Noun) -> Noun? {
  named = [@subject, @first_subject, @first_object].filter_map(each => each) + @antecedents
  fitting = named.filter(
    noun => could_be(@as_typed(noun), kind) or (kind == :object and noun.is_a(:animal))
  )
  if fitting.first() is some(first) {
    return if fitting.all(noun => noun == first) { first } else { none }
  }

  if kind == :object {
    @recalled(try @context.something(@typed_subject()))
  } else {
    @somebody_recalled(kind)
  }
}

fn Parser.antecedent(self, fits: fn(Noun) -> Bool) -> Noun? {
  @antecedents.first_where(noun => noun != @subject and fits(noun))
}

// What the subject that has just been read does, or else what's done to it.
fn Parser.verb_ahead(self) -> (Verb?, Verb?) {
  var words = copy @words
  while words.span(lexicon.actives) <= 1 and words.skip(:helper) {}
  if not words.skip(:be) { return (words.accept(lexicon.actives), none) }
  if words.accept(lexicon.states) is some(state) { return (state, none) }
  (none, words.accept(lexicon.passives))
}

fn could_be(noun: Noun, kind: Noun) -> Bool {
  noun.is_a(kind) or (kind != :object and noun is :whoever | :person | :servant | :guest)
}

fn Parser.recalled(edit self, noun: Noun) -> Noun {
  @definite.push_unique(noun)
  noun
}

// Takes up an earlier statement, and reads whatever this question adds to it.
fn Parser.resumed(edit self, earlier: Statement, novelty: Noun? = none) -> Query {
  @definite += earlier.nouns()
    .filter(noun => noun != novelty and not noun.is_general() and not noun.is_figment())
  if earlier.content is none { @completed(earlier.event) } else { :whether(earlier) }
}

// "The maid?" or "What about a rope?"
fn Parser.fragment(edit self) -> Query? {
  var trial = copy self
  _ = trial.words.skip(:what_about)
  noun = try trial.noun_phrase()
  if not trial.words.is_done() { return none }
  self = trial
  @resumed(@guess(noun, is_fragment: true), noun)
}

// A clause whose subject is an "it" that stands for an event. Reads nothing unless one is here.
fn Parser.follow_up(edit self, lead: Lead) -> Query? {
  var trial = copy self
  word = try trial.words.next_word()
  if word != "it" and (word is not "this" | "that" or trial.words.is_at(lexicon.things)) {
    return none
  }

  query = try trial.about_the_deed(lead)
  self = trial
  query
}

fn Parser.about_the_deed(edit self, start: Lead) -> Query? {
  lead = @auxiliaries(start)
  var deed = Event { ..@context.deed, manner: lead.manner }
  if @words.skip(:happen) {
    if @words.sees(:by) and not @words.is_at(lexicon.manners) { deed.actor = :anything }
    return @resumed(deed.stated())
  }

  if not lead.is_be { return none }
  if @singled_out() is some(query) { return query }
  if @happening() is some(named) {
    if named.verb is :act | :err {
      return @resumed(Event { ..deed, manner: :by_accident }.stated())
    }

    if @inner_clauses > 0 { return @completed(named) }
    :whether(effect) = @resumed(deed.stated()) else return none
    return :because(effect, named.stated())
  }

  if @words.skip(:meant) {
    return if @words.sees(:purpose) { @resumed(deed.stated()) } else { none }
  }

  asks_origin = @context.trace is not none and @words.words.get(@words.position()) == "from"
  if @sees_complement() or asks_origin { return none }
  if lead.manner is not none or @sees_connective() or @sees_adjunct() {
    return @resumed(deed.stated())
  }

  noun = try @noun_phrase()
  if noun.is_quality() and noun != :supernatural and not @context.has_unnamed_object() {
    return none
  }

  if @inner_clauses > 0 { return @completed(event(noun, :exist)) }  // "She thought it was a ghost."
  @resumed(@guess(noun, is_fragment: false), noun)
}

// What follows "was it" in "Was it the cook who slept?" Reads nothing unless that's here.
fn Parser.singled_out(edit self) -> Query? {
  if @inner_clauses > 0 or not @words.words.any(word => word is "who" | "that") { return none }
  var trial = copy self
  doer = try trial.noun_phrase()
  says_who = trial.words.sees(:open_question)
  if not trial.words.skip(:relative) { return none }
  self = trial
  query = @predicate(doer, Lead {})
  said = query.statements().first() else fail Puzzlement.unclear
  @cleft = singling_out(doer, says_who, as_experienced(said))
  query
}

fn singling_out(doer: Noun, says_who: Bool, said: Statement) -> Cleft {
  var deed = said.seat_of(doer).map(seat => said.vacated(seat)) else said
  if edit deed.content is some(content) and content.actor == doer { content.actor = :anything }

  // What's only wanted or believed needn't be there.
  named = deed.event.nouns().filter(noun => not noun.is_general() and not noun.is_ambient())
  Cleft { doer, says_who, deed, definite: named.sorted_by(noun => Int(noun)) }
}

// "Was the tool a rope?" asks about the tool that was last spoken of.
fn Parser.which_one(edit self, vague: Noun, kind: Noun) -> Query {
  if @context.narrowed(kind) is some(narrower) {
    if not (kind.is_quality() and narrower.event.verb is :exist | :matter) {
      return @resumed(narrower, kind)
    }
  }

  if not kind.is_a(vague) { fail Puzzlement.ambiguous("the {vague.label()}") }
  :whether(event(kind, :matter).stated())
}
