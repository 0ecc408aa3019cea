// How the host answers. An answer depends on the story and the question's meaning, and nothing
// else.
import ./meanings {
  brings_about, came_first, can_explain, is_before, led_to, describes, did, follows, had_company,
  is_about_outsiders, is_blameless, is_of_owning_a_red_herring, is_reworded, is_true,
  takes_for_granted,
}
import ./nouns { Noun }
import ./questions { Question, belief_in }
import ./statements { Event, Seat, Statement, event }
import ./stories { Fact, Origin, Position, Story }
import ./verbs { Verb }

pub type Answer =
  | yes
  | indirectly  // One thing led to the other, with more links between them.
  | no
  | imagined  // It isn't so, but someone in the story thought that it was.
  | irrelevant(is_true: Bool)
  | false_assumption(Statement)

pub fn Answer.is_yes(self) -> Bool { self is :yes | :indirectly | :irrelevant(true) }

pub fn answer(story: Story, question: Question) -> Answer uses nothing {
  // She points out a false assumption whenever there is one, and the one that she names is false.
  claim (result is :false_assumption(_)) == any assumed: Statement {
    takes_for_granted(question, assumed) and not is_true(story, meant(story, question, assumed))
  }

  claim if result is :false_assumption(named) {
    takes_for_granted(question, named) and not is_true(story, meant(story, question, named))
  }

  // Otherwise she says yes to just what the story's facts entail.
  claim if result is not :false_assumption(_) and question.query is :whether(asked) {
    result.is_yes() == is_true(story, meant(story, question, asked))
  }

  // Whatever is true of a beat of any link gets a plain yes.
  claim if result is not :false_assumption(_) and question.query is :whether(asked) {
    every link in story.links {
      every beat in link.beats {
        if follows(meant(story, question, asked), stories.staged(beat, link.place)) {
          result is :yes
        }
      }
    }
  }

  // "Alone" gets a yes just when no other of the doer's kind did it too.
  claim if result is not :false_assumption(_) and question.query is :alone(deed, seat) {
    result.is_yes() == not had_company(story, meant(story, question, deed), seat)
  }

  // "Before" and "after" get a yes just when the one happened earlier than the other.
  claim if result is not :false_assumption(_) and question.query is :earlier(first, second) {
    result.is_yes()
      == came_first(story, meant(story, question, first), meant(story, question, second))
  }

  // "Because" gets a yes just when the chain leads from the one to the other, and a plain yes just
  // when no link lies between them.
  claim if result is not :false_assumption(_) and question.query is :because(effect, cause) {
    result.is_yes()
        == led_to(story, meant(story, question, cause), meant(story, question, effect), false)
      and (result is :yes)
        == led_to(story, meant(story, question, cause), meant(story, question, effect), true)
  }

  // What she calls irrelevant follows from no fact of the chain. She says it only of a statement,
  // with or without an "alone", or of a right guess at what kind of one owns a red herring.
  claim if result is :irrelevant(is_so) and question.query is not :whether(_) | :alone(_, _) {
    is_so
      and question.query is :is_a(:whoever, _)
      and question.whoever is some(described)
      and is_of_owning_a_red_herring(story, Statement { event: described })
  }

  claim every fact in story.facts {
    if fact.origin is :chain(_)
        and result is :irrelevant(_)
        and question.query is :whether(asked) | :alone(asked, _) {
      not follows(meant(story, question, asked), fact.statement)
    }
  }

  // A right guess at who owns a red herring is irrelevant. All else that's always so gets a plain
  // yes.
  claim if result is not :false_assumption(_) and question.query is :whether(asked) {
    if is_of_owning_a_red_herring(story, meant(story, question, asked)) {
      result is not :yes
    } else {
      every fact in story.facts {
        if fact.origin is :setting and follows(meant(story, question, asked), fact.statement) {
          result is :yes
        }
      }
    }
  }

  // If it's false, then it names something more exactly than as "someone", and nothing that it so
  // names has any part in the chain.
  claim if result is :irrelevant(false) {
    question.query is :whether(asked) and is_about_outsiders(story, meant(story, question, asked))
  }

  for assumption in question.assumptions() {
    if not story.holds(meant(story, question, assumption)) { return :false_assumption(assumption) }
  }

  match question.query {
    :whether(asked) => whether(story, meant(story, question, asked))
    :alone(deed, seat) => {
      done = meant(story, question, deed)
      if was_shared(story, done, seat) { :no } else { whether(story, done) }
    }
    :because(effect, cause) =>
      because_or_imagined(story, meant(story, question, effect), meant(story, question, cause))
    :earlier(first, second) =>
      earlier(story, meant(story, question, first), meant(story, question, second))
    :is_a(noun, kind) => {
      if not referent(story, question, noun).is_a(kind) { return :no }
      if noun == :whoever
          and question.whoever is some(described)
          and owns_a_red_herring(story, described.stated()) {
        :irrelevant(true)
      } else {
        :yes
      }
    }
    :several(kind) => {
      involved = story.cast(kind).count(noun => story.holds(event(noun, :matter).stated()))
      if involved > 1 { :yes } else { :no }
    }
  }
}

// A part of the question, with :whoever replaced by the one whom it describes.
pub fn meant(story: Story, question: Question, part: Statement) -> Statement {
  claim is_reworded(part, result, referent(story, question, :whoever))

  part.replacing(noun => referent(story, question, noun))
}

pub fn referent(story: Story, question: Question, noun: Noun) -> Noun {
  claim if noun != :whoever { result == noun }

  // "Whoever" is one who did it, and a person if any person did.
  claim if noun == :whoever and question.whoever is some(deed) {
    every fact in story.facts {
      if describes(deed, fact.statement.event) {
        did(story, result, deed)
          and (question.is_whatever
            or result.is_a(:person)
            or not fact.statement.event.actor.is_a(:person))
      }
    }
  }

  if noun != :whoever { return noun }
  described = question.whoever else return noun
  doers = story.facts.filter_map(fact => {
    main = fact.statement.event
    if main.entails(described) { main.actor } else { none }
  })

  first = doers.first() else return noun
  if question.is_whatever { return first }
  doers.first_where(each => each.is_a(:person))
    else doers.first_where(each => each.is_a(:animal))
    else first
}

fn whether(story: Story, asked: Statement) -> Answer {
  claim if result is :irrelevant(false) { is_about_outsiders(story, asked) }

  if story.facts.any(fact => fact.origin != :aside and fact.statement.entails(asked)) {
    return if owns_a_red_herring(story, asked) { :irrelevant(true) } else { :yes }
  }

  if story.holds(asked) { return :irrelevant(true) }
  if story.facts.any(fact => imagines(fact.statement, asked)) { return :imagined }

  // The facts can't hold every way to describe a deed, so a verb alone is never ruled out of the
  // story. Only a guess about someone or something in particular can be.
  if asked.nouns().all(noun => noun is :person | :alive) { return :no }

  // A plain "no" is a clue, so keep it for a guess that has anything in common with the chain.
  if story.facts.any(fact => fact.origin is :chain(_) and overlaps(fact.statement, asked)) {
    return :no
  }

  :irrelevant(false)
}

fn was_shared(story: Story, deed: Statement, seat: Seat) -> Bool {
  claim result == had_company(story, deed, seat)

  doer = deed.seated(seat)
  kind: Noun = if doer.is_a(:person) {
    :person
  } else if doer.is_a(:animal) {
    :animal
  } else {
    :object
  }

  // The burglar whom someone is taken for is no second person.
  doers =
    story.doers(deed.vacated(seat), seat).filter(each => each.is_a(kind) and not each.is_figment())
  doers.any(one => doers.any(other => one != other))
}

// Whether it says whose a particular thing or animal is, and that has no part in the chain.
fn owns_a_red_herring(story: Story, asked: Statement) -> Bool {
  claim result == is_of_owning_a_red_herring(story, asked)

  thing = asked.event.object
  if not asked.event.verb.is_a_way_to(:whose) or thing.is_general() { return false }
  (thing.is_a(:object) or thing.is_a(:animal)) and not story.facts.any(fact => {
    fact.origin is :chain(_) and fact.statement.nouns().any(noun => noun.is_a(thing))
  })
}

fn imagines(fact: Statement, asked: Statement) -> Bool {
  if fact.event.verb != :believe or asked.content is not none { return false }
  belief = fact.content else return false
  is_about_presence = asked.event.verb is :exist | :matter and asked.event.details.is_empty()
  belief.entails(asked.event)
    or (is_about_presence and belief.nouns().any(noun => noun.is_a(asked.event.actor)))
}

fn overlaps(fact: Statement, asked: Statement) -> Bool {
  // To ask where smoke or a noise came from is to ask what made it.
  main = asked.event
  asks_maker =
    main.verb == :exist and main.actor is :smoke | :noise and main.detail(:source) is not none
  verb = if asks_maker { Verb.make } else { main.verb }
  shares_verb =
    fact.event.verb.is_a_way_to(verb) or (fact.content is some(aim) and aim.verb.is_a_way_to(verb))
  (shares_verb and not verb.is_vague()) or shares_a_noun(fact, asked)
}

// Every chain has someone in it, and a question means the same with its "someone" left unsaid.
fn shares_a_noun(fact: Statement, asked: Statement) -> Bool {
  named = asked.nouns()
  fact.nouns().any(noun => named.any(kind => kind is not :person | :alive and noun.is_a(kind)))
}

// Where in the chain this came about.
fn outcomes(story: Story, asked: Statement) -> List<Position> {
  claim every position: Position {
    result.has(position) == any fact in story.facts {
      fact.origin == :chain(position) and brings_about(story, fact, asked)
    }
  }

  story.facts.filter_map(fact => {
    :chain(position) = fact.origin else return none
    if position.is_given or not fact.statement.entails(asked) { return none }
    if was_there_already(story, asked, fact.statement.event.actor, position) {
      none
    } else {
      position
    }
  })
}

// Whoever finds a crack isn't the cause of it, though it's there again at that point in the chain.
// Nor does anything in it cause the statue to be in the garden.
fn was_there_already(story: Story, asked: Statement, thing: Noun, now: Position) -> Bool {
  stays = asked.event.details.is_empty() or thing.is_a(:damage)
  asked.event.verb == :exist and story.facts.any(fact => {
    is_older = match fact.origin {
      :setting => true
      :chain(then) => stays and then.beat < now.beat
      :aside => false
    }

    is_older and fact.statement.event.actor == thing and fact.statement.entails(asked)
  })
}

// No burglar causes anything, but the belief in one may.
fn because_or_imagined(story: Story, effect: Statement, cause: Statement) -> Answer {
  claim result is :yes | :indirectly | :no | :imagined
  claim result.is_yes() == led_to(story, cause, effect, false)
  claim (result is :yes) == led_to(story, cause, effect, true)

  given = because(story, effect, cause)
  blamed = cause.event.actor
  if given is not :no or cause.event.verb != :matter or not blamed.is_figment() { return given }
  if because(story, effect, belief_in(blamed)).is_yes() { :imagined } else { :no }
}

fn because(story: Story, effect: Statement, cause: Statement) -> Answer {
  claim result is :yes | :indirectly | :no
  claim (result is not :no) == led_to(story, cause, effect, false)
  claim (result is :yes) == led_to(story, cause, effect, true)

  reasons = story.facts.filter(fact => fact.statement.entails(cause))
  effects = outcomes(story, effect)
  if effects.any(
    later => reasons.any(reason => explains(story, cause, reason, later, only_directly: true))
  ) {
    return :yes
  }

  if effects.any(
    later => reasons.any(reason => explains(story, cause, reason, later, only_directly: false))
  ) {
    :indirectly
  } else {
    :no
  }
}

// Whether `reason`, a fact that makes `cause` true, led to what came about at `later`.
fn explains(
  story: Story,
  cause: Statement,
  reason: Fact,
  later: Position,
  only_directly: Bool,
) -> Bool {
  claim result
    == (reason.origin is :chain(prior)
      and can_explain(cause, prior, later)
      and not is_blameless(story, reason.statement.event, later)
      and (not only_directly or later.link <= prior.link + 1))

  :chain(prior) = reason.origin else return false
  if only_directly and later.link - prior.link > 1 { return false }

  // In "because of the goat", the goat can be a part of the effect itself.
  is_in_time = prior.beat < later.beat or (prior.beat == later.beat and cause.event.verb == :matter)
  main = reason.statement.event
  if not is_in_time or main.actor.is_a(:place) { return false }

  // The statue has a part in the ladder's falling on it, but is no cause of that.
  main.verb != :matter or not story.links[later.link].has_victim(main.actor)
}

fn earlier(story: Story, first: Statement, second: Statement) -> Answer {
  claim result is :yes | :no
  claim (result is :yes) == came_first(story, first, second)

  ends = moments(story, second)
  if moments(story, first).any(start => ends.any(end => start < end)) { :yes } else { :no }
}

fn moments(story: Story, asked: Statement) -> List<Int> {
  story.facts.filter(fact => fact.statement.entails(asked)).filter_map(fact => moment(fact.origin))
}

// What was always so comes first, then the afternoon's asides, and then the night's chain.
pub fn moment(origin: Origin) -> Int? {
  match origin {
    :chain(position) if position.is_aim => none
    :chain(position) if not position.is_given => some(position.beat)
    :aside => some(-1)
    :chain(_) | :setting => some(-2)
  }
}
