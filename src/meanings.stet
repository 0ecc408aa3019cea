// The terms that the claims are written in. Each is defined from NOTES.md, apart from the code that
// works it out, so that a slip in the code can't change the claim too. Don't merge them with it.
import ./groups { Group, Part, Verdict }
import ./nouns { Noun }
import ./questions { Cleft, Query, Question }
import ./statements { Detail, Event, Seat, Statement }
import ./stories { Fact, Link, Origin, Position, Story }
import ./verbs { Verb }
import ./host { Answer }

// `asked` may leave things out, or put them more broadly, but may not add or alter anything.
pub spec fn describes(asked: Event, actual: Event) -> Bool {
  if not actual.actor.is_a(asked.actor) or not actual.object.is_a(asked.object) { return false }
  if not actual.verb.is_a_way_to(asked.verb) { return false }
  if asked.manner is some(manner) and actual.manner != manner { return false }
  every wanted in asked.details {
    any detail in actual.details { detail.role == wanted.role and detail.noun.is_a(wanted.noun) }
  }
}

// What's thought or wanted answers only a question about what's thought or wanted.
pub spec fn follows(asked: Statement, fact: Statement) -> Bool {
  describes(asked.event, fact.event) and match asked.content {
    none => true
    some(guess) => fact.content is some(held) and describes(guess, held)
  }
}

pub spec fn is_true(story: Story, asked: Statement) -> Bool {
  any fact in story.facts { follows(asked, fact.statement) }
}

// `asked` is true of the key, and leaves nobody and nothing in a main part to be guessed.
pub spec fn spells_out(asked: Statement, key: Statement) -> Bool {
  follows(asked, key) and is_as_exact(asked.event, key.event) and match key.content {
    none => true
    some(held) => asked.content is some(guess) and is_as_exact(guess, held)
  }
}

spec fn is_as_exact(asked: Event, actual: Event) -> Bool {
  if asked.verb != actual.verb and says_too_little(asked.verb) { return false }
  asked.actor == actual.actor and asked.object == actual.object
}

pub spec fn pins(question: Question, link: Link) -> Bool {
  any asked in parts_of(question.query) {
    (any beat in link.beats {
      beat.kind is :key | :minor_key and spells_out(asked, stories.staged(beat, link.place))
    }) or any key in link.fuller_keys { spells_out(asked, key) }
  }
}

spec fn parts_of(query: Query) -> [Statement] {
  match query {
    :whether(asked) | :alone(asked, _) => [asked]
    :because(effect, cause) => [effect, cause]
    :earlier(first, second) => [first, second]
    :is_a(_, _) | :several(_) => []
  }
}

pub spec fn takes_for_granted(question: Question, assumed: Statement) -> Bool {
  if question.is_taken_as_true and question.query is :whether(asked) and assumed == asked {
    return true
  }

  if question.query is :alone(deed, _) and assumed == deed { return true }

  // To ask why something happened assumes that it did. To ask which came first assumes both.
  if question.query is :because(effect, _) and assumed == effect { return true }
  if question.query is :earlier(first, second) and (assumed == first or assumed == second) {
    return true
  }

  if question.cleft is some(cleft) and somebody_did_it(cleft, assumed) { return true }

  // To speak of "the ghost" at all assumes that somebody thought there was one.
  if assumed.content is some(belief) {
    return is_bare(assumed.event, :person, :believe, :anything)
      and is_bare(belief, belief.actor, :exist, :anything)
      and belief.actor is :ghost | :burglar
      and question.definite.has(belief.actor)
  }

  takes_as_given(question, assumed.event)
}

// "Was it the cook who stole a car?" assumes that there was a car, and that it was stolen.
pub spec fn somebody_did_it(cleft: Cleft, assumed: Statement) -> Bool {
  thing = assumed.event.actor
  assumed == cleft.deed
    or (assumed.content is none
      and is_bare(assumed.event, thing, :exist, :anything)
      and cleft.definite.has(thing)
      and thing is not :ghost | :burglar | :guard | :blame)
}

pub spec fn takes_as_given(question: Question, said: Event) -> Bool {
  parts = parts_of(question.query)
  question.whoever == said
    or question.granted.has(said)
    or (any part in parts { presupposes(part, said) })
    or (any noun in question.definite {
      is_bare(said, noun, :exist, :anything) and has_to_be_real(noun, parts)
    })
}

// It's assumed by "the dog", "the ghost", "whoever did it" or "the cook's ring", but not by the
// "her ring" of whoever is in the list.
pub spec fn comes_from_a_name(part: Part, assumed: Statement) -> Bool {
  question = part.question
  said = assumed.event
  if assumed.content is some(belief) {
    return is_bare(said, :person, :believe, :anything)
      and is_bare(belief, belief.actor, :exist, :anything)
      and question.definite.has(belief.actor)
  }

  (is_bare(said, said.actor, :exist, :anything) and question.definite.has(said.actor))
    or question.whoever == said
    or (question.granted.has(said) and part.item != said.actor)
}

// What's known is so, and what was done on purpose, by accident, with a tool or at a time was done.
pub spec fn presupposes(part: Statement, said: Event) -> Bool {
  main = part.event
  if main.verb == :know { return part.content == said }
  is_bare(said, main.actor, main.verb, main.object)
    and not says_too_little(main.verb)
    and (main.manner is not none
      or any detail in main.details { detail.role is :instrument | :time })
}

// "The ghost" needn't be real to be feared, but has to be if it does, feels, wants or undergoes
// anything.
pub spec fn has_to_be_real(noun: Noun, parts: [Statement]) -> Bool {
  noun is not :ghost | :burglar | :guard | :blame or any part in parts {
    (part.event.actor == noun and part.event.verb is not :exist | :matter)
      or (part.event.object == noun and part.event.verb.shape.is_action)
  }
}

spec fn is_bare(said: Event, actor: Noun, verb: Verb, object: Noun) -> Bool {
  said.actor == actor
    and said.verb == verb
    and said.object == object
    and said.details.is_empty()
    and said.manner is none
}

spec fn says_too_little(verb: Verb) -> Bool {
  verb is :exist | :matter | :act | :touch | :use | :go | :err
}

pub spec fn did(story: Story, who: Noun, deed: Event) -> Bool {
  any fact in story.facts {
    describes(deed, fact.statement.event) and fact.statement.event.actor == who
  }
}

// Two real people did it, if the doer is a person, or else two animals or two things.
pub spec fn had_company(story: Story, deed: Statement, seat: Seat) -> Bool {
  any one in story.facts {
    any other in story.facts {
      follows(deed.vacated(seat), one.statement)
        and follows(deed.vacated(seat), other.statement)
        and are_two_of_a_kind(
          in_seat(deed, seat),
          in_seat(one.statement, seat),
          in_seat(other.statement, seat),
        )
    }
  }
}

pub spec fn in_seat(said: Statement, seat: Seat) -> Noun {
  match seat {
    :actor => said.event.actor
    :object => said.event.object
  }
}

spec fn are_two_of_a_kind(doer: Noun, one: Noun, other: Noun) -> Bool {
  kind: Noun = if doer.is_a(:person) {
    :person
  } else if doer.is_a(:animal) {
    :animal
  } else {
    :object
  }

  one != other and every each in [one, other] { each.is_a(kind) and each is not :ghost | :burglar }
}

// `named` says all that `part` does and no more, with `who` in each place where that has :whoever.
pub spec fn is_reworded(part: Statement, named: Statement, who: Noun) -> Bool {
  has_name_put_in(part.event, named.event, who) and match part.content {
    none => named.content is none
    some(content) => named.content is some(other) and has_name_put_in(content, other, who)
  }
}

pub spec fn has_name_put_in(part: Event, named: Event, who: Noun) -> Bool {
  named.verb == part.verb
    and named.manner == part.manner
    and named.actor == name(part.actor, who)
    and named.object == name(part.object, who)
    and (every from in part.details {
      any to in named.details { is_renamed(from, to, who) }
    })
    and (every to in named.details {
      any from in part.details { is_renamed(from, to, who) }
    })
}

pub spec fn is_renamed(from: Detail, to: Detail, who: Noun) -> Bool {
  to.role == from.role and to.noun == name(from.noun, who)
}

spec fn name(noun: Noun, who: Noun) -> Noun {
  if noun == :whoever { who } else { noun }
}

// What was always so comes first, then the afternoon's asides, and then the night's chain in order.
pub spec fn is_before(first: Origin, second: Origin) -> Bool {
  match second {
    :chain(later) if not later.is_given and not later.is_aim => match first {
      :chain(prior) => not prior.is_aim and (prior.is_given or prior.beat < later.beat)
      :aside | :setting => true
    }
    :aside => first is :setting or (first is :chain(prior) and prior.is_given and not prior.is_aim)
    :chain(_) | :setting => false
  }
}

pub spec fn came_first(story: Story, first: Statement, second: Statement) -> Bool {
  any one in story.facts {
    follows(first, one.statement) and any other in story.facts {
      follows(second, other.statement) and is_before(one.origin, other.origin)
    }
  }
}

// Each part happened at some time, and before all that follow it, with `who` as any vague doer.
pub spec fn went_in_turn(story: Story, parts: [Part], who: Noun) -> Bool {
  every later in 0..parts.size {
    (any fact in story.facts { bears_out(story, fact, parts[later], who) })
      and every prior in 0..later { went_before(story, parts[prior], parts[later], who) }
  }
}

pub spec fn went_before(story: Story, first: Part, second: Part, who: Noun) -> Bool {
  any one in story.facts {
    bears_out(story, one, first, who) and any other in story.facts {
      bears_out(story, other, second, who) and is_before(one.origin, other.origin)
    }
  }
}

// An aim that's yet to be carried out has no time.
pub spec fn bears_out(story: Story, fact: Fact, part: Part, who: Noun) -> Bool {
  if fact.origin is :chain(position) and position.is_aim { return false }
  if part.doer is some(seat) and in_seat(fact.statement, seat) != who { return false }
  part.question.query is :whether(deed) | :alone(deed, _)
    and follows(host.meant(story, part.question, deed), fact.statement)
}

// Each beat of the chain leads to those after it. It does so directly if it's in the same link, or
// in the one just before.
pub spec fn led_to(story: Story, cause: Statement, effect: Statement, only_directly: Bool) -> Bool {
  any outcome in story.facts {
    outcome.origin is :chain(later)
      and brings_about(story, outcome, effect)
      and any reason in story.facts {
        reason.origin is :chain(prior)
          and follows(cause, reason.statement)
          and can_explain(cause, prior, later)
          and not is_blameless(story, reason.statement.event, later)
          and (not only_directly or later.link <= prior.link + 1)
      }
  }
}

// "Because of the goat" asks only whether it had a part, which may be in the effect itself.
pub spec fn can_explain(cause: Statement, prior: Position, later: Position) -> Bool {
  if cause.event.verb == :matter { prior.beat <= later.beat } else { prior.beat < later.beat }
}

// A place is never a cause, and having a part in an accident as its victim causes nothing in that
// link.
pub spec fn is_blameless(story: Story, reason: Event, later: Position) -> Bool {
  reason.actor.is_a(:place)
    or (reason.verb == :matter and any index, link in story.links {
      index == later.link and only_befalls(link, reason.actor)
    })
}

// The thing is struck, cracked, stained or soaked by accident. It does nothing, and nothing is done
// with it.
pub spec fn only_befalls(link: Link, thing: Noun) -> Bool {
  (any beat in link.beats { befalls(beat.statement.event, thing) })
    and every beat in link.beats { not is_at_work(beat.statement.event, thing) }
}

spec fn befalls(said: Event, thing: Noun) -> Bool {
  said.manner == :by_accident
    and said.object == thing
    and (said.verb.is_a_way_to(:hit) or said.verb is :crack | :stain | :soak)
}

spec fn is_at_work(said: Event, thing: Noun) -> Bool {
  (said.actor == thing and said.verb.shape.is_action)
    or any detail in said.details { detail.role == :instrument and detail.noun == thing }
}

// Nothing in the chain caused what was so before it began, or a thing that was there already, or
// its being where it always is.
pub spec fn brings_about(story: Story, outcome: Fact, effect: Statement) -> Bool {
  :chain(now) = outcome.origin else return false
  if now.is_given or not follows(effect, outcome.statement) { return false }
  thing = outcome.statement.event.actor
  lasts = effect.event.details.size == 0 or thing.is_a(:damage)
  effect.event.verb != :exist or every other in story.facts {
    if other.origin is :setting
        or (lasts and other.origin is :chain(then) and then.beat < now.beat) {
      other.statement.event.actor != thing or not follows(effect, other.statement)
    }
  }
}

// It says who owns or has a particular thing or animal, and the chain makes no mention of that.
pub spec fn is_of_owning_a_red_herring(story: Story, asked: Statement) -> Bool {
  thing = asked.event.object
  asked.event.verb is :own | :have | :whose
    and (thing.is_a(:object) or thing.is_a(:animal))
    and not thing.is_general()
    and every fact in story.facts {
      every noun: Noun {
        if fact.origin is :chain(_) and mentions(fact.statement, noun) { not noun.is_a(thing) }
      }
    }
}

pub spec fn is_about_outsiders(story: Story, asked: Statement) -> Bool {
  (any kind: Noun { singles_out(asked, kind) }) and every fact in story.facts {
    every kind: Noun {
      every noun: Noun {
        if fact.origin is :chain(_)
            and singles_out(asked, kind)
            and mentions(fact.statement, noun) {
          not noun.is_a(kind)
        }
      }
    }
  }
}

pub spec fn singles_out(asked: Statement, kind: Noun) -> Bool {
  mentions(asked, kind) and kind is not :person | :alive
}

pub spec fn mentions(said: Statement, noun: Noun) -> Bool {
  has_part_in(said.event, noun) or (said.content is some(content) and has_part_in(content, noun))
}

pub spec fn has_part_in(said: Event, noun: Noun) -> Bool {
  noun != :anything
    and (said.actor == noun
      or said.object == noun
      or any detail in said.details { detail.noun == noun })
}

pub spec fn is_recorded(facts: [Fact], link: Int, told: Statement) -> Bool {
  any fact in facts {
    fact.statement == told and fact.origin is :chain(position) and position.link == link
  }
}

// These two go by nothing but the question and her reply.
pub spec fn answer_rules_out(question: Question, given: Answer, noun: Noun) -> Bool {
  given is :irrelevant(is_so)
    and is_about(question, noun, is_so and asks_if_the_duchess_owns(question))
}

pub spec fn verdict_rules_out(group: Group, given: Verdict, noun: Noun) -> Bool {
  :irrelevant(is_so) = given else return false
  if group.form is :others(others) {
    return answer_rules_out(others.frame, :irrelevant(is_so), noun)
  }

  offers_her = group.form is :either
    and any part in group.parts { asks_if_the_duchess_owns(part.question) }
  any part in group.parts {
    is_about(part.question, noun, is_so and (offers_her or asks_if_the_duchess_owns(part.question)))
  }
}

pub spec fn is_about(question: Question, noun: Noun, but_not_as_owner: Bool) -> Bool {
  asked = point_of(question) else return false
  main = asked.event
  if but_not_as_owner and main.verb is :own | :have | :whose {
    mentions(Statement { ..asked, event: Event { ..main, actor: :anything } }, noun)
  } else {
    mentions(asked, noun)
  }
}

pub spec fn asks_if_the_duchess_owns(question: Question) -> Bool {
  point_of(question) is some(asked)
    and asked.event.actor == :duchess
    and asked.event.verb is :own | :have | :whose
}

spec fn point_of(question: Question) -> Statement? {
  if question.query is :is_a(:whoever, kind) and question.whoever is some(deed) {
    return Statement { event: Event { ..deed, actor: kind } }
  }

  if question.query is :whether(asked) | :alone(asked, _) { asked } else { none }
}
