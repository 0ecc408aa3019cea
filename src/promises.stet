// What a player relies on when reasoning from several answers. These compare one answer with
// another, so they don't depend on how any single answer is worked out.

import ./groups { Group }
import ./meanings {
  answer_rules_out, came_first, is_before, led_to, describes, follows, mentions, verdict_rules_out,
}
import ./nouns
import ./questions { Question }
import ./statements { Event, Statement }
import ./stories { Story }
import ./verbs
import ./host

// If the gardener turned the statue, she can't deny that a man moved something.
pub proof fn vaguer_is_true_too(story: Story, exact: Statement, vague: Statement) {
  claim if story.holds(exact) and exact.entails(vague) { story.holds(vague) }

  prove every fact in story.facts {
    if follows(exact, fact.statement) and follows(vague, exact) { follows(vague, fact.statement) }
  } by {
    descriptions_nest(fact.statement.event, exact.event, vague.event)

    // The same goes for what's thought or wanted.
    if fact.statement.content is some(a) and exact.content is some(b) and vague.content is some(c) {
      descriptions_nest(a, b, c)
    }
  }
}

proof fn descriptions_nest(actual: Event, exact: Event, vague: Event) {
  claim if describes(exact, actual) and describes(vague, exact) { describes(vague, actual) }

  verbs.ways_nest(actual.verb, exact.verb, vague.verb)
  prove every a: nouns.Noun {
    every b: nouns.Noun {
      every c: nouns.Noun {
        if a.is_a(b) and b.is_a(c) { a.is_a(c) }
      }
    }
  } by {
    nouns.kinds_nest(a, b, c)
  }
}

// Whatever is believed, wanted or feared, a deed is true only if some fact is itself that deed.
pub proof fn thinking_makes_nothing_so(story: Story, deed: Statement) {
  claim if deed.event.verb.shape.is_action and story.holds(deed) {
    any fact in story.facts {
      fact.statement.event.verb.shape.is_action and describes(deed.event, fact.statement.event)
    }
  }

  prove every fact in story.facts {
    if fact.statement.event.verb.is_a_way_to(deed.event.verb) and deed.event.verb.shape.is_action {
      fact.statement.event.verb.shape.is_action
    }
  }
}

// Whether the story has this at no more than one point.
spec fn happens_once(story: Story, asked: Statement) -> Bool {
  every one in story.facts {
    every other in story.facts {
      if follows(asked, one.statement) and follows(asked, other.statement) {
        not is_before(one.origin, other.origin)
      }
    }
  }
}

// She agrees to both "before" and "after" only if one of the two things happened twice.
pub proof fn time_runs_one_way(story: Story, one: Statement, other: Statement) {
  claim if happens_once(story, one) and happens_once(story, other) {
    not (came_first(story, one, other) and came_first(story, other, one))
  }
}

// What she agrees is a cause, she agrees came first, unless one of the two is a deed's aim.
pub proof fn causes_come_first(story: Story, cause: Statement, effect: Statement) {
  require cause.event.verb != :matter
  require every fact in story.facts {
    if fact.origin is :chain(position) and position.is_aim {
      not follows(cause, fact.statement) and not follows(effect, fact.statement)
    }
  }

  claim if led_to(story, cause, effect, false) { came_first(story, cause, effect) }
}

// A red herring is never a cause or an effect, and nor is anything that didn't happen.
pub proof fn causes_are_in_the_chain(story: Story, cause: Statement, effect: Statement) {
  claim if led_to(story, cause, effect, false) {
    every part in [cause, effect] {
      any fact in story.facts { fact.origin is :chain(_) and follows(part, fact.statement) }
    }
  }
}

// She never blames a place, however broadly it's named.
pub proof fn no_place_is_a_cause(story: Story, cause: Statement, effect: Statement) {
  claim if cause.event.actor.is_a(:place) { not led_to(story, cause, effect, false) }

  prove every fact in story.facts {
    if follows(cause, fact.statement) and cause.event.actor.is_a(:place) {
      fact.statement.event.actor.is_a(:place)
    }
  } by {
    nouns.kinds_nest(fact.statement.event.actor, cause.event.actor, :place)
  }
}

// "And then" never gets a yes if "before" would be denied of any two of its parts.
pub proof fn and_then_keeps_to_before(story: Story, group: Group, prior: Size, later: Size) {
  require group.form is :in_turn, prior < later < group.parts.size
  claim if groups.answer(story, group) returns verdict and verdict.is_yes() {
    group.parts[prior].question.query is :whether(first) | :alone(first, _)
      and group.parts[later].question.query is :whether(second) | :alone(second, _)
      and came_first(
        story,
        host.meant(story, group.parts[prior].question, first),
        host.meant(story, group.parts[later].question, second),
      )
  }
}

// With a plain "and" or "or", the order of a list doesn't change the answer, apart from how a false
// assumption is named.
pub proof fn order_changes_nothing(story: Story, one: Group, other: Group) {
  require one.form is :either | :both, other.form == one.form, not one.parts.is_empty()
  require every part in one.parts { other.parts.has(part) }
  require every part in other.parts { one.parts.has(part) }
  claim if groups.answer(story, one) returns first and groups.answer(story, other) returns second {
    if first is :false_assumption(_) { second is :false_assumption(_) } else { second == first }
  }
}

// Kinds aside, the chain makes some mention of it.
spec fn is_in_the_chain(story: Story, noun: nouns.Noun) -> Bool {
  not noun.is_general()
    and any fact in story.facts { fact.origin is :chain(_) and mentions(fact.statement, noun) }
}

// A wrong guess never rules out anyone or anything that has a part in the chain.
pub proof fn a_no_spares_the_chain(story: Story, question: Question, noun: nouns.Noun) {
  claim if host.answer(story, question) returns given and not given.is_yes() {
    not (answer_rules_out(question, given, noun) and is_in_the_chain(story, noun))
  }

  nouns.kinds_follow_the_table(noun, noun)
}

// Nor does a list of wrong guesses.
pub proof fn a_no_to_a_list_spares_the_chain(story: Story, group: Group, noun: nouns.Noun) {
  require group.form is not :others(_)
  claim if groups.answer(story, group) returns given and not given.is_yes() {
    not (verdict_rules_out(group, given, noun) and is_in_the_chain(story, noun))
  }

  prove every part in group.parts {
    if host.answer(story, part.question) returns given and not given.is_yes() {
      not (answer_rules_out(part.question, given, noun) and is_in_the_chain(story, noun))
    }
  } by {
    a_no_spares_the_chain(story, part.question, noun)
  }
}
