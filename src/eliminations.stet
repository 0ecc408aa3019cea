// Whom and what the host dismisses by calling a question irrelevant. This never sees the story, so
// it can't give any of it away.
import ./groups { Group, Verdict }
import ./host { Answer }
import ./meanings { answer_rules_out, asks_if_the_duchess_owns, is_about, verdict_rules_out }
import ./nouns { Noun }
import ./questions { Question }
import ./statements { Event, Statement }

pub fn by_answer(question: Question, given: Answer) -> List<Noun> uses nothing {
  claim every noun: Noun { result.has(noun) == answer_rules_out(question, given, noun) }

  :irrelevant(is_so) = given else return []
  subjects(question, spares_owner: is_so and has_duchess_as_owner(question))
}

// It isn't told which parts were true, or who "the others" are.
pub fn by_verdict(group: Group, given: Verdict) -> List<Noun> uses nothing {
  claim every noun: Noun { result.has(noun) == verdict_rules_out(group, given, noun) }

  :irrelevant(is_so) = given else return []
  match group.form {
    :others(others) => by_answer(others.frame, :irrelevant(is_so))
    :both | :in_turn => group.parts.flat_map(part => by_answer(part.question, :irrelevant(is_so)))
    :either => {
      // To spare only the duchess would show that hers is the part that's true.
      spares_owner = is_so and group.parts.any(part => has_duchess_as_owner(part.question))
      group.parts.flat_map(part => subjects(part.question, spares_owner))
    }
  }
}

fn subjects(question: Question, spares_owner: Bool) -> List<Noun> {
  claim every noun: Noun { result.has(noun) == is_about(question, noun, spares_owner) }

  asked = gist(question) else return []
  if spares_owner and is_of_owning(asked) { asked.vacated(:actor).nouns() } else { asked.nouns() }
}

// She owns what nobody else does, whether or not she has a part in the chain.
fn has_duchess_as_owner(question: Question) -> Bool {
  claim result == asks_if_the_duchess_owns(question)

  gist(question) is some(asked) and is_of_owning(asked) and asked.event.actor == :duchess
}

fn is_of_owning(asked: Statement) -> Bool { asked.event.verb.is_a_way_to(:whose) }

// What's asked, without what only says who is meant. It's none for a question that's never
// irrelevant.
fn gist(question: Question) -> Statement? {
  match question.query {
    :whether(asked) | :alone(asked, _) => asked
    // "Is whoever owns the spade a woman?" asks whether a woman owns it.
    :is_a(:whoever, kind) => Event { ..try question.whoever, actor: kind }.stated()
    :is_a(_, _) | :because(_, _) | :earlier(_, _) | :several(_) => none
  }
}
