// Questions about several at once. Each item makes a plain question, called a part, and the answer
// is made of the parts' answers, so that it can't contradict them.
import ./host { meant }
import ./meanings {
  bears_out, went_before, comes_from_a_name, is_true, takes_for_granted, went_in_turn,
}
import ./nouns { Noun }
import ./questions { Question, belief_in }
import ./statements { Event, Seat, Statement, event }
import ./stories { Story }

pub data Part {
  question: Question,
  // What it has in the list's spot. It's none for a deed.
  item: Noun? = none,
  // Where it has a vague doer, such as "someone", that it shares with the other parts.
  doer: Seat? = none,
}

// A noun, and whether it's called "the".
pub data Named { noun: Noun, is_definite: Bool }

// "Someone other than the duchess". `frame` is the question with a plain "someone" in its place.
pub data Others { kind: Noun, left_out: List<Named>, frame: Question }

// :in_turn is "and then". With :others, there's a part for every noun of the kind, whether or not
// the story has it.
pub type Form = either | both | in_turn | others(Others)

pub fn Form.is_and(self) -> Bool { self is :both | :in_turn }

// The parts are in the player's order.
pub data Group { form: Form, parts: List<Part> }

// What a typed line asks.
pub type Inquiry = plain(Question) | group(Group)

// Its parts, or for "other than" just the frame.
pub fn Inquiry.questions(self) -> List<Question> {
  match self {
    :plain(question) => [question]
    :group(group) => group.questions()
  }
}

pub fn Group.questions(self) -> List<Question> {
  if @form is :others(others) { [others.frame] } else { @parts.map(part => part.question) }
}

// Something false that a part takes for granted.
pub data Misassumed { part: Part, statement: Statement }

pub type Verdict =
  | yes
  | partly
  | no
  | imagined
  | irrelevant(is_true: Bool)
  | false_assumption(List<Misassumed>)  // It assumes that at least one of these is so.

pub fn Verdict.is_yes(self) -> Bool { self is :yes | :irrelevant(true) }

spec fn is_mistaken(story: Story, named: Misassumed) -> Bool {
  takes_for_granted(named.part.question, named.statement)
    and not is_true(story, meant(story, named.part.question, named.statement))
}

pub fn answer(story: Story, group: Group) -> Verdict uses nothing {
  // What she names as a false assumption is assumed by a part, and is false.
  claim if result is :false_assumption(named) {
    every each in named { is_mistaken(story, each) }
  }

  // Each "the" assumes what it does alone. Beyond that, "and" assumes all that its parts do, and
  // "or" is a false assumption only if every part is.
  claim if not parts_asked(story, group).is_empty() {
    (result is :false_assumption(_))
      == ((any part in parts_asked(story, group) { misnaming(story, part) is not none })
        or if group.form is :both | :in_turn {
          any part in parts_asked(story, group) {
            host.answer(story, part.question) is :false_assumption(_)
          }
        } else {
          every part in parts_asked(story, group) {
            host.answer(story, part.question) is :false_assumption(_)
          }
        })
  }

  // Otherwise it's a yes or a "partly" just when some part alone gets a yes.
  claim if result is not :false_assumption(_) {
    (result.is_yes() or result is :partly)
      == any part in parts_asked(story, group) { host.answer(story, part.question).is_yes() }
  }

  // Only "and" gets "partly", and it gets a yes just when every part does, with the same doer.
  // "And then" also needs that doer to have done each before all that follow it.
  claim if result is :partly { group.form is :both | :in_turn }
  claim if group.form is :both | :in_turn and (result.is_yes() or result is :partly) {
    result.is_yes()
      == ((every part in group.parts { host.answer(story, part.question).is_yes() })
        and is_by_one_doer(story, group.parts)
        and (group.form is :both or any who: Noun { went_in_turn(story, group.parts, who) }))
  }

  // A yes or a no is irrelevant just when every part is.
  claim if result is not :false_assumption(_) | :partly
      and not parts_asked(story, group).is_empty() {
    (result is :irrelevant(_)) == every part in parts_asked(story, group) {
      host.answer(story, part.question) is :irrelevant(_)
    }
  }

  // If no part is true, she says whether one was imagined.
  claim if result is :no | :imagined | :irrelevant(false) {
    (result is :imagined)
      == any part in parts_asked(story, group) { host.answer(story, part.question) is :imagined }
  }

  parts = parts_asked(story, group)
  if parts.is_empty() and group.form is :others(others) {
    :false_assumption(statement) = host.answer(story, others.frame) else return :no
    return :false_assumption([Misassumed { part: Part { question: others.frame }, statement }])
  }

  misnamed = parts.filter_map(part => misnaming(story, part))
  if not misnamed.is_empty() { return :false_assumption(most_basic(misnamed)) }

  answers = parts.map(part => host.answer(story, part.question))
  if group.form.is_and() and answers.any(given => given is :false_assumption(_)) {
    return :false_assumption(most_basic(false_assumptions(story, parts)))
  }

  if answers.all(given => given is :false_assumption(_)) {
    return :false_assumption(false_assumptions(story, parts))
  }

  is_so = answers.any(given => given.is_yes())
  if is_so and group.form.is_and() {
    if not answers.all(given => given.is_yes()) or not is_by_one_doer(story, parts) {
      return :partly
    }

    if group.form is :in_turn and not is_in_order(story, parts) { return :partly }
  }

  if answers.all(given => given is :irrelevant(_)) { return :irrelevant(is_so) }
  if is_so { :yes } else if answers.any(given => given is :imagined) { :imagined } else { :no }
}

// The parts that the question is about in this story.
pub fn parts_asked(story: Story, group: Group) -> List<Part> {
  claim if group.form is not :others(_) { result == group.parts }

  // "Other than" asks about each that the story has, except those that are left out.
  claim if group.form is :others(others) {
    every part in group.parts {
      if part.item is some(item) and story.cast(:anything).has(item) {
        result.has(part) == every each in others.left_out {
          not item.is_a(host.referent(story, others.frame, each.noun))
        }
      }
    }
  }

  :others(others) = group.form else return group.parts
  left_out = others.left_out.map(each => host.referent(story, others.frame, each.noun))
  cast = story.cast(:anything)
  group.parts.filter(part => {
    item = part.item else return false

    // There's no burglar in the cast, but someone may have been afraid of one.
    not left_out.any(each => item.is_a(each))
      and (cast.has(item)
        or (item.is_only_thought_of() and host.answer(story, part.question).is_yes()))
  })
}

// The first false thing that the part assumes just by calling something "the" or "the cook's".
fn misnaming(story: Story, part: Part) -> Misassumed? {
  claim if result is some(found) { is_mistaken(story, found) }
  claim (result is not none) == any assumed: Statement {
    takes_for_granted(part.question, assumed)
      and comes_from_a_name(part, assumed)
      and not is_true(story, meant(story, part.question, assumed))
  }

  question = part.question
  statement = try question.assumptions().first_where(
    assumed => comes_with_a_name(part, assumed) and not story.holds(meant(story, question, assumed))
  )
  Misassumed { part, statement }
}

fn comes_with_a_name(part: Part, assumed: Statement) -> Bool {
  claim result == comes_from_a_name(part, assumed)

  question = part.question
  said = assumed.event
  if assumed.content is not none {
    return question.definite.any(noun => assumed == belief_in(noun))
  }

  // In "Did the cook or the maid lose her ring?", only one of them needs to have had it.
  question.definite.any(noun => said == event(noun, :exist))
    or question.whoever == said
    or (question.granted.has(said) and said.actor != part.item)
}

// The false assumption that she'd point out in each part alone.
fn false_assumptions(story: Story, parts: [Part]) -> List<Misassumed> {
  claim every each in result { is_mistaken(story, each) }

  parts.filter_map(part => {
    :false_assumption(statement) = host.answer(story, part.question) else return none
    Misassumed { part, statement }
  })
}

// Chooses one without regard to the player's order.
fn most_basic(all: [Misassumed]) -> List<Misassumed> {
  claim every each in result { all.has(each) }

  first = all.min_by(
    each => numbered(each.statement.event) + (each.statement.content.map(numbered) else [])
  ) else return []
  [first]
}

fn numbered(said: Event) -> List<Int> {
  [Int(said.verb), Int(said.actor), Int(said.object)]
    + said.details.flat_map(detail => [Int(detail.role), Int(detail.noun)])
}

fn is_by_one_doer(story: Story, parts: [Part]) -> Bool {
  claim result == any who: Noun {
    every part in parts {
      if part.doer is some(seat) and part.question.query is :whether(deed) | :alone(deed, _) {
        story.doers(meant(story, part.question, deed), seat).has(who)
      }
    }
  }

  suspects = parts.filter_map(part => doers(story, part))
  first = suspects.first() else return true
  first.any(who => suspects.all(each => each.has(who)))
}

// Whom the part's vague doer could be, if it has one.
fn doers(story: Story, part: Part) -> List<Noun>? {
  seat = try part.doer
  :whether(deed) | :alone(deed, _) = part.question.query else return none
  story.doers(meant(story, part.question, deed), seat)
}

fn is_in_order(story: Story, parts: [Part]) -> Bool {
  claim result == any who: Noun { went_in_turn(story, parts, who) }

  prove every who: Noun { Noun.all.has(who) }
  if parts.all(part => part.doer is none) { return is_in_order_for(story, parts, :anything) }
  Noun.all.any(who => is_in_order_for(story, parts, who))
}

// To compare only neighbors would let one that happened twice join two that are out of order.
fn is_in_order_for(story: Story, parts: [Part], who: Noun) -> Bool {
  claim result == went_in_turn(story, parts, who)

  // When the last of the parts so far had first happened.
  var all_begun = Int.min_value()
  for at, part in parts {
    invariant every prior in 0..at {
      any time in moments(story, parts[prior], who) { time <= all_begun }
    }

    invariant all_begun == Int.min_value() or any prior in 0..at {
      every time in moments(story, parts[prior], who) { time >= all_begun }
    }

    prove every prior in 0..at {
      went_before(story, parts[prior], part, who)
        == any start in moments(story, parts[prior], who) {
          any end in moments(story, part, who) { start < end }
        }
    } by {
      moments_tell_the_order(story, parts[prior], part, who)
    }

    times = moments(story, part, who)
    if not times.any(time => time > all_begun) { return false }
    all_begun = max(all_begun, times.min() else panic("it has a time"))
  }

  true
}

// When the part was so, with `who` as any vague doer.
fn moments(story: Story, part: Part, who: Noun) -> List<Int> {
  claim every time in result {
    time >= -2 and any fact in story.facts {
      bears_out(story, fact, part, who) and host.moment(fact.origin) == time
    }
  }

  claim every fact in story.facts {
    if bears_out(story, fact, part, who) {
      host.moment(fact.origin) is some(time) and result.has(time)
    }
  }

  :whether(deed) | :alone(deed, _) = part.question.query else return []
  asked = meant(story, part.question, deed)
  story.facts.filter_map(fact => {
    if part.doer is some(seat) and fact.statement.seated(seat) != who { return none }
    if fact.statement.entails(asked) { host.moment(fact.origin) } else { none }
  })
}

proof fn moments_tell_the_order(story: Story, first: Part, second: Part, who: Noun) {
  claim if moments(story, first, who) returns starts and moments(story, second, who) returns ends {
    went_before(story, first, second, who) == any start in starts {
      any end in ends { start < end }
    }
  }
}
