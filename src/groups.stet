// Questions about several at once. Each item makes a plain question, called a part, and the answer
// is made of the parts' answers, so that it can't contradict them.
import ./host { meant }
import ./nouns { Noun }
import ./questions { Question, belief_in }
import ./statements { Event, Seat, Statement, event }
import ./stories { Story }

pub data Part {
  question: Question,
  // What it has in the list's spot. It's none for a deed.
  item: Noun? = none,
  // Where it has a vague doer, such as "someone", that it shares with the other parts.
  doer: Seat? = none,
}

// A noun, and whether it's called "the".
pub data Named { noun: Noun, is_definite: Bool }

// "Someone other than the duchess". `frame` is the question with a plain "someone" in its place.
pub data Others { kind: Noun, left_out: List<Named>, frame: Question }

// With :others, there's a part for every noun of the kind, whether or not the story has it.
pub type Form = either | both | others(Others)

// The parts are in the player's order.
pub data Group { form: Form, parts: List<Part> }

// What a typed line asks.
pub type Inquiry = plain(Question) | group(Group)

// Something false that a part takes for granted.
pub data Misassumed { part: Part, statement: Statement }

pub type Verdict =
  | yes
  | partly
  | no
  | imagined
  | irrelevant(is_true: Bool)
  | false_assumption(List<Misassumed>)  // It assumes that at least one of these is so.

pub fn Verdict.is_yes(self) -> Bool { self is :yes | :irrelevant(true) }

pub fn answer(story: Story, group: Group) -> Verdict uses nothing {
  parts = parts_asked(story, group)
  if parts.is_empty() and group.form is :others(others) {
    :false_assumption(statement) = host.answer(story, others.frame) else return :no
    return :false_assumption([Misassumed { part: Part { question: others.frame }, statement }])
  }

  misnamed = parts.filter_map(part => misnaming(story, part))
  if misnamed.min_by(each => rank(each.statement)) is some(first) {
    return :false_assumption([first])
  }

  answers = parts.map(part => host.answer(story, part.question))
  var refused = List<Misassumed>()
  for index, given in answers {
    if given is :false_assumption(statement) {
      refused.push(Misassumed { part: parts[index], statement })
    }
  }

  if refused.min_by(each => rank(each.statement)) is some(first) {
    if group.form is :both { return :false_assumption([first]) }
    if refused.size == parts.size { return :false_assumption(refused) }
  }

  is_so = answers.any(given => given.is_yes())
  if is_so and group.form is :both {
    if not answers.all(given => given.is_yes()) or not is_by_one_doer(story, parts) {
      return :partly
    }
  }

  if answers.all(given => given is :irrelevant(_)) { return :irrelevant(is_so) }
  if is_so { :yes } else if answers.any(given => given is :imagined) { :imagined } else { :no }
}

// The parts that the question is about in this story.
pub fn parts_asked(story: Story, group: Group) -> List<Part> {
  :others(others) = group.form else return group.parts
  left_out = others.left_out.map(each => host.referent(story, others.frame, each.noun))
  cast = story.cast(:anything)
  group.parts.filter(part => {
    item = part.item else return false

    // There's no burglar in the cast, but someone may have been afraid of one.
    not left_out.any(each => item.is_a(each))
      and (cast.has(item)
        or (item.is_only_thought_of() and host.answer(story, part.question).is_yes()))
  })
}

// The first false thing that the part assumes just by calling something "the" or "the cook's".
fn misnaming(story: Story, part: Part) -> Misassumed? {
  question = part.question
  statement = try question.assumptions().first_where(
    assumed => comes_with_a_name(part, assumed) and not story.holds(meant(story, question, assumed))
  )
  Misassumed { part, statement }
}

fn comes_with_a_name(part: Part, assumed: Statement) -> Bool {
  question = part.question
  said = assumed.event
  if assumed.content is not none {
    return question.definite.any(noun => assumed == belief_in(noun))
  }

  // In "Did the cook or the maid lose her ring?", only one of them needs to have had it.
  question.definite.any(noun => said == event(noun, :exist))
    or question.whoever == said
    or (question.granted.has(said) and said.actor != part.item)
}

// Chooses among false assumptions without regard to the player's order.
fn rank(assumed: Statement) -> List<Int> {
  numbered(assumed.event) + (assumed.content.map(numbered) else [])
}

fn numbered(said: Event) -> List<Int> {
  [Int(said.verb), Int(said.actor), Int(said.object)]
    + said.details.flat_map(detail => [Int(detail.role), Int(detail.noun)])
}

fn is_by_one_doer(story: Story, parts: [Part]) -> Bool {
  suspects = parts.filter_map(part => doers(story, part))
  first = suspects.first() else return true
  first.any(who => suspects.all(each => each.has(who)))
}

// Whom the part's vague doer could be, if it has one.
fn doers(story: Story, part: Part) -> List<Noun>? {
  seat = try part.doer
  :whether(deed) | :alone(deed, _) = part.question.query else return none
  story.doers(meant(story, part.question, deed), seat)
}
