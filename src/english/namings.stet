// Whom and what the answered questions have named, which is what "else" and "another" leave out.
import /src/groups { Group, Named, Part }
import /src/nouns { Noun }
import /src/questions { Query, Question }
import /src/statements { Event, event }
import ./idioms

data Naming { named: Named, question: Int, is_in_a_list: Bool }

// Each noun appears once. Those of the latest question are last, in the order that it named them.
pub type Namings {
  all: List<Naming> = [],
  questions: Int = 0,
  // What the latest question asked. For "other than", it's the same of each that was left out.
  asked: Set<Query> = Set(),
  // The question that says who any :whoever among them is.
  pub readonly describing: Question? = none,
  // The latest question that went through several who may have been involved.
  roll_call: Int? = none,
}

pub fn Namings.new() -> Namings { Namings {} }

pub fn Namings.add(edit self, question: Question, is_confirmed: Bool) {
  @questions += 1
  @asked = Set.of(readings(question.query))
  @add_part(question, is_confirmed)
}

// "Make a crack in the statue" is worded as "crack the statue", so that asks about a crack too.
fn readings(query: Query) -> List<Query> {
  if query is :whether(said) and said.event.verb is :crack | :stain {
    mark: Noun = if said.event.verb == :crack { :crack } else { :stain }
    return [query, :whether(event(said.event.actor, :make, mark).stated())]
  }

  [query]
}

pub fn Namings.add_group(edit self, group: Group, is_confirmed: Bool) {
  @questions += 1
  if group.parts.all(part => is_of_involvement(part.question))
      and (is_confirmed or group.form is :others(_)) {
    @roll_call = @questions
  }

  if group.form is :others(others) {
    passed = group.parts.filter(part => others.left_out.any(each => each.noun == part.item))
    @asked = Set.of(passed.map(part => part.question.query))
    @add_part(others.frame, is_confirmed, others.kind, others.left_out)
    return
  }

  @asked = Set.of(group.parts.flat_map(part => readings(part.question.query)))
  are_all_so = is_confirmed and group.form.is_and()
  var items = List<Named>()
  for part in group.parts {
    if part.item is some(item) { items.push_unique(as_named(item, part.question, are_all_so)) }
  }

  for part in group.parts { @add_part(part.question, are_all_so, part.item, items) }
}

fn is_of_involvement(question: Question) -> Bool {
  question.query is :whether(asked) and asked.event.verb == :matter
}

// A list's `items` were named where the question has `spot`.
fn Namings.add_part(
  edit self,
  question: Question,
  is_confirmed: Bool,
  spot: Noun? = none,
  items: [Named] = [],
) {
  for noun in in_order(question) {
    if noun == spot {
      for item in items { @add_one(item, question, is_in_a_list: true) }
    } else if noun != :whoever or is_confirmed {
      @add_one(as_named(noun, question, is_confirmed), question, is_in_a_list: false)
    }
  }
}

fn Namings.add_one(edit self, named: Named, question: Question, is_in_a_list: Bool) {
  if named.noun.is_general() and named.noun != :whoever { return }
  if named.noun == :whoever { @describing = question }
  @all.retain(each => each.named.noun != named.noun or each.question == @questions)
  if @all.all(each => each.named.noun != named.noun) {
    @all.push(Naming { named, question: @questions, is_in_a_list })
  }
}

// A yes about "a dog" shows that there is one, but a yes to "Is a dog a pet?" doesn't.
fn as_named(noun: Noun, question: Question, is_confirmed: Bool) -> Named {
  is_shown = is_confirmed and question.query is not :is_a(_, _) and not noun.is_only_thought_of()
  Named { noun, is_definite: noun != :whoever and (is_shown or question.definite.has(noun)) }
}

// Its nouns, in the order of the host's wording, with an owner just before what's owned.
fn in_order(question: Question) -> List<Noun> {
  var nouns = List<Noun>()
  if question.query is :is_a(noun, kind) { nouns += [noun, kind] }
  for said in question.query.statements() {
    nouns += spoken(idioms.as_spoken(said)) + (said.content.map(content => spoken(content)) else [])
  }

  if question.whoever is some(deed) {
    nouns = nouns.flat_map(noun => if noun == :whoever { [noun] + spoken(deed) } else { [noun] })
  }

  for owning in question.granted {
    if nouns.find(owning.object) is some(at) { nouns.insert(at, owning.actor) }
  }

  nouns
}

fn spoken(said: Event) -> List<Noun> {
  [said.actor, said.object] + said.details.map(detail => detail.noun)
}

// All of this kind in the last question that named any.
fn Namings.latest(self, kind: Noun) -> List<Naming> {
  fitting = @all.filter(each => @fits(each.named.noun, kind))
  last = fitting.last() else return []
  fitting.filter(each => each.question == last.question)
}

// "Whoever" passes for a person, and "whatever" for anything at all.
fn Namings.fits(self, noun: Noun, kind: Noun) -> Bool {
  if noun == :whoever {
    return kind.is_a(:person) or @describing?.is_whatever == true
  }

  if kind == :anything { noun.is_thing() } else { noun.is_a(kind) }
}

// What the "else" of `frame` leaves out. After "Did the cook love the butler?", "Did anyone else
// love the butler?" passes over him, since it names him itself. But it always leaves out one whose
// part has just been asked, as the cook's has in "Did the cook or the maid lose the cook's ring?"
pub fn Namings.left_out(self, kind: Noun, frame: Question, parts: [Part]) -> List<Named> {
  named_again = in_order(frame)
  just_asked = parts.filter(part => @asked.has(part.question.query)).filter_map(part => part.item)
  all = @latest(kind).map(each => each.named)
  var rest = all.filter(each => just_asked.has(each.noun) or not named_again.has(each.noun))
  for noun in just_asked {
    if all.all(each => each.noun != noun) { rest.push(Named { noun, is_definite: false }) }
  }

  if rest.is_empty() { all } else { rest }
}

// The one whose place a bare "Someone else?" takes.
pub fn Namings.model(self, kind: Noun) -> Noun? {
  named = @latest(kind).filter(each => each.named.noun != :whoever)
  (named.first_where(each => each.is_in_a_list) else named.last())?.named.noun
}

// Whether "Was anyone else involved?" asks if more than one person was. Right after several have
// been asked about, that would get a yes on their account.
pub fn Namings.is_headcount_open(self) -> Bool {
  not (@latest(:person) is [first, _, ..] and first.question == @roll_call)
}
