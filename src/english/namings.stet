// Whom and what the answered questions have named, which is what "else" and "another" leave out.
import /src/groups { Group, Named }
import /src/nouns { Noun }
import /src/questions { Question }
import /src/statements { Event }

// The items of one list have the same `spot`.
data Naming { named: Named, question: Int, spot: Int }

// Each noun appears once, and the most recent is last.
pub type Namings { all: List<Naming> = [], questions: Int = 0, spots: Int = 0 }

pub fn Namings.new() -> Namings { Namings {} }

pub fn Namings.add(edit self, question: Question, is_confirmed: Bool) {
  @questions += 1
  for noun in in_order(question) { @add_spot([as_named(noun, question, is_confirmed)]) }
}

pub fn Namings.add_group(edit self, group: Group, is_confirmed: Bool) {
  if group.form is :others(others) {
    @add(others.frame, is_confirmed)
    @add_spot(others.left_out)
    return
  }

  @questions += 1
  are_all_so = is_confirmed and group.form is :both
  var items = List<Named>()
  for part in group.parts {
    if part.item is some(item) { items.push_unique(as_named(item, part.question, are_all_so)) }
  }

  for part in group.parts {
    for noun in in_order(part.question) {
      if noun == part.item {
        @add_spot(items)
      } else {
        @add_spot([as_named(noun, part.question, are_all_so)])
      }
    }
  }
}

fn Namings.add_spot(edit self, nouns: [Named]) {
  @spots += 1
  for named in nouns {
    if named.noun.is_general() { continue }
    @all.retain(each => each.named.noun != named.noun)
    @all.push(Naming { named, question: @questions, spot: @spots })
  }
}

// A yes about "a dog" shows that there is one, but a yes to "Is a dog a pet?" doesn't.
fn as_named(noun: Noun, question: Question, is_confirmed: Bool) -> Named {
  is_shown = is_confirmed and question.query is not :is_a(_, _) and not noun.is_only_thought_of()
  Named { noun, is_definite: is_shown or question.definite.has(noun) }
}

// Its nouns, in the order of the host's wording, with an owner just before what's owned.
fn in_order(question: Question) -> List<Noun> {
  var nouns = question.whoever.map(deed => spoken(deed)) else []
  if question.query is :is_a(noun, kind) { nouns += [noun, kind] }
  for said in question.query.statements() {
    nouns += spoken(said.event) + (said.content.map(content => spoken(content)) else [])
  }

  for owning in question.granted {
    if nouns.find(owning.object) is some(at) { nouns.insert(at, owning.actor) }
  }

  nouns
}

fn spoken(said: Event) -> List<Noun> {
  [said.actor, said.object] + said.details.map(detail => detail.noun)
}

// The one or the list of this kind that was last named. After "Did the cook love the butler?", the
// "else" of "Did anyone else love the butler?" passes over him, since he's among the `named_again`.
pub fn Namings.latest(self, kind: Noun, named_again: [Noun] = []) -> List<Named> {
  fitting = @all.filter(each => if kind == :anything {
    each.named.noun.is_thing()
  } else {
    each.named.noun.is_a(kind)
  })

  last = fitting.last() else return []
  chosen = fitting.last_where(
    each => each.question == last.question and not named_again.has(each.named.noun)
  ) else last
  fitting.filter(each => each.spot == chosen.spot).map(each => each.named)
}
