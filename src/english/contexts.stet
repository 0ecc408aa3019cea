// What "he", "it" and "do it" mean at this point in the conversation. A Context is built only from
// the scene and from what has been said aloud.
import /src/groups { Group, Part }
import /src/nouns { Noun }
import /src/questions { Question }
import /src/statements { Event, Statement, event }
import /src/verbs { Verb }
import ./namings { Namings }

pub type Referent = named(Noun) | described(Event)

pub type Context {
  ending: Event,
  // The latest action that the host confirmed, and the person who was last in question.
  pub readonly deed: Event,
  agent: Referent?,
  // The latest statement that she confirmed, and the latest that she has denied since.
  topic: Statement,
  denied: Statement? = none,
  // Each noun appears once, and the most recent is last.
  mentioned: List<Noun>,
  // What the latest question had something spilled, dropped or thrown on.
  pub readonly struck: Noun? = none,
  // The one crack, stain, smoke, fire or noise that the latest question named, if it got a yes.
  pub readonly trace: Noun? = none,
  pub readonly namings: Namings = Namings.new(),
}

pub fn Context.new(take ending: Event) -> Context {
  Context {
    ending,
    deed: ending,
    agent: :described(ending),
    topic: ending.stated(),
    mentioned: [ending.object],
  }
}

pub fn Context.remember(edit self, question: Question, is_confirmed: Bool) {
  @namings.add(question, is_confirmed)
  @struck = last_struck(question, is_confirmed)
  @trace = if is_confirmed { only_trace(named_in(question)) } else { none }
  @take_in(question, is_confirmed)
}

fn Context.take_in(edit self, question: Question, is_confirmed: Bool) {
  if question.query is :is_a(noun, _) { @mention(noun) }
  for said in question.query.statements() {
    main = said.event
    for noun in [main.object, main.actor] {
      if is_confirmed or question.definite.has(noun) { @mention(noun) }
    }

    anonymous = said.replacing(noun => if noun == :whoever { :person } else { noun })
    if is_confirmed {
      @confirm(anonymous, is_same_agent: main.actor == :whoever)
    } else {
      @denied = anonymous
    }
  }
}

// It isn't told which parts were true, so no later pronoun can give that away.
pub fn Context.remember_group(edit self, group: Group, is_confirmed: Bool) {
  @namings.add_group(group, is_confirmed)
  @trace = if is_confirmed { only_trace(named_in_group(group)) } else { none }
  if group.form is :others(others) {
    @struck = last_struck(others.frame, is_confirmed)
    if is_confirmed and others.frame.query.statements() is [said] {
      @remember_unnamed(others.kind, said)
    } else {
      @take_in(others.frame, is_confirmed)
    }

    return
  }

  are_all_so = is_confirmed and group.form.is_and()
  @struck = group.parts.filter_map(part => last_struck(part.question, are_all_so)).last()
  if is_confirmed and not are_all_so and blurred(group.parts) is some((kind, said)) {
    @remember_unnamed(kind, said)
    return
  }

  for part in group.parts { @take_in(part.question, are_all_so) }
}

// The thing that this has something spilled, dropped or thrown on.
pub fn struck_in(main: Event) -> Noun? {
  if not main.verb.is_a_way_to(:spill) and main.verb != :drop { return none }
  main.details.first_where(
    each => each.role == :location and (each.noun.is_a(:object) or each.noun == :anything)
  )?.noun
}

// As with any pronoun, "a piano" can't be taken up after a no.
fn last_struck(question: Question, is_confirmed: Bool) -> Noun? {
  things = question.query.statements().filter_map(said => struck_in(said.content else said.event))
  things.last_where(thing => is_confirmed or question.definite.has(thing))
}

fn named_in(question: Question) -> List<Noun> {
  question.query.nouns()
    + (question.whoever.map(deed => deed.nouns()) else [])
    + question.marks_made
}

fn named_in_group(group: Group) -> List<Noun> {
  named = group.questions().flat_map(question => named_in(question))
  if group.form is :others(others) { named + others.left_out.map(each => each.noun) } else { named }
}

fn only_trace(named: [Noun]) -> Noun? {
  trace = try named.first_where(noun => noun.is_trace())
  if named.all(noun => noun == trace or not noun.is_trace()) { trace } else { none }
}

const broad_kinds: [Noun] = [:person, :animal, :alive, :tool, :object, :place, :time]

// What all of the parts say, with a kind in the list's place, as in "someone turned the statue".
fn blurred(parts: [Part]) -> (Noun, Statement)? {
  items = parts.filter_map(part => part.item)
  kind = broad_kinds.first_where(each => items.all(item => item.is_a(each))) else :anything
  vague = parts.filter_map(part => {
    item = try part.item
    (try part.question.query.statements().first()).replacing(noun => if noun == item {
      kind
    } else {
      noun
    })
  })

  if vague.size == parts.size and vague.all(each => each == vague[0]) {
    (kind, try vague.first())
  } else {
    none
  }
}

// Takes in that this is so of one of a kind, who hasn't been named.
fn Context.remember_unnamed(edit self, kind: Noun, said: Statement) {
  may_be_a_person = kind.is_a(:person) or kind == :alive
  if may_be_a_person { @mentioned.retain(each => not each.is_a(:person)) }
  @take_in(Question { query: :whether(said) }, is_confirmed: true)
  main = said.event
  if not may_be_a_person or main.actor != kind { return }

  // "Whoever" can't tell one person from the rest by a thought, or by having been there.
  is_telling = said.content is none and main.verb is not :exist | :matter
  @agent = if is_telling { :described(event(:anything, main.verb, main.object)) } else { none }
}

fn Context.mention(edit self, noun: Noun) {
  @mentioned.retain(each => each != noun)
  @mentioned.push(noun)
}

fn Context.confirm(edit self, said: Statement, is_same_agent: Bool) {
  main = said.event
  is_deed = main.verb.shape.is_action and not main.verb.is_vague() and said.content is none
  if is_deed { @deed = event(main.actor, main.verb, main.object) }
  if main.actor.is_a(:person) and not main.actor.is_general() {
    @agent = :named(main.actor)
  } else if main.actor.is_a(:person)
      and not main.verb.is_vague()
      and said.content is none
      and not is_same_agent {
    @agent = :described(event(:anything, main.verb, main.object))
    @mentioned.retain(each => not each.is_a(:person))
  }

  @topic = said
  @denied = none
}

// Whom "he", "she" or "they" means, where `kind` is :man, :woman or :person.
pub fn Context.somebody(self, kind: Noun, other_than: Noun?) -> Referent? {
  latest =
    @mentioned.last_where(each => each.is_a(kind) and not each.is_general() and each != other_than)
  if kind != :person and latest is some(noun) { return :named(noun) }
  if @agent is some(:named(noun)) and (not noun.is_a(kind) or noun == other_than) {
    none
  } else {
    @agent
  }
}

// After a verb that has been used before, "it" is that verb's object again.
pub fn Context.usual_object(self, verb: Verb?) -> Noun? {
  used = try verb
  if used.is_vague() { return none }
  for known in [@deed, @ending] {
    if known.verb.is_a_way_to(used) and known.object != :anything { return known.object }
  }

  none
}

// What "it" means when the question gives no better clue.
pub fn Context.something(self, other_than: Noun?) -> Noun? {
  @mentioned.last_where(each => (each.is_a(:object) or each.is_a(:animal)) and each != other_than)
}

// What "Was it the cook?" asks. A fragment, such as "The cook?", can echo any kind of question.
pub fn Context.guess(self, noun: Noun, is_fragment: Bool) -> Statement {
  if noun.is_a(:time) { return @deed.plus(:time, noun).stated() }
  narrower = @narrowed(noun)
  if @denied is some(last) and (narrower is none or not last.entails(@topic)) {
    if (is_fragment or last.event.verb.shape.is_action) and swapped(last, noun) is some(again) {
      return again
    }
  }

  if narrower is some(found) { return found }
  if is_fragment and swapped(@topic, noun) is some(again) { return again }
  if noun.is_a(:place) {
    @deed.plus(:location, noun).stated()
  } else {
    Event { ..@deed, actor: noun }.stated()
  }
}

// After "Did she lose something?", "it" is whatever she lost.
pub fn Context.has_unnamed_object(self) -> Bool {
  main = @topic.content else @topic.event
  main.verb.shape.is_action and main.verb.shape.has_object and main.object == :anything
}

// The topic, with this noun in place of something that it left open.
pub fn Context.narrowed(self, noun: Noun) -> Statement? {
  blank = @topic.nouns().last_where(each => {
    describes_it = noun.is_quality() and not each.is_a(:person)
    each.is_general() and (noun.is_a(each) or likeness(each, noun) > 0 or describes_it)
  })

  if blank is some(vague) { return with_swap(@topic, vague, noun) }
  if @topic.content is some(content) {
    return Statement { ..@topic, content: try filled(content, noun) }
  }

  (try filled(@topic.event, noun)).stated()
}

fn filled(main: Event, noun: Noun) -> Event? {
  lacks_object = main.object == :anything and main.verb.shape.has_object
  if main.actor == :anything and (noun.is_creature() or not lacks_object) {
    return event(noun, main.verb, main.object)
  }

  if lacks_object { event(main.actor, main.verb, noun) } else { none }
}

// The statement, with this noun in place of the one that's most like it.
fn swapped(said: Statement, noun: Noun) -> Statement? {
  closest =
    try said.nouns().filter(each => not each.is_general()).max_by(each => likeness(each, noun))
  if likeness(closest, noun) > 0 { with_swap(said, closest, noun) } else { none }
}

fn likeness(a: Noun, b: Noun) -> Int {
  Noun.all.count(
    kind => kind != :anything and not kind.is_quality() and a.is_a(kind) and b.is_a(kind)
  )
}

// Leaves out how and when, which would turn a wrong guess into a false assumption.
fn with_swap(said: Statement, from: Noun, to: Noun) -> Statement {
  var changed = said.replacing(each => if each == from { to } else { each })
  changed.event.manner = none
  changed.event.details.retain(
    detail => detail.noun == to or detail.role is not :instrument | :time
  )
  changed
}
