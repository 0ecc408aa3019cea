// Words several parts as one sentence, by wording each and saying what they share only once.
part of wording

// A part, or something that it assumes, in words. `subject` is those that name the one it's about.
data Worded { text: Text, subject: Text, part: Part }

// Those words, cut on each side of what the other parts have something else for.
data Slot { before: Text, item: Text, after: Text = "" }

pub fn group_as_question(group: Group) -> Text {
  if group.form is :others(others) {
    part = example(others, group.parts) else return as_question(others.frame)
    return "{of_the_others(part_in_words(part), others) else as_question(others.frame).trim_suffix("?")}?"
  }

  "{as_one(group.parts.map(part => part_in_words(part)), group.form)}?"
}

// Says that at least one of these is so.
pub fn any_as_assumption(assumed: [Misassumed], form: Form) -> Text {
  each_alone = assumed.map(each => {
    question = each.part.question
    Worded {
      text: as_assumption(each.statement, question),
      subject: clause(as_asked(each.statement, question), question).subject,
      part: each.part,
    }
  })

  // The same may be assumed of each of the others.
  if form is :others(others)
      and example(others, assumed.map(each => each.part)) is some(part)
      and assumed.find_where(each => each.part.item == part.item) is some(at)
      and assumed.all(each => is_said_of(each, assumed[at]))
      and of_the_others(each_alone[at], others) is some(text) {
    return text
  }

  as_one(each_alone, :either)
}

fn is_said_of(one: Misassumed, model: Misassumed) -> Bool {
  item = one.part.item else return false
  one.statement
    == model.statement.replacing(noun => if noun == model.part.item { item } else { noun })
}

// A part whose item the question doesn't otherwise name. One that's left out reads best, as it's
// "in the bowl" but "on the statue".
fn example(others: Others, parts: [Part]) -> Part? {
  named = others.frame.query.nouns() + (others.frame.whoever.map(deed => deed.nouns()) else [])
  fitting = parts.filter(part => part.item is some(item) and not named.has(item))
  fitting.first_where(part => others.left_out.any(each => each.noun == part.item))
    else fitting.first()
}

// The words, with "someone other than…" in place of their part's item.
fn of_the_others(words: Worded, others: Others) -> Text? {
  slot = without_repeats(try noun_slot(words), words.part)
  names = others.left_out.map(each => {
    if each.is_definite { "the {each.noun.label()}" } else { noun_phrase(each.noun, others.frame) }
  })

  is_nameless = others.kind is :anything | :person or others.kind.is_quality()
  kind = if is_nameless { noun_phrase(others.kind, others.frame) } else { indefinite(others.kind) }
  joined([slot.before, kind, "other than", series(names, "or"), slot.after])
}

// The passive would leave out a "something" that the parts share, so this has "someone" stand in.
fn done_by_something(part: Part) -> Text? {
  :whether(said) = part.question.query else return none
  is_unnamed = part.doer == :actor and said.event.actor == :anything
  if not is_unnamed or said.content is not none or part.question.cleft is not none { return none }
  active = Question {
    ..part.question,
    query: :whether(Event { ..said.event, actor: :person }.stated()),
  }

  (before, after) = try around(as_question(active).trim_suffix("?"), "someone")
  joined([before, "something", after])
}

fn part_in_words(part: Part) -> Worded {
  if done_by_something(part) is some(text) { return Worded { text, subject: "something", part } }
  question = part.question
  subject: Text = if question.cleft is some(cleft) {
    if cleft.says_who { "who" } else { "that" }
  } else if question.query.statements().first() is some(said) {
    clause(said, question).subject
  } else {
    ""
  }

  Worded { text: as_question(question).trim_suffix("?"), subject, part }
}

fn as_one(all: [Worded], form: Form) -> Text {
  // Only with "and then" does it matter that a part comes twice.
  distinct = if form is :in_turn {
    copy all
  } else {
    Map.of(all, each => (each.text, each)).values()
  }

  if distinct is [only] { return only.text }
  joiner = match form {
    :both => "and"
    :in_turn => "and then"
    :either | :others(_) => "or"
  }

  if shared_frame(distinct) is some(slots) {
    items = series(slots.map(slot => slot.item), joiner)
    frame = if form.is_and() { in_the_plural(slots[0]) } else { slots[0] }
    return joined([frame.before, items, frame.after])
  }

  // These have too little in common, so each is given whole.
  rest = distinct[1..].map(each => each.text.first_bytes(1).lower_ascii() + each.text[1..])
  ([distinct[0].text] + rest).join(", {joiner} ")
}

// "A, B or C"
pub fn series(items: [Text], joiner: Str) -> Text {
  last = items.last() else return "none"
  if items.size == 1 { last } else { "{items[..items.size - 1].join(", ")} {joiner} {last}" }
}

// A slot for each, if there's a way to cut them that leaves the same words around every item.
fn shared_frame(all: [Worded]) -> List<Slot>? {
  are_deeds = all.all(each => each.part.item is none)
  slots = all.filter_map(each => if are_deeds { deed_slot(each) } else { noun_slot(each) })
  if slots.size < all.size { return none }
  ways = [
    slots,
    slots.map(slot => with_preposition(slot)),
    List.filled_by(all.size, at => without_repeats(slots[at], all[at].part)),
  ]
  ways.first_where(
    way => way.all(slot => slot.before == way[0].before and slot.after == way[0].after)
  )
}

fn deed_slot(deed: Worded) -> Slot? {
  (before, after) = try around(deed.text, deed.subject)
  Slot { before: joined([before, deed.subject]), item: after }
}

fn noun_slot(naming: Worded) -> Slot? {
  noun = try naming.part.item
  label = noun.label()
  for item in [noun_phrase(noun, naming.part.question), indefinite(noun), "the {label}", label] {
    if around(naming.text, item) is some((before, after)) { return Slot { before, item, after } }
  }

  none
}

// As in "in the hall or on the statue".
fn with_preposition(slot: Slot) -> Slot {
  (before, some(word)) = slot.before.cut_last(' ') else return slot
  if lexicon.prepositions.has(word) {
    Slot { ..slot, before, item: "{word} {slot.item}" }
  } else {
    slot
  }
}

// As in "Did the cook or the maid think that that person saw a ghost?"
fn without_repeats(slot: Slot, part: Part) -> Slot {
  pronoun = if part.item is some(noun) and noun.is_a(:person) { "that person" } else { "it" }
  Slot { ..slot, after: " {slot.after} ".replace(" {slot.item} ", " {pronoun} ").trim() }
}

fn in_the_plural(slot: Slot) -> Slot {
  if slot.before == "Was" { return Slot { ..slot, before: "Were" } }
  if slot.before == "Is" { return Slot { ..slot, before: "Are" } }
  for lead in ["", "who ", "that "] {
    if slot.after.strip_prefix("{lead}was ") is some(rest) {
      return Slot { ..slot, after: "{lead}were {rest}" }
    }
  }

  slot
}
