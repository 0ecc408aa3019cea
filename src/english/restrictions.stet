// "Just the duchess" means "only the duchess", which she can't follow. Any other "just" is idle, so
// a line is read without it, and then checked here. That needs the line as it was typed, since a
// Sentence has no idle words.
part of parser

// `asked` is what the line was read as, if anything.
fn has_a_restriction(line: Str, context: Context, asked: [Question]) -> Bool {
  pieces = sentences.cut_at(line, "just")
  if pieces.size == 1 { return false }
  uses = Uses.of(asked)
  any at in 1..pieces.size {
    starts_with_a_name(pieces[at], context) and not uses.explains(pieces[at - 1], pieces[at])
  }
}

// Whether a person, an animal, a thing or a place comes first.
fn starts_with_a_name(words: Sentence, context: Context) -> Bool {
  var ahead = Parser { words, context, may_have_others: true }
  var as_event = copy ahead
  found = ahead.noun_phrase() catch _ { return true }
  noun = found else return false

  // "Love" is an event, but "a love letter" is a thing.
  is_event = as_event.happening() is not none and as_event.words.position() > ahead.words.position()
  begins_a_clause = words.sees(:that)
    and ahead.words.position() == 1
    and (ahead.sees_noun_phrase() or ahead.words.sees(:there))
  not (noun.is_a(:time) or is_event or begins_a_clause)
}

// The words of a line that could have been nouns, as "crack", "stone" and "rain" could, and
// weren't.
data Uses {
  is_read: Bool,
  verbs: Set<Verb> = Set(),
  qualities: Set<Noun> = Set(),
  rains: Bool = false,
}

fn Uses.of(asked: [Question]) -> Uses {
  var uses = Uses { is_read: not asked.is_empty() }
  for question in asked {
    if question.query is :is_a(_, kind) and kind.is_quality() { uses.qualities.add(kind) }
    for said in question.events() {
      uses.verbs.add(said.verb)
      if said.verb == :exist and said.actor.is_a(:weather) { uses.rains = true }
    }
  }

  uses
}

// Whether the word between these is such a one. If the line wasn't read, it may have been.
fn Uses.explains(self, before: Sentence, after: Sentence) -> Bool {
  var words = copy after
  _ = words.skip(:negation)
  if words.peek(lexicon.things) is some(noun) {
    if noun.is_quality() and (@qualities.has(noun) or not @is_read) { return true }
    if noun.is_a(:weather) and before.words.last() == "it" { return @rains or not @is_read }
  }

  [words.peek(lexicon.actives), words.peek(lexicon.gerunds), words.peek(lexicon.states)].any(
    found => found is some(verb) and (@verbs.has(verb) or not @is_read)
  )
}
