// "Someone other than the duchess" is an "or" over the rest of that kind. The question is read once
// with each noun that could stand there, and the host picks out those that her story has.
part of parser

// `at` is where the phrase begins. With "else" or "another", it doesn't name any that are left out.
data Exclusion { at: Int, kind: Noun, left_out: List<Noun> = [] }

// It's none if the line isn't one question with such a phrase in it.
fn about_others(line: Str, context: Context) -> Inquiry? {
  words = Sentence.new(line)
  var parser = Parser { words, context }
  var frame = parser.question() catch _ { return none }
  phrase = try parser.others
  if frame.query is :because(_, _) | :earlier(_, _) { fail Puzzlement.two_questions }

  // "Did anyone else play a part?" asks what "Was anyone else involved?" does.
  is_recalled = phrase.left_out.is_empty()
  if is_recalled
      and phrase.kind == :person
      and frame.query == :whether(event(:person, :matter).stated())
      and context.namings.is_headcount_open() {
    return :plain(Question { query: :several(:person) })
  }

  // What makes no sense of one of them, as "Did she run the statue?" doesn't, isn't so of that one.
  parts = Noun.all.filter(noun => is_among(phrase, noun)).filter_map(noun => {
    var reader = Parser { words, context, stand_in: noun }
    some(Part { ..reader.as_part(noun), item: noun }) catch _ { none }
  })

  left_out = if is_recalled {
    context.namings.left_out(phrase.kind, frame, parts)
  } else {
    phrase.left_out.map(noun => Named { noun, is_definite: frame.definite.has(noun) })
  }

  if left_out.is_empty() { fail Puzzlement.ambiguous(another(phrase.kind)) }
  if parts.is_empty() { fail Puzzlement.unclear }
  if frame.whoever is none
      and left_out.any(each => each.noun == :whoever)
      and context.namings.describing is some(earlier) {
    frame = with_whoever(frame, earlier)
  }

  :group(Group { form: :others(Others { kind: phrase.kind, left_out, frame }), parts })
}

// The frame, with :whoever described as in the earlier question.
fn with_whoever(take frame: Question, earlier: Question) -> Question {
  named = earlier.whoever.map(deed => deed.nouns()) else []
  Question {
    ..frame,
    definite: Noun.all.filter(
      noun => frame.definite.has(noun) or (earlier.definite.has(noun) and named.has(noun))
    ),
    whoever: earlier.whoever,
    is_whatever: earlier.is_whatever,
  }
}

fn another(kind: Noun) -> Text {
  if kind == :person { return "someone else" }
  if kind == :anything or kind.is_quality() { "something else" } else { "another {kind.label()}" }
}

// "Anything other than the pig" may be an animal, but otherwise "anything" is a thing.
fn is_among(others: Exclusion, noun: Noun) -> Bool {
  if noun.is_general() { return false }
  if others.kind != :anything { return noun.is_a(others.kind) }
  noun.is_thing() or (noun.is_a(:animal) and others.left_out.any(each => each.is_a(:animal)))
}

// Reads nothing unless such a phrase is here.
fn Parser.other_one(edit self) -> Noun? {
  at = @words.position()
  is_another = @words.skip(:another)
  _ = is_another or @words.skip(:indefinite)
  kind = @head()
  is_else = @words.skip(:besides)
  has_exceptions = @words.skip(:other_than)
  if kind is none or not (is_another or is_else or has_exceptions) {
    @words.rewind(at)
    return none
  }

  if @others is some(first) and first.at != at { fail Puzzlement.two_questions }
  if @is_describing { fail Puzzlement.unclear }
  var phrase = Exclusion { at, kind: try kind }
  @others = phrase
  if has_exceptions { phrase.left_out = @exceptions() }
  @others = phrase
  @stand_in else phrase.kind
}

// What follows "other than". Names that follow the first are a list only if an "or" comes too.
fn Parser.exceptions(edit self) -> List<Noun> {
  _ = @words.skip(:correlative)
  first = @noun_phrase() else fail @stuck()
  var nouns: List<Noun> = [first], settled = 1, joiners = Set<Text>(), trial = copy self
  loop {
    is_joined = trial.words.sees(:conjunction)
    if is_joined and trial.words.next_word() is some(word) { joiners.add(word) }
    _ = trial.words.skip(:then)
    is_bare = trial.words.is_at(lexicon.things)
    noun = trial.noun_phrase() else break
    if is_bare and @definite.has(first) and not noun.is_general() {
      trial.definite.push_unique(noun)
    }

    nouns.push_unique(noun)
    if is_joined {
      settled = nouns.size
      self = copy trial
    }
  }

  if joiners.size > 1 { fail Puzzlement.two_questions }
  nouns[..settled]
}

// A pronoun has to mean the same whoever is standing in, so it goes by the kind that was typed.
fn Parser.as_typed(self, noun: Noun) -> Noun {
  if noun == @stand_in and @others is some(phrase) { phrase.kind } else { noun }
}

fn Parser.typed_subject(self) -> Noun? { @subject.map(noun => @as_typed(noun)) }

// "Was it someone other than the cook?" asks of the others what "Was it the cook?" would ask of
// her.
fn Parser.guess(self, noun: Noun, is_fragment: Bool) -> Statement {
  phrase = @others else return @context.guess(noun, is_fragment)
  model = phrase.left_out.first() else @context.namings.model(phrase.kind) else phrase.kind
  @context.guess(model, is_fragment).replacing(each => if each == model { noun } else { each })
}
