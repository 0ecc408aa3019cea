// Puts a meaning back into English, so that the host can say what she took a question to mean.
part list_wording

import /src/groups { Form, Group, Misassumed, Others, Part }
import /src/nouns { Noun }
import /src/questions { Question }
import /src/statements { Detail, Event, Statement }
import ./idioms
import ./inflection { participle, past }
import ./lexicon

// `verb` is one word, in its plain form.
type Clause { subject: Text, verb: Text, rest: Text }

fn joined(parts: [Text]) -> Text { parts.filter(each => not each.is_empty()).join(" ") }

fn Clause.asked(self) -> Text {
  if @verb == "be" {
    joined(["Was", @subject, @rest])
  } else {
    joined(["Did", @subject, @verb, @rest])
  }
}

fn Clause.told(self) -> Text { joined([@subject, past(@verb), @rest]) }

fn Clause.foretold(self) -> Text {
  joined([@subject, "would", @verb, @rest]).replace("would be burning", "would burn")
}

pub fn as_question(question: Question) -> Text {
  full = as_cleft(question) else in_full(question)
  if question.is_whatever { return full }
  description = noun_phrase(:whoever, question)
  (start, some(rest)) = full.cut_text(description) else return full
  "{start}{description}{rest.replace(description, "that person")}"
}

fn in_full(question: Question) -> Text {
  match question.query {
    :whether(asked) => "{clause(asked, question).asked()}?"
    :alone(deed, _) => "{clause(deed, question).asked()} alone?"
    :because(effect, cause) =>
      "{clause(effect, question).asked()} because {as_cause(cause, question)}?"
    :earlier(first, second) =>
      "{clause(first, question).asked()} before {as_statement(second, question)}?"
    :several(kind) => "Was more than one {kind.label()} involved?"
    :is_a(noun, kind) => {
      described = if kind.is_quality() { kind.label() } else { indefinite(kind) }
      "Is {noun_phrase(noun, question)} {described}?"
    }
  }
}

// "Was it the cook who slept?", if that's the question's form and its wording names the doer.
fn as_cleft(question: Question) -> Text? {
  cleft = try question.cleft
  told: Text = match question.query {
    :whether(asked) => as_statement(asked, question)
    :alone(deed, _) => "{as_statement(deed, question)} alone"
    :because(effect, cause) =>
      "{as_statement(effect, question)} because {as_cause(cause, question)}"
    :earlier(first, second)
      if second.entails(cleft.deed) and second.seat_of(cleft.doer) is not none =>
        "{as_statement(second, question)} after {as_statement(first, question)}"
    :earlier(first, second) =>
      "{as_statement(first, question)} before {as_statement(second, question)}"
    :several(_) | :is_a(_, _) => return none
  }

  doer = noun_phrase(cleft.doer, question)
  (before, after) = try around(told, doer)
  "{joined(["Was it", doer, if cleft.says_who { "who" } else { "that" }, before, after])}?"
}

// The words on each side of the first place that the text has this phrase.
fn around(text: Str, phrase: Str) -> (Text, Text)? {
  padded = " {text} "
  (before, after) = padded.cut_text(" {phrase} ")
  (before.trim(), (try after).trim())
}

pub fn as_assumption(assumed: Statement, question: Question) -> Text {
  said = as_asked(assumed, question)
  cleft = question.cleft else return as_statement(said, question)
  as_statement(said, Question { ..question, definite: question.definite + cleft.definite })
}

// What "scare … on purpose" assumes is worded with "scare" too.
fn as_asked(assumed: Statement, question: Question) -> Statement {
  is_a_scare = assumed.event.verb == :fear
    and question.query.statements()
      .any(part => idioms.as_spoken(part).verb == :scare and part.entails(assumed))
  if is_a_scare { idioms.as_scaring(assumed.event).stated() } else { assumed }
}

// Words a part of the question.
pub fn as_statement(statement: Statement, question: Question) -> Text {
  clause(statement, question).told()
}

fn as_cause(cause: Statement, question: Question) -> Text {
  if cause.event.verb == :matter { return "of {noun_phrase(cause.event.actor, question)}" }
  as_statement(cause, question)
}

fn clause(statement: Statement, question: Question) -> Clause {
  literally(Statement { ..statement, event: idioms.as_spoken(statement) }, question)
}

fn literally(statement: Statement, question: Question) -> Clause {
  main = statement.event
  var built = if statement.content is some(content) {
    attitude(main, content, question)
  } else {
    core(main, question)
  }

  manner: Text = match main.manner {
    some(:on_purpose) => "on purpose"
    some(:by_accident) => "by accident"
    none => ""
  }

  built.rest =
    joined([built.rest] + main.details.map(each => detail_phrase(each, main, question)) + [manner])
  built
}

fn core(main: Event, question: Question) -> Clause {
  subject = noun_phrase(main.actor, question)
  target = noun_phrase(main.object, question)
  if main.verb is :exist | :go and main.detail(:source) is not none {
    return Clause { subject, verb: "come", rest: "" }
  }

  if main.verb == :exist {
    if main.details.any(each => each.role != :time) {
      return Clause { subject, verb: "be", rest: "" }
    }

    is_plain = main.actor is :anything | :person | :whoever or main.actor.is_quality()
    return Clause {
      subject: "there",
      verb: "be",
      rest: if is_plain { subject } else { indefinite(main.actor) },
    }
  }

  if main.verb == :act and main.actor == :anything {
    return Clause {
      subject,
      verb: "happen",
      rest: if main.object == :anything { "" } else { "to {target}" },
    }
  }

  (verb, particles) = usual_phrase(main)
  if not main.verb.shape.has_object { return Clause { subject, verb, rest: particles } }
  if verb == "be" and main.object == :anything {
    return Clause { subject, verb, rest: particles.cut_last(' ').0 }  // "Afraid of" loses its "of".
  }

  if verb != "be" and main.actor == :anything {
    // "Was the cook burning?" would ask whether she burned something.
    is_alight = main.verb == :burn and not main.object.is_creature()
    rest = if is_alight { "burning" } else { joined([participle(verb), particles]) }
    return Clause { subject: target, verb: "be", rest }
  }

  if main.verb.shape == :change and main.actor == main.object and main.actor.is_a(:object) {
    return Clause { subject, verb, rest: joined([particles, "by itself"]) }
  }

  is_unplaced = main.verb == :put and main.details.is_empty()
  Clause {
    subject,
    verb,
    rest: joined([particles, target, if is_unplaced { "somewhere" } else { "" }]),
  }
}

// The first word of the verb's usual phrase, and the rest of it.
fn usual_phrase(main: Event) -> (Text, Text) {
  verb = if main.verb == :whose { :have } else { main.verb }
  (first, rest) = verb.phrases.cut(',').0.cut(' ')
  (first, rest else "")
}

fn attitude(main: Event, content: Event, question: Question) -> Clause {
  is_infinitive = main.verb is :want | :forget | :tell
  is_own = is_infinitive and content.actor == main.actor

  // One's own aim has no subject, and any actor will keep it out of the passive.
  inner = literally(
    Event { ..content, actor: if is_own { :person } else { content.actor } }.stated(),
    question,
  )
  rest = if is_infinitive {
    joined([if is_own { "" } else { inner.subject }, "to", inner.verb, inner.rest])
  } else if main.verb is :fear | :foresee {
    "that {inner.foretold()}"
  } else {
    "that {inner.told()}"
  }

  subject = noun_phrase(main.actor, question)
  match main.verb {
    :fear => Clause { subject, verb: "be", rest: "afraid {rest}" }
    :foresee => Clause { subject, verb: "think", rest }
    else => Clause { subject, verb: usual_phrase(main).0, rest }
  }
}

fn detail_phrase(detail: Detail, main: Event, question: Question) -> Text {
  if detail == Detail { role: :location, noun: :outdoors } { return "outdoors" }
  preposition = match detail.role {
    :time => return "during the {detail.noun}"
    :location => location_word(detail.noun, main)
    :under => "under"
    :through => "through"
    :source => "from"
    :sake if main.verb is :bet | :play and detail.noun.is_creature() => "with"
    :sake if main.verb is :write | :give => "to"
    :sake => "for"
    :instrument => "with"
  }

  "{preposition} {noun_phrase(detail.noun, question)}"
}

const enclosures: [Noun] = [
  :place,
  :container,
  :liquid,
  :weather,
  :air,
  :stove,
  :tree,
  :car,
  :ladle,
]

fn location_word(noun: Noun, main: Event) -> Str {
  if main.verb is :move | :remove | :carry | :hurry and noun.is_a(:place) { return "to" }
  if main.verb == :dress or enclosures.any(kind => noun.is_a(kind)) { return "in" }
  if noun.is_a(:occasion) { "at" } else { "on" }
}

fn noun_phrase(noun: Noun, question: Question) -> Text {
  if noun == :whoever and question.whoever is some(described) {
    anonymous = Question { ..question, whoever: none }
    return as_statement(Event { ..described, actor: :whoever }.stated(), anonymous)
  }

  match noun {
    :whoever => if question.is_whatever { "whatever" } else { "whoever" }
    :anything => "something"
    :person => "someone"
    _ if noun.is_quality() => "something {noun}"
    _
      if question.definite.has(noun)
        or (noun.is_ambient() and noun is not :room | :building | :nature | :earthquake) =>
          "the {noun.label()}"
    else => indefinite(noun)
  }
}

const uncountable: [Noun] = [
  :magic,
  :furniture,
  :clothing,
  :jewelry,
  :money,
  :food,
  :cheese,
  :damage,
  :smoke,
  :air,
  :music,
  :blame,
]

fn indefinite(noun: Noun) -> Text {
  label = noun.label()
  is_stuff = noun.is_a(:liquid) or noun.is_a(:nature) or uncountable.has(noun)
  if is_stuff and noun is not :liquid | :drink | :earthquake { return label }
  if noun == :card { return "cards" }
  if "aeiou".has(label[0]) { "an {label}" } else { "a {label}" }
}
