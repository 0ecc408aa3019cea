// Wordings that have to get the same answer, tried with every word that fits them.
import ./english/contexts { Context }
import ./english/inflection { gerund, participle, past }
import ./english/parser
import ./nouns { Noun }
import ./questions { Question }
import ./statements { event }
import ./verbs { Verb }

const opening = Context.new(event(:anything, :turn, :statue))

fn meaning(line: Str) -> Question? {
  some(parser.parse(line, opening)) catch _ { none }
}

fn listed(phrases: Str) -> List<Text> {
  phrases.split(',').filter(each => not each.is_blank()).map(each => "{each.trim()}")
}

// The lines that she understands differently from the first, or not at all.
fn strays(lines: [Text]) -> List<Text> {
  expected = meaning(lines[0])
  lines.filter(line => expected is none or meaning(line) != expected)
}

fn with_first_word(phrase: Str, form: fn(Str) -> Text) -> Text {
  first = phrase.cut(' ').0
  form(first) + phrase.trim_prefix(first)
}

fn wordings_of(verb: Verb, phrase: Str) -> List<Text> {
  target: Str = if verb == :believe {
    " that the goat slept"
  } else if verb.shape.has_object {
    " the goat"
  } else {
    ""
  }

  if phrase.strip_prefix("be ") is some(state) {
    return ["Was the maid {state}{target}?", "Has the maid been {state}{target}?"]
  }

  done = with_first_word(phrase, word => participle(word))
  lines: List<Text> = [
    "Did the maid {phrase}{target}?",
    "Has the maid {done}{target}?",
    "Was the maid {with_first_word(phrase, word => gerund(word))}{target}?",
    "The maid {with_first_word(phrase, word => past(word))}{target}, right?",
  ]

  if verb.shape.has_object and verb != :believe {
    lines + ["Was the goat {done} by the maid?"]
  } else {
    lines
  }
}

test "every phrase of every verb means the same, in each tense and voice" {
  found = Verb.all.filter(verb => not verb.phrases.is_empty()).flat_map(verb => {
    strays(listed(verb.phrases).flat_map(phrase => wordings_of(verb, phrase)))
  })

  // In English, too, these mean something else or nothing at all. But she can't follow the first.
  expect found == [
    "Was the maid missing the goat?",
    "Was the goat worried about by the maid?",
    "Was the goat worried by the maid?",
    "Was the maid poor the goat?",
    "Has the maid been poor the goat?",
    "Was the goat annoyed by the maid?",
    "Was the goat married by the maid?",
  ]
}

test "every name of every noun means the same, wherever it stands" {
  frame =
    each("Did the maid see any NOUN?", "Did any NOUN scare the maid?", "Was it near any NOUN?")
  for noun in Noun.all.filter(each => each != :whoever) {
    names = [noun.label()] + listed(noun.synonyms)
    expect strays(names.map(name => frame.replace("NOUN", name))) == []
  }
}
