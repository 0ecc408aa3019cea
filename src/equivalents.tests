// Wordings that have to get the same answer, tried with every word that fits them.
import ./deeds { told_clauses }
import ./english/contexts { Context }
import ./english/inflection { gerund, participle, past }
import ./english/parser
import ./english/wording
import ./host
import ./nouns { Noun }
import ./plays { answer_to, reply_at, verdict, verdict_at }
import ./plot/plot
import ./questions { Question }
import ./samples { showcase }
import ./statements { Statement, event }
import ./stories { Story }
import ./verbs { Verb }

const opening = Context.new(event(:anything, :turn, :statue))

fn meaning(line: Str) -> Question? {
  some(parser.parse(line, opening)) catch _ { none }
}

fn listed(phrases: Str) -> List<Text> {
  phrases.split(',').filter(each => not each.is_blank()).map(each => "{each.trim()}")
}

// The lines that she understands differently from the first, or not at all.
fn strays(lines: [Text]) -> List<Text> {
  expected = meaning(lines[0])
  lines.filter(line => expected is none or meaning(line) != expected)
}

fn with_first_word(phrase: Str, form: fn(Str) -> Text) -> Text {
  first = phrase.cut(' ').0
  form(first) + phrase.trim_prefix(first)
}

fn wordings_of(verb: Verb, phrase: Str) -> List<Text> {
  target: Str = if verb == :believe {
    " that the goat slept"
  } else if verb.shape.has_object {
    " the goat"
  } else {
    ""
  }

  if phrase.strip_prefix("be ") is some(state) {
    return ["Was the maid {state}{target}?", "Has the maid been {state}{target}?"]
  }

  done = with_first_word(phrase, word => participle(word))
  lines: List<Text> = [
    "Did the maid {phrase}{target}?",
    "Has the maid {done}{target}?",
    "Was the maid {with_first_word(phrase, word => gerund(word))}{target}?",
    "The maid {with_first_word(phrase, word => past(word))}{target}, right?",
  ]

  if verb.shape.has_object and verb != :believe {
    lines + ["Was the goat {done} by the maid?"]
  } else {
    lines
  }
}

test "every phrase of every verb means the same, in each tense and voice" {
  found = Verb.all.filter(verb => not verb.phrases.is_empty()).flat_map(verb => {
    strays(listed(verb.phrases).flat_map(phrase => wordings_of(verb, phrase)))
  })

  // In English, too, these mean something else or nothing at all. But she can't follow the first.
  expect found == [
    "Was the maid missing the goat?",
    "Was the goat worried about by the maid?",
    "Was the goat worried by the maid?",
    "Was the maid poor the goat?",
    "Has the maid been poor the goat?",
    "Was the goat annoyed by the maid?",
    "Was the goat married by the maid?",
  ]
}

test "every name of every noun means the same, wherever it stands" {
  frame =
    each("Did the maid see any NOUN?", "Did any NOUN scare the maid?", "Was it near any NOUN?")
  for noun in Noun.all.filter(each => each != :whoever) {
    names = [noun.label()] + listed(noun.synonyms)
    expect strays(names.map(name => frame.replace("NOUN", name))) == []
  }
}

// Each line is one question, put with different verbs or from the other side. Each word in capitals
// is filled in with everything of its sort in the chain, and with something that's outside it.
const converses = """
  Was THING taken out of PLACE? Did THING leave PLACE? Did THING go out of PLACE?
  Did WHO take THING from the house? Did WHO move THING out of the house?
  Was the goldfish taken out of VESSEL? Did the goldfish leave VESSEL?
  Did WHO leave PLACE? Did WHO go out of PLACE? Did WHO go away from PLACE?
  Did WHO go to PLACE? Was WHO in PLACE? Did WHO visit PLACE?
  Did WHO escape from PLACE? Did WHO get out of PLACE?
  Was THING in PLACE? Did PLACE contain THING?
  Did THING move? Was THING moved?
  Was THING cracked? Did THING have a crack? Was there a crack in THING? Did THING break?
  Was THING stained? Did THING have a stain? Was there a stain on THING? Was THING dirty?
  Was THING damaged? Was there damage to THING? Did THING have any damage?
  Was THING burned? Did THING catch fire? Was THING on fire?
  Was THING soaked? Did THING get wet?
  Did WHO crack THING? Did WHO make a crack in THING?
  Did WHO stain THING? Did WHO make a stain on THING?
  Did WHO make a noise? Did a noise come from WHO?
  Did THING make smoke? Did smoke come from THING?
  Did VESSEL leak? Did something leak from VESSEL?
  Did VESSEL overflow? Did something overflow from VESSEL?
  Did WHO own THING? Did THING belong to WHO?
  Was THING missing? Did someone lose THING?
  Was THING used? Did someone use THING?
  Did WHO scare OTHER? Was OTHER afraid of WHO?
  Did WHO trip OTHER? Did OTHER trip over WHO?
  Did WHO make a bet with OTHER? Did OTHER make a bet with WHO?
  Was WHO the ghost? Was the ghost WHO? Was WHO mistaken for the ghost?
  Was WHO the burglar? Was the burglar WHO? Was WHO mistaken for the burglar?
  """

fn fits(blank: Str, noun: Noun) -> Bool {
  not noun.is_general() and match blank {
    "THING" => noun.is_a(:object) and not noun.is_a(:liquid)
    "VESSEL" => noun.is_a(:container)
    "PLACE" => noun.is_a(:place)
    else => noun.is_creature()
  }
}

fn fillings(story: Story, blank: Str) -> List<Noun> {
  present = story.cast(:anything).filter(noun => fits(blank, noun))
  involved = present.filter(noun => story.holds(event(noun, :matter).stated()))
  outsider = (present + Noun.all.filter(noun => fits(blank, noun))).first_where(
    noun => not involved.has(noun)
  )
  involved + [outsider else panic("no chain has everything of one sort")]
}

fn disagreements(story: Story) -> List<Text> {
  var rows = converses.lines().map(row => "{row}")
  for blank in ["WHO", "OTHER", "THING", "VESSEL", "PLACE"] {
    nouns = fillings(story, blank)
    rows = rows.filter(row => not row.contains(blank))
      + rows
        .filter(row => row.contains(blank))
        .flat_map(row => nouns.map(noun => row.replace(blank, "the {noun}")))
  }

  rows.filter(row => {
    answers =
      row.split_text("? ").map(line => meaning(line).map(question => host.answer(story, question)))
    answers.any(given => given is none or given != answers[0])
  })
}

test "a question gets the same answer from either side, about anyone and anything" {
  expect disagreements(plot.generate(each(showcase))) == []
}

fn pronoun_for(noun: Noun) -> Str? {
  if noun.is_general() { return none }
  if noun.is_a(:man) { return "he" }
  if noun.is_a(:woman) { return "she" }
  if noun.is_a(:object) or noun.is_a(:animal) { "it" } else { none }
}

// A question about both, and the same with a pronoun for whatever the second has in common with the
// first. There are none where the pronoun could stand for two things.
fn with_pronouns(first: Statement, second: Statement) -> List<Text> {
  named = first.nouns() + second.nouns()
  line = wording.as_question(Question { query: :earlier(first, second), definite: named })
  (start, some(rest)) = line.cut_text(" before ") else return []
  [line] + second.nouns().filter_map(noun => {
    pronoun = try pronoun_for(noun)
    has_rival = named.any(other => other != noun and pronoun_for(other) == pronoun)

    // The scene has the statue turned, so that's a rival for the "it" of "moved it".
    recalls_scene = pronoun == "it" and Verb.turn.is_a_way_to(second.event.verb)
    if has_rival or recalls_scene or not first.nouns().has(noun) { return none }
    "{start} before {rest.replace("the {noun}", pronoun)}"
  })
}

test "a pronoun means the only one of its sort in the question, wherever that stands" {
  told = told_clauses(plot.generate(each(showcase)))
  groups = told.flat_map(first => told.map(second => with_pronouns(first, second)))
  expect groups.filter(lines => lines.size > 1).flat_map(lines => strays(lines)) == []
}

test "his, her, its and their say whose a thing is, just as a name does" {
  (owner, pronoun) =
    each(("the vicar", "his"), ("the cook", "her"), ("the goat", "its"), ("someone", "their"))
  frame = each(
    "Did OWNER see WHOSE NOUN?",
    "Did OWNER want to hide WHOSE own NOUN?",
    "Did OWNER fall because WHOSE NOUN was missing?",
    "Did it rain after OWNER came with WHOSE NOUN?",
  )

  for noun in Noun.all.filter(each => each is not :anything | :whoever) {
    line = frame.replace("OWNER", owner).replace("NOUN", noun.label())
    expect strays([line.replace("WHOSE", "{owner}'s"), line.replace("WHOSE", pronoun)]) == []
  }
}

// What can follow "Did the cook", with room for any deed.
const continuations = [
  "DEED",
  "want to DEED",
  "want someone to DEED",
  "tell the maid to DEED",
  "sleep so that the maid would DEED",
  "sleep because the maid did DEED",
  "sleep before the maid did DEED",
  "think that the maid would DEED",
]

fn deed_phrases() -> List<Text> {
  Verb.all.filter(verb => verb.shape == :deed).map(verb => "{verb.phrases.cut(',').0} the goat")
}

test "no negative at the start of a question changes its meaning" {
  rest = each(continuations)
  for deed in deed_phrases() {
    lines = ["Did", "Didn't", "So, didn't", "Well, hmm, couldn't", "Can't", "Won't"].map(
      start => "{start} the cook {rest.replace("DEED", deed)}?"
    )
    expect strays(lines) == []
  }
}

test "nobody is said to want to hide what they wanted someone to see or find" {
  line = each(
    "Did the cook not sleep so that the maid would VERB the goat?",
    "Did the cook not tell the maid to VERB the goat?",
    "Did nobody sleep because the cook wanted the maid to VERB the goat?",
  ).replace("VERB", each("see", "find"))
  parts = meaning(line)?.query.statements() else []
  expect parts.filter(part => part.content?.verb == :hide) == []
}

test "to ask whether any of a kind is a certain thing is to ask whether there is one" {
  kind = each(
    Noun.all.filter(
      noun => noun.is_general() and not noun.is_quality() and noun is not :anything | :whoever
    )
  )
  for noun in Noun.all.filter(each => each != kind and each.is_a(kind)) {
    lines = ["Was there any", "Is any KIND a", "Was some KIND a", "Was one of the KIND a"].map(
      start => "{start.replace("KIND", kind.label())} {noun.label()}?"
    )
    expect strays(lines) == []
  }
}

test "a question of kind is never about being a time, or being anything at all" {
  for noun in Noun.all.filter(each => each != :whoever) {
    for word in [noun.label()] + listed(noun.synonyms) {
      if meaning("Is the stable {word}?")?.query is some(:is_a(_, kind)) {
        expect (word, kind == :anything or kind.is_a(:time)) == (word, false)
      }
    }
  }
}

test "to make a thing wet, dirty or clean is to do that to it" {
  (state, verb) = each(("wet", "soak"), ("damp", "soak"), ("dirty", "stain"), ("clean", "clean"))
  frame = each(
    "Did the cook DEED?",
    "Did the cook deliberately DEED?",
    "Did the cook want to DEED?",
    "Did the rain DEED in the hall?",
  )
  for noun in Noun.all.filter(each => each.is_a(:object) or each.is_a(:animal)) {
    deeds = ["{verb} the {noun.label()}", "make the {noun.label()} {state}"]
    expect strays(deeds.map(deed => frame.replace("DEED", deed))) == []
  }
}

test "to let a person in is to meet them, and to let anything else in isn't" {
  frame = each("Did the cook let NOUN in?", "Did the cook want to let in NOUN?", "Was NOUN let in?")
  for noun in Noun.all.filter(each => each.is_creature() or each.is_a(:weather)) {
    said = meaning(frame.replace("NOUN", "any {noun.label()}"))?.query.statements() else []
    meetings = said.map(each => (each.content else each.event).verb == :meet)
    expect (noun, meetings) == (noun, [noun.is_a(:person)])
  }
}

// Wording makes no difference to the answer, nor to whether it's a clue.
test "each wording gets the same answer" {
  (number, wordings) = each(
    (
      0,
      "Was the colonel in love? Was the colonel in love with someone? Did the colonel love someone",
    ),
    (19, "Was the gardener in debt? Did the gardener owe money to someone"),
    (23, "Did the butler gamble? Did the butler gamble with someone"),
    (5, "Was the piano damaged? Was there damage to the piano"),
    (5, "Was the piano taken out of the house? Did the piano leave the house"),
    (1, "Was the house damaged? Was there damage to the house"),
  )

  answers = wordings.split('?').map(line => verdict_at(number, line))
  expect answers == answers.map(_ => answers[0])
}

// Ways to ask one thing about a person, P, and an object, O.
const paraphrases: [[Str]] = [
  ["Did P move O?", "Was O shifted by P?", "P has pushed O, right?", "Didn't P move O?"],
  ["Did P break O by accident?", "Was O accidentally cracked by P?", "Had P chipped O by mistake?"],
  ["Did P move O with a tool?", "Did P use a tool to move O?", "Was O moved by P using any tools?"],
  ["Did P want to save O?", "Was P trying to protect O?", "Did P hope to keep O safe?"],
  ["Was O damaged before P moved it?", "Did P move O after it was ruined?"],
  ["Does P own O?", "Did O belong to P?", "Is O owned by P?"],
]

test "equivalent questions get the same answer, about anyone and anything" {
  story = plot.generate(each(0..10))
  wordings = each(paraphrases)
  for who in story.cast(:person) + [Noun.child] {
    for thing in [story.ending().object, Noun.ladder] {
      answers = wordings.map(
        line => verdict(story, line.replace("P", "the {who}").replace("O", "the {thing}"))
      )
      expect answers.all(each => each == answers[0])
      expect answers[0].cut_in(ascii_set(" ,")).0 is "Yes" | "No" | "That"
    }
  }
}

// Each pair differs only by what goes without saying.
const longhands: [(Str, Str)] = [
  ("Was P in love?", "Did P love someone?"),
  ("Was P loved?", "Did anybody love P?"),
  ("Was P jealous?", "Was P jealous of someone?"),
  ("Was P in debt?", "Did P owe money to someone?"),
  ("Did P make a bet?", "Did P make a bet with someone?"),
  ("Did P quarrel?", "Did P quarrel with anyone?"),
  ("Was O for P?", "Was O meant for P?"),
  ("Was O from P?", "Did O come from P?"),
  ("Was O damaged?", "Was there damage to O?"),
]

test "spelling out what goes without saying doesn't change an answer" {
  story = plot.generate(each(0..50))
  people = story.cast(:person)
  things = story.cast(:object)
  for (short, long) in longhands {
    for who in people.first_items(if short.contains("P") { people.size } else { 1 }) {
      for thing in things.first_items(if short.contains("O") { things.size } else { 1 }) {
        lines =
          [short, long].map(line => line.replace("P", "the {who}").replace("O", "the {thing}"))
        answers = lines.map(line => answer_to(story, line))
        expect (lines, answers[0]) == (lines, answers[1])
      }
    }
  }
}

test "a question that begins with a negative is answered as the positive one" {
  expect verdict_at(14, "Didn't the actress want the butler to see the letter?") == "Yes"
  expect verdict_at(2, "Didn't the cook want someone to see the crack?") == "No"
  expect verdict_at(2, "So, didn't the cat escape because the door was open?") == "Yes"
  expect verdict_at(2, "Can't the cat escape?") == "Yes"
}

test "not everything that's worded as a question of kind is one" {
  expect verdict_at(16, "Was one of the animals a magpie?") == "Yes"
  expect verdict_at(16, "Is anyone a servant?") == "Yes"
  expect verdict_at(16, "Is a tool a ladle?") == "No"
  expect reply_at(16, "Is the cook a thing?") == "Is the cook an object? No."
  expect reply_at(6, "Was the stable dark?").starts_with("I can't follow that")
}
