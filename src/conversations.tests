// These put typed questions to generated stories, and look at what the player would see.
import ./english/lexicon
import ./host { Answer }
import ./nouns { Noun }
import ./plays { answer_to, expect_replies, reply_at, verdict, verdict_at }
import ./plot/plot
import ./samples
import ./statements { Event, event }
import ./verbs { Verb }

// The first story whose explanation has these words in it.
fn story_with(words: Str) -> Story {
  for number in 0..500 {
    story = plot.generate(number)
    if replies.explanation(story).contains(words) { return story }
  }

  panic("no story has these words")
}

fn verdict_in(words: Str, line: Str) -> Text { verdict(story_with(words), line) }

// She agrees to what anyone who had heard the story would agree to.
test verdict_in {
  "hung the portrait", "Was the portrait taken from the house?"                      => "Yes"
  "smoke filled", "Did the smoke come from the kitchen?"                             => "Yes"
  "sleeping medicine", "Was the tea meant for someone?"                              => "Yes"
  "Rain came into the library", "Did it rain on the piano?"                          => "Yes"
  "Rain came into the library", "Was there any damage?"                              => "Yes"
  "found a crack", "Did anyone know about the crack?"                                => "Yes"
  "found a crack", "Did someone want to hide the crack on the statue?"               => "Yes"
  "leaked into the hall", "Did the hall flood?"                                      => "Yes"
  "Rain came into the hall", "Did the coat get wet in the rain?"                     => "Yes"
  "coat wet through", "Was the coat hung up to dry?"                                 => "Yes"
  "in the teapot", "Is there water in the teapot?"                                   => "Yes"
  "into the bowl", "Did someone search the bowl?"                                    => "Yes"
  "scare off a burglar", "Was it meant to scare someone?"                            => "Yes"
  "cat escaped", "Did the cat get out of the house?"                                 => "Yes"
  "steal some cheese", "Did someone want the cheese?"                                => "Yes"
  "portrait from a burglar", "Was someone afraid that the portrait would be stolen?" => "Yes"
  "on the scarecrow", "Is the scarecrow wearing the duchess's coat?"                 => "Yes"
}

// What was only looked for, waited for, wanted or feared isn't so.
test verdict_at {
  16, "Was the locket in the bowl?"                      => "No, but somebody thought so"
  40, "Was the ring under the statue?"                   => "No, but somebody thought so"
  16, "Did the actress look for the locket in the bowl?" => "Yes"
  2, "Was the chauffeur in the kitchen?"                 => "No"
  1, "Was the portrait in a fire?"                       => "No"
  9, "Was there a guard?"                                => "No"
  2, "Was there any blame?"                              => "No"
  2, "Was the cook afraid of the blame?"                 => "Yes"
  50, "Did the duchess have money?"                      => "No"
}

// Nor is what only comes close to something that happened.
test verdict_at {
  23, "Was the bath in the hall?"                  => "No"
  23, "Did the bath overflow into the hall?"       => "Yes"
  14, "Was the letter on the actress?"             => "No"
  0, "Did the cook think that she saw the donkey?" => "No"
  0, "Did the cook know about the donkey?"         => "No"
  23, "Did the butler have a bath?"                => "No"
  47, "Did the duchess own the scarf?"             => "No"
}

// She agrees to what her explanation says.
test verdict_at {
  2, "Did the cook find a crack on the statue?"                      => "Yes"
  2, "Did the cook see the crack on the statue?"                     => "Yes"
  2, "Did the cook find a crack on the statue before she turned it?" => "Yes"
  2, "Did the maid find a crack on the statue?"                      => "No"
  5, "Did the governess burn the letters to keep a secret?"          => "Yes"
  5, "Was the piano on the trolley?"                                 => "Yes"
  14, "Was the letter for the butler?"                               => "Yes"
  14, "Was the letter meant for the butler?"                         => "Yes"
  14, "Was the letter for the cook?"                                 => "No"
  47, "Was the scarf for the governess?"                             => "Yes"
}

// She agrees to what plainly follows from it, and not to wrong guesses nearby.
test verdict_at {
  1, "Did the smoke come from the stove?"         => "Yes"
  1, "Did the smoke come from the pie?"           => "Yes"
  1, "Did the smoke come from the garden?"        => "No"
  5, "Did the governess use the stove?"           => "Yes"
  23, "Did the water come from the bathroom?"     => "Yes"
  23, "Did the water come from the tap?"          => "Yes"
  23, "Did the water come from the kitchen?"      => "No"
  0, "Did the duchess want the donkey to escape?" => "Yes"
}

// To fear that something will happen isn't to think that it has.
test reply_at {
  1, "Was the portrait damaged?"                          => "No."
  1, "Did the vicar think that the portrait was damaged?" => "No."
  0, "Was the portrait stolen?"                           => "No."
  0, "Was something stolen?"                              => "No."
  1, "Was the house burning?"                             => "No, but somebody thought so."
  1, "Was the vicar afraid that the portrait would burn?" => "Yes."
  1, "Did the vicar fear the portrait might burn?"        => "Was the vicar afraid that the portrait would burn? Yes."
  1, "Did the vicar think that the portrait would burn?"  => "Yes."
}

// The nouns in some prose. One that's also a verb counts only after an article.
fn nouns_in(prose: Str) -> List<Noun> {
  var words = Sentence.new(prose), found = List<Noun>()
  while not words.is_done() {
    has_article = words.skip(:definite) or words.skip(:indefinite)
    if (has_article or not words.is_at(lexicon.actives))
        and words.accept(lexicon.things) is some(noun) {
      found.push_unique(noun)
    } else {
      _ = words.next_word()
    }
  }

  found
}

// This goes by the explanation as it's printed, and so doesn't rely on the facts behind it.
test "nothing that the explanation mentions is called irrelevant" {
  story = plot.generate(each(0..150))
  dismissed = nouns_in(story.links.map(link => link.telling).join(" ")).filter(noun => {
    expected = if noun.is_figment() {
      "Only in somebody's imagination, but that matters"
    } else {
      "Yes"
    }

    verdict(story, "Is any {noun.label()} relevant?") != expected
  })

  expect dismissed == []
}

// A true statement is irrelevant if only a red herring makes it so.
test "no red herring has anyone or anything in it that the explanation mentions" {
  story = plot.generate(each(0..150))
  told = nouns_in(story.links.map(link => link.telling).join(" "))
  for fact in story.facts.filter(each => each.origin == :aside) {
    main = fact.statement.event
    parts = event(main.actor, main.verb, main.object).nouns()
    expect parts.filter(noun => told.has(noun) and not noun.is_a(:place)) == []
  }
}

// She has no way to know that a verb is no description of anything in the chain.
test verdict_at {
  1, "Did someone play a trick?"  => "Yes"
  2, "Did someone play a trick?"  => "No"
  2, "Was there a murder?"        => "No"
  2, "Did the maid play a trick?" => "No, and that's irrelevant"
}

fn answer_about(story: Story, take asked: Event) -> Answer {
  host.answer(story, Question { query: :whether(asked.stated()) })
}

test "a wrong guess is as much of a clue with a someone in it as without" {
  story = plot.generate(each(0..10))
  for noun in story.cast(:anything) {
    for verb in Verb.all.filter(each => each.shape.has_object) {
      for (bare, filled) in [
        (event(noun, verb), event(noun, verb, :person)),
        (event(:anything, verb, noun), event(:person, verb, noun)),
      ] {
        answers = [answer_about(story, bare), answer_about(story, filled)]
        expect not (answers.has(:no) and answers.has(:irrelevant(false)))
      }
    }
  }
}

const openers = ["did", "was", "has", "was there", "was it", "didn't", "does it matter that", ""]

const names = [
  "someone", "the cook", "the vicar", "she", "he", "they", "it", "an animal", "the goat",
  "the statue", "a tool", "the tool", "something", "a ghost", "the burglar", "whoever moved it",
  "whatever hit it", "the thief", "the duchess's coat", "",
]

const doings = [
  "turn", "moved", "see", "do it", "use", "afraid of", "involved", "scare", "leave", "broken",
  "have", "make", "want to hide", "think", "know that", "forget to close", "go", "happen",
  "an accident", "love", "afraid that", "would burn", "might be stolen", "",
]

const links = [
  "because", "because of", "before", "when", "to", "so that", "by", "with", "in the garden",
  "on purpose", "not", "",
]

data Phrase { name: u8, doing: u8, other: u8, link: u8 }
data Line { opener: u8, phrases: List<Phrase> } where phrases.size <= 3

fn Line.typed(self) -> Text {
  var text: Text = openers[Int(@opener) % openers.size]
  for index, phrase in @phrases {
    if index > 0 { text += " {links[Int(phrase.link) % links.size]}" }
    text += " {names[Int(phrase.name) % names.size]} {doings[Int(phrase.doing) % doings.size]}"
    text += " {names[Int(phrase.other) % names.size]}"
  }

  text
}

test "whatever was said before, a question without pronouns gets the same answer" (
  number: u16,
  lines: List<Line>,
) {
  story = plot.generate(number)
  var conversation = Conversation.new(story)
  for line in lines { _ = conversation.respond(line.typed()) }
  for question in ["Was an animal involved?", "Did a man use a tool?", "Was the cook afraid?"] {
    expect conversation.respond(question).text.cut('.').0 == verdict(story, question)
  }
}

test "the answer that she gives is the answer to the question that she restates" (
  number: u16,
  lines: List<Line>,
) {
  story = plot.generate(number)
  fresh = Context.new(story.ending())
  var context = copy fresh
  for line in lines {
    question = parser.parse(line.typed(), context) catch _ { continue }
    given = host.answer(story, question)
    if given is :false_assumption(_) { continue }
    restated = wording.as_question(question)
    again = parser.parse(restated, fresh) catch _ { panic("{line.typed()} became {restated}") }
    expect (restated, host.answer(story, again)) == (restated, given)
    context.remember(question, given.is_yes())
  }
}

test "after a someone has done something, she is that someone, and not the tool" {
  var conversation = Conversation.new(plot.generate(2))
  expect conversation.respond("Did someone crack the statue?").text.starts_with("Yes.")
  expect conversation.respond("Did she trip?").text.contains("? Yes.")
}

test "the notes show the chain so far, and the leads that it doesn't cover" {
  var conversation = Conversation.new(samples.cracked_statue())
  for line in ["Did a man do it?", "Was it broken?", "Did it break?", "Did the gardener turn it?"] {
    _ = conversation.respond(line)
  }

  expect conversation.respond("notes").text == """
    1. (a motive)
    2. (a deed)
    3. (an accident)
    4. (a motive)
    5. The gardener turned the statue.

    I've also said yes to these:
    - Was the statue cracked?
    """
}

fn verdict_on_sample(line: Str) -> Text { verdict(samples.cracked_statue(), line) }

test verdict_on_sample {
  "Did the dog turn it?"                      => "That assumes there was a dog, which isn't so"
  "Did a dog turn it?"                        => "No"
  "Did the ghost turn it?"                    => "That assumes there was a ghost, which isn't so"
  "Was there a ghost?"                        => "No, but somebody thought so"
  "Did the cook turn it on purpose?"          => "That assumes the cook turned the statue, which isn't so"
  "Did the maid turn it to hide a crack?"     => "That assumes the maid turned the statue, which isn't so"
  "Did the maid's ladder fall?"               => "That assumes the maid had the ladder, which isn't so"
  "Did the gardener's ladder break it?"       => "Yes"
  "Was the thief hungry?"                     => "That assumes something was stolen, which isn't so"
  "Does it matter that the maid slept?"       => "That assumes the maid fell asleep, which isn't so"
  "Does it matter that the maid read a book?" => "Yes, but that's irrelevant"
  "Was it turned because of love?"            => "Yes, though not directly"
}

test "a pronoun can stand for what the same question has named" {
  expect verdict_at(1, "Did the pie burn because the butler forgot it?") == "Yes"
  expect verdict_at(1, "Did the governess drug the butler before he fell asleep?") == "Yes"
  expect verdict_at(2, "Did the actress trip over the cat after it escaped?") == "Yes"
  expect verdict_at(21, "Did the ladder fall because the goat hit it?") == "Yes"
  expect verdict_at(21, "Did the goat escape before the duchess turned it?") == "Yes"
}

test "she agrees to the scene that she has just shown" {
  expect verdict_at(1, "Is the portrait hanging in the stable this morning?") == "Yes"
  expect verdict_at(1, "Was the portrait in the hall before the vicar moved it?") == "Yes"
  expect verdict_at(21, "Is the statue facing the wrong way this morning?") == "Yes"
  expect verdict_at(21, "Was the statue in the garden because the goat escaped?") == "No"
}

test "a thing can be called someone's without being in their hands" {
  expect verdict_at(14, "Did the cook read the butler's letter?") == "Yes"
  expect verdict_at(14, "Did the butler have the letter?") == "No"
  expect verdict_at(8, "Was the goldfish's bowl cracked?") == "Yes"
  expect verdict_at(30, "Did the butler open the parrot's cage?") == "Yes"
  expect verdict_at(21, "Did the duchess's chauffeur open the gate?") == "Yes"
}

// Whom a player may call each thing's, going by what she agrees to and by how a household works.
fn belongings(story: Story) -> List<(Noun, Noun)> {
  var pairs = List<(Noun, Noun)>()
  for who in story.cast(:alive).filter(each => each.is_creature()) {
    for thing in story.cast(:anything).filter(each => each != who) {
      is_theirs = [
        event(who, :have, thing),
        event(who, :use, thing),
        event(thing, :exist).plus(:sake, who),
      ].any(tie => story.holds(tie.stated()))

      lives_in_it =
        thing.is_a(:container) and story.holds(event(who, :exist).plus(:location, thing).stated())
      is_at_her_house = who == :duchess and (thing.is_a(:servant) or thing.is_a(:guest))
      if is_theirs or lives_in_it or is_at_her_house or thing.is_a(:place) {
        pairs.push((who, thing))
      }
    }
  }

  pairs
}

test "it's no false assumption to call a thing the one's whose it is" {
  story = plot.generate(each(0..60))
  lines = belongings(story).map(((who, thing)) => "Was the {who}'s {thing.label()} involved?")
  expect lines.filter(line => answer_to(story, line) is :false_assumption(_)) == []
}

test "her donkey is assumed to be hers" {
  expect verdict_at(0, "Did the duchess let out her own donkey?")
    == "That assumes the duchess had the donkey, which isn't so"
  expect verdict_at(30, "Did the parrot escape from its cage?") == "Yes"
  expect reply_at(0, "Did the duchess envy the actress because of her donkey?")
    .starts_with("I can't tell")
}

test "she doesn't play along with a ghost, a burglar or a wish that never was" {
  expect verdict_at(0, "Did the burglar want to steal the portrait?")
    == "That assumes there was a burglar, which isn't so"
  expect verdict_at(0, "Was the ghost a man?")
    == "That assumes someone thought that there was a ghost, which isn't so"
  expect verdict_at(21, "Does it matter that the duchess wanted to steal the statue?")
    == "That assumes the duchess wanted to steal the statue, which isn't so"
}

fn is_called_false(story: Story, line: Str) -> Bool {
  answer_to(story, line) is :false_assumption(_)
}

test "the ghost and the burglar can be spoken of just if the explanation has one" {
  story = plot.generate(each(0..60))
  figment = each("ghost", "burglar")
  is_told = replies.explanation(story).contains(figment)
  for line in ["Was the F a man?", "Was anyone afraid of the F?", "Was the F in the garden?"] {
    expect is_called_false(story, line.replace("F", figment)) == not is_told
  }
}

// Each beat of the next story is a guess about this one.
test "to ask whether it matters that something is so assumes all of it" {
  number = each(0..40)
  story = plot.generate(number)
  for beat in [story, plot.generate(number + 1)].flat_map(
    each => each.links.flat_map(link => link.beats)
  ) {
    asked = Question { query: :whether(beat.statement) }
    told = wording.as_statement(beat.statement, asked)
    plain = parser.parse(told, Context.new(story.ending())) catch _ { continue }
    expect (told, is_called_false(story, "Does it matter that {told}?"))
      == (told, not host.answer(story, plain).is_yes())
  }
}

test "she doesn't deny the part that an imagined burglar played" {
  expect verdict_at(0, "Did the cook move the portrait because of a burglar?")
    == "Only in somebody's imagination, but that matters"
  expect verdict_at(0, "Was the donkey the burglar?") == "Yes"
}

test "nobody is drugged until they drink the tea" {
  expect verdict_at(1, "Was the butler drugged because he drank the tea?") == "Yes"
  expect verdict_at(1, "Was the butler drugged before he drank the tea?") == "No"
}

test "nobody does or undergoes anything before the explanation has brought them in" {
  story = plot.generate(each(0..150))
  var told = List<Noun>(), early = List<Event>()
  for link in story.links {
    told += nouns_in(link.telling)
    early += link.beats
      .filter(beat => beat.kind != :given)
      .map(beat => beat.statement.event)
      .filter(deed => {
        deed.verb.shape.is_action
          and [deed.actor, deed.object].any(
            who => who.is_creature() and not who.is_general() and not told.has(who)
          )
      })
  }

  expect early == []
}

test "a thing is found where it is" {
  expect verdict_at(23, "Did the gardener find the coat in the hall?") == "Yes"
  expect verdict_at(14, "Did the cook find the letter in the house?") == "Yes"
}

test "she blames neither the victim nor the place" {
  expect_replies(21, """
    Did the statue cause the ladder to fall? > Did the ladder fall because of the statue? No.
    Did the garden cause the crack? > Was there a crack because of the garden? No.
    Did the ladder fall because of the goat? > Yes. That's 1 of 7 links.
    Did the duchess turn the statue because of the crack? > Yes. That's 2 of 7 links.
    Did the duchess hide the statue? > No.
    """)
}

test "it's irrelevant who owns a red herring" {
  expect_replies(2, """
    Does it matter that the duchess owns the car? > Did the duchess own the car? Yes, but that's irrelevant.
    Did the duchess own the dog? > Yes, but that's irrelevant.
    Did the duchess own the cat? > Yes.
    Did the duchess own the statue? > Yes.
    """)
}

const ways_to_ask_who_owns = [
  "Did the OWNER own the THING?",
  "Does the THING belong to the OWNER?",
  "Was the THING owned by the OWNER?",
  "Does the OWNER have a THING?",
  "Did anyone own the THING?",
  "Was the THING owned?",
  "Does it matter that the OWNER owns the THING?",
  "Does it matter whether the OWNER keeps a THING?",
  "Is the OWNER the person who owns the THING?",
  "Is whoever owns the THING a person?",
]

test "who owns a thing matters just if the thing does, however it's asked" {
  story = plot.generate(each(0..60))
  told = nouns_in(story.scene + " " + story.links.map(link => link.telling).join(" "))
  for thing in story.cast(:object) + story.cast(:animal) {
    owner = story.cast(:person).first_where(who => story.holds(event(who, :own, thing).stated()))
      else continue
    matters = told.has(thing) or story.holds(event(thing, :matter).stated())
    expected = if matters { Answer.yes } else { Answer.irrelevant(true) }
    for way in ways_to_ask_who_owns {
      line = way.replace("OWNER", owner.label()).replace("THING", thing.label())
      expect (line, answer_to(story, line)) == (line, expected)
    }
  }
}

// A whole kind isn't dismissed, since the magpie or someone else's donkey may matter.
test verdict_at {
  0, "Did the duchess own an animal?"  => "Yes"
  21, "Did the duchess own the house?" => "Yes"
  2, "Did the cook own the car?"       => "No"
  2, "Is whoever owns the car a man?"  => "No"
}

test "to ask whether it was the cook who did it assumes that somebody did" {
  expect_replies(21, """
    Was it the cook who stole the car? > That assumes the car was stolen, which isn't so.
    Was it the cook who stole a car? > That assumes the car was stolen, which isn't so.
    Was it the cook who wanted to steal the car? > That assumes something wanted to steal the car, which isn't so.
    Was it the cook who turned the statue with a spade? > That assumes the statue was turned with the spade, which isn't so.
    Was it the cook who turned the statue with a crowbar? > That assumes the cook turned the statue, which isn't so.
    Was it the cook who wanted to hide the crack? > No.
    Was it the cook who turned the statue? > No.
    Was it the duchess who turned the statue? > Yes. That's 1 of 7 links.
    Was it the goat that knocked over a ladder? > Yes. That's 2 of 7 links.
    """)
}

test "\"was it the cook who\" assumes what \"whoever\" does, and is otherwise the plain question" {
  story = plot.generate(each(0..8))
  deed = each("turned the statue", "opened a door", "used a gun", "read the book", "saw a ghost")
  described = verdict(story, "Is whoever {deed} alive?")
  for who in story.cast(:person) {
    expected = if described.starts_with("That") {
      described
    } else {
      verdict(story, "The {who} {deed}?")
    }

    expect (deed, verdict(story, "Was it the {who} who {deed}?")) == (deed, expected)
  }
}
