// These put typed questions to generated stories, and look at what the player would see.
import ./host
import ./plays { reply_at, verdict, verdict_at }
import ./plot/plot
import ./samples

// The first story whose explanation has these words in it.
fn story_with(words: Str) -> Story {
  for number in 0..500 {
    story = plot.generate(number)
    if replies.explanation(story).contains(words) { return story }
  }

  panic("no story has these words")
}

fn verdict_in(words: Str, line: Str) -> Text { verdict(story_with(words), line) }

// She agrees to what anyone who had heard the story would agree to.
test verdict_in {
  "hung the portrait", "Was the portrait taken from the house?"                      => "Yes"
  "smoke filled", "Did the smoke come from the kitchen?"                             => "Yes"
  "sleeping medicine", "Was the tea meant for someone?"                              => "Yes"
  "Rain came into the library", "Did it rain on the piano?"                          => "Yes"
  "Rain came into the library", "Was there any damage?"                              => "Yes"
  "found a crack", "Did anyone know about the crack?"                                => "Yes"
  "found a crack", "Did someone want to hide the crack on the statue?"               => "Yes"
  "leaked into the hall", "Did the hall flood?"                                      => "Yes"
  "Rain came into the hall", "Did the coat get wet in the rain?"                     => "Yes"
  "coat wet through", "Was the coat hung up to dry?"                                 => "Yes"
  "in the teapot", "Is there water in the teapot?"                                   => "Yes"
  "into the bowl", "Did someone search the bowl?"                                    => "Yes"
  "scare off a burglar", "Was it meant to scare someone?"                            => "Yes"
  "cat escaped", "Did the cat get out of the house?"                                 => "Yes"
  "steal some cheese", "Did someone want the cheese?"                                => "Yes"
  "portrait from a burglar", "Was someone afraid that the portrait would be stolen?" => "Yes"
  "on the scarecrow", "Is the scarecrow wearing the duchess's coat?"                 => "Yes"
}

// What was only looked for, waited for, wanted or feared isn't so.
test verdict_at {
  16, "Was the locket in the bowl?"                      => "No, but somebody thought so"
  40, "Was the ring under the statue?"                   => "No, but somebody thought so"
  16, "Did the actress look for the locket in the bowl?" => "Yes"
  2, "Was the chauffeur in the kitchen?"                 => "No"
  1, "Was the portrait in a fire?"                       => "No"
  9, "Was there a guard?"                                => "No"
  2, "Was there any blame?"                              => "No"
  2, "Was the cook afraid of the blame?"                 => "Yes"
  50, "Did the duchess have money?"                      => "No"
}

// Nor is what only comes close to something that happened.
test verdict_at {
  23, "Was the bath in the hall?"                  => "No"
  23, "Did the bath overflow into the hall?"       => "Yes"
  14, "Was the letter on the actress?"             => "No"
  0, "Did the cook think that she saw the donkey?" => "No"
  0, "Did the cook know about the donkey?"         => "No"
  23, "Did the butler have a bath?"                => "No"
  47, "Did the duchess own the scarf?"             => "No"
}

// She agrees to what her explanation says.
test verdict_at {
  2, "Did the cook find a crack on the statue?"                      => "Yes"
  2, "Did the cook see the crack on the statue?"                     => "Yes"
  2, "Did the cook find a crack on the statue before she turned it?" => "Yes"
  2, "Did the maid find a crack on the statue?"                      => "No"
  5, "Did the governess burn the letters to keep a secret?"          => "Yes"
  5, "Was the piano on the trolley?"                                 => "Yes"
  14, "Was the letter for the butler?"                               => "Yes"
  14, "Was the letter meant for the butler?"                         => "Yes"
  14, "Was the letter for the cook?"                                 => "No"
  47, "Was the scarf for the governess?"                             => "Yes"
}

// She agrees to what plainly follows from it, and not to wrong guesses nearby.
test verdict_at {
  1, "Did the smoke come from the stove?"         => "Yes"
  1, "Did the smoke come from the pie?"           => "Yes"
  1, "Did the smoke come from the garden?"        => "No"
  5, "Did the governess use the stove?"           => "Yes"
  23, "Did the water come from the bathroom?"     => "Yes"
  23, "Did the water come from the tap?"          => "Yes"
  23, "Did the water come from the kitchen?"      => "No"
  0, "Did the duchess want the donkey to escape?" => "Yes"
}

// To fear that something will happen isn't to think that it has.
test reply_at {
  1, "Was the portrait damaged?"                          => "No."
  1, "Did the vicar think that the portrait was damaged?" => "No."
  0, "Was the portrait stolen?"                           => "No."
  0, "Was something stolen?"                              => "No."
  1, "Was the house burning?"                             => "No, but somebody thought so."
  1, "Was the vicar afraid that the portrait would burn?" => "Yes."
  1, "Did the vicar fear the portrait might burn?"        => "Was the vicar afraid that the portrait would burn? Yes."
  1, "Did the vicar think that the portrait would burn?"  => "Yes."
}

const openers = ["did", "was", "has", "was there", "was it", "didn't", "does it matter that", ""]

const names = [
  "someone", "the cook", "the vicar", "she", "he", "they", "it", "an animal", "the goat",
  "the statue", "a tool", "the tool", "something", "a ghost", "the burglar", "whoever moved it",
  "whatever hit it", "the thief", "the duchess's coat", "",
]

const doings = [
  "turn", "moved", "see", "do it", "use", "afraid of", "involved", "scare", "leave", "broken",
  "have", "make", "want to hide", "think", "know that", "forget to close", "go", "happen",
  "an accident", "love", "afraid that", "would burn", "might be stolen", "",
]

const links = [
  "because", "because of", "before", "when", "to", "so that", "by", "with", "in the garden",
  "on purpose", "not", "",
]

data Phrase { name: u8, doing: u8, other: u8, link: u8 }
data Line { opener: u8, phrases: List<Phrase> } where phrases.size <= 3

fn Line.typed(self) -> Text {
  var text: Text = openers[Int(@opener) % openers.size]
  for index, phrase in @phrases {
    if index > 0 { text += " {links[Int(phrase.link) % links.size]}" }
    text += " {names[Int(phrase.name) % names.size]} {doings[Int(phrase.doing) % doings.size]}"
    text += " {names[Int(phrase.other) % names.size]}"
  }

  text
}

test "whatever was said before, a question without pronouns gets the same answer" (
  number: u16,
  lines: List<Line>,
) {
  story = plot.generate(number)
  var conversation = Conversation.new(story)
  for line in lines { _ = conversation.respond(line.typed()) }
  for question in ["Was an animal involved?", "Did a man use a tool?", "Was the cook afraid?"] {
    expect conversation.respond(question).text.cut('.').0 == verdict(story, question)
  }
}

test "the answer that she gives is the answer to the question that she restates" (
  number: u16,
  lines: List<Line>,
) {
  story = plot.generate(number)
  fresh = Context.new(story.ending())
  var context = copy fresh
  for line in lines {
    question = parser.parse(line.typed(), context) catch _ { continue }
    given = host.answer(story, question)
    if given is :false_assumption(_) { continue }
    restated = wording.as_question(question)
    again = parser.parse(restated, fresh) catch _ { panic("{line.typed()} became {restated}") }
    expect (restated, host.answer(story, again)) == (restated, given)
    context.remember(question, given.is_yes())
  }
}

test "after a someone has done something, she is that someone, and not the tool" {
  var conversation = Conversation.new(plot.generate(2))
  expect conversation.respond("Did someone crack the statue?").text.starts_with("Yes.")
  expect conversation.respond("Did she trip?").text.contains("? Yes.")
}

test "the notes show the chain so far, and the leads that it doesn't cover" {
  var conversation = Conversation.new(samples.cracked_statue())
  for line in ["Did a man do it?", "Was it broken?", "Did it break?", "Did the gardener turn it?"] {
    _ = conversation.respond(line)
  }

  expect conversation.respond("notes").text == """
    1. (a motive)
    2. (a deed)
    3. (an accident)
    4. (a motive)
    5. The gardener turned the statue.

    I've also said yes to these:
    - Was the statue cracked?
    """
}

test "a pronoun can stand for what the same question has named" {
  expect verdict_at(1, "Did the pie burn because the butler forgot it?") == "Yes"
  expect verdict_at(1, "Did the governess drug the butler before he fell asleep?") == "Yes"
  expect verdict_at(2, "Did the actress trip over the cat after it escaped?") == "Yes"
  expect verdict_at(21, "Did the ladder fall because the goat hit it?") == "Yes"
  expect verdict_at(21, "Did the goat escape before the duchess turned it?") == "Yes"
}

test "she agrees to the scene that she has just shown" {
  expect verdict_at(1, "Is the portrait hanging in the stable this morning?") == "Yes"
  expect verdict_at(1, "Was the portrait in the hall before the vicar moved it?") == "Yes"
  expect verdict_at(21, "Is the statue facing the wrong way this morning?") == "Yes"
  expect verdict_at(21, "Was the statue in the garden because the goat escaped?") == "No"
}

test "a thing is found where it is" {
  expect verdict_at(23, "Did the gardener find the coat in the hall?") == "Yes"
  expect verdict_at(14, "Did the cook find the letter in the house?") == "Yes"
}
