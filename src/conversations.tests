// What carries over from one line of a game to the next, and what never does.
import ./host
import ./plays { verdict }
import ./plot/plot
import ./samples

const openers = ["did", "was", "has", "was there", "was it", "didn't", "does it matter that", ""]

const names = [
  "someone", "the cook", "the vicar", "she", "he", "they", "it", "an animal", "the goat",
  "the statue", "a tool", "the tool", "something", "a ghost", "the burglar", "whoever moved it",
  "whatever hit it", "the thief", "the duchess's coat", "",
]

const doings = [
  "turn", "moved", "see", "do it", "use", "afraid of", "involved", "scare", "leave", "broken",
  "have", "make", "want to hide", "think", "know that", "forget to close", "go", "happen",
  "an accident", "love", "afraid that", "would burn", "might be stolen", "",
]

const links = [
  "because", "because of", "before", "when", "to", "so that", "by", "with", "in the garden",
  "on purpose", "not", "",
]

data Phrase { name: u8, doing: u8, other: u8, link: u8 }
data Line { opener: u8, phrases: List<Phrase> } where phrases.size <= 3

fn Line.typed(self) -> Text {
  var text: Text = openers[Int(@opener) % openers.size]
  for index, phrase in @phrases {
    if index > 0 { text += " {links[Int(phrase.link) % links.size]}" }
    text += " {names[Int(phrase.name) % names.size]} {doings[Int(phrase.doing) % doings.size]}"
    text += " {names[Int(phrase.other) % names.size]}"
  }

  text
}

test "whatever was said before, a question without pronouns gets the same answer" (
  number: u16,
  lines: List<Line>,
) {
  story = plot.generate(number)
  var conversation = Conversation.new(story)
  for line in lines { _ = conversation.respond(line.typed()) }
  for question in ["Was an animal involved?", "Did a man use a tool?", "Was the cook afraid?"] {
    expect conversation.respond(question).text.cut('.').0 == verdict(story, question)
  }
}

test "the answer that she gives is the answer to the question that she restates" (
  number: u16,
  lines: List<Line>,
) {
  story = plot.generate(number)
  fresh = Context.new(story.ending())
  var context = copy fresh
  for line in lines {
    question = parser.parse(line.typed(), context) catch _ { continue }
    given = host.answer(story, question)
    if given is :false_assumption(_) { continue }
    restated = wording.as_question(question)
    again = parser.parse(restated, fresh) catch _ { panic("{line.typed()} became {restated}") }
    expect (restated, host.answer(story, again)) == (restated, given)
    context.remember(question, given.is_yes())
  }
}

test "after a someone has done something, she is that someone, and not the tool" {
  var conversation = Conversation.new(plot.generate(2))
  expect conversation.respond("Did someone crack the statue?").text.starts_with("Yes.")
  expect conversation.respond("Did she trip?").text.contains("? Yes.")
}

test "the notes show the chain so far, and the leads that it doesn't cover" {
  var conversation = Conversation.new(samples.cracked_statue())
  for line in ["Did a man do it?", "Was it broken?", "Did it break?", "Did the gardener turn it?"] {
    _ = conversation.respond(line)
  }

  expect conversation.respond("notes").text == """
    1. (a motive)
    2. (a deed)
    3. (an accident)
    4. (a motive)
    5. The gardener turned the statue.

    I've also said yes to these:
    - Was the statue cracked?
    """
}

test "she can follow the examples in help" {
  var conversation = Conversation.new(plot.generate(21)), asked = 0
  for row in replies.help.lines()
      .filter(each => each.starts_with("- Narrow") or each.starts_with("- Make sure")) {
    for line in (row.cut(':').1 else "").split('?').filter(each => not each.is_blank()) {
      expect (line, conversation.respond(line).text.starts_with("I ")) == (line, false)
      asked += 1
    }
  }

  expect asked == 5
}
