// An "and" that makes no list.
import ./english/contexts { Context }
import ./english/lexicon
import ./english/parser
import ./english/wording
import ./nouns { Noun }
import ./plays { expect_replies }
import ./statements { event }

test "two clauses are refused, and try and and go and make one deed" {
  expect_replies(21, """
    Did the ladder crack the statue and the goat escape? > One thing at a time, please.
    Did the ladder crack the statue and the duchess turn it? > One thing at a time, please.
    Was it the cook the actress or the duchess? > Did the cook, the actress or the duchess turn the statue? Yes, at least one of them. You're on to something. Now name exactly who and what.
    Did the duchess try and hide the crack? > Did the duchess want to hide the crack? Yes. That's 1 of 7 links.
    Did the duchess go and turn the statue? > Did the duchess turn the statue? Yes. That's 2 of 7 links.
    """)

  expect_replies(1, """
    Did the governess drug the tea and the butler drink it? > One thing at a time, please.
    """)
}

const opening = Context.new(event(:anything, :turn, :statue))

// Her wording of the line, or why she has none.
fn read_as(line: Str) -> Text {
  inquiry = parser.inquiry(line, opening) catch why { return "{why}" }
  match inquiry {
    :plain(question) => wording.as_question(question)
    :group(group) => wording.group_as_question(group)
  }
}

fn is_plain(line: Str) -> Bool { read_as(line).ends_with("?") }

test "two clauses with a doer each are never a list, whatever the verb" {
  set_time_limit(120s)
  doer = each("the maid", "the ladder", "wine", "someone")
  target = each("", " the statue", " wine", " it", " a noise")
  second = each("the goat escape", "the butler drink it", "someone smoke")
  var misread = List<Text>()
  for verb in lexicon.plain_forms.keys() {
    first = "Did {doer} {verb}{target}"
    if not is_plain(first) { continue }
    for joiner in [" and", " or", ", and then"] {
      line = "{first}{joiner} {second}?"
      if read_as(line).ends_with("?") { misread.push(line) }
    }
  }

  expect misread == []
}

test "a list needs no commas, even with a name in it that's also a verb" {
  frame = each("Was it X?", "Were X involved?", "Did X fall?", "Did the duchess see X?")
  joiner = each("and", "or")
  for noun in Noun.all.filter(each => lexicon.actives.has(each.label())) {
    for at in 0..3 {
      var names: List<Text> = ["the goat", "the ladder"]
      names.insert(at, "the {noun.label()}")
      line = frame.replace("X", wording.series(names, joiner))
      expect (line, is_plain(line)) == (line, true)
      expect read_as(line.replace(",", "")) == read_as(line)
    }
  }
}

test "try and is try to, and go and adds nothing, before any verb" {
  set_time_limit(120s)
  frame = each(
    "Did the maid X?",
    "Did the maid X or sleep?",
    "Did the maid sleep and X?",
    "Did the maid or the cook X?",
    "Did the maid X because the goat escaped?",
    "Did the maid sleep to X?",
  )

  // To try and fail isn't to try to.
  for verb in lexicon.plain_forms.keys().filter(each => each != "fail") {
    for deed in [verb, "{verb} the statue"].filter(each => is_plain("Did the maid {each}?")) {
      for (idiom, meaning) in [("try and ", "try to "), ("go and ", "")] {
        line = frame.replace("X", "{idiom}{deed}")
        expect "{line} {read_as(line)}" == "{line} {read_as(frame.replace("X", "{meaning}{deed}"))}"
      }
    }
  }
}

test read_as {
  "Did it rain and the goat escape?"                     => "two_questions"
  "Was the goat in the garden and the pig in the yard?"  => "two_questions"
  "Is the cook a woman and the butler a man?"            => "two_questions"
  "Did the cook drink wine, the maid smoke and he fall?" => "two_questions"
  "Did the maid cook and the butler sleep?"              => "two_questions"
  "Did the maid cook or butler sleep?"                   => "Did the maid, the cook or the butler fall asleep?"
  "Did the goat cook or ladder fall?"                    => "Did the goat, a cook or a ladder fall?"
  "Did wine paint or ink stain it?"                      => "Did wine, paint or ink stain the statue?"
  "Did the ladder crack and goat matter?"                => "Were the ladder, a crack and a goat involved?"
  "Did the maid see the goat and the pig escape?"        => "Did the maid know that the goat and the pig escaped?"
  "Did the maid see the goat or the ladder fall?"        => "Did the maid know that the goat or the ladder fell?"
  "Did the maid know the car and the goat turned?"       => "Did the maid know that the car was turned, and did the maid know that the goat turned something?"
  "Was ink on the car or the bed in the hall?"           => "Was ink in the car or on the bed in the hall?"
  "The maid went and turned it."                         => "Did the maid turn the statue?"
  "Did the goat escape, go and hit the car?"             => "Did the goat escape, go and hit the car?"
  "Did the maid go and then sleep?"                      => "Did the maid go and then fall asleep?"
}
