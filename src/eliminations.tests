import ./english/sentences { Sentence }
import ./plays { last_reply, replies_to, reply_at }
import ./plot/plot
import ./replies
import ./samples { stories_tried }
import ./stories { Story }

// What the notes have as ruled out after these lines, which are parted by "|".
fn listed_after(number: Int, lines: Str) -> Text {
  notes = last_reply(plot.generate(number), "{lines}|notes")
  notes.cut_text("\n\nRuled out: ").1 else ""
}

// The same for one question, which she has to call irrelevant.
fn dismissed_by(number: Int, line: Str) -> Text {
  expect reply_at(number, line).ends_with("that's irrelevant.")
  listed_after(number, line)
}

test "an irrelevant yes or no rules out what the question was about" {
  expect dismissed_by(21, "Was a pig involved?") == "the pig."
  expect dismissed_by(21, "Did the gardener use the broom?") == "the gardener and the broom."
  expect dismissed_by(21, "Did the gardener use the broom alone?") == "the gardener and the broom."
  expect dismissed_by(21, "Did the gardener have the broom?") == "the gardener and the broom."
  expect dismissed_by(21, "Did the gardener know that he used the broom?")
    == "the gardener and the broom."
}

test "each is named once, in the order of the opening, and stays" {
  expect listed_after(
    21,
    "Was the spade involved?|Was a pig involved?|Is the cook relevant?|Was the pig involved?",
  ) == "the cook, the pig and the spade."
  lines = "Did the duchess clean the car?|Did the duchess turn the statue?"
  expect listed_after(2, lines + each("", "|Did the duchess clean the car?", "|hint|notes"))
    == "the duchess and the car."
}

test "a pronoun counts as what she took it to mean" {
  lines = "Did the cook turn the statue?|Was she in the kitchen?"
  expect listed_after(21, lines) == "the cook."
  expect listed_after(21, "{lines}|Did the duchess use the spade?|Was it involved?")
    == "the cook and the spade."
}

test "a kind, a place and what the opening doesn't list are never ruled out" {
  subject = each("a dog", "the kitchen", "a bird", "a guest", "the weather")
  expect dismissed_by(21, "Was {subject} involved?") == ""
}

test "no other reply changes the notes" {
  line = each(
    "Did the cook turn the statue?",
    "Were the pig and the goat involved?",
    "Did the cook drop the teapot?",
    "Did the cook sing?",
    "hint",
  )
  said = replies_to(plot.generate(21), ["notes", line, "notes"])
  expect said[2] == said[0] and said[0].ends_with("7. (a deed)")
}

test "the list is the last paragraph of the notes" {
  lines: List<Text> = [
    "Was an animal involved?",
    "Did the goat escape?",
    "Did the gardener use the broom?",
    "notes",
  ]
  expect replies_to(plot.generate(21), lines)[3] == """
    1. (a motive)
    2. (a deed)
    3. The goat escaped from the yard.
    4. (an accident)
    5. (an accident)
    6. (a motive)
    7. (a deed)

    I've also said yes to these:
    - Was an animal involved?

    Ruled out: the gardener and the broom.
    """
}

// She turned the statue in story 21, and has no part in story 2.
test "owning a red herring doesn't rule out the duchess, guilty or not" {
  line = each(
    "Does the duchess own the spade?",
    "Did the duchess have a spade?",
    "Does the spade belong to the duchess?",
    "Was it the duchess who owned the spade?",
    "Did the duchess own the spade alone?",
    "Does it matter that the duchess owns the spade?",
    "Does a woman own the spade?",
    "Is whoever owns the spade a woman?",
    "Is whoever owns the spade a duchess?",
  )
  expect dismissed_by(each(2, 21), line) == "the spade."
}

test "an irrelevant no rules out an owner, even the duchess" {
  expect dismissed_by(21, "Does the cook own the spade?") == "the cook and the spade."
  expect dismissed_by(2, "Does the duchess own a gun?") == "the duchess."
}

test "what only says who or what is meant isn't ruled out, and nor is whoever it means" {
  expect dismissed_by(each(2, 21), "Was the duchess's spade involved?") == "the spade."
  expect dismissed_by(21, "Did whoever turned the statue own the spade?") == "the spade."
  expect dismissed_by(21, "Did she own the spade?") == "the spade."
  expect dismissed_by(21, "Was whoever used the broom involved?") == ""
  expect dismissed_by(2, "Was whoever owns the statue involved?") == ""
}

test "each item of a list is ruled out, with the rest of its question" {
  expect dismissed_by(21, "Was the car, the broom or the spade involved?")
    == "the spade, the broom and the car."
  expect dismissed_by(21, "Were the magpie and the pig involved?") == "the pig and the magpie."
  expect dismissed_by(21, "Was a dog, a bird or the cook involved?") == "the cook."
  expect dismissed_by(21, "Was the cook or the pig in the yard?") == "the cook and the pig."
  expect dismissed_by(21, "Did the cook eat the spade and then sell the car?")
    == "the cook, the spade and the car."
}

test "a list that isn't called irrelevant rules out none of its items" {
  expect listed_after(21, "Was the pig {each("or", "and")} the goat involved?") == ""
  expect listed_after(21, "Was the cook or the duchess in the kitchen?") == ""
  expect listed_after(21, "Was the pig or the dog involved?") == ""
}

test "\"other than\" rules out neither the others nor those left out" {
  expect dismissed_by(21, "Was any animal other than the goat involved?") == ""
  expect dismissed_by(21, "Did an animal other than the goat eat the spade?") == "the spade."
  expect listed_after(21, "Did the goat escape?|Did another animal eat the spade?") == "the spade."
}

test "a list of owners spares the duchess, and doesn't show which was right" {
  owners = each("the duchess or the cook", "the cook or the duchess")
  expect dismissed_by(21, "Does {owners} own the spade?") == "the spade."
  expect dismissed_by(21, "Did the duchess and the gardener have the broom?")
    == "the gardener and the broom."
  expect dismissed_by(each(2, 21), "Does the duchess own the car {each("or", "and")} the spade?")
    == "the spade and the car."
  expect dismissed_by(2, "Did the duchess own the spade or clean the car?")
    == "the duchess, the spade and the car."
}

// The rest of these go by what she prints.
fn names_in_opening(story: Story) -> List<Text> {
  lists = replies.view(story).lines().last_items(4).filter_map(line => line.cut(':').1)
  Sentence.new(lists.join(" ")).words.filter(word => word is not "the" | "and")
}

fn names_in_notes(notes: Str) -> List<Text> {
  list = notes.cut_text("Ruled out: ").1 else return []
  Sentence.new(list).words.filter(word => word is not "the" | "and")
}

fn words_of_explanation(story: Story) -> List<Text> {
  Sentence.new(replies.explanation(story)).words
}

// P is a person, and O an animal or a thing. Both have just been named, for the pronouns' sake.
const forms = [
  "Does P own O?",
  "Did P have O?",
  "Did P use O?",
  "Did P clean it?",
  "Was he in the yard?",
  "Did she buy O?",
  "Was P or O involved?",
  "Were O and P in the yard?",
  "Does P or the duchess own O?",
]

test "the list is what a player would work out from her words, and has nothing that matters" {
  story = plot.generate(each(0..20))
  form = each(forms)
  opening = names_in_opening(story)
  explained = words_of_explanation(story)
  for who in story.cast(:person) {
    for what in story.cast(:animal) + story.cast(:object) {
      line = form.replace("P", "the {who}").replace("O", "the {what}")
      said = replies_to(story, ["Is the {what} large?", "Is the {who} a servant?", line, "notes"])
      text = said[2]
      asked = Sentence.new(if text.has('?') { text.cut('?').0 } else { line }).words
      is_hers = text.ends_with("Yes, but that's irrelevant.")
        and asked.has("duchess")
        and (asked.has("own") or asked.has("have"))
      expected = opening.filter(name => {
        text.contains("irrelevant") and asked.has(name) and (not is_hers or name == what.name)
      })

      names = names_in_notes(said[3])
      expect (line, names) == (line, expected)
      expect (line, names.filter(name => explained.has(name))) == (line, [])
    }
  }
}

test "no true statement rules out anything that the explanation mentions" {
  story = plot.generate(each(0..stories_tried))
  explained = words_of_explanation(story)
  needed = names_in_opening(story).filter(name => explained.has(name))
  for fact in story.facts.filter(each => each.origin is not :chain(_)) {
    question = Question { query: :whether(fact.statement) }
    dismissed = by_answer(question, host.answer(story, question))
    expect dismissed.filter(noun => needed.has(noun.name)) == []
  }
}
