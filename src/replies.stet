// All that the host says.
import ./english/parser { Puzzlement }
import ./english/wording
import ./games { Game, Hint }
import ./groups { Group, Inquiry, Verdict }
import ./host { Answer }
import ./nouns { Noun }
import ./questions { Question }
import ./stories { Story }

pub const help = """
  Ask me anything that I can answer with yes or no, one question to a line.
  - Start broadly: Did a person do it? Was an animal involved? Was anything damaged?
  - Follow up: Was it a servant? Was it the cook? Did she use a tool? A rope?
  - Look into minds: Did she want to hide something? Did she think there was a ghost?
  - Join things up: Did the goat escape because a gate was open?
  - Narrow the field: Was it the cook or the duchess? Were the goat and the pig involved? Did anyone else touch the statue?
  - Make sure: Was it the duchess who turned it? Did she do it alone?

  You establish a link by asking a true question that names who did what, so an "or" never does. "No" means that it's no part of my story. If I put your question in my own words, it's my wording that I'm answering.

  You can also type: look, notes, hint, give up, quit.
  """

fn listed(nouns: [Noun]) -> Text {
  wording.series(nouns.map(noun => "the {noun.label()}"), "and")
}

pub fn opening(story: Story, number: Int) -> Text {
  """
    WHY THE STATUE MOVED (story {number})

    {view(story)}

    A chain of {story.links.size} links led to this, and I know them all. Ask me yes-or-no questions until you do too. You can also type: help, look, notes, hint, give up, quit.
    """
}

pub fn view(story: Story) -> Text {
  """
    {story.scene}

    The men at the house: {listed(story.cast(:man))}.
    The women: {listed(story.cast(:woman))}.
    The animals: {listed(story.cast(:animal))}.
    Things that may or may not matter: {listed(story.cast(:object))}.
    """
}

pub fn answer(given: Answer, question: Question) -> Text {
  match given {
    :yes => "Yes."
    :indirectly => "Yes, though not directly."
    :no => "No."
    :imagined => imagined(asks_what_matters(question))
    :irrelevant(is_so) => irrelevant(is_so)
    :false_assumption(assumed) => not_so(wording.as_assumption(assumed, question))
  }
}

pub fn verdict(given: Verdict, group: Group) -> Text {
  match given {
    :yes if group.form is :either => "Yes, at least one of them."
    :yes => "Yes."
    :partly => "Partly."
    :no => "No."
    :imagined => imagined(group.parts.any(part => asks_what_matters(part.question)))
    :irrelevant(is_so) => irrelevant(is_so)
    :false_assumption(assumed) => not_so(wording.any_as_assumption(assumed, group.form))
  }
}

fn asks_what_matters(question: Question) -> Bool {
  question.query.statements().any(asked => asked.event.verb == :matter)
}

fn imagined(is_about_mattering: Bool) -> Str {
  if is_about_mattering {
    "Only in somebody's imagination, but that matters."
  } else {
    "No, but somebody thought so."
  }
}

fn irrelevant(is_so: Bool) -> Str {
  if is_so { "Yes, but that's irrelevant." } else { "No, and that's irrelevant." }
}

fn not_so(assumption: Str) -> Text { "That assumes {assumption}, which isn't so." }

// What follows an answer, if it got the player anywhere.
pub fn progress(game: Game, found: [Int], is_close: Bool) -> Text {
  if found.is_empty() {
    return if is_close { " You're on to something. Now name exactly who and what." } else { "" }
  }

  tellings = found.map(index => "\n* {game.story.links[index].telling}").join("")
  "{tellings}\nThat's {game.established.count(is_done => is_done)} of {game.established.size} links."
}

pub fn puzzled(why: Puzzlement) -> Text {
  match why {
    :unknown_word(word) if word.has_controls() => "I can't read that."
    :unknown_word(word) => "I don't know the word \"{word}\". Can you put it another way?"
    :ambiguous(words) => "I can't tell who or what you mean by \"{words}\". Can you name them?"
    :open_question => "That would be telling. Make a guess, and I'll say yes or no."
    :vague_when => `I can't tell what you mean by "when". Try "before", "after" or "because".`
    :two_questions => "One thing at a time, please."
    :negative => "I'd tie myself in knots. Can you ask that without a negative?"
    :unclear =>
      "I can't follow that. Try something like \"Did someone drop a tool?\", or type help."
  }
}

pub fn hint(given: Hint) -> Text {
  match given {
    :nudge(text) => text
    :suggestion(question) => "Try asking: {wording.as_question(question)}"
  }
}

// `leads` are the questions that were answered yes, but established nothing.
pub fn notes(game: Game, leads: Map<Text, Inquiry>) -> Text {
  var lines = List<Text>()
  for index, link in game.story.links {
    known: Text = if game.established[index] { link.telling } else { "({link.kind.label})" }
    lines.push("{index + 1}. {known}")
  }

  live =
    leads.filter_map((worded, lead) => if game.has_settled(lead) { none } else { "- {worded}" })
  if not live.is_empty() { lines.push("\nI've also said yes to these:") }
  lines += live

  ruled_out = game.ruled_out()
  if not ruled_out.is_empty() { lines.push("\nRuled out: {listed(ruled_out)}.") }
  lines.join("\n")
}

pub fn explanation(story: Story) -> Text {
  "Here is the whole story.\n\n{story.links.map(link => link.telling).join(" ")}"
}

pub fn victory(game: Game, questions_asked: Int) -> Text {
  asked = questions_asked.with_noun("question", "questions")
  hinted = game.hints_given.sum().with_noun("hint", "hints")
  "You've solved it, with {asked} and {hinted}! {explanation(game.story)}"
}
