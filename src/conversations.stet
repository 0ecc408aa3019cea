// A game as its player sees it: a line goes in, and a reply comes out.
import ./english/contexts { Context }
import ./english/parser
import ./english/sentences { Sentence }
import ./english/wording
import ./games { Game }
import ./groups { Group, Inquiry }
import ./questions { Question }
import ./replies
import ./stories { Story }

pub type Conversation {
  game: Game,
  context: Context,
  // The questions that were answered yes but established nothing, by her wording of them.
  leads: Map<Text, Inquiry> = Map(),
  questions_asked: Int = 0,
}
  // Nothing that the player types changes the story.
  claim every method { identical(@game.story, old @game.story) }

  // Whatever is ruled out stays ruled out.
  claim every method {
    every noun in old @game.dismissed { @game.dismissed.has(noun) }
  }

pub data Reply { text: Text, is_last: Bool = false }

pub fn Conversation.new(take story: Story) -> Conversation {
  Conversation { context: Context.new(story.ending()), game: Game.new(story) }
}

pub fn Conversation.respond(edit self, line: Str) -> Reply uses nothing {
  match Sentence.new(line).words.join(" ") {
    "" | "help" => Reply { text: replies.help }
    "look" => Reply { text: replies.view(@game.story) }
    "notes" => Reply { text: replies.notes(@game, @leads) }
    "hint" => Reply { text: replies.hint(@game.hint()) }
    "give up" | "i give up" => Reply { text: replies.explanation(@game.story), is_last: true }
    "quit" | "exit" => Reply { text: "Goodbye. The secret is safe with me.", is_last: true }
    else => @answer(line)
  }
}

fn Conversation.answer(edit self, line: Str) -> Reply {
  // A question ends the game just when it establishes the last link.
  claim if not (old @game).is_solved() { result.is_last == @game.is_solved() }

  // A question that she refuses wins nothing and rules out nobody.
  claim if not (parser.inquiry(line, old @context) returns _) { identical(@game, old @game) }

  inquiry = parser.inquiry(line, @context) catch why { return Reply { text: replies.puzzled(why) } }
  @questions_asked += 1
  (restated, outcome) = match inquiry {
    :plain(question) => (wording.as_question(question), @answer_plain(question))
    :group(group) => (wording.group_as_question(group), @answer_group(group))
  }

  if outcome.is_lead { @leads[restated] = inquiry }

  // She repeats a question in her own words, so that a misreading can't pass for a true answer.
  is_verbatim = Sentence.new(restated).words == Sentence.new(line).words
  text = if is_verbatim { outcome.text } else { "{restated} {outcome.text}" }
  if not @game.is_solved() { return Reply { text } }
  Reply { text: "{text}\n\n{replies.victory(@game, @questions_asked)}", is_last: true }
}

data Outcome { text: Text, is_lead: Bool }

fn Conversation.answer_plain(edit self, question: Question) -> Outcome {
  turn = @game.ask(question)
  if turn.answer is not :false_assumption(_) { @context.remember(question, turn.answer.is_yes()) }
  Outcome {
    text: replies.answer(turn.answer, question)
      + replies.progress(@game, turn.found, turn.is_close),
    is_lead: turn.answer is :yes | :indirectly and turn.found.is_empty(),
  }
}

fn Conversation.answer_group(edit self, group: Group) -> Outcome {
  turn = @game.ask_group(group)
  if turn.verdict is not :false_assumption(_) {
    @context.remember_group(group, turn.verdict.is_yes())
  }

  Outcome {
    text: replies.verdict(turn.verdict, group) + replies.progress(@game, turn.found, turn.is_close),
    is_lead: turn.verdict is :yes and turn.found.is_empty(),
  }
}
