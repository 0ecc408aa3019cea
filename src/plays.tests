// Helpers for the tests that play a game. A reply is all that she says to a line: her wording if it
// differs from the player's, then her verdict, and then any news of progress.
import ./conversations { Conversation }
import ./english/contexts { Context }
import ./english/parser
import ./games { Game, Turn }
import ./host { Answer }
import ./plot/plot
import ./questions { Question }
import ./stories { Story }

// Plays one game. Each row has a question, and then her reply without the telling of any link.
pub fn expect_replies(number: Int, rows: Str) {
  var conversation = Conversation.new(plot.generate(number))
  for row in rows.lines() {
    line = row.cut_text(" > ").0
    text = conversation.respond(line).text.lines().filter(each => not each.starts_with("*"))
    expect "{line} > {text.join(" ")}" == row
  }
}

pub fn replies_to(story: Story, lines: [Text]) -> List<Text> {
  var conversation = Conversation.new(story)
  lines.map(line => conversation.respond(line).text)
}

// Her reply to the last of these lines, which are parted by "|".
pub fn last_reply(story: Story, lines: Str) -> Text {
  said = replies_to(story, lines.split('|').map(line => "{line}"))
  said[said.size - 1]
}

pub fn without_wording(text: Str) -> Text { text.cut_text("? ").1 else text }

// The one sentence of a reply that answers, such as "Yes, but that's irrelevant", without its stop.
pub fn verdict_of(text: Str) -> Text { without_wording(text).cut('.').0 }

// The rest of these are about the first line of a game.
pub fn reply(story: Story, line: Str) -> Text {
  var conversation = Conversation.new(story)
  conversation.respond(line).text
}

pub fn verdict(story: Story, line: Str) -> Text { verdict_of(reply(story, line)) }

pub fn reply_at(number: Int, line: Str) -> Text { reply(plot.generate(number), line) }

pub fn verdict_at(number: Int, line: Str) -> Text { verdict(plot.generate(number), line) }

// It has to be a plain question that she can follow.
pub fn question_in(story: Story, line: Str) -> Question {
  parser.parse(line, Context.new(story.ending())) catch _ { panic("she can't follow {line}") }
}

pub fn answer_to(story: Story, line: Str) -> Answer { host.answer(story, question_in(story, line)) }

pub fn first_turn(story: Story, line: Str) -> Turn {
  var game = Game.new(story)
  game.ask(question_in(story, line))
}

// How she restates a question that opens story 21, or else all her reply.
pub fn restated(line: Str) -> Text {
  text = reply_at(21, line)
  if text.contains("? ") { "{text.cut('?').0}?" } else { text }
}
