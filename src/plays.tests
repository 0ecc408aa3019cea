// Helpers for the tests that play a game.
import ./conversations { Conversation }
import ./plot/plot
import ./stories { Story }

// Plays one game. Each row has a question, and then her reply without the telling of any link.
pub fn expect_replies(number: Int, rows: Str) {
  var conversation = Conversation.new(plot.generate(number))
  for row in rows.lines() {
    line = row.cut_text(" > ").0
    text = conversation.respond(line).text.lines().filter(each => not each.starts_with("*"))
    expect "{line} > {text.join(" ")}" == row
  }
}

pub fn replies_to(story: Story, lines: [Text]) -> List<Text> {
  var conversation = Conversation.new(story)
  lines.map(line => conversation.respond(line).text)
}
