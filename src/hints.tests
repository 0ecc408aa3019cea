// Hints, which work back from the scene.
import ./conversations { Conversation, Reply }
import ./games { Game }
import ./plot/plot
import ./samples

test "hints grow plainer, and then move back along the chain" {
  var game = Game.new(samples.cracked_statue())
  expect game.hint() == :nudge("Who did it?")
  expect game.hint() is :suggestion(broad) and game.ask(broad).is_close
  expect game.hint() is :suggestion(exact) and game.ask(exact).found == [4]
  expect game.hint() == :nudge("What can't be seen now?")
}

test "a player who only follows hints wins, on the last link and no sooner" {
  story = plot.generate(each(0..150))
  var conversation = Conversation.new(story)
  for index in reverse 0..story.links.size {
    expect conversation.respond("hint").text == story.links[index].nudge
    var last = Reply { text: "" }
    for _ in 0..2 {
      if conversation.game.established[index] { break }
      last = conversation.respond(conversation.respond("hint").text.trim_prefix("Try asking: "))
      expect last.text.starts_with("Yes.")
    }

    expect last.text.contains(story.links[index].telling)
    expect last.is_last == (index == 0)
  }
}
