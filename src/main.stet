// Why the Statue Moved: reads a line, prints the host's reply, and repeats until the game ends.
import cli
import io
import unicode/wrapping
import ./conversations { Conversation }
import ./plot/plot
import ./replies

const line_width = 79.0

// A fresh story's number is short enough to pass on to a friend.
const fresh_stories = 1_000_000_000

// Explain a baffling scene by asking yes-or-no questions.
data Options {
  story: Int?,  // play the story with this number, in place of a fresh one
}

Options is cli.Cli { story as "--story NUMBER" }

fn say(text: Str) {
  for row in wrapping.at_spaces(text, line_width, word => F64(word.char_count())) {
    Console.print(row)
  }

  Console.print("")
}

fn play(number: Int) {
  story = plot.generate(number)
  say(replies.opening(story, number))

  var conversation = Conversation.new(story), input = io.stdin()
  while input.read_line() is some(bytes) {
    line = bytes.utf8_lossy()
    if line.is_blank() { continue }
    reply = conversation.respond(line)
    say(reply.text)
    if reply.is_last { return }
  }
}

fn main() -> u8 {
  options = cli.read<Options>("statue") catch e { return cli.report(e) }
  play(options.story else Random.below(fresh_stories)) catch e {
    return io.report(1, "statue: {e}")
  }

  0
}
