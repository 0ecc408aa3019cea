// These put typed questions to generated stories, and look at what the player would see.
import ./english/lexicon
import ./nouns { Noun }
import ./plot/plot

fn reply(story: Story, line: Str) -> Text {
  var conversation = Conversation.new(story)
  conversation.respond(line).text
}

// The answer alone, without the host's restatement or any news of progress.
fn verdict(story: Story, line: Str) -> Text {
  text = reply(story, line)
  answered = text.cut_text("? ").1 else text
  answered.cut('.').0
}

// The first story whose explanation has these words in it.
fn story_with(words: Str) -> Story {
  for number in 0..500 {
    story = plot.generate(number)
    if replies.explanation(story).contains(words) { return story }
  }

  panic("no story has these words")
}

fn verdict_in(words: Str, line: Str) -> Text { verdict(story_with(words), line) }

// She agrees to what anyone who had heard the story would agree to.
test verdict_in {
  "hung the portrait", "Was the portrait taken from the house?"                      => "Yes"
  "smoke filled", "Did the smoke come from the kitchen?"                             => "Yes"
  "sleeping medicine", "Was the tea meant for someone?"                              => "Yes"
  "Rain came into the library", "Did it rain on the piano?"                          => "Yes"
  "Rain came into the library", "Was there any damage?"                              => "Yes"
  "found a crack", "Did anyone know about the crack?"                                => "Yes"
  "found a crack", "Did someone want to hide the crack on the statue?"               => "Yes"
  "cat escaped", "Did the cat get out of the house?"                                 => "Yes"
  "steal some cheese", "Did someone want the cheese?"                                => "Yes"
  "portrait from a burglar", "Was someone afraid that the portrait would be stolen?" => "Yes"
  "on the scarecrow", "Is the scarecrow wearing the duchess's coat?"                 => "Yes"
}

// The nouns in some prose. One that's also a verb counts only after an article.
fn nouns_in(prose: Str) -> List<Noun> {
  var words = Sentence.new(prose), found = List<Noun>()
  while not words.is_done() {
    has_article = words.skip(:definite) or words.skip(:indefinite)
    if (has_article or not words.is_at(lexicon.actives))
        and words.accept(lexicon.things) is some(noun) {
      found.push_unique(noun)
    } else {
      _ = words.next_word()
    }
  }

  found
}

// This goes by the explanation as it's printed, and so doesn't rely on the facts behind it.
test "nothing that the explanation mentions is called irrelevant" {
  story = plot.generate(each(0..150))
  dismissed = nouns_in(story.links.map(link => link.telling).join(" ")).filter(noun => {
    expected = if noun.is_figment() {
      "Only in somebody's imagination, but that matters"
    } else {
      "Yes"
    }

    verdict(story, "Is any {noun.label()} relevant?") != expected
  })

  expect dismissed == []
}
