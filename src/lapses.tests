// Whoever leaves something open or running has a share in what comes of it. These tests find who
// that is from the printed explanation, and ask about everyone.
import ./games { Turn }
import ./plays { expect_replies, first_turn, reply_at, verdict_at }
import ./plot/plot
import ./readings { words_of }
import ./samples { stories_tried }
import ./stories { Story }

// `deed` can follow "Did the cook".
data Share { who: Text, deed: Text, is_accident: Bool = true }

fn shares(story: Story) -> List<Share> {
  var found = List<Share>()
  for index, link in story.links[..story.links.size - 1] {
    (told, sequel) = (link.telling, story.links[index + 1].telling)
    (words, next) = (words_of(told), words_of(sequel))
    who = words[1]
    if sequel.contains("escaped from") {
      found.push(Share { who, deed: "let out the {next[1]}" })
    } else if sequel.starts_with("A magpie got into") {
      found.push(Share { who, deed: "let in the magpie" })
    } else if sequel.starts_with("Rain came into") {
      found += [Share { who, deed: "let in the rain" }, Share { who, deed: "let in the water" }]
    } else if told.contains("left the tap running") {
      found.push(Share { who, deed: "soak the {next[next.size - 1]}" })
    }

    if told.contains(" and let the ") {
      found.push(Share { who, deed: "let out the {words[8]}", is_accident: false })
    } else if told.contains("threw a bucket") {
      found.push(Share { who, deed: "soak the {words[9]}", is_accident: false })
    }
  }

  found
}

test "she names just those who let something out, let it in or soaked it" {
  story = plot.generate(each(0..stories_tried))
  comers = story.cast(:animal) + [:rain, :water]
  deeds = comers.flat_map(each => ["let out the {each}", "let in the {each}"])
    + (story.cast(:object) + story.cast(:animal)).map(each => "soak the {each}")
  agreed = story.cast(:person)
    .flat_map(who => deeds.map(deed => "Did the {who} {deed}?"))
    .filter(line => first_turn(story, line).answer.is_yes())
  expect agreed.sorted() == shares(story).map(each => "Did the {each.who} {each.deed}?").sorted()
}

test "what's only let happen is an accident that nobody wanted, and wins no link" {
  story = plot.generate(each(0..stories_tried))
  for share in shares(story).filter(each => each.is_accident) {
    line = "Did the {share.who} {share.deed}"
    expect (line, first_turn(story, "{line} by accident?")) == (line, Turn { answer: :yes })
    expect first_turn(story, "{line} on purpose?").answer == :no
    expect first_turn(story, "Did anyone want to {share.deed}?").answer == :no
  }
}

test "it comes of the lapse, and leaves its doer as far as ever from what follows" {
  story = plot.generate(each(0..stories_tried))
  for share in shares(story).filter(each => each.is_accident) {
    expect first_turn(
      story,
      "Did the {share.who} {share.deed} because the {share.who} opened something?",
    ).answer == :yes
    if share.deed.starts_with("soak") {
      expect first_turn(
        story,
        "Did anyone want to dry something because of the {share.who}?",
      ).answer == :indirectly
      expect first_turn(story, "Was the {share.who} in the hall?").answer == :no
    }
  }
}

test "what's forgotten is left as it is because it was forgotten" {
  expect verdict_at(16, "Was the window open because the duchess forgot to close it?") == "Yes"
  expect verdict_at(23, "Did the butler leave the tap running because he forgot it?") == "Yes"
  expect verdict_at(1, "Did the butler leave the pie in the stove because he fell asleep?") == "Yes"
  expect reply_at(1, "Did the butler leave the pie in the stove?").contains("1 of 7 links")
}

test "to leave a door open or a tap running is to let it happen" {
  expect_replies(2, """
    Did the vicar leave the door open? > Did the vicar open the door? Yes. That's 1 of 7 links.
    Did the cat escape? > Yes. That's 2 of 7 links.
    Did the vicar let the cat out? > Did the vicar let out the cat? Yes.
    Did the vicar let out the cat by accident? > Yes.
    Did the vicar let out the cat on purpose? > No.
    Did the vicar want to let out the cat? > No.
    Did the cook let out the cat? > No.
    Did the cat escape by accident? > Yes.
    """)

  expect_replies(16, """
    Did the duchess leave the window open? > Did the duchess open the window? Yes. That's 1 of 7 links.
    Did the magpie steal the locket? > Yes. That's 2 of 7 links.
    Did the duchess let the magpie in? > Did the duchess let in the magpie? Yes.
    Did the maid let in the magpie? > No.
    """)

  expect_replies(23, """
    Did the butler leave the tap running? > Did the butler turn on the tap? Yes. That's 1 of 7 links.
    Did the bath soak the coat? > Yes. That's 2 of 7 links.
    Did the butler soak the coat? > Yes.
    Did the butler make the coat wet? > Did the butler soak the coat? Yes.
    Did the butler soak the coat on purpose? > No.
    Did the gardener soak the coat? > No.
    """)
}
