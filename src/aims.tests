// The last two sentences of an explanation say who did the last deed, what for, where and with
// what. These tests put those together in every way, going by the printed words alone.
import ./nouns { Noun }
import ./plays { answer_to, expect_replies, first_turn, reply_at, verdict_at }
import ./plot/plot
import ./samples { stories_tried }
import ./statements { event }
import ./stories { Story }

// An ending fits a story whose last two sentences have both `motive` and `deed` in them. MARK,
// JEWEL, BEAST and TOOL stand for the one that those name. `spots` are what the aim was in or on,
// starting with the place.
data Ending {
  motive: Text,
  deed: Text,
  achieved: List<Text> = [],
  only_wanted: List<Text> = [],
  spots: List<Text>,
  means: List<Text> = [],
  // A stain is also hidden where it was found.
  found_in: List<Text> = [],
}

const endings: List<Ending> = [
  Ending {
    motive: "hide it",
    deed: "turned the statue",
    achieved: ["hide the MARK", "hide the damage"],
    spots: ["garden", "statue"],
    means: ["TOOL"],
  },
  Ending {
    motive: "had lost",
    deed: "turned the statue",
    achieved: ["look for the JEWEL"],
    only_wanted: ["find the JEWEL"],
    spots: ["garden"],
    means: ["TOOL"],
  },
  Ending {
    motive: "scare off",
    deed: "turned the statue",
    only_wanted: ["scare off a burglar", "fool a burglar", "protect the house"],
    spots: ["garden"],
    means: ["TOOL", "statue"],
  },
  Ending {
    motive: "dry it",
    deed: "wheeled the piano",
    achieved: ["dry the piano", "save the piano"],
    spots: ["garden", "air", "trolley"],
    means: ["trolley", "air"],
  },
  Ending {
    motive: "from a fire",
    deed: "wheeled the piano",
    achieved: ["protect the piano"],
    spots: ["garden", "trolley"],
    means: ["trolley"],
  },
  Ending {
    motive: "rescue",
    deed: "wheeled the piano",
    achieved: ["rescue the BEAST", "reach the BEAST"],
    spots: ["garden", "piano"],
    means: ["trolley", "piano"],
  },
  Ending {
    motive: "dry it",
    deed: "put the coat",
    achieved: ["dry the coat", "save the coat"],
    spots: ["garden", "air", "scarecrow"],
    means: ["scarecrow", "air"],
  },
  Ending {
    motive: "hide it",
    deed: "put the coat",
    achieved: ["hide the stain", "hide the damage"],
    spots: ["garden", "scarecrow", "coat"],
    found_in: ["hall", "house"],
    means: ["scarecrow"],
  },
  Ending {
    motive: "scare off",
    deed: "put the coat",
    only_wanted: ["scare off a burglar", "fool a burglar", "protect the house"],
    spots: ["garden", "scarecrow"],
    means: ["scarecrow", "coat"],
  },
  Ending {
    motive: "from a fire",
    deed: "hung the portrait",
    achieved: ["protect the portrait"],
    spots: ["stable"],
  },
  Ending {
    motive: "hide it",
    deed: "hung the portrait",
    achieved: ["hide the stain", "hide the damage"],
    spots: ["stable", "portrait"],
    found_in: ["hall", "house"],
  },
  Ending {
    motive: "hide it",
    deed: "hung the portrait",
    achieved: ["hide the portrait"],
    spots: ["stable"],
  },
  Ending {
    motive: "from a burglar",
    deed: "hung the portrait",
    achieved: ["protect the portrait", "hide the portrait"],
    spots: ["stable"],
  },
  Ending {
    motive: "save the goldfish",
    deed: "in the teapot",
    achieved: ["save the goldfish"],
    spots: ["library", "house", "teapot"],
    means: ["ladle", "teapot"],
  },
  Ending {
    motive: "had lost",
    deed: "in the teapot",
    achieved: ["look for the JEWEL"],
    only_wanted: ["find the JEWEL"],
    spots: ["library", "house", "bowl"],
    means: ["ladle", "teapot"],
  },
  Ending {
    motive: "from a cat",
    deed: "in the teapot",
    achieved: ["protect the goldfish", "hide the goldfish"],
    spots: ["library", "house", "teapot"],
    means: ["ladle", "teapot"],
  },
]

const blanks: [(Str, [Noun])] = [
  ("MARK", [:crack, :stain]),
  ("JEWEL", [:ring, :watch, :locket]),
  ("BEAST", [:cat, :parrot]),
  ("TOOL", [:crowbar, :rope]),
]

fn last_sentences(story: Story) -> Text {
  story.links.last_items(2).map(link => link.telling).join(" ")
}

fn doer(story: Story) -> Text { last_sentences(story).words().list()[1] }

fn filled_in(phrases: [Text], prose: Str) -> List<Text> {
  var filled = copy phrases
  for (blank, choices) in blanks {
    named = choices.first_where(noun => prose.contains(" {noun}")) else continue
    filled = filled.map(phrase => phrase.replace(blank, named.name))
  }

  filled
}

fn endings_of(story: Story) -> List<Ending> {
  prose = last_sentences(story)
  fitting = endings.filter(each => prose.contains(each.motive) and prose.contains(each.deed))
  expect not fitting.is_empty()
  fitting.map(each => Ending {
    ..each,
    achieved: filled_in(each.achieved, prose),
    only_wanted: filled_in(each.only_wanted, prose),
    means: filled_in(each.means, prose),
  })
}

// Each way to say what the aim was, after "Did the cook".
fn Ending.aims(self) -> List<Text> {
  @achieved + (@achieved + @only_wanted).map(aim => "want to {aim}")
}

// Nothing, or where, or with what, or both.
fn Ending.circumstances(self) -> List<Text> {
  wheres: List<Text> = [""] + @spots.map(spot => " in the {spot}")
  hows: List<Text> = [""] + @means.map(thing => " with the {thing}")
  wheres.flat_map(spot => hows.map(how => spot + how))
}

fn agrees(story: Story, line: Str) -> Bool { answer_to(story, line) is :yes | :indirectly }

// The guesses about the last deed's doer that she answers the other way.
fn misjudged(story: Story, guesses: [Text], are_right: Bool) -> List<Text> {
  who = doer(story)
  guesses.map(guess => "Did the {who} {guess}?").filter(line => agrees(story, line) != are_right)
}

test "the aim was wanted, and perhaps achieved, in the place and with the things that served it" {
  story = plot.generate(each(0..stories_tried))
  for ending in endings_of(story) {
    guesses = ending.aims().flat_map(aim => ending.circumstances().map(how => aim + how))
      + ending.achieved.flat_map(aim => ending.found_in.map(spot => "{aim} in the {spot}"))
    expect misjudged(story, guesses, are_right: true) == []
  }
}

fn links_won(story: Story, guess: Str) -> List<Int> {
  first_turn(story, "Did the {doer(story)} {guess}?").found
}

test "a guess at the aim wins just as much with the place and the tool as without" {
  story = plot.generate(each(0..stories_tried))
  for ending in endings_of(story) {
    for aim in ending.aims() {
      won = links_won(story, aim)
      guesses = ending.circumstances().map(how => aim + how)
      expect guesses.filter(guess => links_won(story, guess) != won) == []
    }
  }
}

test "the things that served the aim were used, and used for it" {
  story = plot.generate(each(0..stories_tried))
  for ending in endings_of(story) {
    purposes: List<Text> = [""] + (ending.achieved + ending.only_wanted).map(aim => " to {aim}")
    guesses = ending.means.flat_map(thing => purposes.map(purpose => "use the {thing}{purpose}"))
      + ending.achieved.map(aim => "use the {ending.spots[0]} to {aim}")
    expect misjudged(story, guesses, are_right: true) == []
  }
}

test "the aim was nowhere else and with nothing else, and what was only wanted wasn't done" {
  story = plot.generate(each(0..stories_tried))
  others = (story.cast(:object) + story.cast(:place)).map(noun => noun.label())
  for ending in endings_of(story) {
    wrong = others
        .filter(each => not (ending.spots + ending.found_in).has(each))
        .map(spot => " in the {spot}")
      + others.filter(each => not ending.means.has(each)).map(thing => " with the {thing}")
    guesses = ending.aims().flat_map(aim => wrong.map(how => aim + how))
      + ending.only_wanted.flat_map(aim => ending.circumstances().map(how => aim + how))
    expect misjudged(story, guesses, are_right: false) == []
  }
}

test "what's left in plain view isn't hidden, and no mark rubs off on what hides it" {
  story = plot.generate(each(0..stories_tried))
  for thing in [Noun.statue, Noun.coat, Noun.piano, Noun.scarecrow] {
    expect not story.holds(event(:anything, :hide, thing).stated())
  }

  expect not agrees(story, "Did a scarecrow have any damage?")
}

test "she agrees to the solution" {
  expect_replies(23, """
    Did the gardener dry the coat? > Yes. That's 1 of 7 links.
    Did the gardener put the coat on the scarecrow? > Yes. That's 2 of 7 links.
    Did the gardener dry the coat on the scarecrow? > Yes.
    Did the gardener want to dry the coat on the scarecrow? > Yes.
    Did the gardener use the scarecrow? > Yes.
    Did the butler dry the coat on the scarecrow? > No.
    Did the gardener dry the coat in the hall? > No.
    """)

  expect_replies(4, """
    Did the gardener rescue the cat? > Did the gardener protect the cat? Yes. That's 1 of 6 links.
    Did the gardener move the piano to the garden? > Yes. That's 2 of 6 links.
    Did the gardener rescue the cat with the piano? > Did the gardener protect the cat with the piano? Yes.
    Did the gardener rescue the cat with the spade? > Did the gardener protect the cat with the spade? No.
    """)

  expect_replies(6, """
    Did the chauffeur hide the stain? > Yes. That's 1 of 7 links.
    Did the chauffeur hang the portrait in the stable? > Did the chauffeur put the portrait in the stable? Yes. That's 2 of 7 links.
    Did the chauffeur hide the portrait in the stable? > Yes.
    Did the chauffeur hide the portrait in the hall? > No.
    """)
}

test "the things that served the aim were used, and to name them costs no link" {
  expect verdict_at(23, "Did the gardener use the scarecrow to dry the coat?") == "Yes"
  expect_replies(8, """
    Did the chauffeur save the goldfish with the teapot? > Did the chauffeur protect the goldfish with the teapot? Yes. That's 1 of 7 links.
    """)
  expect_replies(8, """
    Did the chauffeur save the goldfish with the wrench? > Did the chauffeur protect the goldfish with the wrench? No.
    Did the chauffeur save the goldfish with the ladle? > Did the chauffeur protect the goldfish with the ladle? Yes. That's 1 of 7 links.
    """)
  expect reply_at(6, "Did the chauffeur hide the portrait in the stable?") == "Yes."
}

test "a wet thing that's dried is saved" {
  expect_replies(5, """
    Did the actress dry the piano with the trolley? > Yes. That's 1 of 6 links.
    Did the actress move the piano to the garden? > Yes. That's 2 of 6 links.
    Did the actress save the piano? > Did the actress protect the piano? Yes.
    Did the actress use the trolley to save the piano? > Did the actress protect the piano with the trolley? Yes.
    Did the colonel save the piano? > Did the colonel protect the piano? No.
    """)
}

test "a thing can be used for an aim that fails, and so can a place for one that doesn't" {
  expect verdict_at(9, "Did the vicar use a crowbar to scare off a burglar?") == "Yes"
  expect verdict_at(40, "Did the colonel use a crowbar to find the ring?") == "Yes"
  expect verdict_at(6, "Did the chauffeur use the stable to hide the stain?") == "Yes"
}
