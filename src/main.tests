import server/scenarios { becomes_true, run_command, start_command }

fn with_game(scene: fn()) { scenarios.run(main, autostart: false, scene) }

// What story 3 prints after its opening.
fn printed_after_opening(input: Str) -> Text {
  opening = run_command("--story 3").stdout
  played = run_command("--story 3", input: input)
  expect played.exit_code == 0 and played.stderr == "" and played.stdout.starts_with(opening)
  played.stdout.trim_prefix(opening)
}

// Plays a whole game. The transcript is all that's printed, with each typed line after a ">".
fn expect_transcript(number: Int, transcript: Str) {
  typed = transcript.lines().filter_map(line => line.strip_prefix("> "))
  printed = transcript.lines().filter(line => not line.starts_with("> "))
  played = run_command("--story {number}", input: "{typed.join("\n")}\n")
  expect played.exit_code == 0 and played.stderr == ""
  expect played.stdout == "{printed.join("\n")}\n\n"
}

test "she answers each line, skips blank ones, and reads nothing after quit" with scenarios {
  with_game(() => {
    expect printed_after_opening("Is a ladder a tool?\n\n \nWas it a woman?\nQuit\nhint\n")
      == "Yes.\n\nDid a woman move the portrait? No.\n\nGoodbye. The secret is safe with me.\n\n"
  })
}

test "the story is told to a player who gives up, and not to one who leaves" with scenarios {
  with_game(() => {
    expect printed_after_opening("give up\n").contains("The colonel was on a strict diet")
    expect not run_command("--story 3", input: "look\nnotes\nhelp\n").stdout.contains("diet")
  })
}

test "she replies before the next question is typed" with scenarios {
  with_game(() => {
    game = start_command("", has_terminal: true)
    game.type_text("Is a gardener a person?\n")
    expect becomes_true(1s, () => game.terminal_output().contains("Yes."))
    game.type_text("quit\n")
    expect game.wait_for_exit(1s) == 0
  })
}

test "each game is fresh, unless its number is given" with scenarios {
  with_game(() => {
    expect run_command("").stdout != run_command("").stdout
    expect run_command("--story 7").stdout == run_command("--story 7").stdout
    misspelled = run_command("--story seven")
    expect misspelled.exit_code == 2 and misspelled.stdout == ""
    expect misspelled.stderr.contains("integer")
  })
}

test "what's ruled out wraps as her other replies do, and is still on view" with scenarios {
  with_game(() => {
    questions = """
      Was the car, the broom or the spade involved?
      Were the magpie and the pig involved?
      Was the actress, the cook or the gardener involved?
      """
    ending = """
      7. (a deed)

      Ruled out: the gardener, the cook, the actress, the pig, the magpie, the spade,
      the broom and the car.
      """
    opening = run_command("--story 21").stdout
    looked = run_command("--story 21", input: "look\n").stdout
    expect run_command("--story 21", input: "{questions}\nnotes\nlook\n").stdout
      .ends_with("{ending}\n\n{looked.trim_prefix(opening)}")
  })
}

test "the last link ends the game, with the score and the whole story" with scenarios {
  with_game(() => {
    expect_transcript(9, """
      WHY THE STATUE MOVED (story 9)

      The statue in the garden has always faced the house. This morning it faces the
      other way.

      The men at the house: the gardener, the butler, the colonel and the vicar.
      The women: the maid, the governess and the duchess.
      The animals: the dog and the cat.
      Things that may or may not matter: the crowbar, the broom, the statue, the
      money, the book and the newspaper.

      A chain of 5 links led to this, and I know them all. Ask me yes-or-no questions
      until you do too. You can also type: help, look, notes, hint, give up, quit.

      > Did the vicar turn the statue?
      Yes.
      * The vicar turned the statue with a crowbar, so that it would look like a
      guard.
      That's 1 of 5 links.

      > hint
      The vicar meant it to be seen, by somebody unwelcome.

      > Did the vicar want to scare a burglar?
      Yes.
      * The vicar wanted to scare off a burglar.
      That's 2 of 5 links.

      > Did the vicar mistake the colonel for a burglar?
      Yes.
      * The vicar heard a noise in the garden, and mistook the colonel for a burglar.
      That's 3 of 5 links.

      > Was there a zeppelin?
      I don't know the word "zeppelin". Can you put it another way?

      > Did the colonel sneak through the garden?
      Yes.
      * The colonel sneaked through the garden in the dark, hoping to win some money.
      That's 4 of 5 links.

      > Did the colonel make a bet with the maid?
      > notes
      Yes.
      * The colonel had made a bet with the maid: to go all the way round the house
      unseen.
      That's 5 of 5 links.

      You've solved it, with 5 questions and 1 hint! Here is the whole story.

      The colonel had made a bet with the maid: to go all the way round the house
      unseen. The colonel sneaked through the garden in the dark, hoping to win some
      money. The vicar heard a noise in the garden, and mistook the colonel for a
      burglar. The vicar wanted to scare off a burglar. The vicar turned the statue
      with a crowbar, so that it would look like a guard.
      """)
  })
}

test "hints grow plainer, and giving up ends the game with the whole story" with scenarios {
  with_game(() => {
    expect_transcript(40, """
      WHY THE STATUE MOVED (story 40)

      The statue in the garden has always faced the house. This morning it faces the
      other way.

      The men at the house: the butler, the chauffeur and the colonel.
      The women: the cook, the maid, the governess and the duchess.
      The animals: the pig, the cat and the magpie.
      Things that may or may not matter: the ladder, the crowbar, the statue, the
      window, the ring, the letter, the book and the wine.

      A chain of 7 links led to this, and I know them all. Ask me yes-or-no questions
      until you do too. You can also type: help, look, notes, hint, give up, quit.

      > hint
      Somebody in the household did this, and on purpose. Who?

      > hint
      Try asking: Did a man turn the statue?

      > hint
      Try asking: Did the colonel turn the statue?

      > Did the colonel turn the statue?
      Yes.
      * The colonel turned the statue with a crowbar, to look under it.
      That's 1 of 7 links.

      > hint
      The colonel was missing something small and precious.

      > give up
      > hint
      Here is the whole story.

      The maid was secretly in love with the governess. The maid wrote a letter with
      no name on it, asking the governess to meet. The butler read a letter that was
      meant for somebody else, and hurried off to the village. The butler forgot to
      close the window in the bedroom. A magpie got into the bedroom, and stole the
      ring. The colonel had lost a ring, and thought that it had fallen under the
      statue. The colonel turned the statue with a crowbar, to look under it.
      """)
  })
}

test "help says how to play, and quitting keeps the secret" with scenarios {
  with_game(() => {
    expect_transcript(30, """
      WHY THE STATUE MOVED (story 30)

      The statue in the garden has always faced the house. This morning it faces the
      other way.

      The men at the house: the gardener, the butler, the chauffeur and the vicar.
      The women: the cook and the duchess.
      The animals: the donkey, the parrot and the magpie.
      Things that may or may not matter: the crowbar, the rope, the gun, the statue,
      the cage, the apple and the ink.

      A chain of 5 links led to this, and I know them all. Ask me yes-or-no questions
      until you do too. You can also type: help, look, notes, hint, give up, quit.

      > help
      Ask me anything that I can answer with yes or no, one question to a line.
      - Start broadly: Did a person do it? Was an animal involved? Was anything
      damaged?
      - Follow up: Was it a servant? Was it the cook? Did she use a tool? A rope?
      - Look into minds: Did she want to hide something? Did she think there was a
      ghost?
      - Join things up: Did the goat escape because a gate was open?
      - Narrow the field: Was it the cook or the duchess? Were the goat and the pig
      involved? Did anyone else touch the statue?
      - Make sure: Was it the duchess who turned it? Did she do it alone?

      You establish a link by asking a true question that names who did what, so an
      "or" never does. "No" means that it's no part of my story. If I put your
      question in my own words, it's my wording that I'm answering.

      You can also type: look, notes, hint, give up, quit.

      > Is a ladder a tool?
      Yes.

      > Quit
      > give up
      Goodbye. The secret is safe with me.
      """)
  })
}

test "the example in README.md runs as it's shown" with scenarios {
  with_game(() => {
    expect_transcript(21, """
      WHY THE STATUE MOVED (story 21)

      The statue in the garden has always faced the house. This morning it faces the
      other way.

      The men at the house: the gardener, the butler and the chauffeur.
      The women: the cook, the actress and the duchess.
      The animals: the goat, the pig and the magpie.
      Things that may or may not matter: the ladder, the crowbar, the spade, the
      broom, the car, the statue and the gate.

      A chain of 7 links led to this, and I know them all. Ask me yes-or-no questions
      until you do too. You can also type: help, look, notes, hint, give up, quit.

      > Did a person move it?
      Did someone move the statue? Yes. You're on to something. Now name exactly who
      and what.

      > Did the chauffeur turn the statue on purpose?
      That assumes the chauffeur turned the statue, which isn't so.

      > Is the weather relevant?
      Was the weather involved? No, and that's irrelevant.

      > Was it the duchess?
      Did the duchess move the statue? Yes.
      * The duchess turned the statue with a crowbar, so that only its good side
      showed.
      That's 1 of 7 links.
      """)
  })
}
