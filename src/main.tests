import server/scenarios { becomes_true, run_command, start_command }

fn with_game(scene: fn()) { scenarios.run(main, autostart: false, scene) }

// What story 3 prints after its opening.
fn printed_after_opening(input: Str) -> Text {
  opening = run_command("--story 3").stdout
  played = run_command("--story 3", input: input)
  expect played.exit_code == 0 and played.stderr == "" and played.stdout.starts_with(opening)
  played.stdout.trim_prefix(opening)
}

test "she answers each line, skips blank ones, and reads nothing after quit" with scenarios {
  with_game(() => {
    expect printed_after_opening("Is a ladder a tool?\n\n \nWas it a woman?\nQuit\nhint\n")
      == "Yes.\n\nDid a woman move the portrait? No.\n\nGoodbye. The secret is safe with me.\n\n"
  })
}

test "the story is told to a player who gives up, and not to one who leaves" with scenarios {
  with_game(() => {
    expect printed_after_opening("give up\n").contains("The colonel was on a strict diet")
    expect not run_command("--story 3", input: "look\nnotes\nhelp\n").stdout.contains("diet")
  })
}

test "she replies before the next question is typed" with scenarios {
  with_game(() => {
    game = start_command("", has_terminal: true)
    game.type_text("Is a gardener a person?\n")
    expect becomes_true(1s, () => game.terminal_output().contains("Yes."))
    game.type_text("quit\n")
    expect game.wait_for_exit(1s) == 0
  })
}

test "each game is fresh, unless its number is given" with scenarios {
  with_game(() => {
    expect run_command("").stdout != run_command("").stdout
    expect run_command("--story 7").stdout == run_command("--story 7").stdout
    expect run_command("--story seven").exit_code == 2
  })
}

test "what's ruled out wraps as her other replies do, and is still on view" with scenarios {
  with_game(() => {
    questions = """
      Was the car, the broom or the spade involved?
      Were the magpie and the pig involved?
      Was the actress, the cook or the gardener involved?
      """
    ending = """
      7. (a deed)

      Ruled out: the gardener, the cook, the actress, the pig, the magpie, the spade,
      the broom and the car.
      """
    opening = run_command("--story 21").stdout
    looked = run_command("--story 21", input: "look\n").stdout
    expect run_command("--story 21", input: "{questions}\nnotes\nlook\n").stdout
      .ends_with("{ending}\n\n{looked.trim_prefix(opening)}")
  })
}
