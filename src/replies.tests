import ./statements { event }

// The claims stop at an Answer, so this carries them on to the words.
test "a reply begins with a yes, and says \"irrelevant\", just when its answer does" {
  asked = event(:ghost, each(:exist, :matter)).stated()
  given = each(
    Answer.yes,
    Answer.indirectly,
    Answer.no,
    Answer.imagined,
    Answer.irrelevant(true),
    Answer.irrelevant(false),
    Answer.false_assumption(asked),
  )

  text = answer(given, Question { query: :whether(asked) })
  expect text.starts_with("Yes") == given.is_yes()
  expect text.contains("irrelevant") == (given is :irrelevant(_))
  expect text.starts_with("That assumes") == (given is :false_assumption(_))
}
