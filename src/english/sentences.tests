fn words_of(line: Str) -> Text { Sentence.new(line).words.join("|") }

test words_of {
  "  Did the COOK,  really,\tdo it?!" => "did|the|cook|do|it"
  "Wasn’t it the cook's ring"         => "was|not|it|the|cook|'s|ring"
  "nobody turned it on purpose"       => "not|anybody|turned|it|deliberately"
  "?"                                 => ""
}

test "the longest phrase wins, in any of its forms" {
  var sentence = Sentence.new("knocked over the goldfish bowls")
  expect sentence.accept(lexicon.things) is none
  expect sentence.accept(lexicon.actives) == :topple
  expect sentence.skip(:definite)
  expect sentence.accept(lexicon.things) == :bowl
  expect sentence.is_done()
}

expect lexicon.knows("sculptures") and lexicon.knows("stole") and not lexicon.knows("zeppelin")
