fn ways_to(wider: Verb) -> Text {
  ways = Verb.all.filter(verb => verb != wider and verb.is_a_way_to(wider))
  ways.map(verb => verb.name).join(" ")
}

// The proofs take the table on trust, so these say it the other way round, verb by verb.
test ways_to {
  :move    => "turn remove carry put steal borrow topple"
  :remove  => "carry put steal borrow"
  :steal   => ""
  :hit     => "topple attack"
  :damage  => "crack stain soak burn"
  :make    => "bake knit write"
  :leave   => "escape hurry"
  :notice  => "see hear smell peruse meet"
  :see     => "peruse meet"
  :err     => "mistake forget"
  :believe => "know"
  :know    => ""
  :worry   => "fear"
  :like    => "love"
  :dislike => "envy"
  :have    => "own"
}

test "to look for, wait for, lose or miss something is no way of doing anything else to it" {
  for verb in Verb.all.filter(each => each.shape == :pursuit) { expect verb.implies.is_empty() }
}
