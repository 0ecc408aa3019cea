test "a gardener is a person, and a ladder is a tool" {
  expect Noun.gardener.is_a(:person) and Noun.gardener.is_a(:servant)
  expect Noun.ladder.is_a(:tool) and Noun.ladder.is_a(:object)
  expect not Noun.person.is_a(:gardener)
  expect not Noun.ladder.is_a(:person)
}

test "a thing is everything that its kinds are" {
  for noun in Noun.all {
    expect noun.is_a(noun) and noun.is_a(noun.broader())
    for kind in noun.kinds {
      expect kind.is_general()
      expect Noun.all.all(wider => noun.is_a(wider) or not kind.is_a(wider))
    }
  }
}

test "nothing is two of a person, an animal, an object and a place" {
  realms: List<Noun> = [:person, :animal, :object, :place]
  for noun in Noun.all { expect realms.count(realm => noun.is_a(realm)) <= 1 }
}

fn members(kind: Noun) -> Text {
  Noun.all
    .filter(noun => noun.is_a(kind) and not noun.is_general())
    .map(noun => noun.name)
    .join(" ")
}

// The proofs take the table on trust, so these say it the other way round, kind by kind.
test members {
  :man         => "gardener butler chauffeur colonel vicar"
  :woman       => "cook maid governess actress duchess"
  :servant     => "gardener butler chauffeur cook maid governess"
  :guest       => "colonel vicar actress"
  :farm_animal => "goat pig donkey horse cow"
  :pet         => "dog cat goldfish parrot"
  :bird        => "parrot magpie crow"
  :tool        => "ladder crowbar rope hammer wrench spade broom trolley ladle bucket key knife"
  :container   => "bucket teapot bowl bath cage"
  :entrance    => "gate door window"
  :jewelry     => "ring watch locket"
  :document    => "letter bill book newspaper"
  :food        => "cake pie cheese apple"
  :liquid      => "wine coffee tea water paint ink blood medicine"
  :damage      => "crack stain"
  :room        => "hall library kitchen bedroom bathroom"
  :outdoors    => "garden yard village"
}
