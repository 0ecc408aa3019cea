test "a gardener is a person, and a ladder is a tool" {
  expect Noun.gardener.is_a(:person) and Noun.gardener.is_a(:servant)
  expect Noun.ladder.is_a(:tool) and Noun.ladder.is_a(:object)
  expect not Noun.person.is_a(:gardener)
  expect not Noun.ladder.is_a(:person)
}

test "a thing is everything that its kinds are" {
  for noun in Noun.all {
    expect noun.is_a(noun) and noun.is_a(noun.broader())
    for kind in noun.kinds {
      expect kind.is_general()
      expect Noun.all.all(wider => noun.is_a(wider) or not kind.is_a(wider))
    }
  }
}

test "nothing is two of a person, an animal, an object and a place" {
  realms: List<Noun> = [:person, :animal, :object, :place]
  for noun in Noun.all { expect realms.count(realm => noun.is_a(realm)) <= 1 }
}
