import random

test "an animal gets loose by a chain that starts from a motive" (seed: u32) {
  var cast = Casting.new(random.new(seed))
  beast = each(Noun.goat, Noun.cat, Noun.parrot)
  links = loose(edit cast, beast)
  expect links[0].kind == :motive
  expect links[links.size - 1].beats.any(
    beat => beat.statement.event.entails(event(beast, :escape))
  )
}

test "the same state of affairs comes about in many ways" {
  var plots = Set<List<Text>>()
  for seed in 0..200 {
    var cast = Casting.new(random.new(seed))
    plots.add(left_open(edit cast, :window, :hall).map(link => "{link.main_key().event.verb}"))
  }

  expect plots.size == 11
}

test "nobody is cast twice" (seed: u32) {
  var cast = Casting.new(random.new(seed))
  expect Set.of(casting.household.map(_ => cast.newcomer())).size == casting.household.size
}
