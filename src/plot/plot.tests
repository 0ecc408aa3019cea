test "a number always gives the same story" (number: Int) {
  expect generate(number) == generate(number)
}

test "a story runs from a motive, through a mistake or an accident, to a deed" (number: Int) {
  story = generate(number)
  kinds = story.links.map(link => link.kind)
  expect 5 <= kinds.size <= 7
  expect kinds.first() == :motive and kinds.last() == :deed
  expect kinds.has(:mistake) or kinds.has(:accident)
}

test "there's always a person and an animal who have nothing to do with it" (number: Int) {
  story = generate(number)
  for kind in [Noun.person, Noun.animal] {
    expect story.cast(kind).any(who => not story.holds(event(who, :matter).stated()))
  }

  expect story.cast(:person).size >= 6 and story.cast(:person).has(:duchess)
}

// The verb of what happened, or of what was wanted or believed.
fn gist(link: Link) -> Verb {
  main = link.main_key()
  main.content?.verb else main.event.verb
}

test "stories differ in their plots, and not only in their casts" {
  var plots = Set<List<Verb>>(), sights = Set<Text>()
  for number in 0..100 {
    story = generate(number)
    plots.add(story.links.map(link => gist(link)))
    sights.add(story.scene)
  }

  expect sights.size == Scene.all.size
  expect plots.size >= 50
}
