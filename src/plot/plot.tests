import /src/statements { Event }
import /src/stories { Beat }

test "a number always gives the same story" (number: Int) {
  expect generate(number) == generate(number)
}

test "a story runs from a motive, through a mistake or an accident, to a deed" (number: Int) {
  story = generate(number)
  kinds = story.links.map(link => link.kind)
  expect 5 <= kinds.size <= 7
  expect kinds.first() == :motive and kinds.last() == :deed
  expect kinds.has(:mistake) or kinds.has(:accident)
}

test "there's always a person and an animal who have nothing to do with it" (number: Int) {
  story = generate(number)
  for kind in [Noun.person, Noun.animal] {
    expect story.cast(kind).any(who => not story.holds(event(who, :matter).stated()))
  }

  expect story.cast(:person).size >= 6 and story.cast(:person).has(:duchess)
}

// The verb of what happened, or of what was wanted or believed.
fn gist(link: Link) -> Verb {
  main = link.main_key()
  main.content?.verb else main.event.verb
}

test "stories differ in their plots, and not only in their casts" {
  var plots = Set<List<Verb>>(), sights = Set<Text>()
  for number in 0..100 {
    story = generate(number)
    plots.add(story.links.map(link => gist(link)))
    sights.add(story.scene)
  }

  expect sights.size == Scene.all.size
  expect plots.size >= 50
}

// Whether it's about something that needn't be there, or needn't be so.
fn is_in_the_mind(beat: Beat) -> Bool {
  main = beat.statement.event
  main.verb is :believe | :foresee | :want | :fear | :worry | :search | :wait | :protect
    or (main.verb == :hide and main.detail(:source) is not none)
}

// Whether it says that something happened, that something was somewhere, or that a person exists.
fn is_about_the_world(said: Event) -> Bool {
  said.verb.shape.is_action
    or (said.verb == :exist and (not said.details.is_empty() or said.actor.is_a(:person)))
}

test "what someone believes, wants, fears or looks for makes nothing true of anything else" {
  story = generate(each(0..150))
  thoughtless = Story.new(
    story.scene,
    story.links.map(link => Link {
      ..link,
      beats: link.beats.filter(beat => not is_in_the_mind(beat)),
    }),
    [],
  )

  var unfounded = List<Event>()
  for fact in story.facts {
    :chain(position) = fact.origin else continue
    said = fact.statement.event
    is_of_a_thinker = story.links[position.link].beats.any(beat => {
      main = beat.statement.event
      is_in_the_mind(beat) and (said.actor == main.actor or said.actor == main.detail(:instrument))
    })

    if is_about_the_world(said) and not is_of_a_thinker and not thoughtless.holds(said.stated()) {
      unfounded.push(said)
    }
  }

  expect unfounded == []
}
