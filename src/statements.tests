const turning = Event { actor: :gardener, verb: :turn, object: :statue, manner: :on_purpose }.plus(
  :instrument, :crowbar,
)

test "an event entails any vaguer account of it" {
  asked = event(
    each(Noun.gardener, Noun.man, Noun.person, Noun.anything),
    each(Verb.turn, Verb.move, Verb.touch, Verb.act),
    each(Noun.statue, Noun.artwork, Noun.stone, Noun.anything),
  )

  expect turning.entails(asked)
  expect turning.entails(asked.plus(:instrument, :tool))
}

test "an event entails nothing that differs from it, or adds to it" {
  expect not turning.entails(event(:woman, :turn, :statue))
  expect not turning.entails(event(:gardener, :crack, :statue))
  expect not turning.entails(event(:statue, :turn, :gardener))
  expect not turning.entails(Event { verb: :turn, manner: :by_accident })
  expect not turning.entails(turning.plus(:instrument, :rope))
  expect not turning.entails(turning.plus(:under, :crowbar))
  expect not event(:gardener, :move, :statue).entails(event(:gardener, :turn, :statue))
}

test "wanting something doesn't make it so" {
  wish = Statement { event: event(:cook, :want), content: event(:cook, :find, :ring) }
  expect not wish.entails(event(:cook, :find, :ring).stated())
  expect wish.entails(Statement { event: event(:person, :want), content: event(:person, :find) })
  expect not wish.is_pinned_by(event(:cook, :want).stated())
  expect wish.is_pinned_by(wish)
}

test "pinning an event down takes its actor, its object and a telling verb" {
  fact = turning.stated()
  expect fact.is_pinned_by(event(:gardener, :move, :statue).stated())
  expect not fact.is_pinned_by(event(:man, :turn, :statue).stated())
  expect not fact.is_pinned_by(event(:gardener, :turn).stated())
  expect not fact.is_pinned_by(event(:gardener, :touch, :statue).stated())
}

test "the order of details makes no difference" (a: Detail, b: Detail) {
  expect turning.plus(a.role, a.noun).plus(b.role, b.noun)
    == turning.plus(b.role, b.noun).plus(a.role, a.noun)
}
