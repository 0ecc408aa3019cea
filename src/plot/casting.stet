// The random choices behind a story, and shorthand for writing its events.
import random { Rng }
import /src/nouns { Noun }
import /src/statements { Event }
import /src/verbs { Verb }

pub const household: [Noun] = [
  :gardener,
  :butler,
  :chauffeur,
  :colonel,
  :vicar,
  :cook,
  :maid,
  :governess,
  :actress,
  :duchess,
]

pub type Casting { rng: Rng, pub readonly idle: List<Noun> }

pub fn Casting.new(take rng: Rng) -> Casting {
  idle = rng.sample(household, household.size)
  Casting { rng, idle }
}

// Someone who has no part in the story yet.
pub fn Casting.newcomer(edit self) -> Noun {
  @idle.pop() else panic("no chain needs the whole household")
}

pub fn Casting.below(edit self, count: Int) -> Int { @rng.below(count) }

pub fn Casting.one_of(edit self, choices: [Noun]) -> Noun { choices[@below(choices.size)] }

pub fn did(actor: Noun, verb: Verb, object: Noun = :anything) -> Event {
  Event { actor, verb, object, manner: :on_purpose }
}

pub fn slipped(actor: Noun, verb: Verb, object: Noun = :anything) -> Event {
  Event { actor, verb, object, manner: :by_accident }
}
