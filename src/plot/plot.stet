// Makes a whole story from its number.
import random { Rng }
import /src/nouns { Noun }
import /src/statements { event }
import /src/stories { Aside, Link, Story }
import /src/verbs { Verb }
import ./casting { Casting, did, household }
import ./scenes { Scene }

// A shorter chain is dull, and a longer one is a slog.
const fewest_links = 5
const most_links = 7

const fewest_people = 6
const spare_animals = 2

const pastimes: [(Verb, Noun, Noun)] = [
  (:peruse, :book, :library),
  (:peruse, :newspaper, :hall),
  (:eat, :apple, :garden),
  (:drink, :wine, :library),
  (:clean, :car, :yard),
  (:clean, :gun, :hall),
  (:mend, :ladder, :yard),
  (:mend, :lamp, :kitchen),
  (:use, :spade, :garden),
  (:use, :broom, :stable),
  (:buy, :rope, :village),
  (:buy, :flower, :village),
]

const animals: [Noun] = [:goat, :pig, :donkey, :horse, :dog, :cat, :parrot, :magpie]

pub fn generate(number: Int) -> Story uses nothing {
  var rng = random.new(number)
  scene = Scene.all[rng.below(Scene.all.size)]
  loop {
    var cast = Casting.new(random.new(rng.next()))
    links = scene.explain(edit cast)
    if is_worth_telling(links) {
      asides = red_herrings(edit rng, links, bystanders(cast.idle))
      return Story.new(scene.sight, links, asides, scene.usual())
    }
  }
}

fn is_worth_telling(links: [Link]) -> Bool {
  fewest_links <= links.size <= most_links and links.any(link => link.kind is :mistake | :accident)
}

// There's always an innocent to suspect, and the duchess is always at home.
fn bystanders(idle: [Noun]) -> List<Noun> {
  in_the_chain = household.size - idle.size
  var chosen = copy idle.first_items(max(fewest_people - in_the_chain, 1))
  if idle.has(:duchess) { chosen.push_unique(:duchess) }
  chosen
}

fn red_herrings(edit rng: Rng, links: [Link], people: [Noun]) -> List<Aside> {
  needed = links.flat_map(link => link.beats.flat_map(beat => beat.statement.nouns()))
  chores = rng.sample(pastimes.filter(((_, thing, _)) => not needed.has(thing)), people.size)
  var asides = List<Aside>()
  for index, (verb, thing, there) in chores {
    asides.push(Aside { event: did(people[index], verb, thing), place: there })
  }

  for beast in rng.sample(animals.filter(each => not needed.has(each)), spare_animals) {
    asides.push(Aside { event: event(beast, :exist), place: :yard })
  }

  asides
}
