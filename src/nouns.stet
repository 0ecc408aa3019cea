// Everything that a question can name, and what kind of thing each one is.
//
// A story has at most one of each, so :ladder stands for both "a ladder" and "the ladder". Many of
// these appear in no story. They're here so that a wrong guess gets an answer.

// The first of a noun's `kinds` is the one that a hint calls it by.
pub table Noun | kinds: [Noun]                            | synonyms: Str = "" {
  anything     | []                                       | "something, thing"
  // Stands for someone whom a question describes, as in "the person who turned the statue".
  whoever      | []

  // Qualities
  alive        | []                                       | "living, living thing, animate"
  large        | []                                       | "big, heavy, tall, huge"
  small        | []                                       | "little, tiny"
  valuable     | []                                       | "expensive, precious, treasure"
  metal        | []                                       | "iron, steel, metallic"
  stone        | []                                       | "marble, rock"
  wooden       | []                                       | "wood"
  glass        | []
  cloth        | []                                       | "fabric, wool"
  paper        | []
  supernatural | []                                       | "paranormal"

  // People
  person       | [:alive]                                 | "someone, somebody, anyone, anybody, people, human, adult"
  man          | [:person]                                | "men, male, gentleman"
  woman        | [:person]                                | "women, female, lady"
  servant      | [:person]                                | "staff, employee, worker, member of staff"
  guest        | [:person]                                | "visitor"
  gardener     | [:man, :servant]                         | "groundskeeper"
  butler       | [:man, :servant]
  chauffeur    | [:man, :servant]                         | "driver"
  colonel      | [:man, :guest]                           | "soldier"
  vicar        | [:man, :guest]                           | "priest"
  cook         | [:woman, :servant]                       | "chef"
  maid         | [:woman, :servant]                       | "housemaid"
  governess    | [:woman, :servant]                       | "teacher"
  actress      | [:woman, :guest]
  duchess      | [:woman]
  burglar      | [:person]                                | "intruder, thief, thieves, robber, prowler, stranger, outsider"
  child        | [:person]                                | "children, kid, boy, girl, baby, teenager"
  policeman    | [:person]                                | "police, detective"
  guard        | [:person]                                | "watchman"
  artist       | [:person]                                | "sculptor, painter"
  neighbor     | [:person]                                | "neighbour"
  ghost        | [:supernatural]                          | "spirit, phantom"
  magic        | [:supernatural]                          | "curse, witch, magical"
  alien        | [:supernatural]                          | "monster"

  // Animals
  animal       | [:alive]                                 | "creature, beast"
  farm_animal  | [:animal]                                | "livestock"
  pet          | [:animal]
  bird         | [:animal]
  goat         | [:farm_animal]
  pig          | [:farm_animal, :large]
  donkey       | [:farm_animal, :large]
  horse        | [:farm_animal, :large]                   | "pony"
  cow          | [:farm_animal, :large]                   | "bull"
  dog          | [:pet]                                   | "puppy, hound"
  cat          | [:pet, :small]                           | "kitten"
  goldfish     | [:pet, :small]                           | "fish"
  parrot       | [:bird, :pet, :small]
  magpie       | [:bird, :small]
  crow         | [:bird, :small]
  mouse        | [:animal, :small]                        | "mice, rat"
  insect       | [:animal, :small]                        | "bee, wasp, moth"

  // Objects
  object       | []                                       | "item, inanimate object"
  tool         | [:object]                                | "equipment, implement, utensil"
  ladder       | [:tool, :wooden, :large]                 | "stepladder"
  crowbar      | [:tool, :metal]                          | "lever"
  rope         | [:tool]
  hammer       | [:tool, :metal, :small]
  wrench       | [:tool, :metal, :small]                  | "spanner"
  spade        | [:tool, :metal]                          | "shovel"
  broom        | [:tool, :wooden]
  trolley      | [:tool, :wooden, :large]                 | "cart"
  ladle        | [:tool, :metal, :small]                  | "spoon"
  bucket       | [:tool, :container, :metal]              | "pail"
  key          | [:tool, :metal, :small]
  weapon       | [:object]
  gun          | [:weapon, :metal]                        | "pistol, rifle"
  knife        | [:weapon, :tool, :metal, :small]
  machine      | [:object]                                | "mechanism, motor"
  car          | [:machine, :metal, :large]               | "vehicle"
  artwork      | [:object]                                | "art, work of art"
  statue       | [:artwork, :stone, :large, :valuable]    | "sculpture"
  portrait     | [:artwork, :valuable]                    | "painting, picture"
  furniture    | [:object]
  piano        | [:furniture, :wooden, :large, :valuable] | "grand piano, musical instrument"
  bed          | [:furniture, :wooden, :large]
  scarecrow    | [:object, :large]
  clothing     | [:object, :cloth]                        | "clothes, garment"
  coat         | [:clothing, :valuable]                   | "velvet coat, jacket"
  scarf        | [:clothing, :gift, :small]
  sheet        | [:object, :cloth]                        | "bedsheet, laundry, white sheet"
  gift         | [:object]                                | "present, birthday present"
  container    | [:object]
  teapot       | [:container, :small]                     | "pot"
  bowl         | [:container, :glass]                     | "fishbowl, fish bowl, goldfish bowl, tank, aquarium"
  bath         | [:container, :metal, :large]             | "bathtub, tub"
  cage         | [:container, :metal]
  stove        | [:object, :metal, :large]                | "oven"
  tap          | [:object, :metal, :small]                | "faucet"
  entrance     | [:object]                                | "opening, exit"
  gate         | [:entrance, :wooden]
  door         | [:entrance, :wooden]
  window       | [:entrance, :glass]
  jewelry      | [:object, :metal, :small, :valuable]     | "jewellery, jewel, piece of jewelry"
  ring         | [:jewelry]
  watch        | [:jewelry]
  locket       | [:jewelry]                               | "necklace"
  money        | [:object, :valuable]                     | "cash, coin"
  document     | [:object, :paper, :small]
  letter       | [:document]                              | "note, message, love letter, invitation"
  bill         | [:document]
  book         | [:document]                              | "novel"
  newspaper    | [:document]
  card         | [:object, :paper, :small]                | "playing card, poker"
  lamp         | [:object]                                | "candle, lantern, torch"
  plant        | [:alive]
  tree         | [:plant, :wooden, :large]                | "branch"
  flower       | [:plant, :small]                         | "rose"
  food         | [:object]                                | "meal, snack, something to eat"
  cake         | [:food]
  pie          | [:food]
  cheese       | [:food]
  apple        | [:food, :small]                          | "fruit"
  liquid       | [:object]
  drink        | [:liquid]                                | "beverage"
  wine         | [:drink]                                 | "alcohol, red wine"
  coffee       | [:drink]
  tea          | [:drink]
  water        | [:drink]
  paint        | [:liquid]
  ink          | [:liquid]
  blood        | [:liquid]
  medicine     | [:liquid]                                | "drug, sedative, sleeping medicine, sleeping pill"

  // What can be noticed, but not picked up
  damage       | []                                       | "mark, evidence"
  crack        | [:damage]                                | "chip"
  stain        | [:damage]                                | "mess"
  fire         | []                                       | "flame"
  smoke        | []                                       | "smell"
  air          | []                                       | "fresh air"
  noise        | []                                       | "sound"
  music        | []                                       | "song, concert"
  occasion     | []
  contest      | [:occasion]                              | "competition, show, prize, county show"
  party        | [:occasion]                              | "dance, celebration"
  birthday     | [:occasion]
  wedding      | [:occasion]
  job          | []
  blame        | []                                       | "trouble, being blamed, being fired, being punished, getting in trouble"
  secret       | []
  nature       | []                                       | "natural force, natural cause, natural disaster, natural event"
  weather      | [:nature]                                | "bad weather"
  rain         | [:weather]                               | "storm, rainwater"
  wind         | [:weather]                               | "gale, tornado"
  snow         | [:weather]                               | "ice, frost"
  lightning    | [:weather]                               | "thunder"
  sunshine     | [:weather]                               | "sun, sunlight"
  earthquake   | [:nature]

  // Places and times
  place        | []                                       | "location"
  building     | [:place]
  house        | [:building]                              | "manor, home"
  stable       | [:building]                              | "barn"
  room         | [:place]
  hall         | [:room]                                  | "hallway"
  library      | [:room]
  kitchen      | [:room]
  bedroom      | [:room]
  bathroom     | [:room]
  outdoors     | [:place]
  garden       | [:outdoors]                              | "lawn, grass"
  yard         | [:outdoors]                              | "pen"
  village      | [:outdoors]                              | "town"
  time         | []                                       | "time of day, timing"
  night        | [:time]                                  | "nighttime, evening, dark, darkness"
  day          | [:time]                                  | "daytime, afternoon, daylight"
  morning      | [:time]                                  | "dawn, sunrise"
}

const qualities: [Noun] = [
  :alive,
  :large,
  :small,
  :valuable,
  :metal,
  :stone,
  :wooden,
  :glass,
  :cloth,
  :paper,
  :supernatural,
]

fn lineage(noun: Noun) -> List<Noun> { [noun] + noun.kinds.flat_map(kind => lineage(kind)) }

const lineages = Noun.all.map(noun => lineage(noun))
const categories = Set.of(Noun.all.flat_map(noun => copy noun.kinds))

pub fn Noun.is_a(self, kind: Noun) -> Bool { kind == :anything or lineages[Int(self)].has(kind) }

// A thing is itself, and whatever its kinds in the table are, and nothing else.
pub proof fn kinds_follow_the_table(noun: Noun, kind: Noun) {
  claim noun.is_a(kind)
    == (kind == :anything or kind == noun or noun.kinds.any(each => each.is_a(kind)))
}

pub proof fn kinds_nest(noun: Noun, kind: Noun, wider: Noun) {
  claim if noun.is_a(kind) and kind.is_a(wider) { noun.is_a(wider) } by { cases kind }
}

// Whether it could mean several things, as "a tool" could.
pub fn Noun.is_general(self) -> Bool { self is :anything | :whoever or categories.has(self) }

pub fn Noun.is_quality(self) -> Bool { qualities.has(self) }

pub fn Noun.is_creature(self) -> Bool { @is_a(:person) or @is_a(:animal) }

// Whether it's neither a person, an animal, a place nor a time.
pub fn Noun.is_thing(self) -> Bool { not (@is_creature() or @is_a(:place) or @is_a(:time)) }

// What's left behind or given off.
pub fn Noun.is_trace(self) -> Bool { self is :crack | :stain | :smoke | :fire | :noise }

// People in a story may believe in these, but they're never really there.
pub fn Noun.is_figment(self) -> Bool { self is :ghost | :burglar }

// These are only ever believed in, wished for or feared.
pub fn Noun.is_only_thought_of(self) -> Bool { @is_figment() or self is :guard | :blame }

// English says "the wind", "the morning" and "the kitchen" without claiming that they play a part.
pub fn Noun.is_ambient(self) -> Bool { @is_a(:nature) or @is_a(:time) or @is_a(:place) }

pub fn Noun.broader(self) -> Noun { @kinds.first() else :anything }

pub fn Noun.label(self) -> Text { @name.replace("_", " ") }
