// Everything that can happen or be so, and which verbs are special cases of others.

pub table Shape | is_action: Bool | has_object: Bool {
  deed          | true            | true
  // A deed whose object can also be its subject, as in "the statue turned".
  change        | true            | true
  // A deed whose object needn't be there, as in "she looked for the ring".
  pursuit       | true            | true
  motion        | true            | false
  relation      | false           | true
  condition     | false           | false
}

// The host words a verb by the first of its `phrases`.
pub table Verb | shape: Shape | implies: [Verb] | phrases: Str = name {
  exist        | :condition   | []              | "exist, be present, be there, stand, sit, swim, live, stay, lean"
  matter       | :condition   | []              | "be involved, be relevant, be important, matter, play a part, play a role, be part of the story, have anything to do with it"
  act          | :deed        | []              | "do something to, do something, do anything to, do anything, tamper with"
  touch        | :deed        | []              | "touch, handle, hold, grab"
  use          | :deed        | [:touch]        | "use, need"
  go           | :motion      | []              | "go, come, walk, get, enter, jump, fly, get in, come in, fly in"
  err          | :motion      | []              | "make a mistake, make an error, misunderstand, be mistaken, be confused, be wrong"

  // Moving things
  move         | :change      | [:touch]        | "move, shift, push, pull, blow, blow around"
  turn         | :change      | [:move]         | "turn, rotate, spin, swivel, twist, turn around, turn round"
  remove       | :deed        | [:move]         | "take, remove, fetch, take away, take out, pick up"
  carry        | :deed        | [:remove]       | "carry, bring, drag, wheel, roll, lift, haul, transport"
  put          | :deed        | [:carry]        | "put, place, hang, hang up, set, transfer"
  steal        | :deed        | [:carry]        | "steal, pinch, snatch, rob, make off with"
  borrow       | :deed        | [:remove]
  drop         | :change      | [:touch]        | "drop, let go of"
  topple       | :change      | [:hit, :move]   | "knock over, knock down, topple, tip over, push over, overturn"
  spill        | :change      | []              | "spill, splash"
  pour         | :deed        | [:spill]        | "throw, pour, toss"
  open         | :change      | [:touch]        | "open, leave open, unlock, unlatch, leave unlocked"
  close        | :change      | [:touch]        | "close, shut, lock, latch, turn off"
  turn_on      | :deed        | [:open, :use]   | "turn on, leave on, leave running"
  release      | :deed        | []              | "let out, release, free, set free, let loose, set loose"
  // The parser reads letting a person in as meeting them.
  let_in       | :deed        | []              | "let in"

  // Harm and repair
  hit          | :deed        | [:touch]        | "hit, strike, knock, bump, bump into, run into, crash into, collide with"
  attack       | :deed        | [:hit]          | "attack, fight"
  damage       | :deed        | []              | "damage, ruin, spoil"
  crack        | :change      | [:damage]       | "crack, break, chip, smash"
  stain        | :deed        | [:damage]       | "stain, dirty, soil, make dirty"
  soak         | :deed        | [:damage]       | "soak, drench, wet, make wet, make damp"
  burn         | :change      | [:damage]       | "burn, set fire to, set on fire, scorch, catch fire"
  overflow     | :motion      | []              | "overflow, flood, run over"
  leak         | :motion      | [:go]           | "leak, drip"
  dry          | :change      | []              | "dry, dry out, dry off"
  clean        | :deed        | [:touch]        | "clean, wash, polish, make clean"
  mend         | :deed        | [:touch]        | "mend, fix, repair, restore"
  hide         | :deed        | []              | "hide, conceal, cover up, cover, disguise, keep secret"
  discard      | :deed        | []              | "get rid of, destroy, throw away"
  protect      | :deed        | []              | "protect, save, rescue, guard, keep safe"
  help         | :deed        | []              | "help, assist"
  risk         | :condition   | []              | "be in danger, be at risk"

  // Getting about
  fall         | :motion      | [:go]           | "fall, fall over, fall down, tumble, land"
  trip         | :deed        | []              | "trip over, trip on, stumble, stumble over, slip"
  // The parser turns this into the other's tripping over, so no fact has it.
  trip_up      | :deed        | []              | "trip up, trip"
  escape       | :motion      | [:leave]        | "escape, get out, run away, fly away, break out, be loose, be on the loose"
  sneak        | :motion      | [:go]           | "sneak, creep, tiptoe, prowl, sneak around, sneak about, sneak out"
  intrude      | :motion      | [:go]           | "break in, break into"
  leave        | :motion      | [:go]           | "leave, go away, go out, be away, be absent"
  hurry        | :motion      | [:leave]        | "hurry, rush, run, hurry off, rush off, be in a hurry"
  climb        | :deed        | [:touch]        | "climb, climb on, climb onto, climb up, stand on, get up"
  reach        | :deed        | []              | "reach, get to, get down"
  stick        | :condition   | []              | "be stuck, be trapped, be caught, be tangled"

  // Everyday doings
  search       | :pursuit     | []              | "look for, search for, hunt for, look, search, seek"
  find         | :deed        | []              | "find, recover, retrieve, get back"
  lose         | :pursuit     | []              | "lose, misplace, mislay"
  notice       | :deed        | []
  see          | :deed        | [:notice]       | "see, spot, look at, witness, discover"
  hear         | :deed        | [:notice]       | "hear, listen to"
  smell        | :deed        | [:notice]
  scare        | :deed        | []              | "scare, frighten, startle, spook, alarm, deter, scare off, scare away, frighten off"
  eat          | :deed        | [:touch]        | "eat, swallow, chew"
  drink        | :deed        | []
  drug         | :deed        | []              | "drug, poison, spike, sedate"
  make         | :deed        | []              | "make, create, produce, start, light"
  bake         | :deed        | [:make]         | "bake, cook"
  knit         | :deed        | [:make]         | "knit, sew"
  write        | :deed        | [:make]         | "write, send"
  peruse       | :deed        | [:see]          | "read"
  receive      | :deed        | []              | "receive"
  give         | :deed        | []              | "give, lend"
  sell         | :deed        | []              | "sell, pawn"
  pay          | :deed        | []              | "pay, repay, pay back, pay off"
  wear         | :deed        | [:touch]        | "wear, put on"
  dress        | :deed        | [:touch]        | "dress, dress up"
  meet         | :deed        | [:see]          | "meet, meet with, visit"
  wait         | :pursuit     | []              | "wait for, expect"
  miss         | :pursuit     | []
  impress      | :deed        | []              | "impress, please, woo"
  win          | :deed        | []              | "win, beat"
  play         | :deed        | [:use]          | "play, practice, rehearse"
  quarrel      | :deed        | [:tell]         | "quarrel with, argue with, quarrel, argue"
  bet          | :motion      | []              | "make a bet, bet, gamble, have a bet"
  sleep        | :motion      | []              | "fall asleep, sleep, doze, doze off, nap, go to sleep, be asleep"
  stay_up      | :motion      | []              | "stay up, stay up late, stay awake, be up late"

  // Thoughts, feelings and ties
  want         | :relation    | []              | "want, try, intend, plan, hope, wish, mean, attempt, have a reason, have a motive"
  // To think that something would happen. Only the "would" tells it from believing that it has.
  foresee      | :relation    | []              | ""
  believe      | :relation    | [:foresee]      | "think, believe, suspect, assume, suppose, imagine"
  know         | :relation    | [:believe]      | "know, realize, realise, be aware of, know about"
  mistake      | :deed        | [:err]          | "mistake, confuse, mix up"
  forget       | :deed        | [:err]          | "forget, forget about, neglect, fail"
  distract     | :condition   | []              | "be distracted, be careless"
  like         | :relation    | []              | "like, be fond of, care about, admire"
  love         | :relation    | [:like]         | "be in love with, love, adore, fancy, have an affair, have an affair with, have a lover"
  dislike      | :relation    | []              | "be angry with, be angry at, dislike, hate, resent, be annoyed with, be mad at"
  envy         | :relation    | [:dislike]      | "be jealous of, envy, be envious of"
  worry        | :relation    | [:foresee]      | "be worried about, worry about, worry, be anxious about, be upset about"
  fear         | :relation    | [:worry]        | "be afraid of, fear, be scared of, be frightened of, panic"
  owe          | :relation    | []              | "be in debt to, owe money to, owe money, owe, have debts, be poor, need money"
  hunger       | :condition   | []              | "be hungry, be starving, be on a diet"
  tire         | :condition   | []              | "be tired, be sleepy, be exhausted"
  // To be the one whose it is. It's "the butler's letter" even if it never reaches him.
  whose        | :relation    | []              | ""
  have         | :relation    | [:whose]        | "have, keep"
  resemble     | :relation    | []              | "look like, resemble"
  own          | :relation    | [:have]         | "own, possess"

  // Nobody in a story does these, though some would like to.
  kill         | :deed        | []              | "kill, murder, shoot"
  hurt         | :deed        | []              | "hurt, injure, harm, bite"
  die          | :motion      | []              | "die, be dead, drown"
  trick        | :deed        | []              | "play a trick on, play a trick, play a prank, play a joke, trick, prank, fool"
  annoy        | :deed        | []              | "annoy, spite, punish, insult, embarrass, get revenge on, get revenge"
  signal       | :deed        | []              | "signal to, signal, warn, send a signal"
  chase        | :deed        | []              | "chase, follow, catch"
  dig          | :deed        | []              | "dig up, dig, bury"
  buy          | :deed        | []
  feed         | :deed        | []
  swap         | :deed        | []              | "replace, swap, switch"
  decorate     | :deed        | []              | "decorate, paint"
  tell         | :deed        | []              | "tell, ask, order, talk to, speak to"
  smoke        | :motion      | []
  sleepwalk    | :motion      | []
  bored        | :condition   | []              | "be bored"
  drunk        | :condition   | []              | "be drunk, be tipsy"
  ill          | :condition   | []              | "be ill, be sick"
  married      | :relation    | []              | "be married to, marry"
  related      | :relation    | []              | "be a relative of"
}

fn lineage(verb: Verb) -> List<Verb> { [verb] + verb.implies.flat_map(wider => lineage(wider)) }

const lineages = Verb.all.map(verb => lineage(verb))

// Turning a statue is a way to move it, to touch it and to do something to it.
pub fn Verb.is_a_way_to(self, wider: Verb) -> Bool {
  (wider == :act and @shape.is_action) or lineages[Int(self)].has(wider)
}

// A verb is itself, and whatever the table says that it implies, and nothing else.
pub proof fn ways_follow_the_table(verb: Verb, wider: Verb) {
  claim if wider != :act {
    verb.is_a_way_to(wider) == (wider == verb or verb.implies.any(each => each.is_a_way_to(wider)))
  }

  // No thought, feeling or tie is a way of doing something.
  claim if verb.is_a_way_to(wider) and wider.shape.is_action { verb.shape.is_action }
}

pub proof fn ways_nest(verb: Verb, way: Verb, wider: Verb) {
  claim if verb.is_a_way_to(way) and way.is_a_way_to(wider) { verb.is_a_way_to(wider) }
  decreases lineages[Int(verb)].size

  ways_follow_the_table(verb, way)
  ways_follow_the_table(verb, wider)
  ways_follow_the_table(way, wider)
  if verb.implies.first_where(each => each.is_a_way_to(way)) is some(parent) {
    ways_nest(parent, way, wider)
  }
}

// Whether it says too little to count as an account of what happened.
pub fn Verb.is_vague(self) -> Bool { self is :exist | :matter | :act | :touch | :use | :go | :err }
