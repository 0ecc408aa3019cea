// Every word and phrase that the host knows. A phrase may be in several lists, as "drink" is, and
// its place in the sentence decides between them.
import /src/nouns { Noun }
import /src/statements { Detail, Event, Manner, Role, event }
import /src/verbs { Verb }
import ./inflection { gerund, participle, past, with_s }

pub type Phrases<T> = Map<Text, T>

// The small words that give a sentence its shape.
pub table Cue     | phrases: Str {
  preamble        | "so, ok, okay, well, and, and then, but, hmm, is it true that, could it be that, i think, i guess"
  open_question   | "who, what, why, how, when, where, which, whose, whom"
  conjunction     | "and, or"
  then            | "then"
  go_and          | "go and, goes and, went and"
  try_and         | "try and"
  correlative     | "either, both"
  be              | "is, was, are, were, be, been, being"
  become          | "get, gets, got, gotten, become, became, feel, feels, felt, feeling, go, went"
  helper          | "do, does, did, have, has, had, can, could, would, will, might, may, manage to"
  negation        | "not"
  there           | "there"
  definite        | "the, this, that, his, her, their, its"
  indefinite      | "a, an, some, any, one of the, any of the"
  padding         | "old, bad, poor, young, own, real, kind of, sort of, cup of, glass of, pile of, bucket of"
  possessive      | "'s"
  part            | "face, front, side, head, surface"
  made_of         | "made of, made from, made out of"
  belong          | "belong to, belongs to, belonged to"
  by              | "by"
  by_itself       | "by itself"
  alone           | "alone"
  regarding       | "of, with, about, by"
  filler          | "in it, in this, in the story, to the story, at all, here, there, right, somewhere"
  purpose         | "to, in order to, so as to"
  so_that         | "so that, so"
  because         | "because, since"
  because_of      | "because of, due to"
  out_of          | "out of, for, as"
  cause           | "cause, causes, caused, lead to, leads to, led to"
  responsible_for | "responsible for, to blame for"
  caused_by       | "caused by"
  before          | "before"
  after           | "after"
  that            | "that"
  relative        | "who, that"
  whoever         | "whoever, whatever, the person who, the one who, the person that"
  the_thief       | "the thief"
  a_thief         | "a thief"
  several         | "more than one, several, multiple"
  someone_else    | "someone else, somebody else, anyone else, anybody else, another person, other people"
  another         | "another, other, any other, some other, any of the other, one of the other"
  besides         | "else"
  other_than      | "other than, apart from"
  unaided         | "act alone, acting alone, work alone, working alone, have help, have any help"
  mean_to         | "mean to, intend to, mean to do it"
  meant           | "meant, supposed, intended"
  contain         | "contain, contains, contained, full of"
  happen          | "happen, happens, happened, occur, occurred, committed, done"
  do_it           | "do it, did it, done it, do this, do that, do so, responsible, to blame, guilty, the culprit"
  what_about      | "what about, how about"
  concerns        | "it involve, the story involve, it about, it have to do with, it have anything to do with"
  matters_that    | "does it matter that, is it relevant that, is it important that"
  matters_whether | "does it matter, does it matter whether, does it matter if, is it relevant whether"
}

fn listed(phrases: Str) -> List<Text> {
  phrases.split(',').filter(each => not each.is_blank()).map(each => "{each.trim()}")
}

// Stops the build if a phrase is given two meanings in one list.
fn index<T: Equal + Copy>(rows: [(List<Text>, T)]) -> Phrases<T> {
  var meanings = Map<Text, T>()
  for (phrases, meaning) in rows {
    for phrase in phrases {
      if meanings.get(phrase) is some(other) and other != meaning { panic("{phrase} is ambiguous") }
      meanings[phrase] = meaning
    }
  }

  meanings
}

pub const cues = Cue.all.map(cue => index([(listed(cue.phrases), cue)]))

pub const things = index(Noun.all.filter(noun => noun != :whoever).map(noun => {
  names = [noun.label()] + listed(noun.synonyms)
  (names + names.map(name => with_s(name)), noun)
}))

// Each verb's phrases that don't begin with "be", with their first word in these forms.
fn inflected(forms: fn(Str) -> List<Text>) -> Phrases<Verb> {
  index(Verb.all.map(verb => {
    phrases = listed(verb.phrases)
      .filter(phrase => not phrase.starts_with("be "))
      .flat_map(phrase => {
        first = phrase.cut(' ').0
        forms(first).map(form => form + phrase.trim_prefix(first))
      })

    (phrases, verb)
  }))
}

pub const actives = inflected(word => [word, with_s(word), past(word), participle(word)])
pub const plain_forms = inflected(word => [word])
pub const passives = inflected(word => [participle(word)])
pub const gerunds = inflected(word => [gerund(word)])

// What can follow "was" to say something of the subject, such as "afraid" or "afraid of".
pub const states = index(Verb.all.map(verb => {
  var phrases = List<Text>()
  for phrase in listed(verb.phrases) {
    state = phrase.strip_prefix("be ") else continue
    phrases.push(state)
    if verb.shape.has_object { phrases.push(state.cut_last(' ').0) }
  }

  (phrases, verb)
}))

// What can follow "was" to say that something was done to the subject.
pub const results = index<Verb>([
  (listed("wet, damp, wet through"), :soak),
  (listed("dirty"), :stain),
  (listed("open"), :open),
  (listed("missing, gone"), :lose),
  (listed("on fire, burnt"), :burn),
  (listed("spilt"), :spill),
  (listed("facing the wrong way, facing the other way, backward, backwards"), :turn),
])

// What each can stand for. :object stands in for all that can be called "it".
pub const pronouns = index<Noun>([
  (listed("he, him"), :man),
  (listed("she, her"), :woman),
  (
    listed("they, them, the culprit, the person, this person, that person, the same person"),
    :person,
  ),
  (listed("it, this, that"), :object),
])

pub const possessives = index<Noun>([
  (listed("his"), :man),
  (listed("her"), :woman),
  (listed("their"), :person),
  (listed("its"), :object),
])

pub const manners = index<Manner>([
  (listed("deliberately, deliberate, intentionally, intentional, purposely"), :on_purpose),
  (
    listed("by accident, accidentally, accidental, by mistake, mistakenly, unintentionally"),
    :by_accident,
  ),
])

pub const prepositions = index<Role>([
  (
    listed("in, into, inside, on, onto, at, to, over, against, near, around, up, all over"),
    :location,
  ),
  (listed("under, beneath, underneath, behind"), :under),
  (listed("through, across"), :through),
  (listed("from, out of, of, off, away from"), :source),
  (listed("for, about"), :sake),
  (listed("with, using, by using"), :instrument),
  (listed("during"), :time),
])

pub const adverbs = index([
  (listed("outside, outdoors"), Detail { role: :location, noun: :outdoors }),
  (listed("inside, indoors"), Detail { role: :location, noun: :house }),
  (listed("last night, overnight, yesterday evening"), Detail { role: :time, noun: :night }),
  (listed("yesterday afternoon"), Detail { role: :time, noun: :day }),
  (listed("this morning, today"), Detail { role: :time, noun: :morning }),
])

// What can follow "was" or "did", with an "it" that stands for nothing.
pub const conditions = index([
  (listed("it rain, it raining, it rained, it rainy, it stormy"), event(:rain, :exist)),
  (listed("it snow, it snowing, it snowed, it cold"), event(:snow, :exist)),
  (listed("it windy"), event(:wind, :exist)),
  (listed("it sunny, it hot"), event(:sunshine, :exist)),
])

// Nouns for events.
pub const happenings = index([
  (listed("accident, accidents, mishap"), Event { verb: :act, manner: :by_accident }),
  (listed("mistake, error, misunderstanding, confusion, mix up"), event(:person, :err)),
  (listed("theft, robbery, burglary, crime, thief, stealing"), event(:anything, :steal)),
  (listed("love, romance, affair, love affair"), event(:person, :love)),
  (listed("jealousy, envy, rivalry"), event(:person, :envy)),
  (listed("anger, hatred, spite, grudge"), event(:person, :dislike)),
  (listed("fear, fright, panic"), event(:person, :fear)),
  (listed("hunger, diet"), event(:alive, :hunger)),
  (listed("debt, debts, poverty"), event(:person, :owe)),
  (listed("greed"), event(:person, :want, :money)),
  (listed("bet, wager, dare, gambling"), event(:person, :bet)),
  (listed("prank, joke, trick, practical joke, fun"), event(:person, :trick, :person)),
  (listed("revenge, protest, insult, punishment"), event(:person, :annoy, :person)),
  (listed("argument, quarrel, fight"), event(:person, :quarrel, :person)),
  (listed("signal, warning, code"), event(:person, :signal, :person)),
  (listed("murder, killing"), event(:anything, :kill, :person)),
  (listed("death"), event(:alive, :die)),
  (listed("break in"), event(:person, :intrude)),
  (listed("flood"), event(:anything, :overflow)),
  (listed("leak"), event(:anything, :leak)),
  (listed("vandalism"), Event { verb: :damage, manner: :on_purpose }),
])

const vocabulary = Set.of(
  [
    cues.flat_map(each => each.keys()),
    things.keys(),
    actives.keys(),
    gerunds.keys(),
    states.keys(),
    results.keys(),
    manners.keys(),
    prepositions.keys(),
    adverbs.keys(),
    conditions.keys(),
    pronouns.keys(),
    happenings.keys(),
  ].flat_map(phrases => phrases.flat_map(phrase => phrase.words().map(word => "{word}")))
)

pub fn knows(word: Str) -> Bool { vocabulary.has(word) }
