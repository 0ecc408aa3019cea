// Whose things are, and when that matters.
import ./host { Answer }
import ./nouns { Noun }
import ./plays { answer_to, expect_replies, reply_at, verdict_at }
import ./plot/plot
import ./readings { nouns_in }
import ./statements { event }
import ./stories { Story }

test "a thing can be called someone's without being in their hands" {
  expect verdict_at(14, "Did the cook read the butler's letter?") == "Yes"
  expect verdict_at(14, "Did the butler have the letter?") == "No"
  expect verdict_at(8, "Was the goldfish's bowl cracked?") == "Yes"
  expect verdict_at(30, "Did the butler open the parrot's cage?") == "Yes"
  expect verdict_at(21, "Did the duchess's chauffeur open the gate?") == "Yes"
}

// Whom a player may call each thing's, going by what she agrees to and by how a household works.
fn belongings(story: Story) -> List<(Noun, Noun)> {
  var pairs = List<(Noun, Noun)>()
  for who in story.cast(:alive).filter(each => each.is_creature()) {
    for thing in story.cast(:anything).filter(each => each != who) {
      is_theirs = [
        event(who, :have, thing),
        event(who, :use, thing),
        event(thing, :exist).plus(:sake, who),
      ].any(tie => story.holds(tie.stated()))

      lives_in_it =
        thing.is_a(:container) and story.holds(event(who, :exist).plus(:location, thing).stated())
      is_at_her_house = who == :duchess and (thing.is_a(:servant) or thing.is_a(:guest))
      if is_theirs or lives_in_it or is_at_her_house or thing.is_a(:place) {
        pairs.push((who, thing))
      }
    }
  }

  pairs
}

test "it's no false assumption to call a thing the one's whose it is" {
  story = plot.generate(each(0..60))
  lines = belongings(story).map(((who, thing)) => "Was the {who}'s {thing.label()} involved?")
  expect lines.filter(line => answer_to(story, line) is :false_assumption(_)) == []
}

test "her donkey is assumed to be hers" {
  expect verdict_at(0, "Did the duchess let out her own donkey?")
    == "That assumes the duchess had the donkey, which isn't so"
  expect verdict_at(30, "Did the parrot escape from its cage?") == "Yes"
  expect reply_at(0, "Did the duchess envy the actress because of her donkey?")
    .starts_with("I can't tell")
}

test "it's irrelevant who owns a red herring" {
  expect_replies(2, """
    Does it matter that the duchess owns the car? > Did the duchess own the car? Yes, but that's irrelevant.
    Did the duchess own the dog? > Yes, but that's irrelevant.
    Did the duchess own the cat? > Yes.
    Did the duchess own the statue? > Yes.
    """)
}

const ways_to_ask_who_owns = [
  "Did the OWNER own the THING?",
  "Does the THING belong to the OWNER?",
  "Was the THING owned by the OWNER?",
  "Does the OWNER have a THING?",
  "Did anyone own the THING?",
  "Was the THING owned?",
  "Does it matter that the OWNER owns the THING?",
  "Does it matter whether the OWNER keeps a THING?",
  "Is the OWNER the person who owns the THING?",
  "Is whoever owns the THING a person?",
]

test "who owns a thing matters just if the thing does, however it's asked" {
  story = plot.generate(each(0..60))
  told = nouns_in(story.scene + " " + story.links.map(link => link.telling).join(" "))
  for thing in story.cast(:object) + story.cast(:animal) {
    owner = story.cast(:person).first_where(who => story.holds(event(who, :own, thing).stated()))
      else continue
    matters = told.has(thing) or story.holds(event(thing, :matter).stated())
    expected = if matters { Answer.yes } else { Answer.irrelevant(true) }
    for way in ways_to_ask_who_owns {
      line = way.replace("OWNER", owner.label()).replace("THING", thing.label())
      expect (line, answer_to(story, line)) == (line, expected)
    }
  }
}

// A whole kind isn't dismissed, since the magpie or someone else's donkey may matter.
test verdict_at {
  0, "Did the duchess own an animal?"  => "Yes"
  21, "Did the duchess own the house?" => "Yes"
  2, "Did the cook own the car?"       => "No"
  2, "Is whoever owns the car a man?"  => "No"
}
