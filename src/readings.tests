// What a reader would ask after each sentence of an explanation. These are written from the
// printed words alone, and are put to every story that has them, whoever takes part.
import ./english/contexts { Context }
import ./english/lexicon
import ./english/parser
import ./english/sentences { Sentence }
import ./games { Game }
import ./host
import ./nouns { Noun }
import ./plays { question_in }
import ./plot/plot
import ./questions { Question }
import ./samples { stories_tried }
import ./statements { Statement, event }
import ./stories { Link, Story }
import ./verbs { Verb }

// Each paragraph has the start of a link's telling, and then questions. A word in capitals stands
// for whichever word the telling has there, though PERSON and ANIMAL fit only their own kinds. The
// answers are yes, except on a line that says "No:".
pub const said = """
  The WHO was secretly in love with the OTHER
  Was the WHO secretly in love with the OTHER? Did the WHO keep a secret?
  Was the WHO hiding a secret?
  No: Did the OTHER love the WHO?

  The WHO was deep in debt
  Was the WHO in debt?
  No: Did the WHO have money?

  The WHO stayed up late, knitting a scarf as a gift for the OTHER
  Did the WHO stay up late? Did the WHO knit a scarf for the OTHER? Was the scarf a gift?
  Was the scarf for the OTHER? Was the gift for the OTHER? Was the scarf meant for the OTHER?
  Did the WHO mean the scarf for the OTHER? Did the WHO want to give the scarf to the OTHER?
  No: Was the scarf for the WHO? Did the WHO give the scarf to the OTHER? Did the WHO want a scarf?

  The WHO stayed up late playing cards in the village, hoping to win some money
  Did the WHO stay up late? Did the WHO play cards in the village? Did the WHO hope to win money?
  Did the WHO play cards to win money? Did the WHO gamble for money?
  No: Did the WHO win money?

  The WHO was so tired as to fall asleep
  Was the WHO tired? Did the WHO fall asleep because the WHO was tired?

  The WHO was jealous of the OTHER, who was to be the star of a party
  Was the WHO jealous of the OTHER? Was there a party?
  No: Did the OTHER miss the party?

  The WHO put sleeping medicine in some tea that was meant for the OTHER
  Did the WHO put sleeping medicine in some tea? Was the tea meant for the OTHER?
  Was the tea for the OTHER? Was the medicine for the OTHER? Did the WHO drug the OTHER's tea?
  No: Was the tea for the WHO? Did the OTHER drink the tea? Was the OTHER drugged?
  No: Did the WHO want some tea?

  The WHO drank somebody else's tea, and fell fast asleep
  Did the WHO have some tea? Did the WHO drink somebody's tea?
  Was the tea drunk? Was the tea drunk by the WHO?
  Did the WHO fall asleep after drinking the tea?
  No: Was the tea meant for the WHO?

  The WHO wrote a letter with no name on it, asking the OTHER to meet
  Did the WHO write a letter to the OTHER? Did the WHO ask the OTHER to meet?
  Was the letter for the OTHER? Was the letter meant for the OTHER?
  Did the WHO mean the letter for the OTHER?
  No: Did the WHO meet the OTHER? Was the OTHER in the village? Did the OTHER read the letter?

  The WHO read a letter that was meant for somebody else, and hurried off to the village
  Did the WHO read a letter for someone? Was the letter meant for somebody?
  Did the WHO hurry off to the village?
  No: Was the letter for the WHO?

  To keep a secret, the WHO burned a pile of PAPERS in the stove. Smoke filled the house
  Did the WHO burn a pile of PAPERS in the stove to keep a secret?
  Did the WHO want to keep a secret? Was the house full of smoke?

  The WHO had left a DISH in the stove. It burned, and smoke filled the house
  Did the WHO leave a DISH in the stove? Did the DISH burn? Was the house full of smoke?

  The WHO left the PLACE OPENING open, hoping that somebody would slip in
  Did the WHO leave the PLACE OPENING open? Did the WHO want someone to come into the PLACE?
  No: Did someone sneak through the OPENING?

  The WHO opened the PLACE OPENING, coughing, and left it open
  Did the WHO open the PLACE OPENING? Did the WHO leave the OPENING open?

  The WHO forgot to close the OPENING in the PLACE
  Did the WHO forget to close the OPENING in the PLACE?
  No: Did the WHO close the OPENING?

  The BEAST escaped from the PLACE
  Did the BEAST escape from the PLACE?

  The WHO was jealous of the OTHER, whose BEAST was sure to win the county show
  Was the WHO jealous of the OTHER? Did the BEAST belong to the OTHER?
  No: Did the BEAST win the show?

  The WHO opened the OPENING and let the BEAST out of the PLACE, on purpose
  Did the WHO open the OPENING on purpose? Did the WHO let the BEAST out of the PLACE on purpose?
  Did the WHO let the BEAST out through the OPENING?
  Did the WHO let the BEAST out after opening the OPENING?
  No: Did the WHO open the OPENING after the WHO let the BEAST out?

  The WHO sneaked through the PLACE in the dark, hoping to VERB
  Did the WHO sneak through the PLACE in the dark to VERB something?
  No: Did the WHO VERB something?

  The WHO was on a strict diet, and desperately hungry
  Was the WHO on a diet? Was the WHO hungry?
  No: Did the WHO have the cheese? Did the WHO find the cheese?

  The WHO had made a bet with the OTHER: to go all the way round the house unseen
  Did the WHO make a bet with the OTHER? Did the WHO want to go around the house?

  The WHO heard a noise in the PLACE, and mistook the SEEN for a FIGMENT
  Did the WHO hear a noise in the PLACE? Did the WHO mistake the SEEN for a FIGMENT?
  No: Was there a FIGMENT? Did the WHO see a FIGMENT?

  The WHO smelled smoke, and thought that the house was on fire
  Did the WHO smell smoke? Did the WHO think that the house was on fire?
  No: Was the house on fire?

  The WHO tripped over the BEAST in the dark
  Did the WHO trip over the BEAST in the dark? Did the WHO trip?
  No: Did the BEAST trip over the WHO? Did the WHO trip the BEAST? Did the BEAST trip?

  The WHO dropped a TOOL, which cracked the THING
  Did the WHO drop a TOOL? Did the TOOL crack the THING?

  The BEAST ran through the PLACE and knocked over a TOOL
  Did the BEAST run through the PLACE? Did the BEAST knock over a TOOL?
  No: Did the BEAST use a TOOL? Did the BEAST have a TOOL?

  The TOOL fell on the THING and cracked it
  Did the TOOL fall on the THING? Did the TOOL crack the THING?

  The WHO spilled LIQUID on the THING, and stained it
  Did the WHO spill LIQUID on the THING? Did the WHO stain the THING?
  No: Did the WHO use LIQUID? Did the WHO have a stain?

  Rain came into the PLACE, and soaked the THING
  Did rain come into the PLACE? Did the rain soak the THING?

  The WHO left the tap running in the bathroom
  Did the WHO leave the tap running in the bathroom? Was the tap running?

  The bath overflowed, and water leaked into the PLACE and soaked the THING
  Did the bath overflow? Did water leak into the PLACE? Did water soak the THING in the PLACE?
  No: Was the bath in the PLACE?

  The WHO threw a bucket of water over the THING, to save it
  Did the WHO throw a bucket of water over the THING to save it? Was the water in the bucket?

  A magpie got into the bedroom, and stole the JEWEL
  Did a magpie get into the bedroom? Did the magpie steal the JEWEL from the bedroom?

  The WHO found a MARK on the THING, was afraid of being blamed, and wanted to hide it
  Did the WHO find a MARK on the THING? Did the WHO see the MARK on the THING?
  Did the WHO know about the MARK on the THING? Did the WHO know that a MARK was on the THING?
  Was the WHO afraid of being blamed? Did the WHO want to hide the MARK?

  The WHO found the THING wet through, and wanted to dry it
  Did the WHO find the THING? Was the THING wet through? Did the WHO want to dry the THING?

  The WHO had lost a JEWEL, and thought that it had fallen WHERE the SPOT
  Had the WHO lost a JEWEL? Did the WHO think that the JEWEL had fallen WHERE the SPOT?
  No: Did the JEWEL fall WHERE the SPOT? Was the JEWEL WHERE the SPOT? Did the WHO find the JEWEL?

  The WHO wanted to scare off a burglar
  Did the WHO want to scare off a burglar?
  No: Did the WHO scare off a burglar? Was there a guard?

  The WHO wanted to protect the THING from a THREAT
  Did the WHO want to protect the THING from a THREAT?
  No: Was the THING in a THREAT?

  The WHO saw that the bowl was leaking, and wanted to save the goldfish
  Did the WHO see that the bowl was leaking? Did the WHO see the bowl?
  Did the WHO see water leak from the bowl? Did the WHO want to save the goldfish?

  The cat got into the library, and wanted to eat the goldfish
  Did the cat get into the library? Did the cat want to eat the goldfish?
  No: Did the cat eat the goldfish?

  The BEAST got stuck in a tree
  Did the BEAST get stuck in a tree? Did the BEAST get stuck because the BEAST climbed a tree?
  No: Was the BEAST stuck before the BEAST climbed the tree?

  The WHO wanted to rescue the BEAST, and couldn't reach it
  Did the WHO want to rescue the BEAST?

  The WHO turned the statue with a TOOL
  Did the WHO turn the statue with a TOOL? Did the WHO want to turn the statue before turning it?
  No: Did the TOOL turn the statue on purpose? Did the TOOL look for something?

  The WHO turned the statue with a TOOL, to look under it
  Did the WHO turn the statue with a TOOL to look under it?
  Did the WHO use a TOOL to look under the statue?
  Did the WHO look under the statue after turning it?
  Did the WHO turn the statue because the WHO was looking for something?
  No: Did the WHO look under the statue before turning it?

  The WHO turned the statue with a TOOL, so that only its good side showed
  Did the WHO use a TOOL to hide the damage? Did the WHO hide the damage with a TOOL?

  The WHO turned the statue with a TOOL, so that it would look like a guard
  Did the WHO turn the statue so that it would look like a guard?

  The WHO wheeled the piano to the garden on a trolley
  Did the WHO wheel the piano to the garden on a trolley? Was the piano on the trolley?
  Did the WHO wheel the trolley?

  The WHO put the coat on the scarecrow
  Did the WHO put the coat on the scarecrow? Was the coat on the scarecrow?

  The WHO put the coat on the scarecrow, so that it would look like a guard
  Did the WHO put the coat on the scarecrow so that it would look like a guard?

  The WHO hung the portrait in the stable
  Did the WHO hang the portrait in the stable?

  The WHO hung the portrait in the stable, where nobody would look for it
  Did the WHO hang the portrait in the stable so that nobody would find it?
  Did the WHO hide the portrait in the stable? Did the WHO want to hide the portrait in the stable?

  The WHO put the goldfish in the teapot with a ladle
  Did the WHO put the goldfish in the teapot with a ladle? Was the goldfish in the ladle?
  No: Was some jewelry in the ladle?
  """

// The same, for what the explanation takes as read.
pub const implied = """
  The WHO was secretly in love with the OTHER
  Did the WHO know the OTHER?

  The WHO was jealous of the OTHER
  Did the WHO know the OTHER?

  The WHO stayed up late, knitting a scarf
  Was the scarf from the WHO? Did the WHO stay up late to knit a scarf?

  The WHO stayed up late playing cards in the village
  Did the WHO leave the house? Did the WHO go to the village to play cards?
  Did the WHO play cards with someone?

  The WHO put sleeping medicine in some tea that was meant for the OTHER
  Did the WHO want the OTHER to drink the medicine? Was there medicine in the tea?
  Did someone play a trick? Was there a prank? Did the WHO try to play a trick on the OTHER?

  The WHO wrote a letter with no name on it, asking the OTHER to meet
  Did the letter come from the WHO? Did the WHO want the OTHER to read the letter?
  No: Did the letter come from the OTHER?

  The WHO read a letter
  Did the WHO have the letter?

  To keep a secret, the WHO burned a pile of PAPERS in the stove
  Did the smoke come from the stove? Was the smoke from the PAPERS? Did smoke come from a fire?
  Did the WHO use the stove? Did the WHO use the stove to burn the PAPERS?
  Did the WHO put the PAPERS in the stove? Was the stove in the kitchen? Did the stove make smoke?
  Did the WHO light the stove?
  No: Did the smoke come from the garden? Did the WHO want to make smoke?

  The WHO had left a DISH in the stove
  Did the smoke come from the stove? Did the smoke come from the DISH? Did smoke come from a fire?
  Did the WHO use the stove? Did the WHO bake the DISH in the stove? Did the stove burn the DISH?
  Did the WHO leave the stove on? Did the DISH make smoke?
  No: Did the smoke come from the garden? Did the WHO want to burn the DISH?

  The BEAST escaped from the PLACE
  Did the BEAST come from the PLACE? Was the BEAST in the PLACE?

  The WHO was jealous of the OTHER, whose BEAST was sure to win the county show
  Did the WHO want the BEAST to miss the show? Did the WHO think that the BEAST would win the show?
  No: Did the WHO think that the BEAST had won the show?

  The WHO opened the OPENING and let the BEAST out of the PLACE, on purpose
  Did the WHO want the BEAST to escape? Did the WHO want the BEAST to get out of the PLACE?
  Did the WHO mean to open the OPENING? Did the WHO open the OPENING to let the BEAST out?
  Did the WHO open the OPENING so that the BEAST would escape?
  Did the WHO know that the BEAST escaped? Did the WHO play a trick on someone?
  No: Did the WHO want to escape?

  The WHO heard a noise in the PLACE, and mistook the SEEN for a FIGMENT
  Did the noise come from the SEEN? Did the noise come from the PLACE?
  Did the WHO hear a noise from the PLACE? Did the WHO mistake the noise for a FIGMENT?
  Did the WHO notice the SEEN? Did the WHO notice a noise?
  No: Did the WHO see the SEEN? Did the WHO spot the SEEN? Was the SEEN seen?
  No: Did the noise come from a FIGMENT? Did the WHO think that the WHO saw the SEEN?

  The WHO dropped a TOOL, which cracked the THING
  Did the crack come from the TOOL? Did the WHO cause the crack?
  Was the WHO responsible for the crack? Was the TOOL to blame for the damage?
  Did whoever cracked the THING drop a TOOL? Did whatever hit the THING fall on the THING?
  No: Did the WHO mean to drop the TOOL?

  The TOOL fell on the THING and cracked it
  Did the crack come from the TOOL? Did the TOOL cause the crack?
  Was the TOOL responsible for the crack?
  Did an animal knock the TOOL onto the THING? Did an animal push the TOOL over onto the THING?
  Is whoever cracked the THING an animal? Is whatever cracked the THING a tool?

  The WHO found a MARK on the THING
  Is there a MARK on the THING this morning?
  Did the WHO notice the MARK? Did the WHO notice that the THING had a MARK?
  No: Did the WHO cause the MARK? Was the damage caused by the WHO?
  No: Was the MARK on the THING because the WHO found it? Was the WHO responsible for the MARK?

  The WHO spilled LIQUID on the THING, and stained it
  Did the stain come from the LIQUID? Was there LIQUID on the THING?
  Did the LIQUID fall on the THING? Was the WHO responsible for the stain?
  No: Did the WHO stain the THING before spilling LIQUID?

  The ANIMAL spilled LIQUID on the THING
  Did the ANIMAL knock the LIQUID onto the THING?

  The PERSON spilled LIQUID on the THING
  Did the PERSON drop the LIQUID on the THING?

  Rain came into the PLACE, and soaked the THING
  Did the water come from the rain? Did the water come through the window?
  Did the water come from the window? Was there water on the THING?
  No: Did the water come from the bathroom?

  The bath overflowed, and water leaked into the PLACE and soaked the THING
  Did the water come from the bathroom? Did the water come from the tap?
  Did the water come from the bath? Did water leak from the bathroom onto the THING?
  Did the water overflow? Did the bath leak? Was there water on the THING?
  No: Did the water come from the kitchen? Did the water come from the THING?

  The WHO threw a bucket of water over the THING
  Did the water come from the bucket? Did the WHO use the bucket?
  Was the WHO afraid that the THING would burn?
  No: Did the water come from the THING?

  A magpie got into the bedroom, and stole the JEWEL
  Did the magpie want the JEWEL? Did the JEWEL come from the bedroom?
  Did the JEWEL leave? Did the magpie leave the bedroom?

  The WHO smelled smoke, and thought that the house was on fire
  Was the WHO afraid that the house would burn? Was the WHO afraid that the house was on fire?
  Did the WHO think that the house might be on fire? Was the smoke caused by the stove?
  No: Did the WHO cause the smoke? Was there smoke because the WHO smelled smoke?

  The WHO had lost a JEWEL, and thought that it had fallen WHERE the SPOT
  Was the WHO worried that the JEWEL might be WHERE the SPOT?
  Was the WHO afraid that the JEWEL might have fallen WHERE the SPOT?

  The cat got into the library, and wanted to eat the goldfish
  Did the cat see the goldfish?

  The WHO wanted to protect the THING from a THREAT
  Was the WHO afraid for the THING?

  The WHO wanted to protect the THING from a fire
  Was the WHO afraid that the THING would burn? Did the WHO think the THING would be damaged?
  No: Did the WHO think that the THING was damaged? Was the WHO afraid that the THING had burned?

  The WHO wanted to protect the THING from a burglar
  Was the WHO afraid that the THING would be stolen? Did the WHO fear a burglar would break in?
  No: Did the WHO think that the THING was stolen? Did the WHO think that something was stolen?

  The WHO wanted to protect the THING from a cat
  Was the WHO worried that the cat might eat the THING? Was the WHO afraid?
  Did the WHO want to help the THING? Did the WHO help the THING with a ladle?
  Is the THING in the teapot to hide from the cat?
  No: Did the WHO think that the cat ate the THING? Did the WHO help the cat?

  The WHO saw that the bowl was leaking, and wanted to save the goldfish
  Did the WHO think that the goldfish was in danger? Did the WHO fear that the goldfish would die?
  Did the WHO want to help the goldfish? Did the WHO help the goldfish with the teapot?
  Is the goldfish in the teapot to be saved?
  No: Did the WHO think that the goldfish had died?

  The WHO wanted to rescue the BEAST
  Did the WHO know that the BEAST was stuck? Did the WHO climb the piano after moving the piano?
  Did the WHO move the piano to help the BEAST? Did the WHO help the BEAST with the piano?
  Is the piano in the garden to rescue the BEAST?
  No: Did the WHO climb the piano before moving the piano? Did anyone help the WHO?

  The WHO turned the statue with a TOOL
  Did the WHO carry the TOOL? Did the WHO bring the TOOL to the garden?

  The WHO wheeled the piano to the garden on a trolley, where the air
  Is the piano in the garden to dry? Is the piano in the garden so that it would dry?

  The WHO put the coat on the scarecrow, where the air
  Is the coat on the scarecrow to dry? Is the coat on the scarecrow to be dried?
  No: Is the coat on the scarecrow to scare a burglar?

  The WHO put the coat on the scarecrow, where dirt
  Is the coat on the scarecrow to hide the stain?
  No: Is the coat on the scarecrow to dry?

  The WHO put the coat on the scarecrow, so that it would look like a guard
  Is the coat on the scarecrow to scare a burglar?
  Is the scarecrow wearing the coat to look like a guard?

  The WHO hung the portrait in the stable, out of harm's way
  Is the portrait in the stable to be protected?

  The WHO wheeled the piano to the garden
  Did the piano come from the library? Did the piano go from the library to the garden?
  Did the piano leave the house? Did the piano leave? Did the WHO leave the house?
  No: Did the piano come from the garden? Was the piano in the garden before the WHO moved the piano?

  The WHO put the coat on the scarecrow
  Did the coat come from the hall? Did the coat leave? Did the WHO leave the hall?

  The WHO hung the portrait in the stable
  Did the portrait come from the hall? Did the portrait leave? Did the WHO leave the house?

  The WHO put the goldfish in the teapot
  Did the goldfish come from the bowl? Did the water come from the bowl?
  Was the teapot in the library? Did the WHO use the teapot?
  No: Did the goldfish jump?
  """

// The same, for the opening scene.
const shown = """
  The statue in the garden has always faced the house
  Is the statue facing the other way this morning? Is the statue in the garden this morning?
  Was the statue in the garden yesterday afternoon?
  No: Was the statue turned this morning? Was the statue in the garden because someone turned it?

  The grand piano belongs in the library
  Is the piano in the garden this morning? Was the piano in the library yesterday afternoon?
  Was the piano in the library before it was moved? Is the piano in the garden because it was moved?
  No: Is the piano in the library this morning? Was the piano in the garden yesterday afternoon?
  No: Was the piano in the library because of someone?

  This morning the scarecrow in the garden is wearing the duchess's velvet coat
  Is the scarecrow wearing the coat this morning? Is the coat on the scarecrow this morning?
  Is the scarecrow in the garden this morning? Was the scarecrow in the garden yesterday afternoon?
  Was the coat in the hall before it was moved? Is the coat on the scarecrow because it was moved?
  No: Is the coat in the hall this morning? Was the scarecrow in the garden because of someone?

  The duchess's portrait belongs in the hall
  Is the portrait in the stable this morning? Was the portrait in the hall yesterday afternoon?
  Was the portrait in the hall before it was moved? Was the portrait in the house during the day?
  Is the portrait in the stable because it was moved?
  No: Is the portrait in the hall this morning? Was the portrait in the hall because of someone?

  This morning the goldfish is swimming in the teapot
  Is the goldfish swimming in the teapot this morning? Is there water in the teapot this morning?
  Was the goldfish in the bowl yesterday afternoon? Was the goldfish in the bowl before it was moved?
  Is the goldfish in the teapot because it was moved?
  No: Is the goldfish in the bowl this morning? Was the goldfish in the bowl because of someone?
  """

pub fn words_of(prose: Str) -> List<Text> {
  prose.split_in(ascii_set(" ,.:")).filter(word => not word.is_empty()).map(word => "{word}")
}

// The nouns in some prose. One that's also a verb counts only after an article.
pub fn nouns_in(prose: Str) -> List<Noun> {
  var words = Sentence.new(prose), found = List<Noun>()
  while not words.is_done() {
    has_article = words.skip(:definite) or words.skip(:indefinite)
    if (has_article or not words.is_at(lexicon.actives))
        and words.accept(lexicon.things) is some(noun) {
      found.push_unique(noun)
    } else {
      _ = words.next_word()
    }
  }

  found
}

fn is_named_kind(name: Str, kind: Str) -> Bool {
  Noun.from_name(name) is some(noun)
    and Noun.from_name(kind.lower_ascii()) is some(wider)
    and noun.is_a(wider)
}

// The paragraph's lines of questions, filled in from the prose. It's none if it doesn't fit.
fn questions_about(prose: Str, paragraph: Str) -> List<Text>? {
  (start, rest) = paragraph.cut('\n')
  var questions: Text = try rest
  told = words_of(prose)
  for index, word in words_of(start) {
    actual = try told.get(index)
    if word.size > 1 and word == word.upper_ascii() {
      if word is "PERSON" | "ANIMAL" and not is_named_kind(actual, word) { return none }
      questions = questions.replace(word, actual)
    } else if actual != word {
      return none
    }
  }

  questions.lines().map(line => "{line}")
}

// Each question that these paragraphs put to the story, and whether its answer should be yes.
fn questions_in(story: Story, readings: Str) -> List<(Text, Bool)> {
  var found = List<(Text, Bool)>()
  for prose in story.links.map(link => link.telling) + [story.scene] {
    for paragraph in readings.split_text("\n\n") {
      for row in questions_about(prose, paragraph) else [] {
        for line in row.trim_prefix("No:").split('?').filter(each => not each.is_blank()) {
          found.push(("{line.trim()}", not row.starts_with("No:")))
        }
      }
    }
  }

  found
}

// All that a reader takes to be true of the story, given these further paragraphs.
pub fn accepted(story: Story, further: Str) -> List<Statement> {
  [said, implied, further]
    .flat_map(readings => questions_in(story, readings))
    .filter(((_, is_so)) => is_so)
    .flat_map(((line, _)) => {
      question = question_in(story, line)
      question.query.statements()
        + question.granted.map(each => event(each.actor, :have, each.object).stated())
    })
}

fn is_answered(story: Story, line: Str, expects_yes: Bool) -> Bool {
  question = parser.parse(line, Context.new(story.ending())) catch _ { return false }
  given = host.answer(story, question)
  if expects_yes { given is :yes | :indirectly } else { given is :no | :imagined }
}

pub fn wrongly_answered(story: Story, readings: Str) -> List<Text> {
  questions_in(story, readings)
    .filter(((line, expects_yes)) => not is_answered(story, line, expects_yes))
    .map(((line, _)) => line)
}

test "she agrees to whatever the explanation says" {
  expect wrongly_answered(plot.generate(each(0..stories_tried)), said) == []
}

test "to ask what the explanation says is to establish every link" {
  story = plot.generate(each(0..stories_tried))
  var game = Game.new(story)
  for (line, _) in questions_in(story, said) { _ = game.ask(question_in(story, line)) }

  for index, link in story.links {
    expect (link.telling, game.established[index]) == (link.telling, true)
  }
}

test "she agrees to what plainly follows from the explanation" {
  expect wrongly_answered(plot.generate(each(0..stories_tried)), implied) == []
}

test "she agrees to what the scene shows, and to how things stood before" {
  story = plot.generate(each(0..stories_tried))
  expect not questions_in(story, shown).is_empty()
  expect wrongly_answered(story, shown) == []
}

// Whether the explanation has somebody thinking that this was done to the thing.
fn is_told_as_thought(explanation: Str, verb: Verb, thing: Noun) -> Bool {
  beliefs: List<(Text, Verb, Noun)> = [
    ("thought that the house was on fire", :burn, :house),
    ("{thing}, and thought that it had fallen", :drop, thing),
    (", and thought that it had fallen", :drop, :anything),
  ]

  beliefs.any(((words, done, target)) => {
    explanation.contains(words) and done.is_a_way_to(verb) and target.is_a(thing)
  })
}

test "she says that somebody thought so only if the explanation does" {
  story = plot.generate(each(0..60))
  explanation = story.links.map(link => link.telling).join(" ")
  var invented = List<(Verb, Noun)>()
  for thing in story.cast(:object) + story.cast(:animal) + [:house, :anything] {
    for verb in Verb.all.filter(each => each.shape.is_action and each.shape.has_object) {
      given =
        host.answer(story, Question { query: :whether(event(:anything, verb, thing).stated()) })
      if given == :imagined and not is_told_as_thought(explanation, verb, thing) {
        invented.push((verb, thing))
      }
    }
  }

  expect invented == []
}

fn links_read() -> List<Link> {
  List.filled_by(stories_tried, number => plot.generate(number).links).join([])
}

// The paragraphs that fit no link.
pub fn unasked(readings: Str) -> List<Text> {
  links = links_read()
  readings.split_text("\n\n")
    .filter(each => links.all(link => questions_about(link.telling, each) is none))
    .map(each => "{each}")
}

test "every link has questions here, and all of them get asked" {
  paragraphs = said.split_text("\n\n")
  unread =
    links_read().filter(link => paragraphs.all(each => questions_about(link.telling, each) is none))
  expect unread.map(link => link.telling) == []
  expect unasked(said) + unasked(implied) == []
}
