import ./wording

const opening = Context.new(event(:anything, :turn, :statue))

fn meaning(line: Str) -> Question { parse(line, opening) }
fn restated(line: Str) -> Text { wording.as_question(meaning(line)) }

// Each row is one question in several wordings, with the host's own first.
fn expect_equivalent(rows: Str) {
  for row in rows.split_text("\n\n") {
    lines = row.lines()
    expect restated(lines[0]) == lines[0]
    for line in lines[1..] { expect (line, meaning(line)) == (line, meaning(lines[0])) }
  }
}

test "synonyms, tenses, voices and word order make no difference" {
  expect_equivalent("""
    Did the gardener turn the statue?
    did the groundskeeper rotate the sculpture
    Was the statue turned by the gardener?
    Has the gardener turned the statue around?
    Had the statue been turned round by the gardener?
    Did the statue get turned by the gardener?
    Was the gardener turning the statue?
    Didn't the old gardener turn the stone statue?
    So, is it true that the gardener really turned the statue?
    The gardener did turn the statue, right?

    Was the statue cracked?
    Did the statue break?
    Is the statue broken?
    Did something chip the statue?

    Did a goat knock over a tool in the garden during the night by accident?
    Did a goat accidentally knock a tool over last night in the garden?
    Was a tool toppled by mistake by a goat on the lawn at night?

    Did someone open the gate on purpose?
    Did anybody deliberately leave the yard gate open?
    Was the gate left open on purpose by a person?

    Was the cook afraid of an animal?
    Did an animal scare the cook?
    Was the cook frightened by an animal?
    Did the chef feel scared of some creature?

    Did the maid trip over the cat?
    Did the cat trip the maid?
    Did the cat trip the maid up?
    Was the maid tripped by the cat?

    Was the maid in the kitchen?
    Did the maid go to the kitchen?
    Did the maid enter the kitchen?

    Did the duchess own the ring?
    Does the ring belong to the duchess?

    Was there rain?
    Did it rain?
    Was it raining?

    Was an animal involved?
    Are any animals relevant to the story?
    Was there an animal involved?

    Is the statue stone?
    Is the statue made of marble?
    """)
}

test restated {
  "Is a gardener a person?"                     => "Is a gardener a person?"
  "Did the statue turn by itself?"              => "Did the statue turn by itself?"
  "Did the cook put the coat on the scarecrow?" => "Did the cook put the coat on the scarecrow?"
  "Did the cook put the coat on?"               => "Did the cook wear the coat?"
  "Did the cook have paint?"                    => "Did the cook have paint?"
  "Did the cook leave the house?"               => "Did the cook leave from the house?"
  "Did the cook run a bath?"                    => "Did the cook turn on a bath?"
  "Did someone let the goat out of the yard?"   => "Did someone let out the goat from the yard?"
  "Was the ghost a goat?"                       => "Was a goat mistaken for the ghost?"
  "Did a heavy object fall?"                    => "Did something large fall?"
}

test "a question keeps what it takes for granted" {
  asked = meaning("Did a bird steal the cook's ring?")
  expect asked.definite == [:cook, :ring]
  expect asked.granted == [event(:cook, :whose, :ring)]
}

test "she says why she can't answer, and doesn't guess" {
  expect meaning("Did a zeppelin land?") fails :unknown_word("zeppelin")
  expect meaning("Who turned the statue?") fails :open_question
  expect meaning("Did the cook or the maid sleep?") fails :two_questions
  expect meaning("Did the cook sleep the statue?") fails :unclear
  expect meaning("statue the turn did") fails :unclear
  expect meaning("") fails :unclear
}

test "causes, purposes, wishes and beliefs can be worded in many ways too" {
  expect_equivalent("""
    Did the cook turn the statue because the cook wanted to hide the crack?
    Did the cook turn the statue to hide the crack?
    Was the statue turned by the cook in order to try to conceal the crack?
    Did the cook turn the statue so that nobody would see the crack?
    Did the cook turn the statue because the cook didn't want anyone to notice the crack?

    Did the cook turn the statue with a rope?
    Did the cook use a rope to turn the statue?
    Was a rope used by the cook to turn the statue?

    Did the goat escape before the cook turned the statue?
    Did the cook turn the statue after the goat had got out?

    Did the cook mistake the goat for a ghost?
    Did the cook think the goat was a ghost?
    Did the cook take the goat for a ghost?

    Did the cook mistake the goat for the ghost?
    Did the cook think the goat was the ghost?
    Did the cook think the ghost was the goat?

    Did the cook think that the house was burning?
    Did the cook believe the house was on fire?
    Was the cook afraid that the house had caught fire?

    Was the cook afraid that the house would burn?
    Did the cook fear that the house might catch fire?
    Was the cook worried the house could be burned?

    Did the cook think that the ring would be stolen?
    Did the cook believe the ring might get stolen?

    Did the ladder fall because of the goat?
    Did the goat make the ladder fall?
    Did the goat cause the ladder to fall over?

    Was someone jealous?
    Was jealousy involved?
    Was there any envy?
    Does it have something to do with jealousy?
    Does it matter whether anyone was jealous?

    Is whoever stole something a bird?
    Was the thief a bird?

    Was whoever turned the statue afraid?
    Was the person who turned the statue scared?
    """)
}

test restated {
  "Did the cook sleep out of fear?"        => "Did the cook fall asleep because the cook was afraid?"
  "Did the cook sleep because of a theft?" => "Did the cook fall asleep because something was stolen?"
  "Did the cook forget to shut the gate?"  => "Did the cook forget to close the gate?"
  "Did the cook see the maid?"             => "Did the cook see the maid?"
  "Did the cook see the maid fall?"        => "Did the cook know that the maid fell?"
  "Did the cook sleep after drinking tea?" => "Did the cook drink tea before the cook fell asleep?"
}

// A word that's also a noun is a verb after "would", and a noun after "had".
test restated {
  "Did the cook fear a fire would damage the piano?" => "Was the cook afraid that a fire would damage the piano?"
  "Did the cook think that the maid had paint?"      => "Did the cook think that the maid had paint?"
}

// She keeps the form of "Was it the cook who…?"
test restated {
  "Was it the cook who turned it?"                 => "Was it the cook who turned the statue?"
  "Is it the chef that did it?"                    => "Was it the cook that turned the statue?"
  "Wasn't it a man who was afraid?"                => "Was it a man who was afraid?"
  "Was it the goat that toppled a ladder?"         => "Was it the goat that knocked over a ladder?"
  "Was it the cat that tripped the maid?"          => "Was it the cat that the maid tripped over?"
  "Was it the cook who wanted to hide it?"         => "Was it the cook who wanted to hide the statue?"
  "Was it the cook who used a rope to turn it?"    => "Was it the cook who turned the statue with a rope?"
  "Was it the cook who slept after the goat fell?" => "Was it the cook who fell asleep after the goat fell?"
  "Was it the cook who slept because it rained?"   => "Was it the cook who fell asleep because there was rain?"
}

test restated {
  "Did the cook do it alone?"                => "Did the cook turn the statue alone?"
  "Was the statue turned by the cook alone?" => "Did the cook turn the statue alone?"
  "Did they turn it alone at night?"         => "Did whoever turned the statue turn the statue during the night alone?"
  "Was it the cook who turned it alone?"     => "Was it the cook who turned the statue alone?"
}

test "only a plain deed can be done alone" {
  expect meaning("Did the cook want to turn it alone?") fails :unclear
  expect meaning("Did the cook turn it alone because it rained?") fails :unclear
  expect meaning("Was the cook alone?") fails :unclear
}

test "an inner clause can't lose its not" {
  expect meaning("Did the goat escape because the gate wasn't shut?") fails :negative
  expect meaning("Did the cook think that nobody was hungry?") fails :negative
}

test "clauses can't nest without end" {
  expect meaning("the cook thought that ".repeat(200) + "it rained") fails :unclear
  expect meaning("was " + "whoever saw ".repeat(200) + "a ghost") fails :unclear
}

// Restates the last question of a conversation. The host denied those that begin with a minus sign.
fn restated_in(conversation: Str) -> Text {
  var context = copy opening, last = ""
  for line in conversation.split_text("? ") {
    question = parse(line, context)
    context.remember(question, is_confirmed: not line.starts_with("-"))
    last = wording.as_question(question)
  }

  last
}

test restated_in {
  "Was it the cook?"                                     => "Did the cook turn the statue?"
  "Did an animal do it?"                                 => "Did an animal turn the statue?"
  "Was it an accident?"                                  => "Was the statue turned by accident?"
  "Was it done by a man on purpose?"                     => "Did a man turn the statue on purpose?"
  "Did it happen at night?"                              => "Was the statue turned during the night?"
  "Was it a prank?"                                      => "Was the statue turned because someone played a trick on someone?"
  "Is it heavy?"                                         => "Is the statue large?"
  "Did they use a tool?"                                 => "Did whoever turned the statue use a tool?"
  "Was the culprit the maid?"                            => "Did the maid turn the statue?"
  "Did he use a tool? Was it a rope?"                    => "Did someone use a rope?"
  "Did the cook use a tool? Was the tool metal?"         => "Did the cook use something metal?"
  "Did the cook use a rope? Did she turn it to hide a crack?" => "Did the cook turn the statue because the cook wanted to hide a crack?"
  "Did someone open a gate on purpose? Was it the cook?" => "Did the cook open the gate?"
  "Did someone open a gate? Was he afraid?"              => "Was whoever opened the gate afraid?"
  "Did something hit it? -Was it a hammer? A ladder?"    => "Did a ladder hit the statue?"
  "Did the cook love someone? -The butler? The maid?"    => "Was the cook in love with the maid?"
  "Did the cook want to hide something? Was it a stain?" => "Did the cook want to hide a stain?"
  "-Was the cook hungry? What about the vicar?"          => "Was the vicar hungry?"
  "-Did anyone die? Was it the vicar?"                   => "Did the vicar turn the statue?"
  "Was an animal involved? Was it the goat?"             => "Was the goat involved?"
  "Did the vicar sleep? Did the cook see him?"           => "Did the cook see the vicar?"
  "Did the cook think she saw a ghost?"                  => "Did the cook think that the cook saw a ghost?"
  "Did the cook think it was a ghost?"                   => "Did the cook think that there was a ghost?"
}

// Only a creature escapes, whatever else the question has named.
test restated_in {
  "Did the goat hit a ladder after it had got out?"       => "Did the goat escape before the goat hit a ladder?"
  "Did the goat fall? Was a gate open before it escaped?" => "Was a gate opened before the goat escaped?"
}

// What's turned or cracked is still the statue, and an owner has been named like anyone else.
test restated_in {
  "Did a goat escape before it was turned?"           => "Did a goat escape before the statue was turned?"
  "Did a goat escape before it was cracked?"          => "Did a goat escape before the statue was cracked?"
  "Did a ladder fall after it was pushed?"            => "Was the ladder moved before the ladder fell?"
  "Did the cook drink the vicar's tea after he left?" => "Did the vicar leave before the cook drank the tea?"
}

test "she asks when she can't tell who is meant" {
  expect restated_in("Did the cook turn it? Was he afraid?") fails :ambiguous("he")
  expect restated_in("Was an animal involved? Was it big?") fails :ambiguous("the animal")
}

// To ask about company is to ask how many were involved, or who helped.
test restated_in {
  "Was anyone else involved?"            => "Was more than one person involved?"
  "Were there several animals involved?" => "Was more than one animal involved?"
  "Did the cook act alone?"              => "Did someone help the cook?"
  "Did the cook have help?"              => "Did someone help the cook?"
}

// A follow-up takes what it leaves unsaid from the last deed, or from the last question.
test restated_in {
  "Did the cook drop a hammer? Did she mean to?" => "Did the cook drop the hammer on purpose?"
  "Did the maid tell the cook to do it?"         => "Did the maid tell the cook to turn the statue?"
  "Was the coat wet? Was it rain?"               => "Did the rain soak the coat?"
  "Did someone lose something? Was it valuable?" => "Did someone lose something valuable?"
  "Was it meant to scare birds?"                 => "Was the statue turned because someone wanted to scare a bird?"
  "Did something happen to it?"                  => "Did something happen to the statue?"
  "Was it dark?"                                 => "Was the statue turned during the night?"
  "Did the cook move the coat to hide it?"       => "Did the cook move the coat because the cook wanted to hide the coat?"
}

// An idiom is put in the words that stories are written in.
test restated_in {
  "Did the cook want to let someone in?"          => "Did the cook want to meet someone?"
  "Is there something wrong with the statue?"     => "Was the statue damaged?"
  "Does the hammer have something to do with it?" => "Was the hammer involved?"
  "Was the portrait hanging in the hall?"         => "Was the portrait in the hall?"
  "Did the tea contain medicine?"                 => "Was medicine in the tea?"
  "Did the cook take the medicine?"               => "Did the cook drink the medicine?"
  "Was the piano pushed outside on a trolley?"    => "Was the piano moved outdoors with a trolley?"
  "Is the maid a thief?"                          => "Did the maid steal something?"
  "Did the cook visit the village?"               => "Was the cook in the village?"
  "Did the goat escape the yard?"                 => "Did the goat escape from the yard?"
  "Did the cook bet money?"                       => "Did the cook make a bet?"
  "Was the crack caused by a goat?"               => "Was there a crack because of a goat?"
  "Is it about money?"                            => "Was money involved?"
}

test "she refuses an else with nobody named, a supposed to, and a not before a reason" {
  expect inquiry("Did someone else damage it?", opening) fails :ambiguous("someone else")
  expect meaning("Was the cat supposed to be inside?") fails :unclear
  expect meaning("Did the cook not shut the gate because she was asleep?") fails :negative
}

// What follows "whoever" ends where the outer clause goes on.
test restated_in {
  "Was whoever moved it in the hall?"      => "Was whoever moved the statue in the hall?"
  "Was whoever put it in the hall afraid?" => "Was whoever put the statue in the hall afraid?"
  "Did whoever was afraid crack it?"       => "Did whoever was afraid crack the statue?"
  "Did whoever left crack it?"             => "Did whoever left crack the statue?"
  "Is the cook the person who moved it?"   => "Did the cook move the statue?"
}

// Her wording loses nobody who is unnamed or is only a pronoun, and no "on purpose".
test restated_in {
  "Did something burn someone?"                => "Was someone burned?"
  "Did something want to hide someone?"        => "Did something want to hide someone?"
  "Did they run to hide it?"                   => "Did whoever turned the statue hurry because that person wanted to hide the statue?"
  "Did the cook move the rope after it broke?" => "Was the rope cracked before the cook moved the rope?"
  "Did the cook make a noise on purpose?"      => "Did the cook make a noise on purpose?"
}

expect meaning("Did the cook suspect the maid?") fails :unclear
