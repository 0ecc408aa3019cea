// "Other than", and what "else" and "another" leave out.
import ./deeds { told_with_each_detail }
import ./english/wording
import ./nouns { Noun }
import ./plays { expect_replies, replies_to, reply, restated }
import ./plot/plot
import ./questions { Question }
import ./samples { stories_tried }
import ./statements { Statement, event }
import ./stories { Story }

test restated {
  "Did anyone apart from the duchess touch it?"             => "Did someone other than the duchess touch the statue?"
  "Did anybody other than the cook, maid and butler sleep?" => "Did someone other than the cook, the maid or the butler fall asleep?"
  "Did anyone other than the cook drink wine?"              => "Did someone other than the cook drink wine?"
  "Did any animal apart from the pig get out?"              => "Did an animal other than the pig escape?"
  "Was the goat in anything other than the car?"            => "Was the goat in something other than the car?"
  "Was it someone other than the cook?"                     => "Did someone other than the cook turn the statue?"
  "Was it anyone other than the cook who did it?"           => "Was it someone other than the cook who turned the statue?"
  "Did anyone other than the duchess see the duchess?"      => "Did someone other than the duchess see the duchess?"
  "Did anyone other than a servant think he fell?"          => "Did someone other than a servant think that that person fell?"
}

test "someone other than one is an or over the rest" {
  expect_replies(21, """
    Did someone other than the duchess touch the statue? > No.
    Did someone other than the cook turn the statue? > Yes. You're on to something. Now name exactly who and what.
    Did she use a tool? > Did whoever turned the statue use a tool? Yes.
    Did anyone other than her turn it? > Did someone other than whoever turned the statue turn the statue? No.
    Did someone other than the duchess turn the statue with a crowbar? > That assumes someone other than the duchess turned the statue, which isn't so.
    Was it the duchess who killed someone other than the cook? > That assumes someone other than the cook was killed, which isn't so.
    Did an animal other than the dog escape? > That assumes there was a dog, which isn't so.
    Was an animal other than the goat involved? > No, and that's irrelevant.
    Did something other than the pig escape? > Yes. You're on to something. Now name exactly who and what.
    Did the duchess hide something other than the statue? > Yes. You're on to something. Now name exactly who and what.
    Did a bird other than the magpie escape? > No.
    Did a bird other than the magpie see the dog? > That assumes there was a dog, which isn't so.
    """)

  expect_replies(9, """
    Did the vicar want to scare someone other than the duchess? > Yes. You're on to something. Now name exactly who and what.
    """)
}

test "else leaves out the one or the list that was last named" {
  expect_replies(21, """
    Did someone else touch the statue? > I can't tell who or what you mean by "someone else". Can you name them?
    Did another animal escape? > I can't tell who or what you mean by "another animal". Can you name them?
    Did the duchess use anything else? > I can't tell who or what you mean by "something else". Can you name them?
    Did the cook or the actress touch the statue? > No.
    Did anyone else touch the statue? > Did someone other than the cook or the actress touch the statue? Yes.
    Did anyone apart from the duchess touch the statue? > Did someone other than the duchess touch the statue? No.
    Did the duchess use the crowbar? > Yes.
    Did the duchess use anything else? > Did the duchess use something other than the crowbar? No.
    Did the pig escape? > No.
    Did the dog escape? > That assumes there was a dog, which isn't so.
    Did another animal escape? > Did an animal other than the pig escape? Yes. You're on to something. Now name exactly who and what.
    Did a dog escape? > No.
    Did any other animal escape? > Did an animal other than a dog escape? Yes. You're on to something. Now name exactly who and what.
    Did the cook see the butler? > No.
    Did anyone else see the butler? > Did someone other than the cook see the butler? No.
    Did the duchess use a spade? > No.
    Something else? > Did the duchess use something other than a spade? Yes.
    Did the cook open the gate? > No.
    Was it someone else? > Did someone other than the cook open the gate? Yes. You're on to something. Now name exactly who and what.
    Was anyone else involved? > Was more than one person involved? Yes.
    Did anyone else play a part? > Was more than one person involved? Yes.
    """)
}

test "else leaves out all of its kind that the question named" {
  expect_replies(21, """
    Was the chauffeur in love with the butler? > Yes. That's 1 of 7 links.
    Was anyone else in love? > Was someone other than the chauffeur or the butler in love? No.
    Did the ladder fall on the statue? > Yes. That's 2 of 7 links.
    Did anything else fall? > Did something other than the ladder or the statue fall? No.
    Did the duchess turn the statue with a crowbar? > Yes. That's 3 of 7 links.
    Did she move anything else? > Did the duchess move something other than the statue or the crowbar? No.
    Was the chauffeur in love with the butler? > Yes.
    Did anyone else love the butler? > Was someone other than the chauffeur in love with the butler? No.
    Did the goat see the pig? > No.
    Did another animal escape? > Did an animal other than the goat or the pig escape? No.
    """)
}

test "else passes over one that it names again, unless it would ask just the same of that one" {
  expect_replies(1, """
    Did the governess drug the chauffeur's tea? > Did the governess drug the tea? Yes. That's 1 of 7 links.
    Did anyone else drug the chauffeur's tea? > Did someone other than the governess drug the tea? No.
    Did the chauffeur or the maid own the chauffeur's tea? > Did the chauffeur or the maid own the tea? Yes, at least one of them.
    Did anyone else own the chauffeur's tea? > Did someone other than the chauffeur or the maid own the tea? No.
    Did the chauffeur see anyone else? > Did the chauffeur see someone other than the maid? No.
    """)

  expect_replies(21, """
    Did the goat make a crack in the statue? > Did the goat crack the statue? Yes. That's 1 of 7 links.
    Did the goat make anything else? > Did the goat make something other than the statue or a crack? No.
    """)
}

test "else goes by the order that they were named in, and may leave out whoever did it" {
  expect_replies(21, """
    Did the cook want the butler to meet the cook? > No.
    Did anyone else escape? > Did someone other than the cook or the butler escape? No.
    Did anyone other than the chauffeur love the butler? > Was someone other than the chauffeur in love with the butler? No.
    Was anyone else in love? > Was someone other than the chauffeur or the butler in love? No.
    Did whoever turned the statue use a crowbar? > Yes.
    Did anyone else use a crowbar? > Did someone other than whoever turned the statue use a crowbar? No.
    Were the duchess and the chauffeur involved? > Yes.
    Was anyone else involved? > Was someone other than the duchess or the chauffeur involved? Yes.
    """)
}

fn asked(said: Statement) -> Text {
  definite = said.nouns().filter(noun => not noun.is_general())
  wording.as_question(Question { query: :whether(said), definite })
}

// The line, with these words where it first names this one.
fn with_words(line: Str, one: Noun, words: Str) -> Text? {
  (before, after) = line.cut_text("the {one.label()}")
  "{before}{words}{try after}"
}

// Once `lead_in` has got a yes on account of `one`, "else" in its place needs another to account
// for a yes.
fn expect_no_double(story: Story, lead_in: [Text], line: Str, one: Noun) {
  kind: Noun = if one.is_a(:person) { :person } else { :anything }
  again =
    with_words(line, one, if kind == :person { "anyone else" } else { "anything else" }) else return
  said = replies_to(story, lead_in + [again])
  if not said[said.size - 2].contains("Yes") or not said[said.size - 1].contains("Yes") { return }
  has_another = (story.cast(kind) + [:burglar, :ghost]).any(other => {
    other != one
      and with_words(line, one, "the {other.label()}") is some(swapped)
      and reply(story, swapped).contains("Yes")
  })

  misleading = if has_another { [] } else { lead_in + [again] }
  expect misleading == []
}

test "a yes about one never makes a yes about anyone or anything else" {
  set_time_limit(120s)
  story = plot.generate(each(0..40))
  for said in told_with_each_detail(story) {
    line = asked(said)
    for one in Set.of(said.nouns()) {
      if one.is_general() or not (one.is_a(:person) or one.is_thing()) { continue }
      expect_no_double(story, [line], line, one)

      // It's the same if that one was in a list.
      other = story.cast(if one.is_thing() { :object } else { :person })
          .last_where(each => each != one)
        else panic("every story has several")
      if with_words(line, one, "the {one.label()} or the {other.label()}") is some(listed) {
        expect_no_double(story, [listed], line, one)
      }
    }
  }
}

test "nor does a yes about whoever or whatever did something" {
  story = plot.generate(each(0..40))
  for said in told_with_each_detail(story).filter(each => each.content is none) {
    main = said.event
    if main.actor.is_general() or main.actor.is_a(:animal) { continue }
    told = wording.as_statement(event(:whoever, main.verb, main.object).stated(), Question {
      query: :whether(said),
      is_whatever: not main.actor.is_a(:person),
    })

    line = asked(said)
    described = with_words(line, main.actor, told) else continue
    expect_no_double(story, ["Did a child see a gun?", described], line, main.actor)
  }
}

test "nor does a yes about all who were involved" {
  story = plot.generate(each(0..stories_tried))

  // There's no guard in the cast, but the idea of one may be involved.
  involved =
    (story.cast(:person) + [:guard]).filter(who => story.holds(event(who, :matter).stated()))
  names = wording.series(involved.map(who => "the {who}"), each("and", "or"))
  line = each("Was anyone else involved?", "Did anyone else play a part?")
  said = replies_to(story, ["Were {names} involved?", line])
  expect (names, said[0].contains("Yes"), said[1].contains("Yes")) == (names, true, false)
}
