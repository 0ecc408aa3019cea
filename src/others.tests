// What "else" and "another" leave out.
import ./deeds { told_with_each_detail }
import ./english/wording
import ./nouns { Noun }
import ./plays { expect_replies, replies_to, reply }
import ./plot/plot
import ./questions { Question }
import ./samples { stories_tried }
import ./statements { Statement, event }
import ./stories { Story }

test "else leaves out all of its kind that the question named" {
  expect_replies(21, """
    Was the chauffeur in love with the butler? > Yes. That's 1 of 7 links.
    Was anyone else in love? > Was someone other than the chauffeur or the butler in love? No.
    Did the ladder fall on the statue? > Yes. That's 2 of 7 links.
    Did anything else fall? > Did something other than the ladder or the statue fall? No.
    Did the duchess turn the statue with a crowbar? > Yes. That's 3 of 7 links.
    Did she move anything else? > Did the duchess move something other than the statue or the crowbar? No.
    Was the chauffeur in love with the butler? > Yes.
    Did anyone else love the butler? > Was someone other than the chauffeur in love with the butler? No.
    Did the goat see the pig? > No.
    Did another animal escape? > Did an animal other than the goat or the pig escape? No.
    """)
}

test "else passes over one that it names again, unless it would ask just the same of that one" {
  expect_replies(1, """
    Did the governess drug the chauffeur's tea? > Did the governess drug the tea? Yes. That's 1 of 7 links.
    Did anyone else drug the chauffeur's tea? > Did someone other than the governess drug the tea? No.
    Did the chauffeur or the maid own the chauffeur's tea? > Did the chauffeur or the maid own the tea? Yes, at least one of them.
    Did anyone else own the chauffeur's tea? > Did someone other than the chauffeur or the maid own the tea? No.
    Did the chauffeur see anyone else? > Did the chauffeur see someone other than the maid? No.
    """)

  expect_replies(21, """
    Did the goat make a crack in the statue? > Did the goat crack the statue? Yes. That's 1 of 7 links.
    Did the goat make anything else? > Did the goat make something other than the statue or a crack? No.
    """)
}

test "else goes by the order that they were named in, and may leave out whoever did it" {
  expect_replies(21, """
    Did the cook want the butler to meet the cook? > No.
    Did anyone else escape? > Did someone other than the cook or the butler escape? No.
    Did anyone other than the chauffeur love the butler? > Was someone other than the chauffeur in love with the butler? No.
    Was anyone else in love? > Was someone other than the chauffeur or the butler in love? No.
    Did whoever turned the statue use a crowbar? > Yes.
    Did anyone else use a crowbar? > Did someone other than whoever turned the statue use a crowbar? No.
    Were the duchess and the chauffeur involved? > Yes.
    Was anyone else involved? > Was someone other than the duchess or the chauffeur involved? Yes.
    """)
}

fn asked(said: Statement) -> Text {
  definite = said.nouns().filter(noun => not noun.is_general())
  wording.as_question(Question { query: :whether(said), definite })
}

// The line, with these words where it first names this one.
fn with_words(line: Str, one: Noun, words: Str) -> Text? {
  (before, after) = line.cut_text("the {one.label()}")
  "{before}{words}{try after}"
}

// Once `lead_in` has got a yes on account of `one`, "else" in its place needs another to account
// for a yes.
fn expect_no_double(story: Story, lead_in: [Text], line: Str, one: Noun) {
  kind: Noun = if one.is_a(:person) { :person } else { :anything }
  again =
    with_words(line, one, if kind == :person { "anyone else" } else { "anything else" }) else return
  said = replies_to(story, lead_in + [again])
  if not said[said.size - 2].contains("Yes") or not said[said.size - 1].contains("Yes") { return }
  has_another = (story.cast(kind) + [:burglar, :ghost]).any(other => {
    other != one
      and with_words(line, one, "the {other.label()}") is some(swapped)
      and reply(story, swapped).contains("Yes")
  })

  misleading = if has_another { [] } else { lead_in + [again] }
  expect misleading == []
}

test "a yes about one never makes a yes about anyone or anything else" {
  set_time_limit(120s)
  story = plot.generate(each(0..40))
  for said in told_with_each_detail(story) {
    line = asked(said)
    for one in Set.of(said.nouns()) {
      if one.is_general() or not (one.is_a(:person) or one.is_thing()) { continue }
      expect_no_double(story, [line], line, one)

      // It's the same if that one was in a list.
      other = story.cast(if one.is_thing() { :object } else { :person })
          .last_where(each => each != one)
        else panic("every story has several")
      if with_words(line, one, "the {one.label()} or the {other.label()}") is some(listed) {
        expect_no_double(story, [listed], line, one)
      }
    }
  }
}

test "nor does a yes about whoever or whatever did something" {
  story = plot.generate(each(0..40))
  for said in told_with_each_detail(story).filter(each => each.content is none) {
    main = said.event
    if main.actor.is_general() or main.actor.is_a(:animal) { continue }
    told = wording.as_statement(event(:whoever, main.verb, main.object).stated(), Question {
      query: :whether(said),
      is_whatever: not main.actor.is_a(:person),
    })

    line = asked(said)
    described = with_words(line, main.actor, told) else continue
    expect_no_double(story, ["Did a child see a gun?", described], line, main.actor)
  }
}

test "nor does a yes about all who were involved" {
  story = plot.generate(each(0..stories_tried))

  // There's no guard in the cast, but the idea of one may be involved.
  involved =
    (story.cast(:person) + [:guard]).filter(who => story.holds(event(who, :matter).stated()))
  names = wording.series(involved.map(who => "the {who}"), each("and", "or"))
  line = each("Was anyone else involved?", "Did anyone else play a part?")
  said = replies_to(story, ["Were {names} involved?", line])
  expect (names, said[0].contains("Yes"), said[1].contains("Yes")) == (names, true, false)
}
