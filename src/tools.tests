// Whoever did the last deed with a tool took it first.
import ./deeds { recorded_actions }
import ./english/wording
import ./host
import ./nouns { Noun }
import ./plays { expect_replies, reply, verdict }
import ./plot/plot
import ./questions { Question }
import ./samples { stories_tried }
import ./statements { Statement, event }
import ./stories { Story }

test "the tool was picked up" {
  expect_replies(21, """
    Did the duchess pick up a crowbar? > Did the duchess take a crowbar? Yes.
    Did the duchess steal the crowbar? > No.
    Did the cook take a crowbar? > No.
    Did the duchess take a crowbar and then turn the statue? > Yes. That's 1 of 7 links.
    Did the duchess take a crowbar and turn the statue? > Yes.
    """)

  expect_replies(4, """
    Did the gardener take the trolley before he moved the piano? > Did the gardener take the trolley before the gardener moved the piano? Yes. That's 1 of 6 links.
    """)
}

fn expect_verdict(story: Story, line: Str, expected: Str) {
  expect "{line} {verdict(story, line)}" == "{line} {expected}"
}

// The one who did the last deed and its tool, going by the printed words.
fn doer_and_tool(story: Story) -> (Noun, Noun)? {
  telling = story.links[story.links.size - 1].telling
  who = try story.cast(:person).first_where(each => telling.starts_with("The {each} "))
  (who, try story.cast(:tool).first_where(each => telling.contains(" a {each},")))
}

test "just the one who used the tool took it, which is no theft and wins no link" {
  story = plot.generate(each(0..stories_tried))
  (who, used) = doer_and_tool(story) else return
  for taking in ["take", "pick up", "fetch"] {
    line = "Did the {who} {taking} the {used}?"
    expect (line, reply(story, line).ends_with("Yes.")) == (line, true)
    for other in story.cast(:person).filter(each => each != who) {
      expect_verdict(story, "Did the {other} {taking} the {used}?", "No")
    }
  }

  expect_verdict(story, "Was the {used} stolen?", "No")
  expect_verdict(story, "Did the {who} borrow the {used}?", "No")
}

test "the tool was taken before all that the last link tells, and after none of it" {
  story = plot.generate(each(0..stories_tried))
  (who, used) = doer_and_tool(story) else return
  for beat in story.links[story.links.size - 1].beats {
    main = beat.statement.event
    if main.actor != who or main.object == used { continue }
    said = event(who, main.verb, main.object).stated()
    deed = wording.as_statement(said, Question { query: :whether(said), definite: [who] })
    expect_verdict(story, "Did the {who} take the {used} before {deed}?", "Yes")
    expect_verdict(story, "Did the {who} have the {used} before {deed}?", "Yes")
    expect_verdict(story, "Did the {who} take the {used} after {deed}?", "No")
  }
}

test "the tool is used in the last deed, and neither before nor after it" {
  expect_replies(4, """
    Did the gardener use the trolley and then climb the piano? > Yes.
    Did the gardener climb the piano and then use the trolley? > Partly.
    Did the gardener use the trolley before he climbed the piano? > Did the gardener use the trolley before the gardener climbed the piano? Yes.
    Did the gardener use the trolley after he climbed the piano? > Did the gardener climb the piano before the gardener used the trolley? No.
    """)

  expect_replies(21, """
    Was the statue turned before the crowbar was used? > No.
    Did the duchess turn the statue and then use the crowbar? > Partly.
    Did the duchess use the crowbar and then turn the statue? > Partly.
    Did the duchess find the crack and then use the crowbar? > Yes.
    Did the duchess use the crowbar and turn the statue? > Yes. That's 1 of 7 links.
    Did the duchess use the crowbar on the statue? > Yes.
    """)
}

fn came_before(story: Story, first: Statement, second: Statement) -> Bool {
  host.answer(story, Question { query: :earlier(first, second) }).is_yes()
}

test "the last deed's tool is used after just what that deed is after, and before likewise" {
  story = plot.generate(each(0..stories_tried))
  (who, used) = doer_and_tool(story) else return
  last = story.links[story.links.size - 1].main_key()
  using = event(who, :use, used).stated()
  expect recorded_actions(story).filter(deed => {
    came_before(story, deed, using) != came_before(story, deed, last)
      or came_before(story, using, deed) != came_before(story, last, deed)
  }) == []
}

// The stove is no tool, and can really be used twice: to bake a pie, and then by being left on.
test "no tool, and nothing else that serves an aim, is used both before and after the same deed" {
  story = plot.generate(each(0..stories_tried))
  deeds = recorded_actions(story).filter(deed => deed.event.object != :stove)
  for thing in story.cast(:anything).filter(each => each != :stove) {
    using = event(:anything, :use, thing).stated()
    if not story.holds(using) { continue }

    // The gardener sees the piano when he moves it, and again after he has stood on it.
    muddled = deeds
      .filter(deed => thing.is_a(:tool) or deed.event.verb != :see)
      .filter(deed => came_before(story, deed, using) and came_before(story, using, deed))
    expect (thing, muddled) == (thing, [])
  }
}

test "the stove is no tool, and can be used both before and after a deed" {
  expect_replies(1, """
    Is the stove a tool? > No.
    Did the butler use the stove before the butler fell asleep? > Yes. That's 1 of 7 links.
    Did the butler fall asleep before the butler used the stove? > Yes.
    """)
}
