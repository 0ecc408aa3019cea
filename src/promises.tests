// These hold every generated story to what a player takes for granted, without a list of answers.
import ./deeds { told_actions }
import ./english/wording
import ./host { Answer }
import ./nouns { Noun }
import ./plot/plot
import ./questions { Query, Question }
import ./samples { stories_tried }
import ./statements { Event, Manner, event }
import ./stories { Link }

fn agrees(story: Story, take query: Query) -> Bool {
  host.answer(story, Question { query }).is_yes()
}

fn worded(take query: Query) -> Text { wording.as_question(Question { query }) }

test "no deed is done both before and after another" {
  story = plot.generate(each(0..stories_tried))
  done = told_actions(story)
  var muddled = List<Text>()
  for index, one in done {
    for other in done[..index] {
      if agrees(story, :earlier(one, other)) and agrees(story, :earlier(other, one)) {
        muddled.push(worded(:earlier(one, other)))
      }
    }
  }

  expect muddled == []
}

test "time and cause run in the order that the links are told" {
  story = plot.generate(each(0..stories_tried))
  told = story.links.map(link => link.main_key())
  for index, later in told {
    for gap, prior in told[..index].reversed() {
      expect agrees(story, :earlier(prior, later)) and not agrees(story, :earlier(later, prior))
      expect not agrees(story, :because(prior, later))
      expect host.answer(story, Question { query: :because(later, prior) })
        == if gap == 0 { Answer.yes } else { Answer.indirectly }
    }
  }
}

test "whatever someone does by forgetting, they do because they forgot" {
  story = plot.generate(each(0..stories_tried))
  for link in story.links {
    beats = link.beats.filter(beat => beat.kind != :given).map(beat => beat.statement)
    (lapses, others) =
      (beats.filter(each => is_lapse(each)), beats.filter(each => not is_lapse(each)))
    queries = lapses.flat_map(lapse => others.map(other => Query.because(other, lapse)))
    expect queries.filter(query => not agrees(story, query)).map(query => worded(query)) == []
  }
}

fn is_lapse(beat: Statement) -> Bool { beat.event.verb == :forget }

test "a ghost or a burglar is an imagined cause of just what the belief in it led to" {
  story = plot.generate(each(0..stories_tried))
  figment = each(Noun.ghost, Noun.burglar)
  belief = Statement { event: event(:person, :believe), content: event(figment, :exist) }
  for effect in story.links.map(link => link.main_key()) {
    expected = if agrees(story, :because(effect, belief)) { Answer.imagined } else { Answer.no }
    query = Query.because(effect, event(figment, :matter).stated())
    expect (worded(query), host.answer(story, Question { query })) == (worded(query), expected)
  }
}

test "what the notes call an accident was one, and what they call a deed was done on purpose" {
  story = plot.generate(each(0..stories_tried))
  for link in story.links.filter(each => each.kind is :accident | :deed) {
    manner: Manner = if link.kind == :accident { :by_accident } else { :on_purpose }
    keys = link.beats.filter(beat => beat.kind == :key and beat.statement.content is none)
    is_so = keys.any(beat => story.holds(Event { ..beat.statement.event, manner }.stated()))
    expect (link.telling, is_so) == (link.telling, true)
  }
}

test "whatever is done to a thing that's there is done in some place" {
  story = plot.generate(each(0..stories_tried))
  placeless = told_actions(story).filter(deed => {
    main = deed.event

    // No story says where a thing was lost or looked for in vain, or how far it was carried.
    is_at_hand = main.object.is_a(:object) and main.verb is not :lose | :search | :carry
    is_at_hand and not agrees(story, :whether(main.plus(:location, :place).stated()))
  })

  expect placeless.map(deed => worded(:whether(deed))) == []
}

// What the printed words have an accident befall, as "and cracked it" or "soaked the coat" do.
fn victim(link: Link) -> Noun? {
  if link.kind != :accident { return none }
  harms = [
    "cracked the", "fell on the", "soaked the", "knocked over a", "wine on the", "coffee on the",
    "ink on the", "paint on the",
  ]
  Noun.all.first_where(
    thing => harms.any(
      harm => [" ", ".", ","].any(end => link.telling.contains("{harm} {thing}{end}"))
    )
  )
}

test "all that has had a part is a cause, except a place, and a victim in its own accident" {
  story = plot.generate(each(0..stories_tried))
  var on_stage = List<Noun>(), wrong = List<Text>()
  for link in story.links {
    for beat in link.beats.filter(each => not each.is_retold) {
      on_stage += stories.staged(beat, link.place).nouns().filter(noun => not on_stage.has(noun))
      if beat.kind != :key { continue }
      for noun in on_stage.filter(each => not each.is_general() and not each.is_figment()) {
        query = Query.because(beat.statement, event(noun, :matter).stated())
        is_cause = not noun.is_a(:place) and noun != victim(link)
        if agrees(story, query) != is_cause { wrong.push(worded(query)) }
      }
    }
  }

  expect wrong == []
}
