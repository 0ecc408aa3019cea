import ./english/wording
import ./plays { first_turn, reply_at }
import ./plot/plot
import ./samples { stories_tried }
import ./statements { Event, event }
import ./verbs { Verb }

const sample = samples.cracked_statue()

fn Game.ask_if(edit self, take asked: Event) -> Turn {
  @ask(Question { query: :whether(asked.stated()) })
}

test "a link takes a true and exact question, and is found only once" {
  var game = Game.new(sample)
  turning = event(:gardener, :turn, :statue)
  expect game.ask_if(event(:man, :turn, :statue)) == Turn { answer: :yes, is_close: true }
  expect game.ask_if(event(:gardener, :touch, :statue)) == Turn { answer: :yes }
  expect game.ask_if(turning.plus(:instrument, :rope)) == Turn { answer: :no }
  expect game.ask_if(turning.plus(:time, :night)) == Turn { answer: :yes, found: [4] }
  expect game.ask_if(turning) == Turn { answer: :yes }
}

test "a cause and its effect are established together, but not the wrong way round" {
  var game = Game.new(sample)
  love = event(:cook, :love, :butler).stated()
  opening = event(:cook, :open, :gate).stated()
  expect game.ask(Question { query: :because(love, opening) }) == Turn { answer: :no }
  expect game.ask(Question { query: :because(opening, love) }).found == [0, 1]
}

test "the game is solved by its last link, whichever that is" {
  var game = Game.new(sample)
  last = each(0..5)
  for offset in 1..=5 {
    expect not game.is_solved()
    _ = game.ask(Question { query: :whether(sample.links[(last + offset) % 5].main_key()) })
  }

  expect game.is_solved()
}

test "no link is established by asking whether someone did a deed to something" {
  story = plot.generate(each(0..stories_tried))
  for link in story.links {
    doers = link.beats.map(beat => beat.statement.event.actor)
    guesses = Verb.all
      .filter(verb => verb.shape.is_action and verb.shape.has_object)
      .flat_map(verb => Set.of(doers).map(doer => event(doer, verb).stated()))
    expect guesses.filter(guess => link.is_pinned_by(guess)) == []
  }
}

test "every key of every link can be asked in English, and establishes that link alone" {
  story = plot.generate(each(150..230))
  for index, link in story.links {
    for beat in link.beats.filter(each => each.kind is :key | :minor_key) {
      line = wording.as_question(Question { query: :whether(beat.statement) })
      expect (line, first_turn(story, line).found) == (line, [index])
    }
  }
}

test "to guess that someone made something isn't to know about the letter" {
  expect reply_at(14, "Did the actress make something?")
    == "Yes. You're on to something. Now name exactly who and what."
}
