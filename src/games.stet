// One game: a story that stays fixed, and how much of it the player has established.
import ./eliminations
import ./groups { Group, Inquiry, Verdict }
import ./host { Answer }
import ./meanings { answer_rules_out, pins, verdict_rules_out }
import ./nouns { Noun }
import ./questions { Question }
import ./statements { Statement }
import ./stories { Link, Story }

pub type Game {
  pub readonly story: Story,
  // These two have an item for each link.
  pub readonly established: List<Bool>,
  pub readonly hints_given: List<Int>,
  // All that the irrelevant questions were about, even kinds and what the story doesn't have.
  pub readonly dismissed: Set<Noun> = Set(),
}
  claim @established.size == @story.links.size
  claim every method { identical(@story, old @story) }
  claim every method {
    every index, was_done in old @established {
      if was_done { @established[index] }
    }
  }
  claim every method {
    every noun in old @dismissed { @dismissed.has(noun) }
  }

// `found` has the links that the question established. It `is_close` if it was true of another that
// is still open, but didn't name everything in it.
pub data Turn { answer: Answer, found: List<Int> = [], is_close: Bool = false }

pub data GroupTurn { verdict: Verdict, found: List<Int> = [], is_close: Bool = false }

pub type Hint = nudge(Text) | suggestion(Question)

pub fn Game.new(take story: Story) -> Game {
  claim identical(result.story, old story) and not result.established.has(true)
  claim result.dismissed.is_empty()

  count = story.links.size
  Game { story, established: List.filled(count, false), hints_given: List.filled(count, 0) }
}

pub fn Game.is_solved(self) -> Bool {
  claim result == every index in 0..@story.links.size { @established[index] }

  not @established.has(false)
}

// The kinds that the opening lists, in its order.
const listed_kinds: [Noun] = [:man, :woman, :animal, :object]

pub fn Game.ruled_out(self) -> List<Noun> {
  // Of the story, it goes only by what the opening shows.
  claim every noun: Noun {
    result.has(noun)
      == (@dismissed.has(noun)
        and any kind in [Noun.man, :woman, :animal, :object] { @story.cast(kind).has(noun) })
  }

  listed_kinds.flat_map(kind => @story.cast(kind)).filter(noun => @dismissed.has(noun))
}

pub fn Game.ask(edit self, question: Question) -> Turn {
  // The answer owes nothing to what has been asked before.
  claim result.answer == host.answer(@story, question)

  // A link becomes established just when a question that pins it down is answered yes.
  claim every index, link in @story.links {
    @established[index]
      == ((old @established)[index] or (result.answer.is_yes() and pins(question, link)))
  }

  claim every noun: Noun {
    @dismissed.has(noun)
      == ((old @dismissed).has(noun) or answer_rules_out(question, result.answer, noun))
  }

  var turn = Turn { answer: host.answer(@story, question) }
  @dismissed.extend(eliminations.by_answer(question, turn.answer))
  if not turn.answer.is_yes() { return turn }
  for index, link in @story.links {
    if @established[index] { continue }
    if pins_down(question, link) {
      @established[index] = true
      turn.found.push(index)
    } else if touches(question, link) {
      turn.is_close = true
    }
  }

  turn
}

pub fn Game.ask_group(edit self, group: Group) -> GroupTurn {
  claim result.verdict == groups.answer(@story, group)

  // A yes to "and" wins all that its parts would, and nothing else wins anything.
  claim every index, link in @story.links {
    @established[index]
      == ((old @established)[index]
        or (group.form is :both | :in_turn
          and result.verdict.is_yes()
          and group.parts.any(part => pins(part.question, link))))
  }

  // So an "or" never has her tell a link.
  claim if group.form is not :both | :in_turn { result.found.is_empty() }

  claim every noun: Noun {
    @dismissed.has(noun)
      == ((old @dismissed).has(noun) or verdict_rules_out(group, result.verdict, noun))
  }

  var turn = GroupTurn { verdict: groups.answer(@story, group) }
  @dismissed.extend(eliminations.by_verdict(group, turn.verdict))
  if not turn.verdict.is_yes() { return turn }
  parts = groups.parts_asked(@story, group)
  for index, link in @story.links {
    if @established[index] { continue }
    if group.form.is_and() and group.parts.any(part => pins_down(part.question, link)) {
      @established[index] = true
      turn.found.push(index)
    } else if parts.any(part => @is_on_to(part.question, link)) {
      turn.is_close = true
    }
  }

  turn
}

// Whether the question alone would win the link, or be on to it.
fn Game.is_on_to(self, question: Question, link: Link) -> Bool {
  (pins_down(question, link) or touches(question, link)) and host.answer(@story, question).is_yes()
}

fn pins_down(question: Question, link: Link) -> Bool {
  claim result == pins(question, link)

  question.query.statements().any(asked => link.is_pinned_by(asked))
}

fn touches(question: Question, link: Link) -> Bool {
  question.query.statements().any(asked => link.is_touched_by(asked))
}

// Whether the question was a step toward a link that has been established since.
pub fn Game.has_settled(self, inquiry: Inquiry) -> Bool {
  match inquiry {
    :plain(question) => @has_gone_past(question)
    :group(group) if group.form.is_and() => group.parts.all(part => @has_gone_past(part.question))
    // To keep an "or" after that would show that another of its parts is true too.
    :group(group) => groups.parts_asked(@story, group).any(part => @has_gone_past(part.question))
  }
}

fn Game.has_gone_past(self, question: Question) -> Bool {
  any index in 0..@established.size {
    @established[index] and touches(question, @story.links[index])
  }
}

// Hints work back from the scene. Each link has a nudge, then a broad question, then an exact one.
pub fn Game.hint(edit self) -> Hint {
  claim @established == old @established and identical(@dismissed, old @dismissed)

  index = @established.find_last_where(is_done => not is_done) else panic("the game is over")
  link = @story.links[index]
  @hints_given[index] += 1
  on_show = @story.ending().object
  match @hints_given[index] {
    1 => :nudge(link.nudge)
    2 => suggest(link.main_key()
      .replacing(noun => if noun == on_show { noun } else { noun.broader() }))
    else => suggest(link.main_key())
  }
}

fn suggest(take fact: Statement) -> Hint {
  is_mix_up = fact.event.verb == :mistake
  fact.event.details.retain(detail => is_mix_up and detail.role == :sake)
  fact.event.manner = none
  named = fact.nouns().filter(noun => not noun.is_general() and not noun.is_figment())
  :suggestion(Question {
    query: :whether(fact),
    definite: Noun.all.filter(noun => named.has(noun)),
  })
}
