// Puts each fact of the chain at its place in time.
import ./inferences { implications, intentions }
import ./meanings { is_recorded }
import ./statements { Statement }
import ./stories { Beat, Fact, Link, Position, staged }

pub fn chain_facts(links: [Link]) -> List<Fact> {
  claim every index, link in links {
    every beat in link.beats { is_recorded(result, index, staged(beat, link.place)) }
  }

  var facts = List<Fact>(), beats_so_far = 0
  for index, link in links {
    first_deed = link.beats.find_where(beat => is_willed(beat))
    for at, beat in link.beats {
      if at == first_deed {
        beats_so_far += 1
        resolve = Position { link: index, beat: beats_so_far }
        wishes =
          link.beats.filter(each => is_willed(each)).flat_map(each => intentions(each, link.place))
        facts += wishes.map(wish => Fact { statement: wish, origin: :chain(resolve) })
      }

      if at == 0 or not beat.is_retold { beats_so_far += 1 }
      statement = staged(beat, link.place)
      position = Position {
        link: index,
        beat: beats_so_far,
        is_given: beat.kind == :given,
        is_aim: beat.is_aim,
      }

      facts.push(dated(statement, position, facts))
      routine = if beat.kind == :given { intentions(beat, link.place) } else { [] }
      for inferred in implications(beat, statement) + routine {
        facts.push(dated(inferred, position, facts))
      }
    }
  }

  facts
}

// A link uses a thing once. To hide the crack with the crowbar that turned the statue says more of
// that use, and isn't a second one.
fn dated(take statement: Statement, now: Position, so_far: [Fact]) -> Fact {
  claim result.statement == old statement
  claim result.origin is :chain(position) and position.link == now.link

  main = statement.event
  if main.verb == :use {
    for fact in so_far {
      :chain(then) = fact.origin else continue
      earlier = fact.statement.event
      if then.link == now.link and earlier.verb == :use and earlier.object == main.object {
        return Fact { statement, origin: :chain(then) }
      }
    }
  }

  Fact { statement, origin: :chain(now) }
}

// A link's deeds have been wanted since before the first of them. What's given is routine, and was
// wanted all along.
fn is_willed(beat: Beat) -> Bool {
  beat.kind != :given and beat.statement.event.manner == :on_purpose
}
