// Puts each fact of the chain at its place in time.
import ./inferences { implications, intentions }
import ./meanings { is_recorded }
import ./nouns { Noun }
import ./statements { Statement }
import ./stories { Beat, Fact, Link, Position, staged }

// What becomes so at one point of a link.
data Episode {
  statements: List<Statement>,
  is_given: Bool = false,
  is_aim: Bool = false,
  // It's no later than the episode before it.
  shares_moment: Bool = false,
}

pub fn chain_facts(links: [Link]) -> List<Fact> {
  claim every index, link in links {
    every beat in link.beats { is_recorded(result, index, staged(beat, link.place)) }
  }

  var facts = List<Fact>(), beats_so_far: Size = 0
  for index, link in links { facts += link_facts(link, index, edit beats_so_far) }
  facts
}

fn link_facts(link: Link, index: Size, edit beats_so_far: Size) -> List<Fact> {
  claim every beat in link.beats { is_recorded(result, index, staged(beat, link.place)) }

  var facts = List<Fact>()
  for episode in episodes(link) {
    if not episode.shares_moment { beats_so_far += 1 }
    record(edit facts, episode, index, beats_so_far)
  }

  facts
}

fn record(edit facts: List<Fact>, episode: Episode, link: Size, beat: Size) {
  claim every fact in old facts { facts.has(fact) }
  claim every statement in episode.statements { is_recorded(facts, link, statement) }

  now = Position { link, beat, is_given: episode.is_given, is_aim: episode.is_aim }
  for statement in episode.statements { facts.push(dated(statement, now, facts)) }
}

// One for each beat, and one for the wishes behind the link's deeds.
fn episodes(link: Link) -> List<Episode> {
  claim every beat in link.beats {
    any episode in result { episode.statements.has(staged(beat, link.place)) }
  }

  var all = List<Episode>()
  first_deed = link.beats.find_where(beat => is_willed(beat))
  for at, beat in link.beats {
    if at == first_deed { all.push(resolve(link)) }
    all.push(episode_of(beat, link.place, is_first: at == 0))
  }

  all
}

fn episode_of(beat: Beat, place: Noun?, is_first: Bool) -> Episode {
  claim result.statements.has(staged(beat, place))

  statement = staged(beat, place)
  is_given = beat.kind == :given
  routine = if is_given { intentions(beat, place) } else { [] }
  inferred = implications(beat, statement) + routine
  Episode {
    statements: [statement] + inferred,
    is_given,
    is_aim: beat.is_aim,
    shares_moment: beat.is_retold and not is_first,
  }
}

fn resolve(link: Link) -> Episode {
  deeds = link.beats.filter(beat => is_willed(beat))
  Episode { statements: deeds.flat_map(deed => intentions(deed, link.place)) }
}

// A link's deeds have been wanted since before the first of them. What's given is routine, and was
// wanted all along.
fn is_willed(beat: Beat) -> Bool {
  beat.kind != :given and beat.statement.event.manner == :on_purpose
}

// A link uses a thing once. To hide the crack with the crowbar that turned the statue says more of
// that use, and isn't a second one.
fn dated(take statement: Statement, now: Position, so_far: [Fact]) -> Fact {
  claim result.statement == old statement
  claim result.origin is :chain(position) and position.link == now.link

  main = statement.event
  if main.verb == :use {
    for fact in so_far {
      :chain(then) = fact.origin else continue
      earlier = fact.statement.event
      if then.link == now.link and earlier.verb == :use and earlier.object == main.object {
        return Fact { statement, origin: :chain(then) }
      }
    }
  }

  Fact { statement, origin: :chain(now) }
}
