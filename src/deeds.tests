// Four ways to list what happened in a story, for tests that go through all of it. They differ in
// whether they stop at the beats that are told, and in which verbs and details they keep.
import ./statements { Event, Statement, event }
import ./stories { Story }

// Who did what to what, without how, where or when.
fn bare(main: Event) -> Event { event(main.actor, main.verb, main.object) }

fn told(story: Story) -> List<Statement> {
  story.links.flat_map(link => link.beats.map(beat => beat.statement))
}

fn distinct(all: [Statement]) -> List<Statement> { Set.of(all).keys() }

// The actions that are told, for tests of time and place. A vague one, such as using or going, can
// truly happen twice, and is left out.
pub fn told_actions(story: Story) -> List<Statement> {
  actions =
    told(story).filter(said => said.event.verb.shape.is_action and not said.event.verb.is_vague())
  distinct(actions.map(said => Statement { ..said, event: bare(said.event) }))
}

// All that's told in one clause, whether it's an action or a state, for tests that join two
// clauses.
pub fn told_clauses(story: Story) -> List<Statement> {
  distinct(told(story).filter(said => said.content is none).map(said => bare(said.event).stated()))
}

// All that's told, both bare and with each one detail, for tests that need a name in every spot.
pub fn told_with_each_detail(story: Story) -> List<Statement> {
  distinct(told(story).flat_map(said => {
    main = bare(said.event)
    versions = [main] + said.event.details.map(detail => main.plus(detail.role, detail.noun))
    versions.map(version => Statement { ..said, event: version })
  }))
}

// Every action on record, for tests of what's only inferred, as the use of a tool is.
pub fn recorded_actions(story: Story) -> List<Statement> {
  distinct(story.facts.filter_map(fact => {
    main = fact.statement.event
    if main.verb == :go { return fact.statement }  // For rain to fall and to come in are two deeds.
    if main.verb.shape.is_action { bare(main).stated() } else { none }
  }))
}
