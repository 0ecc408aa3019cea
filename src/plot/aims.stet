// The last deed is the means of doing what the link before it, its motive, set out to do. So what
// the motive has done on purpose is only an aim there, and is achieved in the last link.
import /src/nouns { Noun }
import /src/statements { Detail, Statement }
import /src/stories { Beat, Link, located, retold, staged, step }
import ./casting { did }

// The last deed's doer, place and tool, and whatever else its aim was in, on or with.
data Means { doer: Noun, place: Noun, tool: Noun?, props: List<Detail> }

// The story's last two links.
pub fn carried_out(take motive: Link, take last: Link, take props: List<Detail>) -> List<Link> {
  deed = last.main_key().event
  there = last.place else panic("the last deed is done somewhere")
  means = Means { doer: deed.actor, place: there, tool: deed.detail(:instrument), props }

  last.beats += means.props_used() + motive.beats.flat_map(beat => means.achieved(beat))
  motive.fuller_keys = motive.beats.filter_map(beat => means.fuller_key(beat, motive.place))
  motive.beats = motive.beats.flat_map(beat => means.planned(beat))
  [motive, last]
}

fn is_aim(beat: Beat) -> Bool { beat.statement.event.manner == :on_purpose }

// What a beat of the motive becomes in that link.
fn Means.planned(self, beat: Beat) -> List<Beat> {
  var beats: List<Beat> = [Beat { ..beat, is_aim: is_aim(beat) }]

  // A guess that names the props too still establishes this link.
  if beat.kind == :key and not @props.is_empty() and aim_retold(beat, @props) is some(guess) {
    beats.push(Beat { ..guess, kind: :minor_key, is_aim: is_aim(beat) })
  }

  // A wish is told in full where it's made.
  if not is_aim(beat) and @in_full(beat) is some(wish) { beats.push(wish) }
  beats
}

// What a beat of the motive adds to the last link. An aim is told in full where it's carried out.
fn Means.achieved(self, beat: Beat) -> List<Beat> {
  if not is_aim(beat) { return [] }
  var deed = beat.statement.event
  if beat.kind == :key and @tool is some(used) { deed = deed.plus(:instrument, used) }
  if @in_full(beat) is some(retelling) { [step(deed), retelling] } else { [step(deed)] }
}

fn Means.props_used(self) -> List<Beat> {
  @props.filter(prop => prop.role == :instrument).map(prop => retold(did(@doer, :use, prop.noun)))
}

fn Means.fuller_key(self, beat: Beat, planned_in: Noun?) -> Statement? {
  if beat.kind != :key { return none }
  staged(try @in_full(beat), if is_aim(beat) { @place } else { planned_in })
}

fn Means.in_full(self, beat: Beat) -> Beat? {
  var details: List<Detail> = [Detail { role: :location, noun: @place }] + @props
  if @tool is some(used) { details.push(Detail { role: :instrument, noun: used }) }
  aim_retold(beat, details)
}

// What the beat has someone doing on purpose, or wanting to do, with these details too. It's none
// for any other beat, and for one that only gets a prop ready, as climbing the piano does.
fn aim_retold(beat: Beat, details: [Detail]) -> Beat? {
  main = beat.statement.event
  var aim = beat.statement.content else main
  is_wish = main.verb == :want and aim.actor == main.actor
  if not is_wish and main.manner != :on_purpose { return none }
  if details.any(detail => detail.noun == aim.object) { return none }
  for detail in details {
    aim = if detail.role == :location {
      located(aim, detail.noun)
    } else {
      aim.plus(detail.role, detail.noun)
    }
  }

  if is_wish { retold(main, aim) } else { retold(aim) }
}
