import random
import /src/statements { Event }

fn leads_to(links: [Link], outcome: Event) -> Bool {
  links[0].kind == :motive
    and links[links.size - 1].beats.any(beat => beat.statement.event.entails(outcome))
}

test "each chain runs from a motive to the trouble that was asked for" {
  var cast = Casting.new(random.new(each(0..40)))
  expect match each(0..6) {
    0 => leads_to(cracked(edit cast, :statue, :garden), event(:tool, :crack, :statue))
    1 => leads_to(stained(edit cast, :coat, :hall), event(:alive, :stain, :coat))
    2 => leads_to(soaked(edit cast, :piano, :library), event(:anything, :soak, :piano))
    3 => leads_to(missing(edit cast, cast.newcomer(), :ring), event(:magpie, :steal, :ring))
    4 => leads_to(alarmed(edit cast, cast.newcomer(), :hall), event(:person, :fear, :fire))
    else =>
      leads_to(deceived(edit cast, cast.newcomer(), :ghost, :hall), event(:person, :fear, :ghost))
  }
}
