import /src/questions { Query }
import /src/statements { event }

fn worded(take query: Query) -> Text {
  as_question(Question {
    query,
    definite: [:cook, :statue],
    whoever: event(:anything, :turn, :statue),
  })
}

fn plain(take asked: Event) -> Text { worded(:whether(asked.stated())) }

test plain {
  event(:person, :turn, :statue).plus(:instrument, :metal) => "Did someone turn the statue with something metal?"
  event(:anything, :topple, :statue)                       => "Was the statue knocked over?"
  event(:cook, :spill, :ink).plus(:location, :statue)      => "Did the cook spill ink on the statue?"
  event(:cook, :fear)                                      => "Was the cook afraid?"
  event(:cook, :fear, :animal)                             => "Was the cook afraid of an animal?"
  event(:ghost, :exist)                                    => "Was there a ghost?"
  event(:cook, :exist).plus(:location, :hall).plus(:time, :night) => "Was the cook in the hall during the night?"
  Event { verb: :act, manner: :by_accident }               => "Did something happen by accident?"
  event(:whoever, :hunger)                                 => "Was whoever turned the statue hungry?"
}

test "questions of several clauses" {
  turning = event(:cook, :turn, :statue).stated()
  wish = Statement { event: event(:cook, :want), content: event(:cook, :hide, :crack) }
  belief = Statement { event: event(:cook, :believe), content: event(:goat, :eat, :ring) }
  expect worded(:because(turning, wish))
    == "Did the cook turn the statue because the cook wanted to hide a crack?"
  expect worded(:because(turning, event(:goat, :matter).stated()))
    == "Did the cook turn the statue because of a goat?"
  expect worded(:earlier(belief, turning))
    == "Did the cook think that a goat ate a ring before the cook turned the statue?"
  expect worded(:is_a(:cook, :person)) == "Is the cook a person?"
}
