import ./questions { Query }
import ./samples

const sample = samples.cracked_statue()
const turning = event(:gardener, :turn, :statue).stated()
const toppling = event(:goat, :topple, :ladder).stated()

fn ask(take query: Query) -> Answer { answer(sample, Question { query }) }
fn ask_if(take asked: Event) -> Answer { ask(:whether(asked.stated())) }

test "she says what happened and what didn't" {
  expect ask_if(event(:person, :use, :tool)) == :yes
  expect ask_if(event(:cook, :turn, :statue)) == :no
  expect ask(:is_a(:gardener, :person)) == :yes
  expect ask(:is_a(:gardener, :tool)) == :no
}

test "only what has nothing to do with the chain is irrelevant" {
  expect ask_if(event(:maid, :peruse, :book)) == :irrelevant(true)
  expect ask_if(event(:maid, :matter)) == :irrelevant(false)
  expect ask_if(event(:weather, :matter)) == :irrelevant(false)
  expect ask_if(event(:maid, :love)) == :no
  expect ask_if(event(:butler, :matter)) == :yes
}

test "a ghost that someone believed in matters, though there was none" {
  expect ask_if(event(:ghost, each(:exist, :matter))) == :imagined
  expect ask_if(event(:cook, :see, :ghost)) == :imagined
}

test "she points out what a question wrongly assumes" {
  by_dog = Question { query: :whether(event(:dog, :turn, :statue).stated()), definite: [:dog] }
  expect answer(sample, by_dog) == :false_assumption(event(:dog, :exist).stated())

  by_cook = event(:cook, :turn, :statue)
  wrong = Answer.false_assumption(by_cook.stated())
  expect ask_if(by_cook.plus(:instrument, :crowbar)) == wrong
  expect ask_if(Event { ..by_cook, manner: :on_purpose }) == wrong
  expect ask(:because(by_cook.stated(), toppling)) == wrong
  expect ask(:earlier(toppling, by_cook.stated())) == wrong
  expect ask(:whether(Statement { event: event(:maid, :know), content: by_cook })) == wrong
}

test "a wrong guess at a cause is a plain no" {
  expect ask(:because(turning, event(:cook, :turn, :statue).stated())) == :no
}

test "causes run forward along the chain, and nowhere else" {
  expect ask(:because(turning, event(:gardener, :want).stated())) == :yes
  expect ask(:because(turning, toppling)) == :indirectly
  expect ask(:because(toppling, turning)) == :no
  expect ask(:because(turning, turning)) == :no
  expect ask(:because(turning, event(:maid, :peruse).stated())) == :no
  expect ask(:because(event(:gardener, :own).stated(), event(:cook, :love).stated())) == :no
}

test "she knows what came first" {
  expect ask(:earlier(toppling, turning)) == :yes
  expect ask(:earlier(turning, toppling)) == :no
  expect ask(:earlier(event(:maid, :peruse).stated(), toppling)) == :yes
}

test "a question can describe someone by what they did" {
  query = Query.is_a(:whoever, :man)
  expect answer(sample, Question { query, whoever: event(:anything, :turn) }) == :yes
  expect answer(sample, Question { query, whoever: event(:anything, :open) }) == :no
  expect answer(sample, Question { query, whoever: event(:anything, :steal) })
    == :false_assumption(event(:anything, :steal).stated())
}

test "she counts only those who had a part in it" {
  expect ask(:several(:man)) == :yes
  expect ask(:several(:woman)) == :no
}
