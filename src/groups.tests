import ./games { Game, GroupTurn }
import ./samples

const sample = samples.cracked_statue()

fn part(take asked: Event) -> Part {
  definite = asked.nouns().filter(noun => not noun.is_general() and not noun.is_figment())
  doer: Seat? = if asked.actor == :person { :actor } else { none }
  Part { question: Question { query: :whether(asked.stated()), definite }, doer }
}

fn group(form: Form, asked: [Event]) -> Group {
  Group { form, parts: asked.map(each => part(each)) }
}

fn ask(form: Form, asked: [Event]) -> Verdict { answer(sample, group(form, asked)) }

fn turned(who: Noun) -> Event { event(who, :turn, :statue) }

fn assumed(form: Form, asked: [Event]) -> List<Event> {
  :false_assumption(named) = ask(form, asked) else return []
  named.map(each => each.statement.event)
}

test "an or needs one part, and an and needs them all" {
  expect ask(:either, [turned(:cook), turned(:gardener)]) == :yes
  expect ask(:both, [turned(:cook), turned(:gardener)]) == :partly
  expect ask(:both, [event(:cook, :matter), turned(:gardener)]) == :yes
  expect ask(each(Form.either, Form.both), [turned(:cook), turned(:maid)]) == :no
}

test "it's irrelevant just when every part is" {
  reading = event(:maid, :peruse, :book)
  idle = event(:maid, :matter)
  expect ask(:either, [reading, idle]) == :irrelevant(true)
  expect ask(:either, [reading, turned(:cook)]) == :yes
  expect ask(:both, [reading, idle]) == :partly
  expect ask(:both, [idle, event(:duchess, :matter)]) == :irrelevant(false)
}

test "what was imagined is told only if nothing is true" {
  ghost = event(:ghost, :exist)
  expect ask(each(Form.either, Form.both), [turned(:cook), ghost]) == :imagined
  expect ask(:either, [turned(:gardener), ghost]) == :yes
}

test "someone is the same one throughout" {
  expect ask(:both, [event(:person, :open, :gate), turned(:person)]) == :partly
  expect ask(:both, [event(:person, :open, :gate), event(:person, :love)]) == :yes
}

test "each the assumes what it does alone, and otherwise an or needs only one part to stand" {
  expect assumed(:either, [turned(:gardener), turned(:dog)]) == [event(:dog, :exist)]
  levered =
    [Noun.maid, Noun.cook, Noun.gardener].map(who => turned(who).plus(:instrument, :crowbar))
  expect ask(:either, levered) == :yes
  expect assumed(:either, levered[..2]) == [turned(:maid), turned(:cook)]
  expect assumed(:both, levered) == [turned(:cook)]
  expect assumed(:both, levered.reversed()) == [turned(:cook)]
}

test "only a yes to an and wins links" {
  var game = Game.new(sample)
  deeds = [turned(:gardener), event(:cook, :open, :gate)]
  expect game.ask_group(group(:either, deeds)) == GroupTurn { verdict: :yes, is_close: true }
  expect game.ask_group(group(:both, deeds + [turned(:cook)])) == GroupTurn { verdict: :partly }
  expect game.ask_group(group(:both, deeds)) == GroupTurn { verdict: :yes, found: [1, 4] }
  expect game.ask_group(group(:either, deeds)) == GroupTurn { verdict: :yes }
}
