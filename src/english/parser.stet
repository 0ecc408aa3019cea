// Works out what a typed question means. It never sees the story, so it can't give any of it away,
// and it gives up on a question sooner than skip a word that might change the answer.
part noun_phrases
part clauses
part connections
part follow_ups
part its
part lists
part deed_lists
part joinings
part others
part refusals
part restrictions

import /src/groups { Form, Group, Inquiry, Named, Others, Part }
import /src/nouns { Noun }
import /src/questions { Cleft, Query, Question }
import /src/statements { Event, Manner, Seat, Statement, event }
import /src/verbs { Verb }
import ./contexts { Context }
import ./idioms
import ./lexicon { Cue, Phrases }
import ./sentences { Sentence }

type Parser {
  words: Sentence,
  context: Context,
  // The main clause's subject and object, and the subject and verb of the clause in hand.
  first_subject: Noun? = none,
  first_object: Noun? = none,
  subject: Noun? = none,
  verb: Verb? = none,
  // The latest subject that has something done to it, as in "the statue was turned".
  undergoer: Noun? = none,
  // All that the main clause named, once a cause or a time is being read. Its subject is first.
  antecedents: List<Noun> = [],
  // Each "it" so far, and what the next would go by.
  its: Its = Its {},
  clues: Clues = Clues {},
  // Each place so far where a list of deeds could begin.
  deed_starts: List<DeedStart> = [],
  definite: List<Noun> = [],
  granted: List<Event> = [],
  whoever: Event? = none,
  cleft: Cleft? = none,
  // Any "someone other than", and the one that it stands for in this reading.
  may_have_others: Bool = false,
  others: Exclusion? = none,
  stand_in: Noun? = none,
  is_alone: Bool = false,
  // The subject of each "move" that has no object.
  movers: List<Noun> = [],
  is_describing: Bool = false,
  inner_clauses: Int = 0,
  // Where the clause in hand begins, and where there's a "not" that is accounted for.
  clause_start: Int = 0,
  negations_read: List<Int> = [],
}

type Attempt = read(Inquiry) | refused(Puzzlement)

pub fn inquiry(line: Str, context: Context) -> Inquiry uses nothing {
  attempt = Attempt.read(plain_or_group(line, context)) catch why { Attempt.refused(why) }
  check_line(line, context, attempt)
  match take attempt {
    :read(asked) => asked
    :refused(why) => fail why
  }
}

fn plain_or_group(line: Str, context: Context) -> Inquiry {
  question = parse(line, context) catch why {
    if why.is_final() { fail why }
    if why is :two_questions and about_others(line, context) is some(asked) { return asked }
    layout = Layout.of(line, context) else fail why
    return :group(layout.group(context))
  }

  :plain(question)
}

// Reads a plain question, which is one with no list in it.
pub fn parse(line: Str, context: Context) -> Question uses nothing {
  var parser = Parser { words: Sentence.new(line), context }
  question = parser.question()
  if parser.others is not none { fail Puzzlement.two_questions }
  question
}

fn Parser.question(edit self) -> Question {
  @may_have_others = @words.words.any(word => word is "other" | "apart" | "another" | "else")
  while @words.skip(:preamble) {}
  _ = @words.sees(:matters_that) or @words.skip(:matters_whether)
  @check_words()

  is_granted = @words.skip(:matters_that)
  query = @fragment() else @sentence()
  @check_reading()

  @widen_cleft(query)
  question = Question { ..@finish(@with_any_alone(query)), is_taken_as_true: is_granted }
  @check_meaning(question)
  question
}

// In "Was it the cook who used a rope to turn it?", the deed is all of that.
fn Parser.widen_cleft(edit self, query: Query) {
  if @cleft is some(cleft) and query is :whether(asked) {
    @cleft = singling_out(cleft.doer, cleft.says_who, asked)
  }
}

// Only a plain deed can be done alone, by a doer who could have had company.
fn Parser.with_any_alone(self, take query: Query) -> Query {
  if @is_alone and query is :whether(deed) and @doer_in(deed) is some(seat) {
    doer = deed.seated(seat)
    has_peers = doer is :whoever | :ghost or doer.is_creature() or doer.is_a(:object)
    if deed.content is none and has_peers { return :alone(deed, seat) }
  }

  query
}

// Where the sentence's doer is in its meaning. A passive with no "by" has only its subject.
fn Parser.doer_in(self, said: Statement) -> Seat? {
  subject = @first_subject else return :actor
  if subject != @undergoer { return said.seat_of(subject) }
  if said.event.actor == :anything { :object } else { :actor }
}

fn Parser.finish(self, take query: Query) -> Question {
  var nouns =
    query.statements().flat_map(each => each.nouns()) + @granted.flat_map(each => each.nouns())
  if @whoever is some(described) { nouns += described.nouns() }
  if query is :is_a(noun, _) { nouns.push(noun) }
  if @others is some(others) { nouns += others.left_out }
  Question {
    query,
    definite: Noun.all.filter(
      noun => @definite.has(noun) and nouns.has(noun) and not noun.is_ambient()
    ),
    granted: @granted.sorted_by(each => Int(each.object)),
    whoever: @whoever,
    is_whatever: @words.words.has("whatever"),
    cleft: @cleft,
    marks_made: [Noun.crack, :stain].filter(
      mark => (@clues.by_name.has(mark) or @definite.has(mark)) and not nouns.has(mark)
    ),
  }
}
