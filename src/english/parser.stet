// Works out what a typed question means. It never sees the story, so it can't give any of it away,
// and it gives up on a question sooner than skip a word that might change the answer.
part noun_phrases
part clauses
part connections
part follow_ups
part its
part lists
part deed_lists
part joinings
part others
part restrictions

import /src/groups { Form, Group, Inquiry, Named, Others, Part }
import /src/nouns { Noun }
import /src/questions { Cleft, Query, Question }
import /src/statements { Event, Manner, Seat, Statement, event }
import /src/verbs { Verb }
import ./contexts { Context }
import ./idioms
import ./lexicon { Cue, Phrases }
import ./sentences { Sentence }

pub type Puzzlement =
  | unknown_word(Text)
  | ambiguous(Text)
  | open_question
  | vague_when
  | two_questions
  | negative
  | unclear

type Parser {
  words: Sentence,
  context: Context,
  // The main clause's subject and object, and the subject and verb of the clause in hand.
  first_subject: Noun? = none,
  first_object: Noun? = none,
  subject: Noun? = none,
  verb: Verb? = none,
  // The latest subject that has something done to it, as in "the statue was turned".
  undergoer: Noun? = none,
  // All that the main clause named, once a cause or a time is being read. Its subject is first.
  antecedents: List<Noun> = [],
  // Each "it" so far, and what the next would go by.
  its: Its = Its {},
  clues: Clues = Clues {},
  // Each place so far where a list of deeds could begin.
  deed_starts: List<DeedStart> = [],
  definite: List<Noun> = [],
  granted: List<Event> = [],
  whoever: Event? = none,
  cleft: Cleft? = none,
  // Any "someone other than", and the one that it stands for in this reading.
  may_have_others: Bool = false,
  others: Exclusion? = none,
  stand_in: Noun? = none,
  is_alone: Bool = false,
  // Stories don't have everyone's comings and goings, so she can't tell whether the cat moved. It
  // waits for the end, as "Did the cook move or turn it?" begins the same way.
  has_someone_moving: Bool = false,
  is_describing: Bool = false,
  inner_clauses: Int = 0,
  // Where the clause in hand begins, and where there's a "not" that is accounted for.
  clause_start: Int = 0,
  negations_read: List<Int> = [],
}

// Whether it's a word that she won't take, however the rest of the line is read.
fn Puzzlement.is_final(self) -> Bool { self is :unknown_word(_) | :open_question | :vague_when }

pub fn inquiry(line: Str, context: Context) -> Inquiry uses nothing {
  asked = plain_or_group(line, context) catch why {
    if why.is_final() or not has_a_restriction(line, context, []) { fail why }
    fail Puzzlement.unclear
  }

  if has_a_restriction(line, context, asked.questions()) { fail Puzzlement.unclear }
  asked
}

fn plain_or_group(line: Str, context: Context) -> Inquiry {
  question = parse(line, context) catch why {
    if why.is_final() { fail why }
    if why is :two_questions and about_others(line, context) is some(asked) { return asked }
    layout = Layout.of(line, context) else fail why
    return :group(layout.group(context))
  }

  :plain(question)
}

// Reads a plain question, which is one with no list in it.
pub fn parse(line: Str, context: Context) -> Question uses nothing {
  var parser = Parser { words: Sentence.new(line), context }
  question = parser.question()
  if parser.others is not none { fail Puzzlement.two_questions }
  question
}

fn Parser.question(edit self) -> Question {
  @may_have_others = @words.words.any(word => word is "other" | "apart" | "another" | "else")
  while @words.skip(:preamble) {}
  _ = @words.sees(:matters_that) or @words.skip(:matters_whether)
  if @words.sees(:open_question) and not @words.sees(:what_about) { fail Puzzlement.open_question }

  if @words.words.first_where(word => not lexicon.knows(word)) is some(strange) {
    fail Puzzlement.unknown_word(strange)
  }

  if has_a_joining_when(@words.words) { fail Puzzlement.vague_when }
  is_granted = @words.skip(:matters_that)
  var query = @fragment() else @sentence()
  if @its.stray() is some(at) { fail Puzzlement.ambiguous(@words.words[at]) }
  if not @words.is_done() { fail @stuck() }
  if @has_someone_moving { fail Puzzlement.unclear }

  // In "Was it the cook who used a rope to turn it?", the deed is all of that.
  if @cleft is some(cleft) and query is :whether(asked) {
    @cleft = singling_out(cleft.doer, cleft.says_who, asked)
  }

  if @is_alone { query = @unaccompanied(query) }

  // She can't say whether a kind, a cause or an order matters, nor name one as a false assumption.
  if is_granted and query is not :whether(_) { fail Puzzlement.unclear }

  // "Didn't she shut it because…" assumes that she did, but "Did she not shut it because…" doesn't.
  if (is_granted or query is :because(_, _) | :earlier(_, _)) and @is_negated_since(0) {
    fail Puzzlement.negative
  }

  question = Question { ..@finish(query), is_taken_as_true: is_granted }
  if drops_on_purpose(@words.words, question) { fail Puzzlement.unclear }
  question
}

// To go to the garden is read as being in it, and a yes to that mustn't pass for "on purpose".
fn drops_on_purpose(words: [Text], question: Question) -> Bool {
  words.any(word => lexicon.manners.get(word) == :on_purpose)
    and not question.events().any(said => said.manner == :on_purpose or said.verb == :want)
}

// It may mean "before", "after", "while" or "because". In "…, and when?" it joins nothing.
fn has_a_joining_when(words: [Text]) -> Bool {
  any at in 1..words.size - 1 { words[at] == "when" and words[at - 1] is not "and" | "or" }
}

fn Parser.unaccompanied(self, take query: Query) -> Query {
  :whether(deed) = take query else fail Puzzlement.unclear
  seat = @doer_in(deed) else fail Puzzlement.unclear
  doer = deed.seated(seat)
  has_peers = doer is :whoever | :ghost or doer.is_creature() or doer.is_a(:object)
  if deed.content is not none or not has_peers { fail Puzzlement.unclear }
  :alone(deed, seat)
}

// Where the sentence's doer is in its meaning. A passive with no "by" has only its subject.
fn Parser.doer_in(self, said: Statement) -> Seat? {
  subject = @first_subject else return :actor
  if subject != @undergoer { return said.seat_of(subject) }
  if said.event.actor == :anything { :object } else { :actor }
}

fn Parser.finish(self, take query: Query) -> Question {
  var nouns =
    query.statements().flat_map(each => each.nouns()) + @granted.flat_map(each => each.nouns())
  if @whoever is some(described) { nouns += described.nouns() }
  if query is :is_a(noun, _) { nouns.push(noun) }
  if @others is some(others) { nouns += others.left_out }
  Question {
    query,
    definite: Noun.all.filter(
      noun => @definite.has(noun) and nouns.has(noun) and not noun.is_ambient()
    ),
    granted: @granted.sorted_by(each => Int(each.object)),
    whoever: @whoever,
    is_whatever: @words.words.has("whatever"),
    cleft: @cleft,
    marks_made: [Noun.crack, :stain].filter(
      mark => (@clues.by_name.has(mark) or @definite.has(mark)) and not nouns.has(mark)
    ),
  }
}

// Why the sentence can't go on from here.
fn Parser.stuck(self) -> Puzzlement {
  if @words.sees(:conjunction) { :two_questions } else { :unclear }
}
