// Why she refuses a line. The grammar gives up on the spot at a phrase or a list that it can't
// take. What goes by a whole question or line is one of the checks here, made in this order.
part of parser

pub type Puzzlement =
  | unknown_word(Text)
  | ambiguous(Text)
  | open_question
  | vague_when
  | two_questions
  | negative
  | unclear

// Whether it's a word that she won't take, however the rest of the line is read.
fn Puzzlement.is_final(self) -> Bool { self is :unknown_word(_) | :open_question | :vague_when }

// Before the question is read, once any "so" or "does it matter whether" has been skipped.
fn Parser.check_words(self) {
  if @words.sees(:open_question) and not @words.sees(:what_about) { fail Puzzlement.open_question }
  if @words.words.first_where(word => not lexicon.knows(word)) is some(strange) {
    fail Puzzlement.unknown_word(strange)
  }

  if has_a_joining_when(@words.words) { fail Puzzlement.vague_when }
}

// Once the grammar has read all that it can. These can't be told any sooner: a stray "it" may turn
// out to be the trace, and "Did the cook move…" may go on "…or turn it?"
fn Parser.check_reading(self) {
  if @its.stray() is some(at) { fail Puzzlement.ambiguous(@words.words[at]) }
  if not @words.is_done() { fail @stuck() }
  if @has_someone_moving() { fail Puzzlement.unclear }
}

// Once the meaning is whole. It mustn't have lost a word that could change the answer.
fn Parser.check_meaning(self, question: Question) {
  if @drops_alone(question) or grants_more_than_a_deed(question) { fail Puzzlement.unclear }
  if @drops_a_needed_not(question) { fail Puzzlement.negative }
  if @drops_on_purpose(question) { fail Puzzlement.unclear }
}

// Once for the whole line, whether or not it has a list, and even if it has been refused already.
fn check_line(line: Str, context: Context, attempt: Attempt) {
  asked = match attempt {
    :read(found) => found.questions()
    :refused(why) if why.is_final() => return
    :refused(_) => []
  }

  if has_a_restriction(line, context, asked) { fail Puzzlement.unclear }
}

// Why the sentence can't go on from here.
fn Parser.stuck(self) -> Puzzlement {
  if @words.sees(:conjunction) { :two_questions } else { :unclear }
}

// It may mean "before", "after", "while" or "because". In "…, and when?" it joins nothing.
fn has_a_joining_when(words: [Text]) -> Bool {
  any at in 1..words.size - 1 { words[at] == "when" and words[at - 1] is not "and" | "or" }
}

// Stories don't have everyone's comings and goings, so she can't tell whether the cat moved.
fn Parser.has_someone_moving(self) -> Bool {
  @movers.any(who => who.is_creature() or (who == :whoever and not @words.words.has("whatever")))
}

fn Parser.drops_alone(self, question: Question) -> Bool {
  @is_alone and question.query is not :alone(_, _)
}

// She can't say whether a kind, a cause or an order matters, nor name one as a false assumption.
fn grants_more_than_a_deed(question: Question) -> Bool {
  question.is_taken_as_true and question.query is not :whether(_)
}

// "Didn't she shut it because…" assumes that she did, but "Did she not shut it because…" doesn't.
fn Parser.drops_a_needed_not(self, question: Question) -> Bool {
  is_assumed = question.is_taken_as_true or question.query is :because(_, _) | :earlier(_, _)
  is_assumed and @is_negated_since(0)
}

// To go to the garden is read as being in it, and a yes to that mustn't pass for "on purpose".
fn Parser.drops_on_purpose(self, question: Question) -> Bool {
  @words.words.any(word => lexicon.manners.get(word) == :on_purpose)
    and not question.events().any(said => said.manner == :on_purpose or said.verb == :want)
}
