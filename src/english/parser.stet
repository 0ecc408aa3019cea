// Works out what a typed question means. It never sees the story, so it can't give any of it away,
// and it gives up on a question sooner than skip a word that might change the answer.
part noun_phrases, clauses, connections

import /src/nouns { Noun }
import /src/questions { Query, Question }
import /src/statements { Event, Manner, Statement, event }
import /src/verbs { Verb }
import ./idioms
import ./lexicon { Phrases }
import ./sentences { Sentence }

pub type Puzzlement = unknown_word(Text) | open_question | two_questions | negative | unclear

type Parser {
  words: Sentence,
  definite: List<Noun> = [],
  granted: List<Event> = [],
  whoever: Event? = none,
  inner_clauses: Int = 0,
  // Each "not" before this position is accounted for.
  negations_read_to: Int = 0,
}

pub fn parse(line: Str) -> Question uses nothing {
  var parser = Parser { words: Sentence.new(line) }
  while parser.words.skip(:preamble) {}
  _ = parser.words.sees(:matters_that) or parser.words.skip(:matters_whether)
  if parser.words.sees(:open_question) { fail Puzzlement.open_question }
  if parser.words.words.first_where(word => not lexicon.knows(word)) is some(strange) {
    fail Puzzlement.unknown_word(strange)
  }

  is_granted = parser.words.skip(:matters_that)
  query = parser.sentence()
  if is_granted and query is :whether(fact) { parser.granted.push(fact.event) }
  if not parser.words.is_done() { fail parser.stuck() }
  parser.finish(query)
}

fn Parser.finish(self, take query: Query) -> Question {
  Question {
    query,
    definite: Noun.all.filter(noun => @definite.has(noun) and not noun.is_ambient()),
    granted: @granted.sorted_by(each => Int(each.object)),
    whoever: @whoever,
  }
}

// Why the sentence can't go on from here.
fn Parser.stuck(self) -> Puzzlement {
  if @words.sees(:conjunction) { :two_questions } else { :unclear }
}
