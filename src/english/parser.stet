// Works out what a typed question means. It never sees the story, so it can't give any of it away,
// and it gives up on a question sooner than skip a word that might change the answer.
part noun_phrases, clauses

import /src/nouns { Noun }
import /src/questions { Query, Question }
import /src/statements { Event, Manner, Statement, event }
import /src/verbs { Verb }
import ./idioms
import ./lexicon { Phrases }
import ./sentences { Sentence }

pub type Puzzlement = unknown_word(Text) | open_question | two_questions | unclear

type Parser { words: Sentence, definite: List<Noun> = [], granted: List<Event> = [] }

pub fn parse(line: Str) -> Question uses nothing {
  var parser = Parser { words: Sentence.new(line) }
  while parser.words.skip(:preamble) {}
  if parser.words.sees(:open_question) { fail Puzzlement.open_question }
  if parser.words.words.first_where(word => not lexicon.knows(word)) is some(strange) {
    fail Puzzlement.unknown_word(strange)
  }

  query = parser.clause()
  if not parser.words.is_done() { fail parser.stuck() }
  parser.finish(query)
}

fn Parser.finish(self, take query: Query) -> Question {
  Question {
    query,
    definite: Noun.all.filter(noun => @definite.has(noun) and not noun.is_ambient()),
    granted: @granted.sorted_by(each => Int(each.object)),
  }
}

// Why the sentence can't go on from here.
fn Parser.stuck(self) -> Puzzlement {
  if @words.sees(:conjunction) { :two_questions } else { :unclear }
}
