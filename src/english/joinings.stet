// Tells an "and" or an "or" that makes no list from one that does.
part of parser

// Whether "go and" or "try and" is here, with a deed after it. To try and fail isn't to try to.
fn sees_idiom(words: Sentence, cue: Cue, context: Context) -> Bool {
  if not words.sees(cue) { return false }
  var ahead = Parser { words, context }
  _ = ahead.words.skip(cue)
  is_failure = cue == :try_and and ahead.words.words.get(ahead.words.position()) == "fail"
  ahead.sees_deed(Lead {}) and not is_failure
}

// Skips the "and" of "try and hide", just after its "try".
fn Parser.skip_and_of_try(edit self) -> Bool {
  var back = copy @words
  back.rewind(@words.position() - 1)
  sees_idiom(back, :try_and, @context) and @words.skip(:conjunction)
}

// Whether these only look like a list, as they are the end of one clause and the subject of the
// next. `ending` is what follows them.
fn Layout.has_two_clauses(self, entries: [Entry], ending: [Text], context: Context) -> Bool {
  if ending.is_empty() { return false }
  first = @first_clause(context) else return false
  var ahead = Parser { words: Sentence.of(ending), context }
  _ = ahead.words.accept(lexicon.manners)

  // "Is the cook a woman and the butler a man?"
  if first is :is_a(_, kind) { return kind.is_general() and ahead.sees_noun_phrase() }
  :whether(said) = first else return false
  if said.event.verb == :exist and entries[0].is_adjunct() {
    return @has_two_whereabouts(entries, ending, context)
  }

  has_a_verb = ahead.sees_deed(Lead {})
    or ahead.sees_verb()
    or ahead.sees_complement()
    or ahead.words.sees(:helper)
  if not has_a_verb { return false }
  (verb, _) = ahead.verb_ahead()

  // "Did it rain and the goat escape?"
  if entries[0].words == ["it"] and entries.size > @later.size + 1 { return true }

  // "Crack" is a verb in "the ladder crack and the goat", but "cook" isn't in "the maid cook and
  // butler", who share the one "the".
  if entries[1..].find_where(each => each.is_also_a_verb()) is some(at) {
    are_bare = entries[at + 1..].all(each => each.is_bare())
    is_a_name = entries[at + 1].noun.is_creature() or are_alike(entries) or verb == :matter
    return not (are_bare and is_a_name)
  }

  // "Did she see the goat and the pig escape?" has a list, but "the crack and the goat" isn't one.
  // The "escaped" of a second clause wouldn't go with the "did".
  is_in_tense = ahead.words.is_at(lexicon.plain_forms) or not Sentence.of(@opening).sees(:helper)
  said.event.verb is :notice | :see | :hear | :know | :fear | :worry
    and is_in_tense
    and not could_all(entries, verb)
}

// "Was the coat on the scarecrow and the piano in the garden?"
fn Layout.has_two_whereabouts(self, entries: [Entry], ending: [Text], context: Context) -> Bool {
  var words = Sentence.of(ending)
  whereabouts = next_entry(edit words, context) else return false
  subject = entries[entries.size - 1]
  whereabouts.is_adjunct()
    and not whereabouts.noun.is_a(:time)
    and not subject.is_adjunct()
    and not subject.noun.is_a(:place)
    and (@form.is_and() or not are_alike(entries))
}

// What comes before any comma or joiner, if that's a whole clause.
fn Layout.first_clause(self, context: Context) -> Query? {
  (_, piece) = try @pieces().first_where(((_, each)) => not each.is_empty())
  var parser = Parser { words: Sentence.of(piece), context, may_have_others: true }
  _ = parser.words.skip(:matters_that) or parser.words.skip(:matters_whether)
  query = parser.sentence() catch _ { return none }
  if parser.words.is_done() { query } else { none }
}

fn Entry.is_bare(self) -> Bool {
  Sentence.of(@words).is_at(lexicon.things) and @noun is not :person | :anything
}

fn Entry.is_also_a_verb(self) -> Bool {
  words = Sentence.of(@words)
  not @is_adjunct() and (words.is_at(lexicon.actives) or words.is_at(lexicon.gerunds))
}

type Sort = creature | spot | solid | stuff

fn sort_of(noun: Noun) -> Sort {
  if noun.is_creature() or noun == :whoever { return :creature }
  if noun.is_a(:place) { return :spot }
  if noun.is_a(:object) and not noun.is_a(:liquid) { :solid } else { :stuff }
}

fn are_alike(entries: [Entry]) -> Bool {
  entries.all(each => sort_of(each.noun) == sort_of(entries[0].noun))
}

// A ladder can fall, strike or do harm as well as a goat can.
fn could_all(entries: [Entry], doing: Verb?) -> Bool {
  is_mindless = doing is some(verb) and (verb is :fall | :hit or verb.is_a_way_to(:damage))
  are_alike(entries)
    or (is_mindless and entries.all(each => sort_of(each.noun) is :creature | :solid))
}
