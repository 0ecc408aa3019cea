// What "it" stands for, and likewise "this" and "that". The first of these rules that fits wins.
//
// 1. In a set phrase, such as "Did it rain?" or "Is it about money?", it stands for nothing. In
//    "Was it an accident?" or "Did she do it?", it's the last deed. A clause looks for these before
//    it looks for a noun, so they never come here.
// 2. If it comes to harm, it's the victim: what something was just spilled, dropped or thrown on.
// 3. If it's hidden, found, sensed or made, or comes from somewhere, it's the trace: the crack,
//    stain, smoke, fire or noise that has just had a yes.
// 4. Otherwise it's the thing in question.
//
// An "it" with no thing in question is a stray. She asks what that means, unless rule 3 takes it.
//
// Rules 2 and 3 go by words that may come later. So an "it" is first read by rule 4, and stays open
// to the others until the next noun phrase.
part of parser

// What rules 2 and 3 make of an "it".
type Sense = victim | trace

// `at` is its place among the words. A stray has the trace for its `noun`.
data It { at: Int, noun: Noun, victim: Noun?, is_stray: Bool }

// `first_stray` is the place of the first that was closed while it was still a stray.
data Its { open: It? = none, first_stray: Int? = none }

fn Its.stray(self) -> Int? {
  @first_stray else if @open is some(it) and it.is_stray { it.at } else { none }
}

fn Its.close(edit self) { self = Its { first_stray: @stray() } }

// What the question has said so far that an "it" goes by. The Context has what earlier ones said.
data Clues {
  // What it has called by name, and not by a pronoun.
  by_name: List<Noun> = [],
  // What it has had something spilled, dropped or thrown on.
  struck: Noun? = none,
  // What the deeds before this one named, if it's one of a list, and where this one begins.
  named_earlier: List<Noun> = [],
  item_start: Int = 0,
}

fn Clues.note(edit self, said: Event) { @struck = contexts.struck_in(said) else @struck }

// The clues for the next deed of a list. In "knock over a ladder and break it", it is the ladder.
fn Clues.after(take self, deed: Query) -> Clues {
  named = deed.nouns().reversed().filter(noun => not noun.is_general())
  @named_earlier = named + @named_earlier.filter(noun => not named.has(noun))
  self
}

// Takes in the "it" that has just been read, and returns what it stands for so far.
fn Parser.open_it(edit self, at: Int) -> Noun {
  thing = @thing_in_question()
  noun = thing else @context.trace else fail Puzzlement.ambiguous(@words.words[at])
  @its.open = It { at, noun, victim: @victim(), is_stray: thing is none }
  noun
}

// Rule 4. If it's a subject, the verb ahead is a clue: a gate doesn't escape, and a goat isn't
// cracked.
fn Parser.thing_in_question(edit self) -> Noun? {
  (doing, undergone) = if @subject is none { @verb_ahead() } else { (none, @verb) }
  may_be_lifeless = doing is not some(:escape | :want | :hunger | :fear)
  may_be_alive = not (undergone is some(verb) and (verb == :turn or verb.is_a_way_to(:damage)))

  // It's the main clause's object, as in "Did she move the coat to dry it?"
  if @first_object is some(first)
      and first.is_a(:object)
      and first != @subject
      and may_be_lifeless {
    return first
  }

  // Or else it's what this verb was last agreed to be done to. But "Did she drop the hammer and
  // break it?" is about the hammer, whatever was last broken.
  earlier = @clues.named_earlier
  harms_its_own = @verb is some(verb)
    and verb.is_a_way_to(:damage)
    and @antecedent(noun => earlier.has(noun) and @is_own_thing(noun)) is not none
  if not harms_its_own and @context.usual_object(@verb) is some(usual) { return @recalled(usual) }

  // Or else it's what an earlier clause or deed named, and failing that, an earlier question.
  named = @antecedent(
    noun => (noun.is_a(:animal) and may_be_alive)
      or (noun.is_a(:object) and may_be_lifeless)
      or (noun.is_a(:damage) and earlier.has(noun))
  )
  @recalled(try (named else @context.something(@typed_subject())))
}

// The last question's doesn't count in "Did she drop the hammer and break it?", which names its
// own.
fn Parser.victim(self) -> Noun? {
  has_its_own =
    (@antecedents + [@first_object].filter_map(each => each)).any(noun => @is_own_thing(noun))

  // The "it" of "Was it dropped on the statue and cracked?" comes before anything is struck.
  here = if @words.position() > @clues.item_start { @clues.struck } else { none }
  thing = try (here else if has_its_own { none } else { @context.struck })
  if thing == @subject { none } else { thing }
}

fn Parser.is_own_thing(self, noun: Noun) -> Bool {
  noun.is_a(:object) and noun != @subject and @clues.by_name.has(noun)
}

// It's none unless `noun` is an open "it" that can have this sense.
fn Parser.candidate(self, noun: Noun, sense: Sense) -> Noun? {
  it = try @its.open
  if it.noun != noun { return none }
  match sense {
    :victim => it.victim
    :trace => @context.trace
  }
}

// What the noun that has just been read stands for, in a spot that calls for this sense.
fn Parser.taken_as(edit self, noun: Noun, sense: Sense) -> Noun {
  meant = @candidate(noun, sense) else return noun
  if sense == :trace { @its.open = none }  // It isn't closed, as it's no stray now.
  if meant.is_general() { meant } else { @recalled(meant) }
}

// The rest of these are the spots that call for a sense.
fn Parser.as_object(edit self, noun: Noun, verb: Verb) -> Noun {
  is_harmful = verb.is_a_way_to(:damage) or verb == :overflow  // "It flooded the piano."
  if is_harmful { return @taken_as(noun, :victim) }
  if suits_a_trace(verb) { @taken_as(noun, :trace) } else { noun }
}

fn suits_a_trace(verb: Verb) -> Bool {
  verb is :hide | :find | :notice | :see | :smell | :hear | :make
}

// "Did the goat cause it?"
fn Parser.as_effect(edit self, noun: Noun) -> Noun { @taken_as(noun, :trace) }

fn Parser.as_location(edit self, named: Noun, main: Event) -> Noun {
  is_marked = main.actor.is_a(:damage) or main.object.is_a(:damage)  // "A stain on it"
  noun = if is_marked { @taken_as(named, :victim) } else { named }

  // After "threw water over the piano", the piano is the thing in question.
  if main.verb.is_a_way_to(:spill) and @inner_clauses == 0 and noun.is_a(:object) {
    @first_object = noun
  }

  noun
}

// A subject's sense depends on what follows, so this tries that with each sense in turn. It reads
// nothing unless one of them fits.
fn Parser.predicate_of_it(edit self, subject: Noun, lead: Lead) -> Query? {
  for sense in [Sense.victim, :trace] {
    if @candidate(subject, sense) is none { continue }
    var trial = copy self
    meant = trial.taken_as(subject, sense)
    trial.its.close()
    query = trial.predicate(meant, lead) catch _ { continue }
    is_undergoer = trial.undergoer == meant
    fits = match sense {
      :victim => tells_of_a_victim(query, meant, is_undergoer)
      :trace => tells_of_a_trace(query, meant, is_undergoer)
    }

    if fits {
      self = trial
      return query
    }
  }

  none
}

// "Was it cracked?" or "Did it have a stain?"
fn tells_of_a_victim(query: Query, thing: Noun, is_undergoer: Bool) -> Bool {
  :whether(said) = query else return false
  main = said.event
  is_harmed = main.verb.is_a_way_to(:damage) and main.object == thing and is_undergoer
  is_marked = main.verb == :exist and main.actor.is_a(:damage) and main.detail(:location) == thing
  is_harmed or is_marked
}

// "Was it hidden?" or "Did it come from the stove?", but not "Did it cause the crack?"
fn tells_of_a_trace(query: Query, trace: Noun, is_undergoer: Bool) -> Bool {
  said = query.statements().first() else return false
  main = said.event
  has_an_origin = main.verb == :exist
    and main.actor == trace
    and (main.detail(:source) is not none or query is :because(_, _))
  is_named_too = query.nouns().count(noun => noun == trace) > 1
  ((suits_a_trace(main.verb) and is_undergoer) or has_an_origin) and not is_named_too
}
