// Questions with a list in them. Each item is put in the list's place, and the result is read as a
// plain question, so a part means just what it would mean alone.
part of parser

// A line, cut at each "or" or "and".
data Layout {
  form: Form,
  // All that comes before the first, and where in that there's a comma, or an "either" or "both".
  opening: List<Text>,
  commas: List<Int>,
  correlative: Int?,
  // What follows each.
  later: List<List<Text>>,
}

data Item { words: List<Text>, noun: Noun? = none }

// One guess at where the list begins and ends.
data Reading { start: Int, items: List<Item>, ending: List<Text> = [] }

// It's none if the line has no list.
fn Layout.of(line: Str, context: Context) -> Layout? {
  var joiners = Set<Text>(), stretches: List<List<Text>> = [[]]
  var commas = List<Int>(), correlative: Int? = none, is_in_turn = false

  // A comma mustn't part "and" from its "then".
  lowered = line.lower_ascii().replace(" and,", " and ")
  pieces = lowered.split(',').list()
  for index, piece in pieces {
    var words = Sentence.new(piece)
    while joiners.is_empty() and stretches[0].is_empty() and words.skip(:preamble) {}
    if joiners.is_empty() { commas.push(stretches[0].size) }
    while not words.is_done() {
      if joiners.is_empty() and correlative is none and words.skip(:correlative) {
        correlative = stretches[0].size
        continue
      }

      // The "go" of "escape, go and hit it" is an item, as no other "and" could end that list.
      is_needed = words.position() == 0
        and index == pieces.size - 1
        and joiners.is_empty()
        and not stretches[0].is_empty()
        and words.words.count(word => word is "and" | "or") == 1
      if not is_needed and [Cue.go_and, :try_and].any(cue => sees_idiom(words, cue, context)) {
        stretches[stretches.size - 1] += [try words.next_word(), try words.next_word()]
        continue
      }

      is_joiner = words.sees(:conjunction)
      word = try words.next_word()
      if is_joiner {
        joiners.add(word)
        if words.skip(:then) { is_in_turn = true }
        stretches.push([])
      } else {
        stretches[stretches.size - 1].push(word)
      }
    }
  }

  if joiners.is_empty() { return none }
  is_connected = stretches.any(each => each.any(word => word is "because" | "before" | "after"))
  if joiners.size > 1 or is_connected { fail Puzzlement.two_questions }
  opening = stretches.remove(0)
  form: Form = if joiners.has("or") { :either } else if is_in_turn { :in_turn } else { :both }
  Layout { form, opening, commas, correlative, later: stretches }
}

// The opening, as it is between its commas. Each piece comes with where it starts.
fn Layout.pieces(self) -> List<(Int, List<Text>)> {
  List.filled_by(@commas.size, index => {
    start = @commas[index]
    (start, copy @opening[start..(@commas.get(index + 1) else @opening.size)])
  })
}

// Goes by the first reading in which every item makes a question.
fn Layout.group(self, context: Context) -> Group {
  var problem = Puzzlement.two_questions
  for reading in @noun_readings(context) + @deed_readings(context) {
    // "Either" may come on either side of a preposition.
    if @correlative is some(at) and (at - reading.start).abs() > 1 { continue }
    parts = @parts(reading, context) catch why {
      if why is :ambiguous(_) | :negative { problem = why }
      continue
    }

    return Group { form: @form, parts }
  }

  fail problem
}

fn Layout.parts(self, reading: Reading, context: Context) -> List<Part> {
  var parts = List<Part>(), clues = Clues { item_start: reading.start }
  for item in reading.items {
    words = Sentence.of(@opening[..reading.start] + item.words + reading.ending)
    var parser = Parser { words, context, clues }
    part = parser.as_part(item.noun)
    if parser.others is not none { fail Puzzlement.two_questions }
    if item.noun is none { clues = parser.clues.after(part.question.query) }
    parts.push(part)
  }

  parts
}

fn Parser.as_part(edit self, named: Noun?) -> Part {
  question = @question()
  if question.query is :because(_, _) | :earlier(_, _) { fail Puzzlement.two_questions }

  // "Drink" and "smoke" may have turned out to be verbs.
  item = if named is some(noun) and question.query.nouns().has(noun) { named } else { none }
  Part { question, item, doer: @vague_doer(question.query, item) }
}

fn Parser.vague_doer(self, query: Query, item: Noun?) -> Seat? {
  said = try query.statements().first()
  seat = try @doer_in(said)
  doer = said.seated(seat)
  is_unsaid = doer == :anything and @first_subject != :anything
  if doer.is_general() and doer != :whoever and doer != item and not is_unsaid {
    seat
  } else {
    none
  }
}

// What may be an item of a list, as it was typed: a noun phrase and any preposition before it, or
// an adverb such as "indoors".
data Entry {
  start: Int,
  preposition: List<Text> = [],
  words: List<Text>,
  noun: Noun,
  is_adverb: Bool = false,
}

fn Entry.is_adjunct(self) -> Bool { @is_adverb or not @preposition.is_empty() }

// Reads nothing unless one is here.
fn next_entry(edit words: Sentence, context: Context) -> Entry? {
  start = words.position()
  var trial = Parser { words, context }
  has_preposition = trial.words.accept(lexicon.prepositions) is not none or trial.words.skip(:by)
  core = trial.words.position()
  is_named =
    not trial.words.sees(:negation) and (has_preposition or not words.is_at(lexicon.adverbs))
  if is_named and (trial.noun_phrase() catch _ { none }) is some(noun) {
    words.rewind(trial.words.position())
    return Entry {
      start,
      preposition: words.words[start..core],
      words: words.words[core..words.position()],
      noun,
    }
  }

  detail = try words.accept(lexicon.adverbs)
  Entry { start, words: words.words[start..words.position()], noun: detail.noun, is_adverb: true }
}

// A subject, a "that" and a verb such as "drink" can all look like items, right before the first.
const most_false_items = 3

// The shortest comes first.
fn Layout.noun_readings(self, context: Context) -> List<Reading> {
  var later = List<Entry>(), ending = List<Text>()
  for stretch in @later {
    var words = Sentence.of(stretch)
    if not ending.is_empty() { return [] }
    later.push(next_entry(edit words, context) else return [])
    _ = words.skip(:correlative)  // "Were the goat and the pig both involved?"
    ending = stretch[words.position()..]
  }

  run = @last_run(context, is_of_adjuncts: later.any(each => each.is_adjunct()))
  var readings = List<Reading>()
  for skipped in reverse 0..min(run.size, most_false_items + 1) {
    // Nothing but an item can have been joined on with a preposition of its own.
    if run[1..skipped + 1].any(each => each.is_adjunct()) { continue }
    entries = run[skipped..] + copy later
    if not @has_two_clauses(entries, ending, context) { readings.push(listed(entries, ending)) }
  }

  readings
}

// The names that follow one another up to the end of the opening.
fn Layout.last_run(self, context: Context, is_of_adjuncts: Bool) -> List<Entry> {
  var run = List<Entry>()
  for (offset, piece) in @pieces() {
    var words = Sentence.of(piece)
    while not words.is_done() {
      found = next_entry(edit words, context) else {
        _ = words.next_word()
        run.clear()
        continue
      }

      // "In the hall, in the yard" has two items, but "on the statue in the yard" has one.
      if found.is_adjunct() and run.last() is some(last) {
        is_alike = last.preposition == found.preposition
        goes_on = if found.start == 0 {
          last.is_adjunct() and (is_alike or is_of_adjuncts)
        } else {
          is_alike and last.noun.is_a(:place) and found.noun.is_a(:place)
        }

        if not goes_on { run.clear() }
      }

      run.push(Entry { ..found, start: offset + found.start })
    }
  }

  run
}

// An item that has no preposition or "the" of its own has those of the one before.
fn listed(entries: [Entry], ending: [Text]) -> Reading {
  var items = List<Item>(), last = copy entries[0]
  for each in entries {
    var full = copy each
    if not full.is_adjunct() { full.preposition = last.preposition }
    if can_share_an_article(last, full) { full.words = article(last.words) + full.words }
    items.push(Item { words: full.preposition + full.words, noun: full.noun })
    last = full
  }

  Reading { start: entries[0].start, items, ending }
}

// "The cook or duchess" do, but not "the cook or someone", or "the goat or magic".
fn can_share_an_article(first: Entry, second: Entry) -> Bool {
  kinds: [Noun] = [:person, :animal, :object, :damage]
  Sentence.of(second.words).is_at(lexicon.things)
    and not second.noun.is_general()
    and kinds.any(kind => first.noun.is_a(kind) and second.noun.is_a(kind))
}

// The "the", "her" or "the cook's" that these words begin with.
fn article(words: [Text]) -> [Text] {
  if words.find("'s") is some(at) { return words[..at + 1] }
  if words.size > 1 and Sentence.of(words).sees(:definite) { words[..1] } else { [] }
}
