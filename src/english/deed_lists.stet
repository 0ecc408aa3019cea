// Finds the items in a list of deeds by one doer, as in "Did the goat escape and hit the ladder?"
part of parser

data DeedStart { at: Int, subject: Noun, lead: Lead, is_inner: Bool }

// Notes that what the subject did begins here.
fn Parser.mark_deed(edit self, subject: Noun, lead: Lead) {
  at = @words.position()
  if @is_describing or @deed_starts.last()?.at == at { return }
  is_inner =
    @deed_starts.first() is some(first) and (first.subject != subject or @inner_clauses > 0)
  @deed_starts.push(DeedStart { at, subject, lead, is_inner })
  if @antecedents.is_empty() { @antecedents = @clues.named_earlier }
}

fn Parser.sees_deed(self, lead: Lead) -> Bool {
  @words.is_at(lexicon.manners)
    or if lead.is_be {
      @sees_complement()
    } else {
      @words.is_at(lexicon.actives)
        or [Cue.be, :become, :do_it].any(cue => @words.sees(cue))
        or @sees_split_verb()
    }
}

// As in "let the goat out".
fn Parser.sees_split_verb(self) -> Bool {
  var trial = copy self
  (trial.split_verb(lexicon.actives) is not none) catch _ { false }
}

// The nearest verb comes first, so "want to hide it or sell it" lists two wishes.
fn Layout.deed_readings(self, context: Context) -> List<Reading> {
  stretches = @cut_before_deeds(context)
  var first = Parser { words: Sentence.of(stretches[0]), context }
  _ = first.words.skip(:matters_that) or first.words.skip(:matters_whether)
  _ = first.sentence() catch _ { return [] }
  end = first.words.position()
  var readings = List<Reading>()
  for start in reverse first.deed_starts {
    if start.at >= end { continue }
    var deeds: List<List<Text>> = [stretches[0][start.at..end]]
    deeds += run_together(stretches[0][end..], start, context)
    for stretch in stretches[1..] { deeds += run_together(stretch, start, context) }

    // The "to" of "to hide it or to sell it" is there already.
    follows_to = start.at > 0 and @opening[start.at - 1] == "to"
    deeds += @later.map(deed => if follows_to and deed.first() == "to" {
      deed[1..]
    } else {
      deed[..]
    })

    if deeds[1..].all(deed => can_follow(deeds[0], deed, start, context)) {
      readings.push(Reading { start: start.at, items: with_shared_ending(deeds, start) })
    }
  }

  readings
}

// The opening, cut at each comma that a verb follows.
fn Layout.cut_before_deeds(self, context: Context) -> List<List<Text>> {
  var stretches: List<List<Text>> = [[]]
  for (start, piece) in @pieces() {
    ahead = Parser { words: Sentence.of(piece), context: copy context }
    if start > 0 and (ahead.sees_deed(Lead {}) or ahead.sees_complement()) { stretches.push([]) }
    stretches[stretches.size - 1] += piece
  }

  stretches
}

// With no comma between them, one deed ends where it can't go on.
fn run_together(words: [Text], start: DeedStart, context: Context) -> List<List<Text>> {
  var rest = Sentence.of(words), deeds = List<List<Text>>()
  while not rest.is_done() {
    from = rest.position()
    var trial = Parser { words: rest, context }
    is_read = (trial.predicate(start.subject, start.lead) is :whether(_)) catch _ { false }
    rest.rewind(
      if is_read and trial.words.position() > from { trial.words.position() } else { words.size }
    )
    deeds.push(words[from..rest.position()])
  }

  deeds
}

// In "Did she think that the goat escaped and move the statue?", "move" goes with "think".
fn can_follow(first: [Text], deed: [Text], start: DeedStart, context: Context) -> Bool {
  ahead = Parser { words: Sentence.of(deed), context }
  is_plain = ahead.words.is_at(lexicon.plain_forms) and not ahead.words.is_at(lexicon.passives)
  changes_tense = start.is_inner and is_plain and not Sentence.of(first).is_at(lexicon.plain_forms)
  ahead.sees_deed(start.lead) and not changes_tense
}

// A verb that stands alone shares the last one's object, as in "move or turn the statue", or its
// doer, as in "cracked or stained by the goat".
fn with_shared_ending(deeds: [List<Text>], start: DeedStart) -> List<Item> {
  last = deeds[deeds.size - 1]
  var words = Sentence.of(last)
  forms = if start.lead.is_be { lexicon.passives } else { lexicon.actives }
  is_shared = words.accept(forms) is some(verb)
    and verb.shape.has_object
    and (not start.lead.is_be or words.sees(:by))
  ending = if is_shared { last[words.position()..] } else { [] }
  List.filled_by(deeds.size, index => {
    deed = deeds[index]
    is_open = index < deeds.size - 1 and lacks_an_ending(deed, forms, start)
    Item { words: if is_open { deed + ending } else { deed } }
  })
}

fn lacks_an_ending(deed: [Text], forms: Phrases<Verb>, start: DeedStart) -> Bool {
  var words = Sentence.of(deed)
  verb = words.accept(forms) else return false
  if not words.is_done() or not verb.shape.has_object { return false }
  if start.lead.is_be { return true }

  // "The pie burned" is whole, and so are "she tripped" and "it caught fire".
  if verb.shape == :change and not start.subject.is_creature() and start.subject != :whoever {
    return false
  }

  last = deed[deed.size - 1]
  if deed.size > 1 {
    return lexicon.prepositions.has(last) or last is "out" | "down" | "away"
  }

  verb is not :trip | :trip_up | :quarrel | :worry and not last.starts_with("panic")
}
