// The phrases that name someone or something.
part of parser

// Reads nothing unless a noun phrase is here.
fn Parser.noun_phrase(edit self) -> Noun? {
  start = @words.position()
  @its.close()
  _ = @words.skip(:negation)
  if @may_have_others and @other_one() is some(noun) { return noun }
  if @words.skip(:whoever) { return @refer_to(@description()) }

  // "Her" and "that" are pronouns only if no noun follows, but "the culprit" always is one.
  after_negation = @words.position()
  if @words.span(lexicon.pronouns) <= 1 and @named() is some(noun) {
    @clues.by_name.push_unique(noun)
    return noun
  }

  @words.rewind(after_negation)
  found = @pronoun()
  if found is none { @words.rewind(start) }
  found
}

fn Parser.sees_noun_phrase(self) -> Bool {
  var trial = copy self
  (trial.noun_phrase() is not none) catch :ambiguous(_) { true }
}

fn Parser.named(edit self) -> Noun? {
  if @inner_clauses == 0 and @words.skip(:the_thief) { return @refer_to(event(:anything, :steal)) }
  determiner = @words.words.get(@words.position()).map(word => "{word}")
  is_definite = not @words.skip(:indefinite) and @words.skip(:definite)
  noun = try @head()
  if is_definite { @definite.push_unique(noun) }
  if determiner is some(word)
      and lexicon.possessives.get(word) is some(kind)
      and not noun.is_ambient() {
    owner = @owner(kind) else fail Puzzlement.ambiguous(word)
    @granted.push_unique(event(owner, :whose, noun))
  }

  if not @words.skip(:possessive) or @words.skip(:part) { return noun }

  possession = try @head()
  @definite.push_unique(possession)
  if not possession.is_ambient() { @granted.push_unique(event(noun, :whose, possession)) }
  possession
}

fn Parser.head(edit self) -> Noun? {
  while @words.skip(:padding) {}
  first = try @words.accept(lexicon.things)
  after_first = @words.position()
  if @words.accept(lexicon.things) is some(second) and compound(first, second) is some(both) {
    return both
  }

  @words.rewind(after_first)
  first
}

// Two nouns that name one thing: "something heavy", "stone statue" or "kitchen door".
fn compound(first: Noun, second: Noun) -> Noun? {
  if first == :anything and second.is_quality() { return second }
  if first.is_quality() and second is :anything | :object { return first }
  if first.is_quality() and second.is_a(first) { return second }
  if first.is_a(:place) and second.is_a(:entrance) { second } else { none }
}
