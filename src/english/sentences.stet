// A typed line as plain words, read from left to right a phrase at a time.
import ./lexicon { Cue, Phrases }

const longest_phrase = 6

// These apply in order. "On purpose" and "on its own" go, so that their "on" can't join a verb.
const rewrites = [
  ("’", "'"),
  (" can't ", " can not "),
  (" won't ", " will not "),
  ("n't ", " not "),
  ("'s ", " 's "),
  (" it 's ", " it is "),
  (" he 's ", " he is "),
  (" she 's ", " she is "),
  (" there 's ", " there is "),
  (" never ", " not "),
  (" nobody ", " not anybody "),
  (" no one ", " not anybody "),
  (" nothing ", " not anything "),
  (" on purpose ", " deliberately "),
  (" something to do with ", " anything to do with "),
  (" wrong with ", " damaging "),
  (" on its own ", " by itself "),
]

const idle_words = [
  "really", "actually", "perhaps", "maybe", "possibly", "ever", "just", "also", "already",
  "somehow", "still", "very", "too", "secretly", "physically",
]

const punctuation = ascii_set("?!.,;:\"()-")

// "Then" is kept only in "and then". The words are shared, because the parser copies itself each
// time that it looks ahead.
pub type Sentence { pub readonly words: Frozen<List<Text>>, at: Size = 0 }

fn unpunctuated(line: Str) -> Text { line.lower_ascii().split_in(punctuation).join(" ") }

// What's on each side of an idle word, wherever the line has it.
pub fn cut_at(line: Str, idle: Str) -> List<Sentence> {
  spaced = unpunctuated(line)
  spaced.words()
    .list()
    .split_where(word => word == idle)
    .map(piece => Sentence.new(piece.join(" ")))
}

pub fn Sentence.new(line: Str) -> Sentence {
  spaced = unpunctuated(line)
  var kept = List<Str>()
  for word in spaced.words() {
    is_idle = if word == "then" { kept.last() != "and" } else { idle_words.has(word) }
    if not is_idle { kept.push(word) }
  }

  var text = " {kept.join(" ")} "
  for (from, to) in rewrites { text = text.replace(from, to) }
  Sentence { words: Frozen.of(text.words().map(word => "{word}")) }
}

pub fn Sentence.of(take words: List<Text>) -> Sentence { Sentence { words: Frozen.of(words) } }

pub fn Sentence.is_done(self) -> Bool { @at == @words.size }

pub fn Sentence.position(self) -> Size { @at }

pub fn Sentence.rewind(edit self, position: Size) { @at = position }

pub fn Sentence.next_word(edit self) -> Text? {
  word: Text = try @words.get(@at)
  @at += 1
  word
}

// How many words the longest of these phrases would take from here, or 0 if none is here. With a
// `prefix`, it looks for the rest of a phrase that begins that way.
pub fn Sentence.span<T>(self, phrases: Phrases<T>, prefix: Str = "") -> Int {
  for size in reverse 1..=min(longest_phrase, @words.size - @at) {
    if phrases.has(prefix + @ahead(size)) { return size }
  }

  0
}

pub fn Sentence.is_at<T>(self, phrases: Phrases<T>) -> Bool { @span(phrases) > 0 }

fn Sentence.ahead(self, size: Int) -> Text { @words[@at..@at + size].join(" ") }

// Moves past the longest of these phrases that's here, and returns its meaning.
pub fn Sentence.accept<T: Copy>(edit self, phrases: Phrases<T>, prefix: Str = "") -> T? {
  size = @span(phrases, prefix)
  if size == 0 { return none }
  phrase = prefix + @ahead(size)
  @at += size
  phrases.get(phrase)
}

// The same, without moving.
pub fn Sentence.peek<T: Copy>(self, phrases: Phrases<T>) -> T? {
  phrases.get(@ahead(@span(phrases)))
}

pub fn Sentence.sees(self, cue: Cue) -> Bool { @span(lexicon.cues[Int(cue)]) > 0 }

// Skips the cue only if nothing comes after it.
pub fn Sentence.skip_last(edit self, cue: Cue) -> Bool {
  @at + @span(lexicon.cues[Int(cue)]) == @words.size and @skip(cue)
}

pub fn Sentence.skip(edit self, cue: Cue) -> Bool { @accept(lexicon.cues[Int(cue)]) is not none }
