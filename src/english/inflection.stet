// The forms of English words.

// The plain form, the past tense and the past participle of verbs that break the rules below.
const irregular_verbs = """
  be was been, beat beat beaten, bet bet bet, bite bit bitten, break broke broken,
  bring brought brought, buy bought bought, catch caught caught, come came come, creep crept crept,
  deter deterred deterred, dig dug dug, do did done, drink drank drunk, eat ate eaten,
  fall fell fallen, feed fed fed, fight fought fought, find found found, fly flew flown,
  forget forgot forgotten, get got got, give gave given, go went gone, hang hung hung, have had had,
  hear heard heard, hide hid hidden, hit hit hit, hold held held, hurt hurt hurt, keep kept kept,
  know knew known, leave left left, lend lent lent, let let let, lose lost lost, make made made,
  mean meant meant, meet met met, mislay mislaid mislaid, mistake mistook mistaken,
  misunderstand misunderstood misunderstood, panic panicked panicked, pay paid paid, put put put,
  read read read, repay repaid repaid, run ran run, see saw seen, seek sought sought,
  sell sold sold, send sent sent, set set set, shoot shot shot, shut shut shut, sleep slept slept,
  speak spoke spoken, spin spun spun, stand stood stood, steal stole stolen, strike struck struck,
  take took taken, tell told told, think thought thought, throw threw thrown, wear wore worn,
  win won won, write wrote written
  """

const irregular = Map.of(irregular_verbs.split(',').list(), row => {
  forms = row.words().list()
  (forms[0], (forms[1], forms[2]))
})

const vowels = ascii_set("aeiou")

fn ends_in_consonant_y(word: Str) -> Bool {
  word.bytes is [.., before, 'y'] and not vowels.has(before)
}

// Doubles the last letter of a word like "drop".
fn stem(word: Str) -> Text {
  is_stressed = word.bytes.count(letter => vowels.has(letter)) == 1 or word is "forget" | "deter"
  is_short = word.bytes is [.., before, last] and vowels.has(before) and not "aeiouwxy".has(last)
  if is_stressed and is_short { "{word}{word.last_bytes(1)}" } else { word }
}

pub fn past(verb: Str) -> Text {
  if irregular.get(verb) is some(forms) { return forms.0 }
  if ends_in_consonant_y(verb) { return "{verb.trim_suffix("y")}ied" }
  "{stem(verb).trim_suffix("e")}ed"
}

pub fn participle(verb: Str) -> Text {
  if irregular.get(verb) is some(forms) { forms.1 } else { past(verb) }
}

pub fn gerund(verb: Str) -> Text {
  if verb.strip_suffix("ie") is some(start) { return "{start}ying" }
  if verb.ends_with("ee") { "{verb}ing" } else { "{stem(verb).trim_suffix("e")}ing" }
}

// A noun's plural, or the form of a verb that follows "she".
pub fn with_s(word: Str) -> Text {
  if word == "have" { return "has" }
  if ends_in_consonant_y(word) { return "{word.trim_suffix("y")}ies" }
  endings = ["s", "sh", "ch", "x", "o"]
  if endings.any(ending => word.ends_with(ending)) { "{word}es" } else { "{word}s" }
}

expect ["drop", "open", "move", "carry", "play", "fix", "hide"].map(past)
  == ["dropped", "opened", "moved", "carried", "played", "fixed", "hid"]

expect ["drop", "move", "see", "die", "forget"].map(gerund)
  == ["dropping", "moving", "seeing", "dying", "forgetting"]

expect ["watch", "party", "key", "go"].map(with_s) == ["watches", "parties", "keys", "goes"]
expect ["hide", "turn"].map(participle) == ["hidden", "turned"]
