// Tells "died Monday" from "will meet Monday". A wrong guess would hide a story from its real day,
// so only a few plain verbs count, and only when they stand right before the phrase.
part of phrases

const past_verbs: [Str] = [
  "died", "occurred", "happened", "arrived", "returned", "came", "went", "fell", "began", "spoke",
  "met", "opened", "burned", "visited",
]

const future_verbs: [Str] = [
  "occur", "arrive", "return", "come", "go", "begin", "speak", "meet", "open", "close", "leave",
  "start", "play", "sing", "preach",
]

const participles: [Str] = [
  "held", "given", "married", "buried", "killed", "injured", "arrested", "elected", "opened",
  "closed", "played", "shown",
]

// These may stand between the verb and the phrase.
const fillers: [Str] = ["on", "in", "here", "early", "late", "again", "suddenly"]

const be_verbs: [Str] = ["be", "been", "being", "is", "are", "was", "were"]

// Most participles are known by their endings. These aren't.
const participle_endings: [Str] = ["ed", "en", "own", "awn", "ght"]

const irregular_participles: [Str] = [
  "begun", "born", "bound", "built", "burnt", "cast", "cut", "done", "dug", "found", "heard",
  "held", "hit", "hung", "hurt", "kept", "laid", "left", "lent", "let", "lit", "lost", "made",
  "met", "paid", "put", "read", "run", "rung", "said", "sent", "set", "shot", "shut", "sold",
  "spent", "spread", "struck", "sung", "sunk", "swept", "sworn", "told", "torn", "won", "worn",
]

// There's room in this for "is to be duly received, read and publicly re-opened here on".
const longest_verb = 16

// `before` is all the text's tokens up to the phrase.
fn tense_before(before: [Token]) -> Which {
  var words = before.last_items(longest_verb).map(token => token.text)
  while words.last() is some(word) and fillers.has(word) { _ = words.pop() }
  close_up_to_be(edit words)

  match words[..] {
    [.., "will" | "shall", "take", "place"] => :from_now
    [.., "took", "place"] | [.., "broke", "out"] | [.., "passed", "away"] => :by_now
    [.., "will" | "shall", "be", verb] | [.., "is" | "are", "to", "be", verb]
      if participles.has(verb) => :from_now
    [.., "will" | "shall", verb] | [.., "is" | "are", "to", verb] if future_verbs.has(verb) =>
      :from_now
    [.., "was" | "were", verb] if participles.has(verb) => :by_now
    // "would be met", "is opened"
    [.., "be" | "been" | "being" | "is" | "are" | "have", _] => :unsaid
    [.., verb] if past_verbs.has(verb) => :by_now
    else => :unsaid
  }
}

// Makes "be formally opened", "be re-opened" and "be received, read and opened" into "be opened".
fn close_up_to_be(edit words: List<Str>) {
  if words.is_empty() { return }
  verb = words.size - 1
  var from = verb
  loop {
    from -= match words[..from] {
      [.., be] if be_verbs.has(be) => return words.remove_range(from, verb)
      [.., "re", "-"] => 2
      [.., word] if is_adverb(word) => 1
      [.., word, "and"] if is_participle(word) or (is_adverb(word) and is_adverb(words[from])) => 2
      [.., ",", word, ",", "and"] if is_participle(word) => 3
      [.., word, ","] if is_participle(word) and words[from..].has("and") => 2
      else => return
    }
  }
}

fn is_adverb(word: Str) -> Bool { tokens.spell_plainly(word).ends_with("ly") }

fn is_participle(word: Str) -> Bool {
  plain = tokens.spell_plainly(word)
  participle_endings.any(ending => plain.ends_with(ending))
    or irregular_participles.any(known => plain == known or plain.strip_prefix("re") == known)
}

// A tense only fills in what the phrase itself leaves unsaid.
fn with_tense(meaning: Meaning, tense: Which) -> Meaning {
  match meaning {
    :weekday(weekday, :unsaid) => :weekday(weekday, tense)
    :weekday_week(weekday, :unsaid, _) => :weekday_week(weekday, tense, tense)
    :weekday_week(weekday, which, :unsaid) => :weekday_week(weekday, which, tense)
    :month(:named(month, :unsaid)) => :month(:named(month, tense))
    :date(day, :named(month, :unsaid), weekday) => :date(day, :named(month, tense), weekday)
    :bare_date(day, :unsaid, weekday) => :bare_date(day, tense, weekday)
    else => meaning
  }
}
