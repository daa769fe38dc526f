// Tells "died Monday" from "will meet Monday". A wrong guess would hide a story from its real day,
// so only a few plain verbs count, and only when they stand right before the phrase.
part of phrases

const past_verbs: [Str] = [
  "died", "occurred", "happened", "arrived", "returned", "came", "went", "fell", "began", "spoke",
  "met", "opened", "burned", "visited",
]

const future_verbs: [Str] = [
  "occur", "arrive", "return", "come", "go", "begin", "speak", "meet", "open", "close", "leave",
  "start", "play", "sing", "preach",
]

const participles: [Str] = [
  "held", "given", "married", "buried", "killed", "injured", "arrested", "elected", "opened",
  "closed", "played", "shown",
]

// These may stand between the verb and the phrase.
const fillers: [Str] = ["on", "in", "here", "early", "late", "again", "suddenly"]

// `before` is all the text's tokens up to the phrase.
fn tense_before(before: [Token]) -> Which {
  var words = before.last_items(8).map(token => token.text)
  while words.last() is some(word) and fillers.has(word) { _ = words.pop() }

  match words[..] {
    [.., "will" | "shall", "take", "place"] => :from_now
    [.., "took", "place"] | [.., "broke", "out"] | [.., "passed", "away"] => :by_now
    [.., "will" | "shall", "be", verb] | [.., "is" | "are", "to", "be", verb]
      if participles.has(verb) => :from_now
    [.., "will" | "shall", verb] | [.., "is" | "are", "to", verb] if future_verbs.has(verb) =>
      :from_now
    [.., "was" | "were", verb] if participles.has(verb) => :by_now
    // "would be met", "is opened"
    [.., "be" | "been" | "being" | "is" | "are" | "have", _] => :unsaid
    [.., verb] if past_verbs.has(verb) => :by_now
    else => :unsaid
  }
}

// A tense only fills in what the phrase itself leaves unsaid.
fn with_tense(meaning: Meaning, tense: Which) -> Meaning {
  match meaning {
    :weekday(weekday, :unsaid) => :weekday(weekday, tense)
    :weekday_week(weekday, :unsaid, _) => :weekday_week(weekday, tense, tense)
    :weekday_week(weekday, which, :unsaid) => :weekday_week(weekday, which, tense)
    :month(:named(month, :unsaid)) => :month(:named(month, tense))
    :date(day, :named(month, :unsaid), weekday) => :date(day, :named(month, tense), weekday)
    :bare_date(day, :unsaid, weekday) => :bare_date(day, tense, weekday)
    else => meaning
  }
}
