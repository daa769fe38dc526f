// Words anywhere earlier in a sentence can't settle which side of publication a date is on, but
// they can cast doubt. "He was born March 4" may not mean the coming March.
part of phrases

const past_words: [Str] = ["was", "were", "had", "since", "last"]

// The full stop after one of these, or after a single letter, needn't end a sentence.
const abbreviations: [Str] = [
  "mr", "mrs", "messrs", "dr", "rev", "prof", "hon", "gov", "sen", "gen", "col", "maj", "capt",
  "lieut", "lt", "sgt", "supt", "jr", "sr", "wm", "geo", "chas", "thos", "jas", "st", "mt", "ft",
  "ave", "rd", "co", "bros", "inc", "no", "etc",
]

// It does if one of these comes next, with a capital.
const sentence_openers: [Str] = [
  "the", "he", "she", "it", "they", "we", "this", "there", "on", "in",
]

// What the first `read` tokens of a text have in their last sentence.
type Sentence {
  read: Size = 0,
  has_past: Bool = false,
  has_future: Bool = false,
  periods: List<Period> = [],    // what its opening can mean, until the next phrase has been read
  run_goes_on_at: Size? = none,  // where more of that phrase would begin
}

fn Sentence.may_be_past(self) -> Bool { @has_past and not @has_future }

// It's kept up as the text is read, since looking back from each phrase could take quadratic time.
fn Sentence.read_to(edit self, all: [Token], end: Size) {
  for at in @read..end {
    word = all[at].text
    if all[at].kind is :mark {
      if is_sentence_end(all, at) { self = Sentence {} }
    } else if word is "will" | "shall" {
      @has_future = true
    } else if past_words.has(word) or ends_with_past_verb(all[..at + 1]) {
      @has_past = true
    }
  }

  if @run_goes_on_at is some(at) and at < end { (@periods, @run_goes_on_at) = ([], none) }
  @read = end
}

fn ends_with_past_verb(words: [Token]) -> Bool {
  word = words[words.size - 1].text
  (past_verbs.has(word) or word is "place" | "out" | "away") and tense_before(words) is :by_now
}

fn is_sentence_end(all: [Token], at: Size) -> Bool {
  mark = all[at].text
  if mark is not "." | "?" | "!" { return mark == "\n" }
  next = all[at + 1..].first_where(token => token.text is not "\"" | "'" | "“" | "”" | "‘" | "’")
    else return true
  if mark == "." and all.get(at - 1) is some(word) {
    if word.kind is :short_month(_) { return next.is_capitalized }
    if word.kind is :word and (word.text.size == 1 or abbreviations.has(word.text)) {
      return next.is_capitalized and sentence_openers.has(next.text)
    }
  }

  next.is_capitalized or next.kind is :number(_) or next.text is "(" | ")" | "—" | "$"
}

// This only touches a month or a date that nothing else has placed.
fn as_maybe_past(meaning: Meaning) -> Meaning {
  if meaning is :month(_) | :date(_, _, _) { with_tense(meaning, :maybe_past) } else { meaning }
}
