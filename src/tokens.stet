// Splits an article into words and punctuation, and knows the words that dates are made of.
import time { Month }
import unicode
import ./shifts { Unit }
import ./when { Weekday }

pub type Kind =
  | weekday(Weekday)
  | month(Month)
  | short_month(Month)  // "Sept"
  | number(Int)         // in figures
  | number_word(Int)    // "three"
  | unit(Unit)          // "day", "weeks"
  | ordinal(Int)        // "3rd"
  | ordinal_word(Int)   // "third"
  | word
  | mark

pub fn Kind.is_numeric(self) -> Bool {
  self is :number(_) | :number_word(_) | :ordinal(_) | :ordinal_word(_)
}

// `text` is in lower case, and `start..end` is where the token is in the article.
pub data Token { text: Str, kind: Kind, is_capitalized: Bool, start: Size, end: Size }

const first_to_twentieth = """
  first second third fourth fifth sixth seventh eighth ninth tenth eleventh twelfth thirteenth
  fourteenth fifteenth sixteenth seventeenth eighteenth nineteenth twentieth
  """

const one_to_nineteen = """
  one two three four five six seven eight nine ten eleven twelve thirteen fourteen fifteen sixteen
  seventeen eighteen nineteen
  """

pub const tens: [Str] = [
  "twenty", "thirty", "forty", "fifty", "sixty", "seventy", "eighty", "ninety",
]

const kinds: Map<Text, Kind> = kinds_of_words()

fn kinds_of_words() -> Map<Text, Kind> {
  var words = Map<Text, Kind>()
  for weekday in Weekday.all { words[weekday.name] = :weekday(weekday) }
  for at, name in time.month_names {
    words[name[..3].lower_ascii()] = :short_month(at + 1)
    words[name.lower_ascii()] = :month(at + 1)
  }

  words["sept"] = :short_month(9)
  for at, word in first_to_twentieth.words().list() { words[word] = :ordinal_word(at + 1) }
  words["thirtieth"] = :ordinal_word(30)
  for at, word in one_to_nineteen.words().list() { words[word] = :number_word(at + 1) }
  for at, word in tens { words[word] = :number_word(20 + 10 * at) }
  for unit in Unit.all {
    words[unit.name] = :unit(unit)
    words["{unit.name}s"] = :unit(unit)
  }

  words
}

// The names, numbers and units.
pub const date_words: List<Text> = kinds.keys()

// `lowered` is `text` with its ASCII letters in lower case, which moves nothing. A word of
// `vocabulary` is one token even with a hyphen in it, and is spelled plainly however it's typeset.
pub fn split(text: [u8], lowered: Str, vocabulary: [Text]) -> List<Token> {
  var tokens = List<Token>(), start = 0
  while lowered.decode_char(start) is some((char, size)) {
    var end = word_end(lowered, start)
    if end > start {
      end = figures_end(lowered, past_soft_hyphens(lowered, start, end))
      var word = lowered[start..end]
      if known_across_hyphen(lowered, start, end, vocabulary) is some((whole, whole_end)) {
        (word, end) = (whole, whole_end)
      }

      is_capitalized = text[start] is 'A'..='Z'
      var kind = kind_of(word, is_capitalized)
      if not word.is_ascii() {
        plain = spell_plainly(word)
        kind = kind_of(plain, is_capitalized)
        if plain != word {
          word = vocabulary.first_where(known => known == plain) else word
        }
      }

      tokens.push(Token { text: word, kind, is_capitalized, start, end })
    } else {
      end = start + size

      // The end of a paragraph is a mark, so that no phrase runs across it.
      if char == '\n' or not (char.is_space() or char == soft_hyphen) {
        tokens.push(Token {
          text: if is_hyphen(char) { "-" } else { lowered[start..end] },
          kind: :mark,
          is_capitalized: false,
          start,
          end,
        })
      }
    }

    start = end
  }

  tokens
}

fn kind_of(word: Str, is_capitalized: Bool) -> Kind {
  figures = word.skip(0, digits)
  if figures == 0 {
    kind = kinds.get(word) else return :word
    is_common_word = kind is :short_month(_) or word is "may" | "march" | "august"
    return if is_common_word and not is_capitalized { :word } else { kind }
  }

  number = word[..figures].to_int() else return :word
  match word[figures..] {
    "" => :number(number)
    "st" | "nd" | "rd" | "th" => :ordinal(number)
    "d" if number is 2 | 3 | 22 | 23 => :ordinal(number)
    else => :word
  }
}

const digits = ascii_set("0123456789")

// Keeps 7:30, 2.50 and 3,000 whole, so that their first part isn't taken for a day.
fn figures_end(text: Str, end: Size) -> Size {
  if not text[end - 1].is_digit() or end == text.size { return end }
  figures = text.skip(end + 1, digits) - end - 1
  is_joined = (text[end] is '.' | ':' and figures > 0) or (text[end] == ',' and figures == 3)
  if is_joined { word_end(text, end + 1) } else { end }
}

// Returns where the run of letters and digits at `start` ends.
pub fn word_end(text: Str, start: Size) -> Size {
  var end = start
  while text.decode_char(end) is some((char, size)) and is_word_char(char) { end += size }
  end
}

pub fn is_word_char(char: Char) -> Bool {
  if Int(char) < 128 { char is 'a'..='z' | 'A'..='Z' | '0'..='9' } else { unicode.is_letter(char) }
}

pub const soft_hyphen = '\u{ad}'

pub fn is_ligature(char: Char) -> Bool { char is '\u{fb00}'..='\u{fb06}' }

// Writes each ligature as its letters, and leaves out soft hyphens.
pub fn spell_plainly(text: Str) -> Text {
  if text.is_ascii() { return text }
  var plain = ""
  for char in text.chars {
    if is_ligature(char) {
      plain.add(unicode.nfkd("{char}"))
    } else if char != soft_hyphen {
      plain.push_char(char)
    }
  }

  plain
}

// Returns the end of the word that begins with `start..end`.
fn past_soft_hyphens(text: Str, start: Size, end: Size) -> Size {
  var whole_end = end
  while text.decode_char(whole_end) is some((char, size)) and char == soft_hyphen {
    // "Twenty-five" is still two words if its hyphen is a soft one.
    if whole_end == end and kinds.get(spell_plainly(text[start..end])) is :number_word(20..=90) {
      break
    }

    whole_end = word_end(text, whole_end + size)
  }

  whole_end
}

pub fn is_hyphen(char: Char) -> Bool { char is '-' | '\u{2010}' | '\u{2011}' }

// If `start..end`, a hyphen and the letters after it make a word of `vocabulary`, returns that word
// and its end.
fn known_across_hyphen(lowered: Str, start: Size, end: Size, vocabulary: [Text]) -> (Str, Size)? {
  (char, size) = try lowered.decode_char(end)
  if not is_hyphen(char) { return none }
  whole_end = past_soft_hyphens(lowered, end + size, word_end(lowered, end + size))
  if whole_end == end + size { return none }
  joined = spell_plainly(lowered[start..end] + lowered[end + size..whole_end])
  (try vocabulary.first_where(word => word == joined), whole_end)
}

fn words_of(text: Str) -> List<Text> {
  split(text, text.lower_ascii(), date_words + ["today"]).map(token => Text(token.text))
}

test "a word with a hyphen in it is one token only if it's in the vocabulary" {
  expect words_of("to-day's  well-kept\u{a0}café,\nTues-day- ")
    == ["today", "'", "s", "well", "-", "kept", "café", ",", "\n", "tuesday", "-"]
}

expect words_of("7:30 3,000 3,1927.") == ["7:30", "3,000", "3", ",", "1927", "."]
