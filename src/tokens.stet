// Splits an article into words and punctuation, and knows the words that dates are made of.
import unicode
import ./when { Weekday }

pub type Kind = weekday(Weekday) | word | mark

// `text` is in lower case, and `start..end` is where the token is in the article.
pub data Token { text: Str, kind: Kind, start: Size, end: Size }

const kinds: Map<Text, Kind> =
  Map.of(Weekday.all, weekday => (Text(weekday.name), :weekday(weekday)))

// Old papers print "to-morrow", and a narrow column may break any word at a hyphen.
const mendable: List<Text> = ["today", "tonight", "tomorrow", "yesterday"] + kinds.keys()

// `lowered` is an article's text with its ASCII letters in lower case, which moves nothing.
pub fn split(lowered: Str) -> List<Token> {
  var tokens = List<Token>(), start = 0
  while lowered.decode_char(start) is some((char, size)) {
    var end = word_end(lowered, start)
    if end > start {
      var text = lowered[start..end]
      if mend(lowered, start, end) is some((whole, whole_end)) { (text, end) = (whole, whole_end) }
      tokens.push(Token { text, kind: kinds.get(text) else :word, start, end })
    } else {
      end = start + size

      // The end of a paragraph is a mark, so that no phrase runs across it.
      if char == '\n' or not char.is_space() {
        tokens.push(Token { text: lowered[start..end], kind: :mark, start, end })
      }
    }

    start = end
  }

  tokens
}

// Returns where the run of letters and digits at `start` ends.
pub fn word_end(text: Str, start: Size) -> Size {
  var end = start
  while text.decode_char(end) is some((char, size)) and is_word_char(char) { end += size }
  end
}

fn is_word_char(char: Char) -> Bool {
  if Int(char) < 128 { char is 'a'..='z' | 'A'..='Z' | '0'..='9' } else { unicode.is_letter(char) }
}

// Returns the whole word and its end, if `start..end` is the first half of a hyphenated one.
fn mend(lowered: Str, start: Size, end: Size) -> (Str, Size)? {
  if lowered.get(end) != '-' { return none }
  whole_end = word_end(lowered, end + 1)
  if whole_end == end + 1 { return none }
  joined = lowered[start..end] + lowered[end + 1..whole_end]
  (try mendable.first_where(word => word == joined), whole_end)
}

test "words are mended at a hyphen only if they belong to dates" {
  expect split("to-day's  well-kept\u{a0}café,\ntues-day- ").map(token => Text(token.text))
    == ["today", "'", "s", "well", "-", "kept", "café", ",", "\n", "tuesday", "-"]
}
