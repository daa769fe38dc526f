// Finds the words that the printer broke at the end of a line.
import unicode
import ./tokens { is_hyphen, is_word_char, soft_hyphen, spell_plainly }

// `start..end` is the hyphen and any spaces after it, and `joint` is shown in their place.
pub data Break { start: Size, end: Size, joint: Text } where start < end

pub type Breaks = List<Break> where every at in 1..it.size { it[at - 1].end <= it[at].start }

// Each line of `text` runs from one of `edges` to the next. A paragraph's last line ends with "\n".
pub fn find(text: Str, edges: [Size]) -> Breaks {
  var breaks = List<Break>(), word = ""  // as much of a broken word as has been read
  for at in 2..edges.size {
    (line, next) = (text[edges[at - 2]..edges[at - 1]], text[edges[at - 1]..edges[at]])
    (stem, hyphen, indent) = break_between(line, next) else {
      word.clear()
      continue
    }

    (before, letters) = unicode.split_suffix_where(stem, char => is_in_word(char))
    if not before.is_blank() { word.clear() }
    word.add(spell_plainly(letters).lower_ascii())

    // A soft hyphen can't be seen, so "twenty-five" needs a plain one.
    var joint = ""
    if tokens.tens.has(word) {
      joint.push_char(if hyphen == soft_hyphen { '-' } else { hyphen })
      word.clear()
    }

    breaks.push(Break { start: edges[at - 2] + stem.size, end: edges[at - 1] + indent, joint })
  }

  breaks
}

// If a word is broken here, returns what's before its hyphen, the hyphen, and where it goes on.
fn break_between(line: Str, next: Str) -> (Str, Char, Size)? {
  if line.ends_with("\n") { return none }
  (stem, hyphen) = try cut_last_char(unicode.split_suffix_where(line, char => char.is_space()).0)
  if not is_hyphen(hyphen) and hyphen != soft_hyphen { return none }
  (_, letter) = try cut_last_char(unicode.split_suffix_where(stem, char => is_accent(char)).0)
  indent = unicode.split_prefix_where(next, char => char.is_space()).0.size
  (next_letter, _) = try next.decode_char(indent)
  is_broken = unicode.is_letter(letter) and unicode.category(next_letter) is :lowercase_letter
  if is_broken { (stem, hyphen, indent) } else { none }
}

fn cut_last_char(text: Str) -> (Str, Char)? {
  var last: Char? = none
  for char in text.last_bytes(4).chars { last = char }
  (text[..text.size - (try last).utf8_size()], try last)
}

fn is_in_word(char: Char) -> Bool { is_word_char(char) or is_accent(char) or char == soft_hyphen }

// An accent may be a character of its own, after its letter.
fn is_accent(char: Char) -> Bool { unicode.category(char) is :nonspacing_mark }
