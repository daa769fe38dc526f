// Hyphens, soft hyphens and ligatures inside a line. line_breaks.tests has those at its end.
import ./helpers { filed, highlighted }

// When a column's lines are joined, the hyphen stays in the word.
test "a word that's broken at a hyphen doesn't change a date" {
  expect filed("It was the day be-fore yesterday.") == "1927-01-04"
  expect filed("It was Tuesday eve-ning of last week.") == "1926-12-28"
  expect filed("It was twenty\u{2011}five years ago.") == "1902"
}

const breakable: [Str] = [
  "the day before yesterday",
  "the day after tomorrow",
  "last evening",
  "Tuesday afternoon of the present week",
  "Monday and Tuesday mornings of last week",
  "Monday through Friday of the coming week",
  "one hundred and ten years ago",
  "about ten days ago",
  "two months hence",
  "the 4th instant",
  "the 28th ultimo",
  "postponed from Jan. 10 until Jan. 14",
  "during December 12 births",
  "the beginning of December 12 births",
  "every Tuesday",
  "the following Monday",
  "March 4 of the previous year",
  "their last Sunday",
  "was married suddenly Monday",
  "will be given Monday",
  "will return Monday",
  "occurred Monday",
  "passed away Monday",
  "Sunday school",
  "around March 4",
  "Jan. 10 to 14 inclusive",
  "on January 3, 1500 people",
]

const hyphens: [Str] = ["-", "\u{2010}", "\u{2011}"]

test "wherever a word is broken, and with whichever hyphen, the dates are the same" {
  for words in breakable {
    for at in 1..words.size {
      if not (words[at - 1].is_letter() and words[at].is_letter()) { continue }
      if words[..at].bytes is [.., digit, _] and digit.is_digit() { continue }  // "4th"
      for hyphen in hyphens {
        expect (words, filed("It {words[..at]}{hyphen}{words[at..]}."))
          == (words, filed("It {words}."))
      }
    }
  }

  for words in ["the twenty-first of March", "Jan. 10-14", "mid-March", "next Monday-Friday"] {
    for hyphen in hyphens { expect filed(words.replace("-", hyphen)) == filed(words) }
  }
}

test "a ligature or a soft hyphen doesn't change a date" {
  sentence = "It was twenty-\u{fb01}ve years ago today"
  expect filed(sentence) == "1902-01-06"
  expect highlighted(sentence) == ["twenty-\u{fb01}ve years ago today"]
  expect filed("It was the day be\u{ad}fore yesterday") == "1927-01-04"
}

const ligatures: [(Str, Str)] = [
  ("ffi", "\u{fb03}"),
  ("ffl", "\u{fb04}"),
  ("ff", "\u{fb00}"),
  ("fi", "\u{fb01}"),
  ("fl", "\u{fb02}"),
  ("st", "\u{fb05}"),
  ("st", "\u{fb06}"),
]

const typeset_phrases: [Str] = [
  "fifty-five years ago yesterday",
  "the twenty-first of last August",
  "the 21st inst",
  "the twelfth of March, 1851",
  "was put off from Jan. 10 to 14",
  "Friday at 8 o'clock, Jan. 21",
  "today or tomorrow",
  "was born March 4",
  "in Maynard",
]

test "with any ligature, or a soft hyphen anywhere, the dates and their words are the same" {
  for words in breakable + typeset_phrases {
    sentence = "It {words}."
    var prints = ligatures.map(((letters, ligature)) => sentence.replace(letters, ligature))
    for at in 0..=sentence.size { prints.push("{sentence[..at]}\u{ad}{sentence[at..]}") }
    prints.push(sentence.char_list().map(char => "{char}\u{ad}").join(""))
    prints.push(sentence.replace("fi", "\u{fb01}-"))
    for print in prints {
      expect (print, filed(print)) == (print, filed(sentence))
      expect highlighted(print).map(found => in_plain_letters(found)) == highlighted(sentence)
    }
  }

  expect filed("It was twenty\u{ad}five years ago today.") == "1902-01-06"
}

fn in_plain_letters(print: Str) -> Text {
  var plain = print.replace("\u{ad}", "").replace("\u{fb01}-", "fi")
  for (letters, ligature) in ligatures { plain = plain.replace(ligature, letters) }
  plain
}
