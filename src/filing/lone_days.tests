// Days with no month: "Friday the 21st", "on the 20th".
import time
import ../when { Weekday }
import ./helpers { filed, highlighted, ordinal_in_words, printed_on }

test "a weekday's own date is read, whatever preposition or conjunction comes next" {
  expect filed(
    each(
      "The dance will be held Friday the 21st under the auspices of the Grange",
      "The club will meet on Friday the 21st if it is fine",
      "It will be held Friday the twenty-first in the hall",
      "It will be held Friday, 21st.",
    )
  ) == "1927-01-21"
  expect filed(
    each("He died Monday the 20th of pneumonia", "He died on the 20th after a long illness")
  ) == "1926-12-20"
  expect filed(
    each(
      "On Friday the first of a series of dances will be held",
      "On Friday the 21st annual ball was held",
    )
  ) == "1926-12-31? 1927-01-07?"
  expect filed("It was held Friday the 21st of that month") == "no date"
}

const joining_words = """
  about above across after against along among around as before behind below beside between beyond
  by despite down during except following for from in inside into near off on opposite out outside
  over past since through throughout till to toward under until up upon with within without although
  and because but if nor once or provided so that though unless when whenever where whereas whether
  while yet
  """

test "a day with no month is read before any mark, preposition or conjunction as it is before at" (
  number: time.Day,
  weekday: Weekday,
  day: u16,
) {
  published = printed_on(day)
  var ordinals: List<Text> = ["{number}th"]
  if number > 12 { ordinals.push(ordinal_in_words(number)) }
  endings = joining_words.words().map(word => " {word} them.")
    + ["", ".", ", they say.", "; so.", " (wet).", "—all come.", "--all come.", " - all come."]
  lead = ["It is", "It was held", "It will be held"][day % 3]
  for ordinal in ordinals {
    forms: List<(Text, Text)> = [
      ("{weekday.title} the {ordinal}", "{weekday.title} the {number}th"),
      ("{weekday.title} evening, the {ordinal}", "{weekday.title} the {number}th"),
      ("{weekday.title}, {ordinal}", "{weekday.title} the {number}th"),
      ("on the {ordinal}", "on the {number}th"),
      ("last month on the {ordinal}", "the {number}th of last month"),
      ("on the 1st and {number}th", "on the 1st and {number}th"),
      ("Monday to {weekday.title} the {ordinal}", "Monday to {weekday.title} the {number}th"),
    ]

    for (words, plain) in forms {
      expected = filed("{lead} {plain} at noon.", published)
      has_weekday = words.contains(weekday.title)
      for ending in endings + if has_weekday { [" of pneumonia."] } else { [] } {
        sentence = "{lead} {words}{ending}"
        expect (sentence, filed(sentence, published)) == (sentence, expected)
      }

      if has_weekday {
        expect highlighted("{lead} {words} under them.", published) == [words]
      }
    }
  }
}
