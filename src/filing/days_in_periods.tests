// A day just after its week or its month: "last week, on Tuesday", "last month on the 3rd".
import time
import ../when { Weekday }
import ./helpers { filed, highlighted, printed_on }

test "a day after its week or its month is in it" {
  expect filed("It happened last week, on Tuesday") == "1926-12-28"
  expect filed("It happened last month on the 3rd") == "1926-12-03"
}

test "a day is dated the same after its week or month and on, as before of" (
  first: Weekday,
  second: Weekday,
  number: time.Day,
  day: u16,
) {
  published = printed_on(day)
  days: List<(Text, Text)> = [
    (first.title, "week"),
    ("{first.title} evening", "week"),
    ("{first.title} and {second.title}", "week"),
    ("the {number}th", "month"),
    ("{first.title} the {number}th", "month"),
    ("the {1 + number % 20}th and {22 + number % 9}th", "month"),
    ("the {1 + number % 20}th to the {22 + number % 9}th", "month"),
  ]

  for (words, unit) in days {
    for which in ["last _", "this _", "next _", "the _ before last"] {
      stretch = which.replace("_", unit)
      for link in [" on ", ", on "] {
        sentence = "It is {stretch}{link}{words}, they say."
        expect filed(sentence, published) == filed("It is {words} of {stretch}.", published)
        expect highlighted(sentence, published) == ["{stretch}{link}{words}"]
      }
    }
  }
}

test "a week or a month stays vague before a day that isn't in it" {
  expect filed("It fell last month on the 3rd floor.") == "1926-12"
  expect filed("He spoke last week, on Sunday school work.") == "week 1926-12-27"
  expect filed("He came last month, on the 3rd of March he leaves.")
    == "1926-03-03? 1926-12 1927-03-03?"
  expect filed(
    each(
      "He came last week, on Tuesday next he leaves.",
      "He came last week, on Tuesday of next week he leaves.",
      "He came last week, on Tuesday, Jan. 11, he leaves.",
    )
  ) == "1927-01-11 week 1926-12-27"
  expect filed("It met Tuesday, next week, on Friday, it meets.") == "1927-01-04 1927-01-14"
}
