import time { Date }
import ./when { When }

fn brief(when: When) -> Text {
  match when {
    :day(date) => "{date}"
    :week(monday) => "week {monday}"
    :month(month) => "{month}"
    :year(year) => "{year}"
  }
}

// Gives each phrase and its dates, with a question mark if it's uncertain. The usual publication
// day is a Thursday.
fn read(text: Str, published: Str = "1927-01-06") -> Text {
  date = Date.parse(published) else panic("that isn't a date")
  described = find(text).map(phrase => {
    dated = dating.resolve(phrase.meaning, date)
    mark = if dated.is_uncertain() { "?" } else { "" }
    "{text[phrase.start..phrase.end]} = {dated.readings.map(when => brief(when)).join(" ")}{mark}"
  })

  described.join("; ")
}

test "days near publication" {
  expect read("Yesterday's fire") == "Yesterday = 1927-01-05"
  expect read("It opens TO-MORROW, not to-night.")
    == "TO-MORROW = 1927-01-07; to-night = 1927-01-06"
  expect read("this evening, as last night") == "this evening = 1927-01-06; last night = 1927-01-05"
  expect read("the day before yesterday") == "the day before yesterday = 1927-01-04"
  expect read("day after tomorrow") == "day after tomorrow = 1927-01-08"
}

test "weekdays" {
  expect read("He left last Friday.") == "last Friday = 1926-12-31"
  expect read("on Tuesday evening next, at 8") == "Tuesday evening next = 1927-01-11"
  expect read("next Friday") == "next Friday = 1927-01-07 1927-01-14?"
  expect read("this coming Friday") == "this coming Friday = 1927-01-07"
  expect read("a dance on Monday") == "Monday = 1927-01-03 1927-01-10?"
  expect read("on Monday next door") == "Monday = 1927-01-03 1927-01-10?"
  expect read("next Monday and Tuesday")
    == "next Monday and Tuesday = 1927-01-10; next Monday and Tuesday = 1927-01-11"
}

test "words that only look like dates" {
  expect read(
    each(
      "every Tuesday and Friday",
      "on Tuesdays",
      "the Sunday school",
      "Good Friday",
      "the following Monday",
      "the Friday before Christmas",
      "his last Sunday in the parish",
      "the last night of the fair",
    )
  ) == ""
}

test "a phrase doesn't run across a sentence or a paragraph" {
  expect read("He came last. Friday was wet.") == "Friday = 1926-12-31 1927-01-07?"
  expect read("Home at last\nFriday was wet.") == "Friday = 1926-12-31 1927-01-07?"
}

test "a phrase's place is right after letters of several bytes" {
  expect read("“Café Zoë” closed—yesterday") == "yesterday = 1927-01-05"
}
