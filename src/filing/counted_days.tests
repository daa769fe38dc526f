// Days that are counted from another day: "two days before yesterday", "Tuesday week".
import time { Date }
import ../samples { story_of }
import ../when { Weekday }
import ./helpers { after, filed, from_to, highlighted, moved_by, on_days, printed_on }

test "days before or after a day are counted from it" {
  expect filed("It was two days before yesterday") == "1927-01-03"
  expect highlighted("It was two days before yesterday") == ["two days before yesterday"]
  expect filed("It is due ten days after Jan. 3") == "1927-01-13"
  expect filed("It burned the night before last Tuesday") == "1926-12-27? 1927-01-03?"
}

test "days or weeks before or after any day are counted from each of its readings" (
  start: u16,
  count: u8,
  weekday: Weekday,
  day: u16,
) {
  published = printed_on(day)
  date = after(published, start % 366 - 183)
  words = "{when.month_name(date.month)} {min(date.day, 28)}"
  days: List<Text> = [
    "yesterday",
    "tomorrow",
    "today ({weekday.title})",
    weekday.title,
    "last {weekday.title}",
    "next {weekday.title}",
    "{weekday.title} of last week",
    "a week ago {weekday.title}",
    "the 3rd of last month",
    words,
    "last {words}",
    "{weekday.title}, {words}",
    "{words}, 1851",
    "{words}, fifty years ago",
  ]

  lengths: List<(Text, Int)> = [
    ("{2 + count % 99} days", 2 + count % 99),
    ("{2 + count % 9} weeks", 7 * (2 + count % 9)),
    ("a fortnight", 14),
    ("the day", 1),
    ("the night", 1),
  ]

  lead = each("It is", "It was")
  for named in days {
    for (length, size) in lengths {
      for (side, sign) in [("before", -1), ("after", 1)] {
        sentence = "{lead} {length} {side} {named}."
        expect filed(sentence, published) == moved_by(sign * size, "{lead} {named}.", published)
        expect highlighted(sentence, published) == ["{length} {side} {named}"]
      }
    }
  }
}

test "nothing is counted from an event, a vague time or a rate" {
  for words in ["Monday's fire", "yesterday morning's fire", "last Tuesday’s fire", "last week"] {
    for length in ["two days after", "the night before"] {
      if words == "last week" and length == "the night before" { continue }  // It's "before last".
      expect filed("It is {length} {words}.") == filed("It is {words}.")
    }
  }

  expect filed(each("It is $5 a day after Jan. 3.", "They work eight hours a day after Jan. 3."))
    == "1927-01-03"
}

test "the words around a count of days bear on it" {
  expect filed("It is about ten days after Jan. 3.") == "1927-01-12? 1927-01-13? 1927-01-14?"
  expect filed("It is a year and two days after Jan. 3.") == "1927-01-05?"
  expect filed("It is two to three days after Jan. 3.") == "1927-01-05? 1927-01-06? 1927-01-07?"
  expect filed("It is put off to {each("the day", "one day")} after Jan. 10.") == "1927-01-11"
  expect filed("It is shut for ten days after Jan. 3.") == "1927-01-03? 1927-01-13?"
  expect filed("He died two days before Friday.") == "1926-12-29? 1927-01-05?"
  expect filed("It is shut from two days before Jan. 10 to {each("Jan. 12", "12")}.")
    == from_to("1927-01-08", "1927-01-12")
  expect filed("It is shut from Jan. 3 to two days after Jan. 10.") == "1927-01-03 1927-01-12"
}

test "Tuesday week, and a week next Tuesday, are a week beyond Tuesday" {
  expect filed(each("He will come a week next Tuesday", "He will come Tuesday week"))
    == "1927-01-18"
  expect filed("He died Monday week") == "1926-12-27"
}

test "a weekday with week after it is a week further from publication, on each side" (
  weekday: Weekday,
  day: u16,
) {
  published = printed_on(day)
  verbs: List<(Text, List<Int>)> = [("It is", [-7, 7]), ("He died", [-7]), ("He will come", [7])]
  for (verb, from_today) in verbs {
    for which in ["", "last ", "next ", "this "] {
      words = "{which}{weekday.title}"
      var dates = List<Date>()
      for reading in story_of("{verb} {words}.", published).mentions[0].dating.readings {
        date = reading.first_day()
        if date < published { dates.push(after(date, -7)) }
        if date > published { dates.push(after(date, 7)) }
        if date == published { dates += from_today.map(days => after(date, days)) }
      }

      expect filed("{verb} {words} week.", published) == on_days(dates, is_certain: dates.size == 1)
      expect highlighted("{verb} {words} week.", published) == ["{words} week"]
    }
  }
}

test "weeks just before next and a weekday are counted from it" (weekday: Weekday, day: u16) {
  published = printed_on(day)
  for (length, days) in [("a week", 7), ("three weeks", 21), ("a fortnight", 14)] {
    words = "{length} next {weekday.title}"
    expect filed("It is {words}.", published)
      == moved_by(days, "It is next {weekday.title}.", published)
    expect highlighted("It is {words}.", published) == [words]
  }
}

test "a week that belongs to something else moves no weekday" {
  expect filed(
    each(
      "He will come Tuesday weeks late.",
      "It will open Tuesday week days only.",
      "It will open Tuesday week-days only.",
      "It will open Tuesday week of Jan. 11.",
      "He leaves for a week next Tuesday.",
      "He gets $5 a week next Tuesday.",
    )
  ) == "1927-01-11"
  expect filed("He died Tuesday week before last.") == "1926-12-21"
}

test "Tuesday week goes with other words as Tuesday does" {
  expect filed("It will be held Monday and Tuesday week.") == "1927-01-17 1927-01-18"
  expect filed("It will be held Monday to Wednesday week.") == from_to("1927-01-17", "1927-01-19")
  expect filed("It is two days after next Tuesday week.") == "1927-01-20"
  expect filed("He died Monday week{each(" of pneumonia", "--at home", " - at home")}.")
    == "1926-12-27"
  expect filed("It is a week from Tuesday week.") == "1927-01-25"
  expect filed("It will open about next Tuesday week.") == "1927-01-18?"
}
