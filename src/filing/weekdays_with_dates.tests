// What may stand between a weekday and its own date: brackets, times of day, "on" or a dash.
import time
import ../samples { story_of }
import ../when { Weekday }
import ./helpers {
  Style, after, dates_near, filed, from_to, highlighted, on_days, printed_on, ways_to_write,
}

test "a date in brackets is that of the weekday before it" {
  expect filed("The dance will be held Friday (Jan. 21).") == "1927-01-21"
}

test "a weekday's date is the same in brackets as after a comma" (
  start: u8,
  weekday: Weekday,
  day: u16,
) {
  published = printed_on(day)
  date = after(published, Int(start) - 128)
  for name in [weekday.title, when.weekday_name(date)] {
    for names in ways_to_write([date]) {
      for lead in ["It is", "It was held", "It will be held on", "It is next"] {
        expect filed("{lead} {name} evening ({names[0]}) at the hall.", published)
          == filed("{lead} {name} evening, {names[0]}, at the hall.", published)
      }
    }
  }

  expect filed("He died Monday (March 4 is the sale).") == "1926-03-04? 1927-01-03 1927-03-04?"
}

test "a weekday in brackets goes with today or tomorrow" {
  expect filed("The dance is tomorrow (Friday)") == "1927-01-07"
  expect filed("The dance is this (Thursday) evening") == "1927-01-06"
  expect filed("The dance is tomorrow (Saturday)") == "1927-01-07? 1927-01-08?"
}

// Words with a place for a weekday, and how many days from publication they are.
const nearby_days: [(Str, Int)] = [
  ("today (_)", 0),
  ("to-night (_)", 0),
  ("this (_) evening", 0),
  ("this morning (_)", 0),
  ("tomorrow (_)", 1),
  ("tomorrow evening (_)", 1),
  ("tomorrow (_ night)", 1),
  ("yesterday (_)", -1),
  ("last night (_)", -1),
  ("the day after tomorrow (_)", 2),
]

test "a weekday in brackets after a nearby day is checked as it is beside that day's date" (
  weekday: Weekday,
  day: u16,
) {
  published = printed_on(day)
  for (frame, days) in nearby_days {
    date = after(published, days)
    for name in [weekday.title, when.weekday_name(date)] {
      words = frame.replace("_", name)
      in_full = "{name}, {when.month_name(date.month)} {date.day}, {date.year}"
      for lead in ["It is", "It is about", "It was held"] {
        expect filed("{lead} {words}.", published) == filed("{lead} {in_full}.", published)
      }

      expect highlighted("It is {words}.", published) == [words]
    }
  }

  expect filed("It is a week from tomorrow (Friday).") == "1927-01-14"
  expect filed("It is today (Monday is shut).") == "1927-01-03? 1927-01-06 1927-01-10?"
}

test "an hour doesn't part a weekday from its date" {
  expect filed("The meeting will be held Friday at 8 p.m., Jan. 21") == "1927-01-21"
}

test "times of day or a dash don't part a weekday from its date" {
  words = each(
    "Friday afternoon and evening, Jan. 21",
    "Friday eve., Jan. 21",
    "Friday p.m., Jan. 21",
    "Friday at 8 p.m. on Jan. 21",
    "Friday - Jan. 21",
  )
  expect filed("It will be held {words}") == "1927-01-21"
  expect highlighted("It will be held {words}") == [words]
  expect filed("It will be held Friday afternoon and evening, Jan. 20") == "1927-01-20? 1927-01-21?"
  expect filed("It will be held Friday and on Jan. 21") == "1927-01-07 1927-01-21"
}

test "times of day don't part a weekday from a day with no month" {
  words = "Friday afternoon and evening, the 21st"
  sentence = "The dance will be held {words}, under the auspices of the Grange."
  expect filed(sentence) == "1927-01-21" and highlighted(sentence) == [words]
}

test "weekdays that each have an hour pair with their dates" {
  expect filed("It will be held Friday at 8 p.m. and Saturday at 2 p.m., Jan. 21 and 22.")
    == "1927-01-21 1927-01-22"
  expect filed("He died Monday at 3, and Friday at 2, Jan. 14, is the service.")
    == "1927-01-03 1927-01-14"
}

// Each has its own punctuation, and "_" for the hour.
const hours: [Str] = [
  " at _ p.m.,",
  " at _ P. M.",
  ", at _ a.m.,",
  ", _ pm,",
  " at _am,",
  " at _,",
  " at _:30,",
  ", _:15,",
  " at _.30 p.m.,",
  " at _ o'clock,",
  " evening at eight o’clock,",
  " at half past _,",
  " at _ o'clock in the evening,",
  " at seven-thirty,",
  " at noon,",
  " at midnight",
  " at about _ p.m.,",
  " at _ o'clock sharp,",
]

// These can be listed, as in "morning, at noon and 7:30".
table TimeOfDay | text: Str {
  morning       | "morning"
  evening       | "evening"
  eve           | "eve."
  letters       | "p.m."
  capitals      | "A. M."
  in_the        | "in the afternoon"
  at_night      | "at night"
  hour          | "at 8"
  minutes       | "7:30"
  noon          | "at noon"
  clock         | "at two o'clock"
  two_hours     | "at 2 and 8 p.m."
  from_to       | "from 2 to 5"
  dashed        | "2-5 p.m."
  between       | "between 7 and 9 o'clock"
  to_midnight   | "from 8 p.m. until midnight"
}

test "with any hour or times of day between them, weekdays and dates are as they are side by side" (
  hour: u8,
  first_time: TimeOfDay,
  other_times: List<TimeOfDay>,
  start: u8,
  gap: u8,
  weekday: Weekday,
  day: u16,
) {
  published = printed_on(day)
  dates = dates_near(published, start, [gap])
  (first, last) = (when.weekday_name(dates[0]), when.weekday_name(dates[1]))
  single = ways_to_write(dates[..1])[start % 3][0]
  both = ways_to_write(dates)[gap % 3]
  closing = "{when.month_name(dates[1].month)} {dates[1].day}"
  phrases: List<Text> = [
    "{first}_ {single}",
    "{weekday.title}_ {single}",
    "{weekday.title}_ the {dates[0].day}th",
    "{first}_ ({single})",
    "{first} and {last}_ {both.join(" and ")}",
    "{first} to {last}_ {both.join(" to ")}",
    "{single} to {last}_ {closing}, {dates[1].year}",
  ]

  times = ([first_time] + other_times.first_items(2)).map(time => Text(time.text))
  var lists: List<Text> = [" and ", " & ", " or ", ", "].map(link => times.join(link))
  if times.size > 1 {
    lists += [Style.commas.list(times), Style.all_commas.list(times)]
  }

  listed = lists.flat_map(list => [",", " on", ", on"].map(ending => " {list}{ending}"))
  for between in hours.map(way => way.replace("_", "{1 + hour % 12}")) + listed {
    for phrase in phrases {
      sentence = "It will be held {phrase.replace("_", between)}."
      expect (sentence, filed(sentence, published))
        == (sentence, filed("It will be held {phrase.replace("_", ",")}.", published))
      expect highlighted(sentence, published).any(words => words.contains(between))
    }
  }

  // Each weekday may have times of its own.
  for list in lists {
    for ending in [",", " on", ", on"] {
      sentence = "It is {first} {list} and {last} {list}{ending} {both.join(" and ")}."
      expect filed(sentence, published) == on_days(dates, is_certain: true)
    }
  }
}

test "more than an hour does part a weekday from a date" {
  expect filed(
    each(
      "It will be held Friday at 8. Jan. 21 is the ball.",
      "It will be held Friday at 8 p.m. and Jan. 21.",
      "It will be held Friday at 8 Elm Street, Jan. 21 being taken.",
      "It will be held Friday at 8 p.m. The 21st of January is the ball.",
    )
  ) == "1927-01-07 1927-01-21"
}

test "more than times of day does part a weekday from a date" {
  expect filed(
    each(
      "It will be held Friday and at noon on Jan. 21.",
      "It will be held Friday evening, and at noon on Jan. 21.",
      "It will be held Friday evening and on Jan. 21.",
      "It will be held Friday evening at the hall on Jan. 21.",
      "It will be held Friday eve. On Jan. 21 is the ball.",
      "It will be held Friday at 8 p.m. On Jan. 21 is the ball.",
    )
  ) == "1927-01-07 1927-01-21"
  expect filed("It will be held Friday at 8 on the {each("3rd floor", "2nd and 3rd floors")}.")
    == "1927-01-07"
  expect filed("He will speak Friday on the 14th of the amendments.") == "1927-01-07"
}

test "across a dash, a weekday goes with a date just when it fits" (
  start: u16,
  weekday: Weekday,
  day: u16,
) {
  published = printed_on(day)
  date = after(published, start % 732 - 366)
  written = ways_to_write([date])[start % 3][0]
  for name in [weekday.title, when.weekday_name(date)] {
    for words in [written, "{written}, {date.year}"] {
      for lead in ["It is", "It was held", "It will be held", "He was born", "It is next"] {
        side_by_side = story_of("{lead} {name}, {words}.", published)
        fits = side_by_side.mentions[0].dating.flaws.is_empty()
        for time in ["", " evening", " at 8 p.m."] {
          expected = filed("{lead} {name}{time}{if fits { "," } else { ";" }} {words}.", published)
          for dash in [" - ", "-", "–", " — ", "—", "--"] {
            sentence = "{lead} {name}{time}{dash}{words}."
            expect (sentence, filed(sentence, published)) == (sentence, expected)
          }
        }
      }
    }
  }
}
