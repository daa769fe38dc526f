// Days, months and years that are counted from some other event: "March 4 of that year".
import time { Date }
import ../samples { story_of }
import ../when { Weekday }
import ./helpers {
  Style, dates_near, filed, highlighted, ordinal_in_words, printed_on, ways_to_name, ways_to_write,
}

test "a year that isn't spelled out isn't guessed at" {
  expect filed("He came here in 1880 and was married on March 4 of that year.") == "1880"
  expect filed("He was born on March 4, '51.") == "no date"
}

test "a year that's counted from another event gives no date, however it's worded" {
  expect filed(
    each(
      "He wed on March 4 the following year.",
      "He wed in March of that same year.",
      "He wed on March 4 in the year of the flood.",
      "He wed on March 4 in the year 51.",
      "He wed on the 4th in that year.",
      "He wed on Friday and Saturday, the 14th and 15th, '51.",
    )
  ) == "no date"
  expect filed("He wed on the 4th in 1851.") == "1851"
}

test "a date in a year that can't be known gives nothing, and hides nothing else" (
  start: u8,
  gap: u8,
  gaps: List<u8>,
  style: Style,
  day: u16,
) {
  published = printed_on(day)
  var years: List<Text> = [", '51", " ’05", " of '51", " in '51", " in the year ‘51"]
  for which in ["that", "the same", "the following", "the next", "the previous"] {
    years += [" of {which} year", " in {which} year"]
  }

  for (words, _) in ways_to_name(dates_near(published, start, [gap] + gaps), style) {
    for year in years {
      expect highlighted("It was {words}{year}, he said yesterday.", published) == ["yesterday"]
    }
  }
}

test "a date after a year that's counted from another event isn't certain in the paper's" (
  start: u8,
  gap: u8,
  day: u16,
) {
  published = printed_on(day)
  dates = dates_near(published, start, [gap])
  [first, last] = ways_to_write(dates)[2] else panic("it has two dates")
  weekday = when.weekday_name(dates[0])
  for year in [
    "the following year", "the next year", "the same year", "that year", "the year before",
  ] {
    for words in [
      first,
      "{weekday}, {first}",
      "{weekday} - {first}",
      "the {dates[0].day}th",
      "{first} and {last}",
      "{first} to {last}",
    ] {
      for link in [" on ", ", on "] {
        expect highlighted("He died {year}{link}{words}, we heard yesterday.", published)
          == ["yesterday"]
      }
    }

    story = story_of("Then {year} he died on {first}.", published)
    expect story.shelves() == story_of("He died on {first}.", published).shelves()
    expect story.shelves().all(shelf => story.is_uncertain_on(shelf))
  }

  expect filed("He died the following year on Jan. 4, 1903.") == "1903-01-04"
}

test "a day that's counted from another event isn't counted from the paper" {
  expect filed(
    each(
      "He came in 1880 and died on Tuesday of that week.",
      "He came in 1880 and wed the following March 4.",
      "He came in 1880 and wed the previous December.",
    )
  ) == "1880"
  expect filed("It meets on the 1st Monday in March.") == "1927-03"
}

test "a day or a month that's counted from another event gives nothing, and hides nothing else" (
  date: Date,
  weekday: Weekday,
  day: u16,
) {
  month = when.month_name(date.month)
  var phrases = ["1st", "2d", "3rd", "4th", "5th"].map(nth => "the {nth} {weekday.title}")
  for other in ["the following", "the previous", "the preceding", "the same"] {
    phrases += ["{other} {month}", "{other} {month} {date.day}", "{other} {weekday.title}"]
  }

  for other in ["that", "the following", "the previous", "the same", "that same", "the next"] {
    for more in ["", " and Monday", " to Monday"] {
      phrases += ["{weekday.title}{more} of {other} week", "{weekday.title}{more} in {other} week"]
    }
  }

  for phrase in phrases {
    expect highlighted("He died {phrase}, we heard yesterday.", printed_on(day)) == ["yesterday"]
  }
}

test "a date keeps its own year or weekday after the following" {
  expect filed("He wed the following March 4, 1881.") == "1881-03-04"
  expect filed("It opens the following Monday, March 7.") == "1927-03-07"
  expect filed("It shuts in the days following March 4.") == "1927-03-04"
}

test "a day of a month or a year that's counted from another event gives no date" (
  number: time.Day,
  weekday: Weekday,
  day: u16,
) {
  for words in [
    "{weekday.title} the {number}th",
    "{weekday.title} the {ordinal_in_words(number)}",
    "{weekday.title}, {number}th",
    "{weekday.title} the {number}th and 31st",
    "{weekday.title} and Monday, the {number}th and 31st",
    "{weekday.title} the {number}th and Monday the 31st",
    "on the {number}th to the 31st",
    "on the {number}th",
    "on the {number}th and 31st",
  ] {
    for other in [
      "of that month",
      "in that month",
      "of the same month",
      "of the following month",
      "of the next month",
      "of the previous month",
      "of the month following",
      "of said month",
      "of every month",
      "of that week",
      "of that year",
    ] {
      sentence = "It was held {words} {other}, we heard yesterday."
      expect (sentence, highlighted(sentence, printed_on(day))) == (sentence, ["yesterday"])
    }
  }

  expect filed("It was held {weekday.title} the {number}th of 1902.", printed_on(day)) == "1902"
}
