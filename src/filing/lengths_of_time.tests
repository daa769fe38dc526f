// Dates that a length of time moves: "a year ago Feb. 29", "thirty days from Jan. 3".
import time { Date }
import ../samples { story_of }
import ../when { Weekday }
import ./helpers { after, filed, from_to, on_days, printed_on }

test "a date that comes before its years ago is in that year" {
  expect filed("He died on March 4, fifty years ago.") == "1877-03-04"
  expect filed("He died in March two years ago.") == "1925-03"
  expect filed("It was December 3 years ago.") == "1923-12"
  expect filed("It was March 3 years ago.") == "1924"
  expect filed("It was Thursday, Jan. 4, ten years ago.") == "1917-01-04"
  expect filed("He died Tuesday a week ago.") == "1926-12-28"
}

test "a length of time moves a date just as far, whichever of them comes first" (
  start: u8,
  count: u8,
  weekday: Weekday,
  day: u16,
) {
  published = printed_on(day)
  first = after(published, Int(start) - 128)
  last = after(first, 1 + count % 20)
  (from, to) = (when.month_name(first.month), when.month_name(last.month))
  years = each("a year ago", "{2 + count % 99} years ago", "about fifty years ago")
  var pairs: List<(Text, Text)> = [
    ("{from} {first.day}", years),
    ("the {first.day}th of {from}", years),
    ("in {from}", years),
    ("last {from}", years),
    ("this week", years),
    ("today", years),
    (weekday.title, "two weeks ago"),
    ("yesterday", "a fortnight ago"),
  ]

  // If a span has only its ends, an "ago" before it may not be the last's. See README.md.
  if [first, last].all(end => (end.month, end.day) != (2, 29)) {
    pairs.push(("{from} {first.day} to {to} {last.day}", years))
  }

  for (date, length) in pairs {
    for link in [" ", ", "] {
      expect filed("It was {date}{link}{length}.", published)
        == filed("It was {length} {date}.", published)
    }
  }
}

test "a length of time that belongs to the next clause leaves a date alone" {
  expect filed("He died Jan. 3, ten years ago he was mayor.") == "1917 1927-01-03"
  expect filed("It fell on Jan. 3, fifty years ago today.") == "1877-01-06 1927-01-03"
  expect filed("He died Monday, three days ago.") == "1927-01-03"
  expect filed("He was born March 4, 1877, fifty years ago.") == "1877 1877-03-04"
}

test "a length of time doesn't take a date that it's compared with, or lose its own" {
  expect filed("Sales rose in December over a year ago.") == "1925? 1926-12 1926?"
  expect filed("It fell on Jan. 3 fifty years ago today.") == "1877-01-06 1927-01-03"
}

test "a leap day that's a year ago is that day" {
  expect filed("It was a year ago Feb. 29.", Date { year: 1929, month: 3, day: 7 }) == "1928-02-29"
  expect filed("It was a year ago Feb. 29.", Date { year: 1928, month: 3, day: 8 }) == "1927-02?"
}

test "a span that's a year ago has the days of its own February" {
  sentence = "It was a year ago Feb. 27 to March 1."
  expect filed(sentence, Date { year: 1929, month: 3, day: 7 })
    == "1928-02-27 1928-02-28 1928-02-29 1928-03-01"
  expect filed(sentence, Date { year: 1928, month: 3, day: 8 })
    == "1927-02-27 1927-02-28 1927-03-01"
  expect filed("It was a year ago Jan. 11 to Friday, Jan. 15.")
    == from_to("1926-01-11", "1926-01-15")
  expect filed("It was a year ago the 30th ult. to the 2nd inst.")
    == from_to("1925-12-30", "1926-01-02")
  expect filed("It runs a week from Jan. 10 to 14.") == from_to("1927-01-10", "1927-01-14")
}

test "a span that's some years ago is filed as if it gave that year" (
  year: u8,
  years_ago: u8,
  start: u8,
  length: u8,
) {
  // Around the end of February, since that's where years differ.
  published = Date { year: 1890 + year, month: 3, day: 7 }
  count = 2 + years_ago % 30
  first = after(Date { year: published.year - count, month: 2, day: 1 }, start % 32)
  last = after(first, 1 + length % 30)
  span = "{when.month_name(first.month)} {first.day} to {when.month_name(last.month)} {last.day}"
  expect filed("It was {count} years ago {span}.", published)
    == on_days(first.through(last), is_certain: true)
}

test "a length of time after a span reaches both of its ends, even if it has no others" {
  expect filed("It was Feb. 22 to Feb. 29, a year ago.", Date { year: 1928, month: 5, day: 3 })
    == "1927-02-22 1927-02?"
  expect filed("It was Jan. 10 to March 2, a year ago.") == "1926-01-10 1926-03-02"
}

test "a length of time can count from a date that has just gone by" {
  expect filed("Claims are due thirty days from Jan. 3.") == "1927-02-02"
}

test "days or weeks from a date are counted from wherever that date is by itself" (
  start: u16,
  count: u8,
  day: u16,
) {
  published = printed_on(day)
  date = after(published, start % 366 - 183)
  words = "{when.month_name(date.month)} {min(date.day, 28)}"
  alone = story_of("It is {words}.", published).mentions[0].dating
  length = 1 + count % 90
  for (unit, days) in [("days", 1), ("weeks", 7)] {
    ends = alone.readings.map(reading => after(reading.first_day(), length * days))
    expect filed("It is {length} {unit} from {words}.", published)
      == on_days(ends, is_certain: not alone.is_uncertain())
  }
}

test "the end of a longer length of time isn't certain" {
  expect filed("It was a year and two days ago.") == "1927-01-04?"
  expect filed("It was two years and three months ago.") == "1926-10?"
  expect filed("It was 2 1/2 years ago.") == "1925?"
}

test "whatever count runs on into a length of time, its date is uncertain" (
  first: u8,
  second: u8,
  day: u16,
) {
  published = printed_on(day)
  (large, small) = (2 + first % 40, 2 + second % 40)
  befores: List<Text> = [
    "{large} years and ",
    "{large} years, ",
    "{large} years ",
    "a month and ",
    "two thousand ",
    "a thousand and ",
    "{large} 1/",
    "{large}-",
    "{large}–",
  ]

  for unit in ["days", "weeks", "months"] {
    for direction in ["ago", "hence", "from today"] {
      length = "{small} {unit} {direction}"
      for before in befores {
        story = story_of("It is {before}{length}.", published)
        expect story.shelves() == story_of("It is {length}.", published).shelves()
        expect story.shelves().all(shelf => story.is_uncertain_on(shelf))
      }
    }
  }
}

test "a rate isn't a length of time" {
  expect filed("He is paid $5 a week from next Monday.") == "1927-01-10"
}

test "a rate begins on the day that it's from" (amount: u8, weekday: Weekday, day: u16) {
  published = printed_on(day)
  rates: List<Text> = [
    "${amount}",
    "${amount}.50",
    "{amount} cents",
    "ten dollars",
    "twice",
    "3 times",
  ]
  for rate in rates {
    for unit in ["day", "week", "month", "year"] {
      expect filed("It is {rate} a {unit} from next {weekday.title}.", published)
        == filed("It is from next {weekday.title}.", published)
    }
  }

  expect filed("It is at 8 a week from today.") == "1927-01-13"
  expect filed("It was $5 a year ago.") == "1926"
}
