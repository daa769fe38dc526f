// Words that leave the dates as they are, but cast doubt on them: "about", "her" and "or".
import time
import ../samples { story_of }
import ../when { Weekday }
import ./helpers { Style, after, dates_near, filed, printed_on, ways_to_write }

test "a date after about is uncertain" {
  expect filed("It will open about the first of next month.") == "1927-02-01?"
  expect filed("It will open on or about March 1.") == "1927-03-01?"
  expect filed("They talk about yesterday's fire.") == "1927-01-05"
  expect filed("It will open about the middle of next month.") == "1927-02"
}

test "any day after about or around stays where it is, and is uncertain" (
  start: u8,
  weekday: Weekday,
  day: u16,
) {
  published = printed_on(day)
  date = after(published, Int(start) - 128)
  month = when.month_name(date.month)
  phrases: List<Text> = [
    "{month} {date.day}",
    "{month} {date.day}, {date.year}",
    "the {date.day}th of {month}",
    "the {date.day}th of next month",
    "the {date.day}th inst",
    "the {date.day}th of the month",
    "{weekday.title}, {month} {date.day}",
    "next {weekday.title}",
    "{weekday.title} of last week",
    "tomorrow",
  ]

  for phrase in phrases {
    shelves = story_of("It is on {phrase}.", published).shelves()
    for hedge in ["about", "around", "on or about"] {
      story = story_of("It is {hedge} {phrase}.", published)
      expect story.shelves() == shelves
      expect shelves.all(shelf => story.is_uncertain_on(shelf))
    }
  }
}

test "her doesn't hide a date" {
  expect filed("A party was given for her last Tuesday.") == "1926-12-28? 1927-01-04?"
  expect filed("Friends called on her last month.") == "1926-12?"
  expect filed("Friends called on her yesterday.") == "1927-01-05"
  expect filed(each("It was his last Sunday in the parish.", "It was the last night of the fair."))
    == "no date"
}

test "after her, last and next give the dates that they do after him, but uncertain" (
  weekday: Weekday,
  month: time.Month,
  day: u16,
) {
  published = printed_on(day)
  name = when.month_name(month)
  var phrases: List<Text> = ["last night", "last evening", "this last {weekday.title}"]
  for which in ["last", "next"] {
    for words in [
      "_ week",
      "_ weekend",
      "_ month",
      "_ year",
      "_ {name}",
      "_ {name} 4",
      "_ {weekday.title}",
      "_ {weekday.title} and Monday",
      "_ week on {weekday.title}",
      "{weekday.title} _",
      "{weekday.title} of _ week",
      "the third of _ month",
    ] {
      phrases.push(words.replace("_", which))
    }
  }

  for phrase in phrases {
    story = story_of("It is for her {phrase}.", published)
    expect story.shelves() == story_of("It is for him {phrase}.", published).shelves()
    expect story.shelves().all(shelf => story.is_uncertain_on(shelf))
  }
}

test "her doesn't hide this Friday" {
  expect filed("A party will be given for her this Friday.") == "1927-01-07"
}

test "after her, any other phrase is dated just as it is after him" (weekday: Weekday, day: u16) {
  published = printed_on(day)
  name = weekday.title
  for which in ["this", "this past", "this coming", "the coming", "on"] {
    for words in [name, "{name} and Monday", "{name} evening", "weekend", "week", "March 4"] {
      expect filed("It is for her {which} {words}.", published)
        == filed("It is for him {which} {words}.", published)
    }
  }
}

test "a choice of dates is under each one, and is uncertain" {
  expect filed(each("It is on March 4 or 5.", "It is on the 4th or 5th of March."))
    == "1927-03-04? 1927-03-05?"
  expect filed("It is today or tomorrow.") == "1927-01-06? 1927-01-07?"
  expect filed("It is in March or April.") == "1927-03? 1927-04?"
}

expect filed("It is Jan. 24, 25, Feb. 1 or 2.") == "1927-01-24? 1927-01-25? 1927-02-01? 1927-02-02?"

test "dates with or between them are where they'd be with and, but all uncertain" (
  start: u8,
  gap: u8,
  gaps: List<u8>,
  day: u16,
) {
  published = printed_on(day)
  dates = dates_near(published, start, [gap] + gaps)
  lists = ways_to_write(dates) + [
    dates.map(date => "{when.weekday_name(date)}, {when.month_name(date.month)} {date.day}"),
    dates.map(date => "next {when.weekday_name(date)}"),
    ["yesterday", "today", "tomorrow"],
    ["this week", "next week"],
    ["March", "April", "May"],
    ["March", "in April"],
    ["1851", "1852"],
    ["Jan. 10 to Jan. 12", "Jan. 17 to Jan. 19"],
  ]

  for items in lists {
    frame = if items[0] is "March" | "1851" { "It is in _." } else { "It is _." }
    shelves = story_of(frame.replace("_", Style.ands.list(items)), published).shelves()
    for list in [Style.choice.list(items), items.join(" or ")] {
      story = story_of(frame.replace("_", list), published)
      expect Set.of(story.shelves()) == Set.of(shelves)
      expect shelves.all(shelf => story.is_uncertain_on(shelf))
    }
  }
}

test "an or that offers no other date casts no doubt" {
  expect filed(each("Pay on Jan. 10 or be fined.", "Pay on or before Jan. 10.")) == "1927-01-10"
  expect filed("Pay on Jan. 10 or 20 cents is added.") == "1927-01-10"
}
