// The year that goes with a date: "March 4, 1851", "in 1851, on March 4", "of the past year".
import time { Date }
import ../samples { story_of }
import ../when { Weekday }
import ./helpers { Style, after, dates_near, filed, printed_on, ways_to_name }

test "an old date keeps its year" {
  expect filed(
    each(
      "He was born on March 4 in 1851.",
      "He was born on March 4 in the year 1851.",
      "He was born on the 4th day of March, A. D. 1851.",
    )
  ) == "1851-03-04"
  expect filed("It was on December 20 of last year.") == "1926-12-20"
}

expect filed("He was born the 4th of Dec. A. D. 1851.") == "1851-12-04"

test "the year at the end of a list dates all of it" {
  expect filed("It rained in March, April, and May of 1902.") == "1902-03 1902-04 1902-05"
  expect filed("It rained in May and June in 1902.") == "1902-05 1902-06"
  expect filed("It was Friday, March 7, and Saturday, March 8, 1851.") == "1851-03-07 1851-03-08"
  expect filed("He was born on March 4 or 5, 1851.") == "1851-03-04? 1851-03-05?"
  expect filed("It ran from January the 1st to January the 3rd, 1900.")
    == "1900-01-01 1900-01-02 1900-01-03"
  expect filed("It rained from March to June of that year.") == "no date"
}

test "a year that belongs to something else leaves a date alone" {
  expect filed("He died January 3, and March 4, 1851, was his birthday.") == "1851-03-04 1927-01-03"
  expect filed("There were 3 fires in December and 4 in 1902.") == "1902 1926-12"
  expect filed("It met January 5 and 4 of last year's officers left.") == "1926 1927-01-05"
  expect filed("He married May in 1902.") == "1902"
  expect filed("He spoke on January 3 in last year's hall.") == "1926 1927-01-03"
  expect filed("He died on January 3, the same year as his wife.") == "1927-01-03"
  expect filed("On January 3 the next year's work begins.") == "1927-01-03"
  expect filed("'It was January 3' 20 men said.") == "1927-01-03"
  expect filed("It was held on the 3rd, 1200 sheep being sold.") == "1927-01-03"
}

test "a date that's given a year is in that year, whenever it's printed" (
  old_day: u16,
  gap: u8,
  gaps: List<u8>,
  style: Style,
  day: u16,
) {
  dates = dates_near(after(printed_on(old_day), -40_000), 0, [gap] + gaps)
  year = dates[dates.size - 1].year
  for (words, expected) in ways_to_name(dates, style) {
    for link in [
      ", ",
      " of ",
      " in ",
      ", in ",
      " in the year ",
      " of the year ",
      ", A. D. ",
      " A.D., ",
      ", in the year of our Lord ",
    ] {
      expect filed("It was {words}{link}{year}, they say.", printed_on(day)) == expected
    }
  }
}

test "a date just after a year may be in that year" {
  expect filed("In 1851, on March 4, he was born.") == "1851 1851-03-04? 1927-03-04?"
  expect filed("The firm, founded in 1880, on January 3 opened a store.")
    == "1880 1880-01-03? 1927-01-03?"
  expect filed("He came here in 1880, and on January 3 he died.") == "1880 1927-01-03"
}

test "a year before a span reaches all of it, and one that changes nothing casts no doubt" {
  expect filed(
    each("In 1851, on March 4-6, it rained.", "In 1851 on March 4 to March 6 it rained.")
  ) == "1851 1851-03-04? 1851-03-05? 1851-03-06? 1927-03-04? 1927-03-05? 1927-03-06?"
  expect filed("Last year, on March 4, it rained.") == "1926 1926-03-04? 1927-03-04?"
  expect filed("In 1927, on March 4, it opens.") == "1927 1927-03-04"
  expect filed("Founded in 1880, on March 4, 1902, it shut.") == "1880 1902-03-04"
  expect filed("Founded in 1880, on December 20 last it shut.") == "1880 1926-12-20"
  expect filed("He paid $1500 on January 3.") == "1927-01-03"
}

test "after a year and on, a date is both in that year and where it would be, and uncertain" (
  old_day: u16,
  day: u16,
) {
  published = printed_on(day)
  date = after(printed_on(old_day), -70_000)
  month = when.month_name(date.month)
  years_ago = published.year - date.year
  for year in ["In {date.year}", "In May of {date.year}", "Just {years_ago} years ago,"] {
    for words in [
      "{month} {date.day}",
      "the {date.day}th of {month}",
      "{when.weekday_name(date)}, {month} {date.day}",
    ] {
      usual = story_of("On {words}, he came.", published).shelves()
      for link in [" on ", ", on "] {
        story = story_of("{year}{link}{words}, he came.".replace(",,", ","), published)
        dates = usual + [:dated(:day(date))]
        expect Set.of(story.shelves()) == Set.of(dates + story_of(year, published).shelves())
        expect dates.all(shelf => story.is_uncertain_on(shelf))
      }

      for link in [", and on ", "; on ", ". On ", ", "] {
        // A year that opens the date's own sentence would reach it.
        before = if link == ". On " { "" } else { "We hear that " }
        story = story_of("{before}{year} he left{link}{words}, he came.", published)
        expect Set.of(story.shelves()) == Set.of(usual + story_of(year, published).shelves())
      }
    }
  }
}

test "the past, the coming or the current year or week places its date" {
  expect filed("It was on March 4 of the past year.") == "1926-03-04"
  expect filed("It is on December 20 of the coming year.") == "1927-12-20"
  expect filed("It is on December 20 of the current year.") == "1927-12-20"
  expect filed("He died Tuesday of the past week.") == "1926-12-28? 1927-01-04?"
}

test "a date of the past year or week is never ahead, and one of the coming is never behind" (
  date: Date,
  weekday: Weekday,
  day: u16,
) {
  published = printed_on(day)
  month = when.month_name(date.month)
  dates: List<(Text, Text)> = [
    ("{month} {min(date.day, 28)}", "year"),
    ("the month of {month}", "year"),
    ("{weekday.title}", "week"),
    ("{weekday.title} evening", "week"),
  ]

  for (words, unit) in dates {
    for which in ["the past", "this past", "the coming", "this coming"] {
      timing: when.Timing = if which.ends_with("past") { :later_report } else { :advance_notice }
      for shelf in story_of("It is {words} of {which} {unit}.", published).shelves() {
        expect shelf is :dated(found) and found.timing(published) == timing
      }
    }

    expect filed("It is {words} of the current {unit}.", published)
      == filed("It is {words} of this {unit}.", published)
  }
}
