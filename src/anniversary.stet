// The same week of the calendar, a number of years ago.
import time { Date }
import ./when { When, date_title, month_name }

// The ages that the column looks back to.
const column_years: [u8] = [25, 50, 100]

// The days from `first` to `last`, whose anniversaries fall in one week.
pub data Anniversary { years_ago: u8, first: Date, last: Date }

// Looks back from the seven days that begin at `start`. It's none if that's off the calendar.
pub fn Anniversary.of(start: Date, years_ago: u8) -> Anniversary? {
  claim if years_ago < start.year < 9999 { result is not none }

  // Each week ends just where the next begins, so a past leap day can't fall between two columns.
  claim if result is some(week) and start.plus_days(7) is some(next_start) {
    week.first == same_day(start, years_ago)
      and same_day(next_start, years_ago) is some(next)
      and time.days_between(week.last, next) == 1
  }

  first = try same_day(start, years_ago)
  next_first = try same_day(try start.plus_days(7), years_ago)
  Anniversary { years_ago, first, last: try next_first.plus_days(-1) }
}

// The anniversaries for the column whose week begins on `monday`.
pub fn of_column(monday: Date) -> List<Anniversary> {
  column_years.filter_map(years => Anniversary.of(monday, years))
}

// A week that begins on 29 February begins on 1 March in a year that has no such day.
fn same_day(date: Date, years_ago: u8) -> Date? {
  claim if Date.of(date.year - Int(years_ago), date.month, date.day) is some(same) {
    result == same
  }

  year = date.year - Int(years_ago)
  Date.of(year, date.month, date.day) else Date.of(year, 3, 1)
}

// A whole month or year is too vague to belong to one week.
pub fn Anniversary.includes(self, when: When) -> Bool {
  claim result == match when {
    :day(date) => time.days_between(@first, date) >= 0 and time.days_between(date, @last) >= 0
    :week(monday) =>
      time.days_between(@first, monday) >= -6 and time.days_between(monday, @last) >= 0
    :month(_) | :year(_) => false
  }

  when is :day(_) | :week(_) and @touches(when)
}

pub fn Anniversary.touches(self, when: When) -> Bool {
  claim if when is :month(month) {
    result
      == (@first.year_month().months_until(month) >= 0
        and month.months_until(@last.year_month()) >= 0)
  }

  when.first_day() <= @last and @first <= when.last_day()
}

pub fn Anniversary.title(self) -> Text { "{@years_ago} years ago: {@dates()}" }

fn Anniversary.dates(self) -> Text {
  from = if @first.year != @last.year {
    "{date_title(@first)} "
  } else if @first.month != @last.month {
    "{@first.day} {month_name(@first.month)} "
  } else {
    return "{@first.day}–{date_title(@last)}"
  }

  "{from}– {date_title(@last)}"
}

fn dates_from(start: Str, years_ago: u8) -> Text? {
  (try Anniversary.of(try Date.parse(start), years_ago)).dates()
}

expect dates_from("2027-01-04", 100) == "4–10 January 1927"
expect dates_from("2026-12-28", 50) == "28 December 1976 – 3 January 1977"
expect dates_from("0090-01-02", 100) == none

test "a leap day in either year belongs to exactly one week" {
  expect dates_from("2026-02-23", 50) == "23 February – 1 March 1976"
  expect dates_from("2021-02-22", 25) == "22–29 February 1996"
  expect dates_from("2016-02-22", 25) == "22–28 February 1991"
  expect dates_from("2016-02-29", 25) == "1–6 March 1991"
}
