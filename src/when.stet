// When something happened, with no more precision than the article gave.
import time { Date, Year, YearMonth }

// A week is known by its Monday.
pub type When = day(Date) | week(Date) | month(YearMonth) | year(Year)

pub table Weekday | title: Str {
  monday          | "Monday"
  tuesday         | "Tuesday"
  wednesday       | "Wednesday"
  thursday        | "Thursday"
  friday          | "Friday"
  saturday        | "Saturday"
  sunday          | "Sunday"
}

// From 1 for Monday to 7 for Sunday, as in `Date.weekday`.
pub fn Weekday.number(self) -> Int { Int(self) + 1 }

// From 1 to 7, since it's a week until the same weekday comes again.
pub fn Weekday.days_until(self, later: Weekday) -> Int {
  (later.number() - @number() - 1).floor_mod(7) + 1
}

pub fn When.first_day(self) -> Date {
  match self {
    :day(date) | :week(date) => date
    :month(month) => Date { year: month.year, month: month.month, day: 1 }
    :year(year) => Date { year, month: 1, day: 1 }
  }
}

pub fn When.last_day(self) -> Date {
  match self {
    :day(date) => date
    // The calendar ends in the middle of its last week.
    :week(monday) => monday.plus_days(6) else Date { year: 9999, month: 12, day: 31 }
    :month(month) => month.last_day()
    :year(year) => Date { year, month: 12, day: 31 }
  }
}

// How an article stands to something that it speaks of.
pub type Timing = advance_notice | at_the_time | later_report

pub fn When.timing(self, published: Date) -> Timing {
  claim if self is :day(date) {
    (result is :advance_notice) == (time.days_between(published, date) > 0)
      and (result is :later_report) == (time.days_between(published, date) < 0)
  }

  printed = published.day_number()
  if printed < @first_day().day_number() { return :advance_notice }
  if printed > @last_day().day_number() { :later_report } else { :at_the_time }
}

pub fn When.title(self) -> Text {
  match self {
    :day(date) => "{weekday_name(date)} {date_title(date)}"
    :week(monday) => "the week of {date_title(monday)}"
    :month(month) => "{month_name(month.month)} {month.year}"
    :year(year) => "{year}"
  }
}

pub fn weekday_name(date: Date) -> Str { Weekday.all[date.weekday() - 1].title }
pub fn month_name(month: time.Month) -> Str { time.month_names[month - 1] }
pub fn date_title(date: Date) -> Text { "{date.day} {month_name(date.month)} {date.year}" }

test "each kind has its span and its title" {
  date = Date { year: 1928, month: 2, day: 27 }
  whens: List<When> = [:day(date), :week(date), :month(date.year_month()), :year(1928)]
  expect whens.map(when => "{when.first_day()} {when.last_day()} {when.title()}") == [
    "1928-02-27 1928-02-27 Monday 27 February 1928",
    "1928-02-27 1928-03-04 the week of 27 February 1928",
    "1928-02-01 1928-02-29 February 1928",
    "1928-01-01 1928-12-31 1928",
  ]
}

test "an article printed during a month is neither ahead of it nor after it" {
  february: When = :month(YearMonth { year: 1928, month: 2 })
  timings = [(1, 31), (2, 1), (2, 29), (3, 1)].map(((month, day)) => {
    february.timing(Date.of(1928, month, day) else panic("that isn't a date"))
  })

  expect timings == [:advance_notice, :at_the_time, :at_the_time, :later_report]
}
