fn dated(meaning: Meaning, published: Str) -> Text {
  dating = resolve(meaning, Date.parse(published) else panic("that isn't a date"))
  dates = dating.readings.map(when => when.title()).join(", ")
  if dating.is_uncertain() { "{dates}?" } else { dates }
}

test "days are counted across month ends, year ends and leap days" {
  expect dated(:days_away(-1), "1927-03-01") == "Monday 28 February 1927"
  expect dated(:days_away(-1), "1928-03-01") == "Wednesday 29 February 1928"
  expect dated(:days_away(-1), "1900-03-01") == "Wednesday 28 February 1900"
  expect dated(:days_away(-1), "2000-03-01") == "Tuesday 29 February 2000"
  expect dated(:days_away(1), "1926-12-31") == "Saturday 1 January 1927"
  expect dated(:days_away(1), "9999-12-31") == ""
}

// 1927-01-06 was a Thursday.
test "last and next are uncertain only when the nearest such day is very near" {
  expect dated(:weekday(:friday, :last), "1927-01-06") == "Friday 31 December 1926"
  expect dated(:weekday(:thursday, :last), "1927-01-06") == "Thursday 30 December 1926"
  expect dated(:weekday(:tuesday, :next), "1927-01-06") == "Tuesday 11 January 1927"
  expect dated(:weekday(:tuesday, :last), "1927-01-06")
    == "Tuesday 28 December 1926, Tuesday 4 January 1927?"
  expect dated(:weekday(:saturday, :next), "1927-01-06")
    == "Saturday 8 January 1927, Saturday 15 January 1927?"
  expect dated(:weekday(:monday, :next), "1927-01-09")
    == "Monday 10 January 1927, Monday 17 January 1927?"
}

test "a weekday by itself may be on either side" {
  expect dated(:weekday(:monday, :unsaid), "1927-01-06")
    == "Monday 3 January 1927, Monday 10 January 1927?"
  expect dated(:weekday(:thursday, :unsaid), "1927-01-06")
    == "Thursday 30 December 1926, Thursday 6 January 1927, Thursday 13 January 1927?"
  expect dated(:weekday(:saturday, :this), "1927-01-06") == "Saturday 8 January 1927"
  expect dated(:weekday(:tuesday, :past), "1927-01-06") == "Tuesday 4 January 1927"
  expect dated(:weekday(:friday, :coming), "1927-01-06") == "Friday 7 January 1927"
}

test "a relative month or year stays vague" {
  expect dated(:month(:away(-1)), "1927-03-31") == "February 1927"
  expect dated(:month(:away(1)), "1926-12-31") == "January 1927"
  expect dated(:year(:away(-1)), "1927-01-06") == "1926"
  expect dated(:month(:of_year(3, :away(-1))), "1927-01-06") == "March 1926"
}

test "a month with no year is certain only when it's near" {
  expect dated(:month(:named(12, :unsaid)), "1927-01-06") == "December 1926"
  expect dated(:month(:named(1, :unsaid)), "1927-01-06") == "January 1927"
  expect dated(:month(:named(4, :unsaid)), "1927-01-06") == "April 1927"
  expect dated(:month(:named(5, :unsaid)), "1927-01-06") == "May 1926, May 1927?"
  expect dated(:month(:named(12, :this)), "1927-01-06") == "December 1926, December 1927?"
  expect dated(:month(:named(1, :last)), "1927-01-06") == "January 1926"
  expect dated(:month(:named(6, :next)), "1927-01-06") == "June 1927"
  expect dated(:month(:named(2, :next)), "1927-01-06") == "February 1927, February 1928?"
  expect dated(:month(:named(3, :last)), "1927-05-05") == "March 1926, March 1927?"
}

test "a day of a month" {
  expect dated(:date(3, :away(-1), none), "1927-01-06") == "Friday 3 December 1926"
  expect dated(:date(29, :away(-1), none), "1928-03-31") == "Wednesday 29 February 1928"
  expect dated(:date(3, :named(1, :unsaid), none), "1927-01-06") == "Monday 3 January 1927"
  expect dated(:date(9, :named(1, :last), none), "1927-01-06") == "Saturday 9 January 1926"
  expect dated(:date(29, :named(2, :unsaid), none), "1928-08-02") == "Wednesday 29 February 1928"
  expect dated(:date(4, :named(7, :unsaid), none), "1927-01-06")
    == "Sunday 4 July 1926, Monday 4 July 1927?"
}

test "a day that doesn't exist leaves only its month" {
  expect dated(:date(29, :away(-1), none), "1927-03-03") == "February 1927?"
  expect dated(:date(31, :of_year(4, :numbered(1926)), :monday), "1927-03-03") == "April 1926?"
}

test "a day with no month may be on either side" {
  expect dated(:bare_date(31, :unsaid, none), "1927-03-03")
    == "Monday 31 January 1927, Thursday 31 March 1927?"
  expect dated(:bare_date(3, :unsaid, none), "1927-03-03") == "Thursday 3 March 1927"
}

test "a weekday settles a date, or casts doubt on it" {
  expect dated(:date(4, :named(7, :unsaid), :monday), "1927-01-06") == "Monday 4 July 1927"
  expect dated(:bare_date(14, :unsaid, :friday), "1927-01-06") == "Friday 14 January 1927"
  expect dated(:date(15, :named(1, :unsaid), :friday), "1927-01-06")
    == "Friday 14 January 1927, Saturday 15 January 1927?"
}

test "no reading is given twice" (meaning: Meaning, published: Date) {
  readings = resolve(meaning, published).readings
  expect Set.of(readings).size == readings.size
}

// A plain model of the calendar, which shares nothing with the code that it checks.
fn day_after(date: Date) -> Date {
  is_leap = date.year % 4 == 0 and (date.year % 100 != 0 or date.year % 400 == 0)
  lengths = [31, if is_leap { 29 } else { 28 }, 31, 30, 31, 30, 31, 31, 30, 31, 30, 31]
  if date.day < lengths[date.month - 1] { return Date { ..date, day: date.day + 1 } }
  if date.month < 12 { return Date { ..date, month: date.month + 1, day: 1 } }
  Date { year: date.year + 1, month: 1, day: 1 }
}

test "a walk through the calendar agrees, day by day" {
  var date = Date { year: 1899, month: 1, day: 2 }, days = List<Date>()  // a Monday
  while date.year < 1905 {
    days.push(date)
    date = day_after(date)
  }

  for at in 7..days.size - 7 {
    expect resolve(:days_away(-1), days[at]).readings == [:day(days[at - 1])]
    for gap in 1..=7 {
      expect resolve(:weekday(Weekday.all[(at - gap) % 7], :last), days[at]).readings
        .has(:day(days[at - gap]))
      expect resolve(:weekday(Weekday.all[(at + gap) % 7], :next), days[at]).readings
        .has(:day(days[at + gap]))
    }
  }
}
