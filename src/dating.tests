fn dated(meaning: Meaning, published: Str) -> Text {
  dating = resolve(meaning, Date.parse(published) else panic("that isn't a date"))
  dates = dating.readings.map(when => when.title()).join(", ")
  if dating.is_uncertain { "{dates}?" } else { dates }
}

test "days are counted across month ends, year ends and leap days" {
  expect dated(:days_away(-1), "1927-03-01") == "Monday 28 February 1927"
  expect dated(:days_away(-1), "1928-03-01") == "Wednesday 29 February 1928"
  expect dated(:days_away(-1), "1900-03-01") == "Wednesday 28 February 1900"
  expect dated(:days_away(-1), "2000-03-01") == "Tuesday 29 February 2000"
  expect dated(:days_away(1), "1926-12-31") == "Saturday 1 January 1927"
  expect dated(:days_away(1), "9999-12-31") == ""
}

// 1927-01-06 was a Thursday.
test "last and next are uncertain only when the nearest such day is very near" {
  expect dated(:weekday(:friday, :last), "1927-01-06") == "Friday 31 December 1926"
  expect dated(:weekday(:thursday, :last), "1927-01-06") == "Thursday 30 December 1926"
  expect dated(:weekday(:tuesday, :next), "1927-01-06") == "Tuesday 11 January 1927"
  expect dated(:weekday(:tuesday, :last), "1927-01-06")
    == "Tuesday 28 December 1926, Tuesday 4 January 1927?"
  expect dated(:weekday(:saturday, :next), "1927-01-06")
    == "Saturday 8 January 1927, Saturday 15 January 1927?"
  expect dated(:weekday(:monday, :next), "1927-01-09")
    == "Monday 10 January 1927, Monday 17 January 1927?"
}

test "a weekday by itself may be on either side" {
  expect dated(:weekday(:monday, :unsaid), "1927-01-06")
    == "Monday 3 January 1927, Monday 10 January 1927?"
  expect dated(:weekday(:thursday, :unsaid), "1927-01-06")
    == "Thursday 30 December 1926, Thursday 6 January 1927, Thursday 13 January 1927?"
  expect dated(:weekday(:saturday, :this), "1927-01-06") == "Saturday 8 January 1927"
  expect dated(:weekday(:tuesday, :past), "1927-01-06") == "Tuesday 4 January 1927"
  expect dated(:weekday(:friday, :coming), "1927-01-06") == "Friday 7 January 1927"
}

// A plain model of the calendar, which shares nothing with the code that it checks.
fn day_after(date: Date) -> Date {
  is_leap = date.year % 4 == 0 and (date.year % 100 != 0 or date.year % 400 == 0)
  lengths = [31, if is_leap { 29 } else { 28 }, 31, 30, 31, 30, 31, 31, 30, 31, 30, 31]
  if date.day < lengths[date.month - 1] { return Date { ..date, day: date.day + 1 } }
  if date.month < 12 { return Date { ..date, month: date.month + 1, day: 1 } }
  Date { year: date.year + 1, month: 1, day: 1 }
}

test "a walk through the calendar agrees, day by day" {
  var date = Date { year: 1899, month: 1, day: 2 }, days = List<Date>()  // a Monday
  while date.year < 1905 {
    days.push(date)
    date = day_after(date)
  }

  for at in 7..days.size - 7 {
    expect resolve(:days_away(-1), days[at]).readings == [:day(days[at - 1])]
    for gap in 1..=7 {
      expect resolve(:weekday(Weekday.all[(at - gap) % 7], :last), days[at]).readings
        .has(:day(days[at - gap]))
      expect resolve(:weekday(Weekday.all[(at + gap) % 7], :next), days[at]).readings
        .has(:day(days[at + gap]))
    }
  }
}
